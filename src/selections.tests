// Granting several requests at once, by calls and then through the page.
import random
import sim
import tasks
import test_tabs { BrowserTab, css }
import server/scenarios { becomes_true, kill, start, wait }
import ../share/sizes { Length, Limits, Mm }
import ../share/status { Status, label }
import ./account { signed_in }
import ./factory { Factory, Requester, arm, at, blade, cap, glass, granting_all, previewed }
import ./memory_limits { in_little_memory, long_register }
import ./main { play }
import ./people { invited }
import ./register { Request }
import ./requests

with scenarios

// Four requests that fit, and share no gap.
fn monday() -> Factory {
  plant = Factory.with_sample()
  asked: List<(Text, Length, Int)> = [
    (plant.arm_id, 520.78, 1_200),
    (plant.part_id("TW-530", "Thickness"), 0.83, 5_000),
    (plant.part_id("BU-550", "Bore"), 12.07, 300),
    (plant.part_id("WS-100", "Pivot to side edge"), 759, 40),
  ]
  for (id, measured, quantity) in asked {
    _ = plant.pat.send(Server.requests.add(Request { ..factory.request(id, measured), quantity }))
  }

  plant
}

fn told(outcomes: [Outcome]) -> List<Text> {
  outcomes.map(it => "{it.number}: {it.refusal else "granted"}")
}

fn statuses(plant: Factory, count: Int) -> List<Status> {
  List.filled_by(count, i => plant.read(i + 1).status)
}

fn waiting(plant: Factory) -> List<Int> {
  plant.rae.send(Server.listings.board()).waiting.map(row => row.exception.number)
}

const stale = "Its figures have changed since you saw them."

test "requests that share a gap take turns, and each keeps the figures of its own" {
  play(() => {
    plant = Factory()
    (arms, blades) = (plant.ask(plant.arm_id, 300.5), plant.ask(plant.blade_id, 180.2))
    plant.grant(plant.ask(plant.glass_id, 500.6))
    expect previewed(plant.rae, [blades, arms]).map(it => (it.spare?.units, it.follows))
      == [(some(200), []), (some(100), [arms])]

    seen =
      Map.of(previewed(plant.rae, [1, 2]).reversed(), it => (it.exception.number, it.fingerprint))
    expect told(plant.rae.send(Server.selections.grant(seen, "", none)))
      == ["1: granted", "2: granted"]
    kept =
      [arms, blades].filter_map(number => (try plant.read(number).effects_when_decided).first())
    expect kept.map(it => (it.with_it.text(), it.others))
      == [("18.800 to 21.100 mm", [3]), ("18.700 to 21.100 mm", [1, 3])]
  })
}

test "of two that fail together, the newer is left out, and doesn't count against the next" {
  play(() => {
    plant = Factory()
    _ = (plant.ask(plant.arm_id, 300.5), plant.ask(plant.blade_id, 180.35))
    _ = plant.ask(plant.blade_id, 180.3)
    expect told(plant.rae.send(granting_all(plant.rae, [3, 2, 1]))) == [
      "1: granted",
      "2: It doesn't fit after EX-1: “Edge” could narrow to 18.550 mm, which is 50 µm under its limit.",
      "3: granted",
    ]
    expect waiting(plant) == [2] and plant.worst_edge() == "18.600 to 21.000 mm"
  })
}

test "one whose figures have changed is left out, even if it still fits, and the rest are granted" {
  play(() => {
    plant = monday()
    late = granting_all(plant.rae, [1, 2])
    match each(0..4) {
      0 => plant.grant(plant.ask(plant.blade_id, 300.6))
      1 => plant.resize(plant.arm_id, 519.7, 520.4)
      2 => plant.set_limits(plant.edge_id, Limits { least: 35.6, most: 41 })
      // This is only in a gap that isn't the arm's tightest.
      else => plant.grant(plant.ask(plant.part_id("LK-400", "Pivot spacing"), 609.4))
    }

    expect told(plant.rae.send(late)) == ["1: {stale}", "2: granted"]
    expect waiting(plant) == [1, 3, 4]
    expect told(plant.rae.send(granting_all(plant.rae, [1]))) == ["1: granted"]
  })
}

test "one that was shown as shut out isn't granted unseen when its rival is withdrawn" {
  play(() => {
    plant = Factory()
    _ = (plant.ask(plant.arm_id, 300.5), plant.ask(plant.blade_id, 180.35))
    late = granting_all(plant.rae, [1, 2])
    plant.pat.send(Server.requests.withdraw(1))
    expect told(plant.rae.send(late)) == ["1: It has already been withdrawn.", "2: {stale}"]
  })
}

test "a reviewer's own request is left out, as is one that's decided, doesn't fit or is in no gap" {
  play(() => {
    plant = Factory()
    bo = Requester(plant.arm_id, 300.7).made_reviewer()
    plant.rae.send(plant.refusing(plant.ask(plant.arm_id, 300.6)))
    plant.grant(plant.ask(plant.glass_id, 500.6), 7)
    _ = plant.ask(plant.arm_id, 300.701)
    _ = plant.ask(plant.add_part(cap), 7)
    _ = plant.ask(plant.blade_id, 180.35)
    expect told(bo.send(granting_all(bo, [1, 2, 3, 4, 5, 6]))) == [
      "1: You asked for this, so another reviewer has to decide.",
      "2: It has already been refused.",
      "3: It has already been granted.",
      "4: It doesn't fit: “Edge” could narrow to 18.599 mm, which is 1 µm under its limit.",
      "5: Its part is in no gap, so it has to be decided on its own screen.",
      "6: granted",
    ]
    expect statuses(plant, 6) == [:waiting, :refused, :open, :waiting, :waiting, :open]
    expect plant.stock(3).granted == 7
  })
}

test "nothing is granted for another role, with a time that has passed, or with no real tick" {
  play(() => {
    plant = monday()
    for other in [copy plant.pat, copy plant.eva, signed_in("admin")] {
      expect other.send(granting_all(plant.rae, [1, 2])) fails e
        and e.message == "Only a quality reviewer can grant, refuse or close an exception."
      expect previewed(other, [1, 2]) fails e and e.kind is :forbidden
    }

    expect plant.rae.send(granting_all(plant.rae, [1, 2], at(8))) fails e
      and e.message == "Choose a time in the future."
    expect plant.rae.send(Server.selections.grant(Map(), "", none)) fails e
      and e.message == "Tick from 1 to 50 requests."
    expect previewed(plant.rae, [1, 5]) fails e and e.message == "There's no EX-5."
    expect waiting(plant) == [1, 2, 3, 4]
  })
}

test "when two reviewers' ticks clash at the same moment, just one of the pair is granted" {
  play(() => {
    plant = monday()
    reviewers = [copy plant.rae, invited("rob", :reviewer).0]
    blades = plant.ask(plant.blade_id, 300.85)
    grants = [granting_all(plant.rae, [1, 2, 3]), granting_all(plant.rae, [3, 4, blades])]
    simulate(only: [], () => {
      outcomes = tasks.map_index(2, i => reviewers[i].send(grants[i])).flat_map(it => copy it)
      granted = outcomes.filter(it => it.refusal is none).map(it => it.number).sorted()
      expect (granted, waiting(plant)) == ([1, 2, 3, 4], [5])
        or (granted, waiting(plant)) == ([2, 3, 4, 5], [1])
    })
  })
}

test "grants that are sent again after a crash or a failed disk are saved once, and told so" {
  play(() => {
    plant = monday()
    (same_call, call) =
      (plant.rae.with_header("idempotency-key", "first"), granting_all(plant.rae, [1, 2, 3]))
    _ = simulate(() => same_call.post_call(call))
    expect told(same_call.send(call)) == ["1: granted", "2: granted", "3: granted"]
    expect waiting(plant) == [4]
  })
}

test "taking turns doesn't need all of the open exceptions' kept figures at once" {
  (db, pat) = (long_register(ruling => :open(ruling)), backend.fake_user("pat"))
  expect in_little_memory(() => take_turns(db, pat, Set.of([1, 2]), none).turns.size) == 2
}

// ## Through the page

fn tick(tab: BrowserTab, numbers: [Int]) {
  for number in numbers { tab.click("Select EX-{number}") }
}

// Which of the requests up to `last` have a tick box, and which are ticked.
fn boxes(tab: BrowserTab, last: Int) -> (List<Int>, List<Int>) {
  offered = List.filled_by(last, i => Int(i) + 1).filter(it => tab.is_visible("Select EX-{it}"))
  (offered, offered.filter(it => tab.is_checked("Select EX-{it}")))
}

fn listed_in(tab: BrowserTab, column: Int) -> List<Text> {
  tab.texts(css("dialog td:nth-child({column})"))
}

fn news(tab: BrowserTab) -> List<Text> { tab.texts(css("#outcomes strong, #outcomes p")) }

test "a reviewer grants three at once, and each is on record after a restart" with test_tabs {
  play(() => {
    plant = monday()
    tab = plant.rae.open_tab("/")
    tick(tab, [3, 1, 2])
    tab.click("Grant selected")
    expect listed_in(tab, 1) == [
      "EX-1 · Driver arm WA-210 · Length",
      "EX-2 · Thrust washer TW-530 · Thickness",
      "EX-3 · Pivot bushing BU-550 · Bore",
    ]
    expect listed_in(tab, 2) == ["520.780 mm", "0.830 mm", "12.070 mm"]
    expect listed_in(tab, 3) == ["LOT-7", "LOT-7", "LOT-7"]
    expect listed_in(tab, 4) == ["1,200", "5,000", "300"]
    expect listed_in(tab, 5) == ["270 µm to spare", "50 µm to spare", "13 µm to spare"]
    tab.type("Note (optional)", "Monday's board")
    tab.type("Use by (optional)", "2027-03-01T17:00")
    tab.set_network(each(:ok, :lost_request(1), :lost_reply(1), :repeat(5s)))
    tab.click("Grant")
    expect becomes_true(30s, () => news(tab) == ["EX-1, EX-2 and EX-3 were granted."])
    expect boxes(tab, 4) == ([4], [])

    wait(10s)
    kill()
    start([])
    expect waiting(plant) == [4]
    for i, pieces in ["1,200", "5,000", "300"] {
      tab.visit("/exceptions/{i + 1}")
      expect tab.texts(css(".counts .main dd")) == [pieces]
      expect tab.texts(css(".history li:last-child :is(strong, span, p)"))
        == ["Granted by rae", "{pieces} pieces, to use by Mar 1, 2027, 5:00 PM", "Monday's board"]
    }

    worst = plant.worst_cases()
    expect worst.has("Driver blade to windshield edge: 35.770 to 39.850 mm")
    expect worst.has("Pivot end float: 0.080 to 0.400 mm")
    expect worst.has("Shaft to bushing: 0.030 to 0.097 mm")
  })
}

test "cancelling keeps the ticks, a past time grants nothing, and no time is needed"
    with test_tabs {
  play(() => {
    plant = monday()
    tab = plant.rae.open_tab("/")
    expect tab.is_disabled("Grant selected")
    tick(tab, [1, 2, 4, 2])
    tab.click("Grant selected")
    tab.click("Cancel")
    expect waiting(plant) == [1, 2, 3, 4] and boxes(tab, 4).1 == [1, 4]

    tab.click("Grant selected")
    tab.type("Use by (optional)", "2027-03-01T08:00")
    tab.click("Grant")
    expect tab.texts(css(".field-error")) == ["Choose a time in the future."]
    expect waiting(plant) == [1, 2, 3, 4]
    tab.type("Use by (optional)", "")
    tab.click("Grant")
    expect news(tab) == ["EX-1 and EX-4 were granted."] and waiting(plant) == [2, 3]
    expect plant.stock(1).use_by is none and plant.stock(4).use_by is none
    expect plant.worst_cases().has("Passenger blade to windshield edge: 40.950 to 44.850 mm")
  })
}

test "only a reviewer has tick boxes, and only for the requests that fit" with test_tabs {
  play(() => {
    plant = monday()
    _ = plant.ask(plant.part_id("TW-530", "Thickness"), 0.9)
    _ = plant.ask(plant.add_part(cap), 7)
    tab = plant.rae.open_tab("/")
    expect tab.texts(css("#waiting .badge"))[4..] == ["Doesn't fit", "In no gap"]
    expect boxes(tab, 6) == ([1, 2, 3, 4], [])
    for other in [copy plant.pat, copy plant.eva, signed_in("admin")] {
      expect other.open_tab("/").count(css("#waiting :is(input, button)")) == 0
    }
  })
}

test "a request that's withdrawn under the confirmation is left out, and named" with test_tabs {
  play(() => {
    plant = monday()
    tab = plant.rae.open_tab("/")
    tick(tab, [1, 2, 3])
    tab.click("Grant selected")
    plant.pat.send(Server.requests.withdraw(2))
    wait(each(0s, 20s))
    tab.click("Grant")
    expect news(tab)
      == ["EX-1 and EX-3 were granted.", "EX-2 was left out. It has already been withdrawn."]
    expect statuses(plant, 4) == [:open, :withdrawn, :open, :waiting]
  })
}

test "a request that arrives meanwhile isn't ticked, and leaves the ticks alone" with test_tabs {
  play(() => {
    plant = monday()
    (tab, is_confirming) = (plant.rae.open_tab("/"), each(false, true))
    tick(tab, [1, 2])
    if is_confirming { tab.click("Grant selected") }
    _ = plant.ask(plant.part_id("PS-510", "Diameter"), 11.97)
    wait(20s)
    if not is_confirming {
      expect boxes(tab, 5) == ([1, 2, 3, 4, 5], [1, 2])
      tab.click("Grant selected")
    }

    tab.click("Grant")
    expect news(tab) == ["EX-1 and EX-2 were granted."] and waiting(plant) == [3, 4, 5]
  })
}

test "no more than 50 are ticked, or granted at once" with test_tabs {
  set_time_limit(3m)
  play(() => {
    plant = Factory()
    numbers = List.filled_by(51, i => {
      id = plant.add_part(factory.part("P-{i}", "Pin", 9.9, 10.1))
      limits = Limits { least: 9, most: 11 }
      _ = plant.add_gap(factory.gap("Gap {i}", limits, [(:adds, id)]))
      plant.ask(id, 10.2)
    })

    shown = previewed(plant.rae, numbers[..50]) + previewed(plant.rae, [51])
    seen = Map.of(shown, it => (it.exception.number, it.fingerprint))
    expect plant.rae.send(Server.selections.grant(seen, "", none)) fails e
      and e.message == "Tick from 1 to 50 requests."
    expect waiting(plant) == numbers

    tab = plant.rae.open_tab("/")
    tick(tab, numbers[..50])
    expect tab.is_disabled("Select EX-51") and tab.is_enabled("Select EX-50")
    expect tab.is_visible("50 ticked, which is the most at once")
    tab.click("Grant selected")
    expect listed_in(tab, 5) == List.filled(50, Text("800 µm to spare"))
    tab.click("Grant")
    expect waiting(plant) == [51] and tab.is_enabled("Select EX-51")
  })
}

test "the confirmation counts the older ticks, and warns of one that they shut out" with test_tabs {
  play(() => {
    plant = Factory()
    _ = (plant.ask(plant.arm_id, 300.5), plant.ask(plant.blade_id, 180.35))
    _ = plant.ask(plant.blade_id, 180.2)
    tab = plant.rae.open_tab("/")
    tick(tab, [1, 2, 3])
    tab.click("Grant selected")
    why =
      "It doesn't fit after EX-1: “Edge” could narrow to 18.550 mm, which is 50 µm under its limit."
    expect listed_in(tab, 5) == [
      "200 µm to spare",
      "50 µm past the limit It will be left out. {why}",
      "100 µm to spare After EX-1",
    ]
    tab.click("Grant")
    expect news(tab) == ["EX-1 and EX-3 were granted.", "EX-2 was left out. {why}"]
  })
}

test "figures that change under the confirmation aren't granted until they're seen" with test_tabs {
  play(() => {
    plant = Factory()
    _ = plant.ask(plant.arm_id, 300.5)
    tab = plant.rae.open_tab("/")
    tick(tab, [1])
    tab.click("Grant selected")
    plant.grant(plant.ask(plant.blade_id, 180.2))
    wait(20s)
    tab.click("Grant")
    expect news(tab) == ["Nothing was granted.", "EX-1 was left out. {stale}"]

    wait(1s)
    tick(tab, [1])
    tab.click("Grant selected")
    expect listed_in(tab, 5) == ["100 µm to spare"]
    tab.click("Grant")
    expect news(tab) == ["EX-1 was granted."]
  })
}

test "a tick outlasts a look at another screen, but not its request's fit" with test_tabs {
  play(() => {
    plant = monday()
    tab = plant.rae.open_tab("/")
    tick(tab, [1, 2])
    tab.click("Driver arm, 380 µm over")
    tab.back()
    expect boxes(tab, 4).1 == [1, 2]

    plant.grant(plant.ask(plant.blade_id, 300.85))
    expect becomes_true(15s, () => tab.is_visible("1 ticked"))
    plant.rae.send(factory.closing(5))
    expect becomes_true(15s, () => boxes(tab, 4) == ([1, 2, 3, 4], [2]))
  })
}

test "the ticks can't change while the confirmation is on its way, so it lists just those"
    with test_tabs {
  play(() => {
    plant = monday()
    tab = plant.rae.open_tab("/")
    tick(tab, [1, 2])
    tab.set_network(:late_request(3s), only: "preview")
    tab.click("Grant selected")
    tick(tab, [2, 3])
    expect boxes(tab, 4).1 == [1, 2]
    wait(10s)
    expect listed_in(tab, 2) == ["520.780 mm", "0.830 mm"]
  })
}

test "it all works by keyboard" with test_tabs {
  play(() => {
    plant = monday()
    tab = plant.rae.open_tab("/")
    tab.focus("Select EX-3")
    for key in ["space", "tab", "tab", "space", "tab", "tab", "enter"] { tab.press(key) }
    expect tab.is_focused(css("dialog h2"))
    tab.press("escape")
    expect tab.is_focused("Grant selected") and boxes(tab, 4).1 == [3, 4]
    wait(1s)
    tab.press("enter")
    wait(1s)
    tab.press_in("Grant", "enter")
    expect news(tab) == ["EX-3 and EX-4 were granted."] and tab.is_focused(css("#outcomes"))
  })
}

test "on a phone, a tap beside a tick box ticks it, and doesn't open the request" with test_tabs {
  set_time_limit(2m)
  play(() => {
    plant = monday()
    test_tabs.open_blank_tab(browser: "phone").add_touch_screen()
    tab = plant.rae.open_tab("/", browser: "phone")
    tab.resize(390, 800)
    target = css("#waiting li:first-child .tick")
    expect tab.bounding_box(target).width >= 44 and tab.bounding_box(target).height >= 44
    for control in [target, "Grant selected", "Grant"] { tab.tap(control) }
    expect becomes_true(10s, () => news(tab) == ["EX-1 was granted."])
  })
}

test "a confirmation doesn't start with the last one's note, time or ticks" with test_tabs {
  play(() => {
    tab = monday().rae.open_tab("/")
    tick(tab, [1])
    tab.click("Grant selected")
    tab.type("Note (optional)", "Monday's board")
    tab.type("Use by (optional)", "2027-03-01T17:00")
    tab.click("Grant")
    tick(tab, [2])
    tab.reload()
    expect boxes(tab, 4).1 == []
    tick(tab, [3])
    tab.click("Grant selected")
    expect listed_in(tab, 2) == ["12.070 mm"]
    expect tab.value("Note (optional)") == "" and tab.value("Use by (optional)") == ""
  })
}

// ## What the grants would shut out

fn warnings(tab: BrowserTab) -> List<Text> { tab.texts(css("dialog .alert")) }

test "the confirmation names an unticked request that it would leave no room for" with test_tabs {
  play(() => {
    plant = Factory.with_sample()
    _ = (plant.ask(plant.arm_id, 520.78), plant.ask(plant.blade_id, 300.85))
    tab = plant.rae.open_tab("/")
    tick(tab, [2])
    tab.click("Grant selected")
    expect listed_in(tab, 5) == ["300 µm to spare"]
    expect warnings(tab) == ["Granting this would leave no room for EX-1."]

    tab.click("Cancel")
    tick(tab, [1])
    tab.click("Grant selected")
    expect listed_in(tab, 5)[1].contains("It will be left out.") and warnings(tab) == []
  })
}

test "the warning counts all of the grants, stays as it opened, and stops nothing" with test_tabs {
  play(() => {
    plant = Factory.with_sample()
    adapter_id = plant.part_id("AD-030", "Offset")
    _ = (plant.ask(plant.arm_id, 520.65), plant.ask(plant.blade_id, 300.75))
    _ = (plant.ask(adapter_id, 12.4), plant.ask(plant.glass_id, 869.05))
    _ = plant.ask(plant.arm_id, 521.2)
    tab = plant.rae.open_tab("/")
    tick(tab, [1])
    tab.click("Grant selected")
    expect listed_in(tab, 5) == ["400 µm to spare"] and warnings(tab) == []

    // EX-4 would land exactly on the limit, and EX-5 has no room to lose.
    tab.click("Cancel")
    tick(tab, [2])
    tab.click("Grant selected")
    expect warnings(tab) == ["Granting these would leave no room for EX-3."]
    _ = plant.ask(adapter_id, 12.45)
    wait(20s)
    expect warnings(tab) == ["Granting these would leave no room for EX-3."]

    tab.click("Grant")
    expect news(tab) == ["EX-1 and EX-2 were granted."] and waiting(plant) == [3, 4, 5, 6]
    expect tab.texts(css("#waiting .badge"))
      == ["Doesn't fit", "Fits", "Doesn't fit", "Doesn't fit"]
  })
}

test "a ticked request that will be left out shuts out nothing, and isn't named as shut out" {
  play(() => {
    plant = Factory()
    asker = Requester(plant.arm_id, 300.5)
    (bo, own) = (asker.made_reviewer(), asker.number)
    blades = plant.ask(plant.blade_id, 180.35)
    for ticked in [Set.of([own]), Set.of([own, blades])] {
      expect bo.send(Server.selections.preview(ticked)).shuts_out == []
    }

    expect bo.send(Server.selections.preview(Set.of([blades]))).shuts_out == [own]
  })
}

// The requests that the board marks "Fits".
fn fitting(plant: Factory) -> List<Int> {
  rows = plant.rae.send(Server.listings.board()).waiting
  rows.filter(row => row.spare is some(spare) and spare >= 0).map(row => row.exception.number)
}

// This works out no figures. It grants in each way that the page offers, and sees who lost room.
test "whichever way a reviewer grants, they're first told of just the requests that it shuts out" (
  seed: sim.Seed,
) with test_tabs {
  set_time_limit(5m)
  play(() => {
    var rng = random.new(seed)
    plant = Factory()
    drawings = [(plant.glass_id, glass), (plant.arm_id, arm), (plant.blade_id, blade)]
    for batch in 0..12 {
      ((id, part), miss) = (drawings[rng.below(3)], Mm.units(50 * rng.between(1, 9)))
      measured = if rng.chance(0.5) { part.largest + miss } else { part.smallest - miss }
      request = Request { ..factory.request(id, measured), batch: "LOT-{batch}" }
      _ = plant.pat.send(Server.requests.add(request))
    }

    tab = plant.rae.open_tab("/")
    for _ in 0..3 {
      before = fitting(plant)
      first = rng.choice(before) else break
      is_on_board = rng.chance(0.7)
      chosen = before.filter(it => it == first or (is_on_board and rng.chance(0.2)))
      if is_on_board {
        tab.visit("/")
        tick(tab, chosen)
        tab.click("Grant selected")
      } else {
        tab.visit("/exceptions/{first}")
      }

      named = tab.texts(css(".alert.warning .exception-link"))
      tab.click("Grant")
      expect plant.read(chosen[0]).status is :open
      after = fitting(plant)
      expect named == before.filter(it => not chosen.has(it) and not after.has(it)).map(label)
    }
  })
}
