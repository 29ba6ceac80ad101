// The ticket's cases start from the sample, and are in millimeters.
import calls { Edit, ExportCall }
import tasks
import server/scenarios { TestClient, kill, start }
import ../share/sizes { Length, Limits }
import ../share/status { Status }
import ./account { signed_in }
import ./drawings { Gap }
import ./factory { Factory, at, granting_all, previewed }
import ./gaps
import ./main { play }
import ./parts
import ./people { invited }
import ./register { Request }
import ./requests

with scenarios

// The id of a part, by its number and what's measured.
fn part_id(plant: Factory, number: Str, feature: Str) -> Text {
  listed = plant.eva.send(Server.parts.list())
  listed.first_where(it => it.number == number and it.feature == feature)?.id
    else panic("no such part")
}

// Four requests that fit, and share no gap.
fn monday() -> Factory {
  plant = Factory.with_sample()
  asked: List<(Text, Length, Int)> = [
    (plant.arm_id, 520.78, 1_200),
    (part_id(plant, "TW-530", "Thickness"), 0.83, 5_000),
    (part_id(plant, "BU-550", "Bore"), 12.07, 300),
    (part_id(plant, "WS-100", "Pivot to side edge"), 759, 40),
  ]
  for (id, measured, quantity) in asked {
    _ = plant.pat.send(Server.requests.add(Request { ..factory.request(id, measured), quantity }))
  }

  plant
}

fn told(outcomes: [Outcome]) -> List<Text> {
  outcomes.map(it => "{it.number}: {it.refusal else "granted"}")
}

fn statuses(plant: Factory, count: Int) -> List<Status> {
  List.filled_by(count, i => plant.read(i + 1).status)
}

fn waiting(plant: Factory) -> List<Int> {
  plant.rae.send(Server.listings.board()).waiting.map(row => row.exception.number)
}

const stale = "Its figures have changed since you saw them."

test "requests that share a gap take turns, and each keeps the figures of its own" {
  play(() => {
    plant = Factory()
    (arms, blades) = (plant.ask(plant.arm_id, 300.5), plant.ask(plant.blade_id, 180.2))
    plant.grant(plant.ask(plant.glass_id, 500.6))
    expect previewed(plant.rae, [blades, arms]).map(it => (it.spare?.units, it.follows))
      == [(some(200), []), (some(100), [arms])]

    seen =
      Map.of(previewed(plant.rae, [1, 2]).reversed(), it => (it.exception.number, it.fingerprint))
    expect told(plant.rae.send(Server.selections.grant(seen, "", none)))
      == ["1: granted", "2: granted"]
    kept =
      [arms, blades].filter_map(number => (try plant.read(number).effects_when_decided).first())
    expect kept.map(it => (it.with_it.text(), it.others))
      == [("18.800 to 21.100 mm", [3]), ("18.700 to 21.100 mm", [1, 3])]
  })
}

test "of two that fail together, the newer is left out, and doesn't count against the next" {
  play(() => {
    plant = Factory()
    _ = (plant.ask(plant.arm_id, 300.5), plant.ask(plant.blade_id, 180.35))
    _ = plant.ask(plant.blade_id, 180.3)
    expect told(plant.rae.send(granting_all(plant.rae, [3, 2, 1]))) == [
      "1: granted",
      "2: It doesn't fit after EX-1: “Edge” could narrow to 18.550 mm, which is 50 µm under its limit.",
      "3: granted",
    ]
    expect waiting(plant) == [2] and plant.worst_edge() == "18.600 to 21.000 mm"
  })
}

test "one whose figures have changed is left out, even if it still fits, and the rest are granted" {
  play(() => {
    plant = monday()
    late = granting_all(plant.rae, [1, 2])
    match each(0..4) {
      0 => plant.grant(plant.ask(plant.blade_id, 300.6))
      1 => plant.resize(plant.arm_id, 519.7, 520.4)
      2 => {
        tighter = Gap { ..plant.edge, limits: Limits { least: 35.6, most: 41 } }
        _ = plant.eva.send(Server.gaps.update(plant.edge_id, Edit.of(plant.edge, tighter)))
      }
      // This is only in a gap that isn't the arm's tightest.
      else => plant.grant(plant.ask(part_id(plant, "LK-400", "Pivot spacing"), 609.4))
    }

    expect told(plant.rae.send(late)) == ["1: {stale}", "2: granted"]
    expect waiting(plant) == [1, 3, 4]
    expect told(plant.rae.send(granting_all(plant.rae, [1]))) == ["1: granted"]
  })
}

test "one that was shown as shut out isn't granted unseen when its rival is withdrawn" {
  play(() => {
    plant = Factory()
    _ = (plant.ask(plant.arm_id, 300.5), plant.ask(plant.blade_id, 180.35))
    late = granting_all(plant.rae, [1, 2])
    plant.pat.send(Server.requests.withdraw(1))
    expect told(plant.rae.send(late)) == ["1: It has already been withdrawn.", "2: {stale}"]
  })
}

test "a reviewer's own request is left out, as is one that's decided, doesn't fit or is in no gap" {
  play(() => {
    plant = Factory()
    (bo, bo_id) = invited("bo", :production)
    _ = bo.send(Server.requests.add(factory.request(plant.arm_id, 300.7)))
    signed_in("admin").send(Server.people.set_role(bo_id, :reviewer))
    plant.rae.send(plant.refusing(plant.ask(plant.arm_id, 300.6)))
    plant.grant(plant.ask(plant.glass_id, 500.6), 7)
    _ = plant.ask(plant.arm_id, 300.701)
    _ = plant.ask(plant.eva.send(Server.parts.add(factory.part("C-1", "Cap", 5, 6))), 7)
    _ = plant.ask(plant.blade_id, 180.35)
    expect told(bo.send(granting_all(bo, [1, 2, 3, 4, 5, 6]))) == [
      "1: You asked for this, so another reviewer has to decide.",
      "2: It has already been refused.",
      "3: It has already been granted.",
      "4: It doesn't fit: “Edge” could narrow to 18.599 mm, which is 1 µm under its limit.",
      "5: Its part is in no gap, so it has to be decided on its own screen.",
      "6: granted",
    ]
    expect statuses(plant, 6) == [:waiting, :refused, :open, :waiting, :waiting, :open]
    expect plant.stock(3).granted == 7
  })
}

test "nothing is granted for another role, with a time that has passed, or with no real tick" {
  play(() => {
    plant = monday()
    for other in [copy plant.pat, copy plant.eva, signed_in("admin")] {
      expect other.send(granting_all(plant.rae, [1, 2])) fails e
        and e.message == "Only a quality reviewer can grant, refuse or close an exception."
    }

    expect plant.rae.send(granting_all(plant.rae, [1, 2], at(8))) fails e
      and e.message == "Choose a time in the future."
    expect plant.rae.send(Server.selections.grant(Map(), "", none)) fails e
      and e.message == "Tick from 1 to 50 requests."
    expect previewed(plant.rae, [1, 5]) fails e and e.message == "There's no EX-5."
    expect waiting(plant) == [1, 2, 3, 4]
  })
}

test "when two reviewers' ticks clash at the same moment, just one of the pair is granted" {
  play(() => {
    plant = monday()
    reviewers = [copy plant.rae, invited("rob", :reviewer).0]
    blades = plant.ask(plant.blade_id, 300.85)
    grants = [granting_all(plant.rae, [1, 2, 3]), granting_all(plant.rae, [3, 4, blades])]
    simulate(only: [], () => {
      outcomes = tasks.map_index(2, i => reviewers[i].send(grants[i])).flat_map(it => copy it)
      granted = outcomes.filter(it => it.refusal is none).map(it => it.number).sorted()
      expect (granted, waiting(plant)) == ([1, 2, 3, 4], [5])
        or (granted, waiting(plant)) == ([2, 3, 4, 5], [1])
    })
  })
}

test "grants that are sent again after a crash or a failed disk are saved once, and told so" {
  play(() => {
    plant = monday()
    (same_call, call) =
      (plant.rae.with_header("idempotency-key", "first"), granting_all(plant.rae, [1, 2, 3]))
    _ = simulate(() => same_call.post_call(call))
    expect told(same_call.send(call)) == ["1: granted", "2: granted", "3: granted"]
    expect waiting(plant) == [4]
  })
}
