// What narrowing a drawing leaves on the line, until a reviewer closes it.
import tasks
import test_tabs { css }
import server/scenarios { becomes_true, kill, start, wait }
import ../share/sizes { Limits }
import ./account { signed_in }
import ./drawings { Gap, Part }
import ./factory { Factory }
import ./gaps
import ./listings
import ./main { play }
import ./model { title_of }
import ./parts
import ./reviews

with scenarios

const top_edge = "earlier drawing of WS-100 Windshield · Pivot to top edge (869.200 to 870.800 mm)"

test "narrowing a drawing frees no room while its older pieces may be on the line" {
  play(() => {
    plant = Factory.with_sample()
    plant.grant(plant.ask(plant.arm_id, 520.78))
    blades = plant.ask(plant.blade_id, 300.85)
    plant.resize(plant.glass_id, 869.4, 870.8)
    expect plant.grant(blades) fails e
      and e.message
        == "With EX-1, EX-2 and the {top_edge} open, “Driver blade to windshield edge” could narrow to 35.420 mm, which is 80 µm under its limit."
  })
}

// The driver blade's gap as drawn, and at worst.
fn figures(plant: Factory) -> List<Text> {
  sum = plant.pat.send(Server.gaps.one(plant.edge_id)).sum
  [sum.drawn.text(), sum.worst.text()]
}

fn without_time(text: Str) -> Text { text.cut_last(',').0 }

fn close(plant: Factory, number: Int) { plant.rae.send(Server.reviews.close_earlier(number, "")) }

test "the room is freed once a reviewer closes the earlier drawing" {
  play(() => {
    plant = Factory.with_sample()
    plant.grant(plant.ask(plant.arm_id, 520.78))
    blades = plant.ask(plant.blade_id, 300.85)
    plant.resize(plant.glass_id, 869.4, 870.8)
    kill()
    start([])
    expect figures(plant) == ["36.350 to 39.850 mm", "35.770 to 39.850 mm"]
    expect plant.pat.send(Server.listings.board()).waiting.map(it => it.spare) == [some(-0.08)]
    expect plant.pat.send(Server.parts.one(plant.blade_id)).room.most == some(300.77)
    close(plant, 1)
    plant.grant(blades)
    expect figures(plant)[1] == "35.620 to 39.850 mm"
  })
}

test "each earlier drawing counts until it's closed itself" {
  play(() => {
    plant = Factory.with_sample()
    plant.resize(plant.glass_id, 869.4, 870.8)
    plant.resize(plant.glass_id, 869.6, 870.8)
    expect figures(plant)[1] == "36.150 to 39.850 mm"
    (first, worst, second) = each((2, "36.150 to 39.850 mm", 1), (1, "36.350 to 39.850 mm", 2))
    close(plant, first)
    expect figures(plant)[1] == worst
    close(plant, second)
    expect figures(plant)[1] == "36.550 to 39.850 mm"
  })
}

test "only a reviewer closes an earlier drawing, and only once" {
  play(() => {
    plant = Factory.with_sample()
    plant.resize(plant.glass_id, 869.4, 870.8)
    plant.resize(plant.glass_id, 869.6, 870.8)
    for other in [copy plant.eva, copy plant.pat, signed_in("admin")] {
      for number in [1, 2] {
        expect other.send(Server.reviews.close_earlier(number, "")) fails e
          and e.message == "Only a quality reviewer can close an earlier drawing."
      }
    }

    close(plant, 1)
    expect close(plant, 1) fails e and e.message == "This earlier drawing has already been closed."
    expect close(plant, 3) fails e and e.kind is :not_found
  })
}

test "a drawing can't move into room that another part's earlier drawing is using" {
  play(() => {
    plant = Factory.with_sample()
    plant.resize(plant.blade_id, 298.8, 299.8)
    expect figures(plant) == ["36.850 to 40.550 mm", "36.150 to 40.550 mm"]
    expect plant.resize(plant.arm_id, 520.3, 521.1) fails e
      and e.message
        == "With the earlier drawing of WB-600 Driver blade · Center to tip (299.500 to 300.500 mm) open, “Driver blade to windshield edge” could narrow to 35.450 mm, which is 50 µm under its limit."
    close(plant, 1)
    plant.resize(plant.arm_id, 520.3, 521.1)
    expect figures(plant) == ["36.150 to 39.850 mm", "36.150 to 40.550 mm"]
  })
}

test "a size that only an earlier drawing allows still needs an exception" {
  play(() => {
    plant = Factory.with_sample()
    plant.resize(plant.glass_id, 869.4, 870.8)
    plant.grant(plant.ask(plant.glass_id, 869.3))
    close(plant, 1)
    expect figures(plant)[1] == "36.250 to 39.850 mm"
  })
}

test "a part isn't deleted until its earlier drawing is closed" {
  play(() => {
    plant = Factory.with_sample()
    id = plant.part_id("BU-550", "Bore")
    plant.resize(id, 12.04, 12.06)
    plant.delete_gap(plant.gap_id("Shaft to bushing"))
    expect plant.delete_part(id) fails e
      and e.message == "This part can't be deleted until a reviewer closes its earlier drawings."
    close(plant, 1)
    plant.delete_part(id)
  })
}

test "a grant that races with the narrowing of a drawing is refused, whichever comes first" {
  play(() => {
    plant = Factory.with_sample()
    plant.grant(plant.ask(plant.arm_id, 520.78))
    granting = plant.granting(plant.ask(plant.blade_id, 300.85))
    narrowing = plant.changing_part(plant.glass_id, glass => Part { ..glass, smallest: 869.4 })
    simulate(only: [], () => {
      replies = tasks.map_index(2, i => if i == 0 {
        plant.rae.post_call(granting)
      } else {
        plant.eva.post_call(narrowing)
      })

      expect replies[0].contains("could narrow to 35.420 mm") and replies[1].status() == 200
    })
  })
}

test "a change that clashes with its own older pieces is refused, and blames nothing else" {
  play(() => {
    plant = Factory()
    _ = plant.add_gap(factory.gap("Twins", Limits { least: -1.2 }, [
      (:adds, plant.glass_id),
      (:subtracts, plant.glass_id),
    ]))
    plant.grant(plant.ask(plant.glass_id, 499.35))
    expect plant.resize(plant.glass_id, 499.6, 500.7) fails e
      and e.message
        == "With pieces made before this change still on the line, “Twins” could narrow to -1.300 mm, which is 100 µm under its limit."
  })
}

test "nobody decides on figures that counted an earlier drawing that has since been closed" {
  play(() => {
    plant = Factory.with_sample()
    arms = plant.ask(plant.arm_id, 520.78)
    plant.resize(plant.glass_id, 869.4, 870.8)
    plant.resize(plant.glass_id, 869.6, 870.8)

    // The older one hides this one, so no sum changes.
    late = plant.granting(arms)
    close(plant, 2)
    expect plant.rae.send(late) fails e and e.message.starts_with("The figures have changed")
  })
}

test "a part that's narrowed while out of its gaps still leaves an earlier drawing" {
  play(() => {
    plant = Factory.with_sample()
    plant.delete_gap(plant.edge_id)
    kill()
    start([])
    plant.resize(plant.glass_id, 869.4, 870.8)
    edge_id = plant.add_gap(plant.edge)
    expect plant.pat.send(Server.listings.board()).earlier.map(it => it.allowed.text())
      == ["869.200 to 870.800 mm"]
    expect figures(Factory { ..plant, edge_id }) == ["36.350 to 39.850 mm", "36.150 to 39.850 mm"]
  })
}

test "so does one that was taken out of a chain" {
  play(() => {
    plant = Factory()
    limits = Limits { least: -500 }
    plant.change_gap(plant.edge_id, edge => Gap { ..edge, limits, chain: edge.chain[1..] })
    plant.resize(plant.glass_id, 499.5, 500.5)
    expect plant.pat.send(Server.listings.board()).earlier.map(it => it.allowed.text())
      == ["499.400 to 500.500 mm"]
  })
}

test "a wider drawing, a new name, or a slip in a part never in a gap leaves no earlier drawing" {
  play(() => {
    plant = Factory.with_sample()
    plant.resize(plant.arm_id, 519.5, 520.5)
    plant.change_part(plant.arm_id, arm => Part { ..arm, name: "Arm" })
    plant.resize(plant.add_part(factory.part("C-1", "Cap", 5, 60)), 5, 6)
    expect plant.pat.send(Server.listings.board()).earlier == []
  })
}

test "putting a drawing back doesn't end its earlier drawing" {
  play(() => {
    plant = Factory.with_sample()
    plant.resize(plant.glass_id, 869.4, 870.8)
    plant.resize(plant.glass_id, 869.2, 870.8)
    expect plant.pat.send(Server.listings.board()).earlier.map(it => it.allowed.text())
      == ["869.200 to 870.800 mm"]
  })
}

// ## Through the page

test "the board and the part's screen list earlier drawings, and a reviewer closes one"
    with test_tabs {
  play(() => {
    plant = Factory.with_sample()
    plant.resize(plant.glass_id, 869.4, 870.8)
    wait(24h)
    plant.resize(plant.glass_id, 869.6, 870.8)
    wait(24h)
    (older, newer) = ("Windshield, 869.200 to 870.800 mm", "Windshield, 869.400 to 870.800 mm")
    board = plant.eva.open_tab("/")
    expect board.texts(css("#earlier a")) == [older, newer]
    expect board.texts(css("#earlier small")).map(without_time) == [
      "WS-100 · Pivot to top edge · Changed by eva on Mar 1, 2027",
      "WS-100 · Pivot to top edge · Changed by eva on Mar 2, 2027",
    ]
    expect board.count(css("#earlier button")) == 0

    tab = plant.rae.open_tab(each("/", "/parts/{plant.glass_id}"))
    tab.click("Close {older}")
    tab.type("Note", "The last were fitted today.")
    tab.set_network(each(:ok, :lost_reply(1)))
    tab.click("Yes, close it")
    expect becomes_true(30s, () => tab.is_visible("The earlier drawing is closed."))
    expect becomes_true(15s, () => board.texts(css("#earlier a")) == [newer])

    board.click(newer)
    expect board.texts(css("#earlier a")) == [newer, older]
    expect board.texts(css("#earlier .badge")) == ["Open", "Closed"]
    expect without_time(board.texts(css("#earlier small"))[2]) == "Closed by rae on Mar 3, 2027"
    expect board.texts(css("#earlier li p")) == ["The last were fitted today."]
  })
}

test "each screen that names a chain's open exceptions names its earlier drawings too"
    with test_tabs {
  play(() => {
    plant = Factory.with_sample()
    plant.grant(plant.ask(plant.arm_id, 520.78))
    blades = plant.ask(plant.blade_id, 300.85)
    plant.resize(plant.glass_id, 869.4, 870.8)
    tab = plant.rae.open_tab("/exceptions/{blades}")
    expect tab.texts(css(".verdict > *")) == [
      "It doesn't fit",
      "“Driver blade to windshield edge” could narrow to 35.420 mm, which is 80 µm under its limit.",
      "It's safe alone, but not with what's already open: EX-1, {top_edge}.",
    ]
    expect tab.texts(css(".fails dd"))[3] == "EX-1, {top_edge}"

    asking = plant.pat.open_tab("/exceptions/new?part={plant.blade_id}")
    asking.type("Measured size", "300.9")
    expect asking.texts(css(".fails dd"))[3] == "EX-1, {top_edge}"

    tab.visit("/gaps")
    expect tab.texts(css("tbody small")) == ["EX-1, {top_edge}", "EX-1"]
    tab.click("Driver blade to windshield edge")
    expect tab.texts(css("dd"))[1..] == ["36.350 to 39.850 mm", "35.770 to 39.850 mm"]
    expect tab.texts(css("td:nth-child(3)"))[..2]
      == [top_edge.replace("earlier", "Earlier"), "EX-1"]
    expect tab.texts(css("td:nth-child(4)"))[0] == "+869.200"
  })
}

test "a decision keeps the earlier drawings that it counted, even once their parts are gone"
    with test_tabs {
  play(() => {
    plant = Factory.with_sample()
    plant.resize(plant.glass_id, 869.4, 870.8)
    arms = plant.ask(plant.arm_id, 520.78)
    plant.grant(arms)
    close(plant, 1)
    tab = plant.pat.open_tab("/exceptions/{arms}")
    expect tab.is_visible("35.970 to 39.850 mm") and not tab.is_visible("Also counted")
    tab.click("When it was granted")
    expect tab.is_visible("35.770 to 39.850 mm") and tab.is_visible(top_edge)

    plant.rae.send(factory.closing(arms))
    plant.delete_gap(plant.edge_id)
    plant.delete_part(plant.glass_id)
    expect plant.read(arms).earlier.map(range => range.text()) == [Text(top_edge)]
  })
}

// ## A part that has been given another number or name

test "an earlier drawing goes by the number that its pieces were made under" with test_tabs {
  play(() => {
    plant = Factory.with_sample()
    (id, gap_id) = (plant.part_id("BU-550", "Bore"), plant.gap_id("Shaft to bushing"))
    plant.change_part(id, was => Part { ..was, number: "BU-551", largest: 12.05 })
    kill()
    start([])

    named = "drawing of BU-550 Pivot bushing · Bore (12.030 to 12.060 mm)"
    tab = plant.rae.open_tab("/gaps/{gap_id}")
    expect tab.texts(css("td:nth-child(3)"))[0] == "Earlier {named}"
    expect tab.texts(css("dd"))[2] == "0.030 to 0.087 mm"
    tab.visit("/gaps")
    expect tab.texts(css("tbody small")) == ["earlier {named}"]

    expect plant.set_limits(gap_id, Limits { least: 0.015, most: 0.08 }) fails e
      and e.message.starts_with("With the earlier {named} open")

    today = "The part is now BU-551 Pivot bushing · Bore."
    tab.visit(each("/", "/parts/{id}"))
    expect tab.texts(css("#earlier small"))[0].starts_with("BU-550 · Bore · Changed by eva")
    expect tab.texts(css("#earlier small"))[1..] == [today]
    tab.click("Close Pivot bushing, 12.030 to 12.060 mm")
    expect tab.texts(css("dialog p"))[..2]
      == ["Pivot bushing (BU-550 · Bore), made to 12.030 to 12.060 mm.", today]
    tab.click("Yes, close it")
    expect plant.worst_cases().has("Shaft to bushing: 0.030 to 0.077 mm")
  })
}

data Redraft { renumbers: Bool, renames: Bool, remeasures: Bool, narrows: Bool }
type Redrafts = List<Redraft> where it.size <= 5

test "everywhere, an earlier drawing is called what its part was just before it was opened" (
  redrafts: Redrafts,
) with test_tabs {
  set_time_limit(3m)
  play(() => {
    plant = Factory()
    var part = factory.glass, made_as = List<Part>()
    for i, redraft in redrafts {
      was = copy part
      if redraft.renumbers { part.number = "G-{i + 2}" }
      if redraft.renames { part.name = "Glass {i}" }
      if redraft.remeasures { part.feature = "Width {i}" }
      if redraft.narrows {
        part.largest -= 0.1
        made_as.push(was)
      }

      plant.change_part(plant.glass_id, _ => part)
    }

    named = made_as.map(it => "drawing of {title_of(it)} ({it.smallest} to {it.largest} mm)")
    asked = plant.ask(plant.arm_id, 300.5)
    tab = plant.rae.open_tab("/")
    for address in ["/gaps", "/gaps/{plant.edge_id}", "/exceptions/{asked}"] {
      tab.visit(address)
      expect named.all(name => tab.has_text(css("main"), name))
    }

    for address in ["/", "/parts/{plant.glass_id}"] {
      tab.visit(address)
      for i, was in made_as {
        (row, detail) = ("#earlier li:nth-child({i + 1})", "{was.number} · {was.feature}")
        today: List<Text> = if title_of(was) == title_of(part) {
          []
        } else {
          ["The part is now {title_of(part)}."]
        }

        lines = tab.texts(css("{row} small"))
        expect lines[0].starts_with(detail) and lines[1..] == today
        tab.click("Close {was.name}, {was.smallest} to {was.largest} mm")
        expect tab.texts(css("dialog p:not(.muted)"))
          == ["{was.name} ({detail}), made to {was.smallest} to {was.largest} mm."] + today
        tab.click("Cancel")
      }
    }
  })
}
