import calls { Edit }
import test_tabs { css }
import time
import server/backend
import server/scenarios { TestClient, anonymous, kill, start, wait }
import ../share/sizes { Limits }
import ../share/worst_case { Sign }
import ./account { signed_in }
import ./drawings { Gap, Link, Stamp }
import ./factory { Factory }
import ./gaps
import ./main { play }
import ./parts
import ./people { invited }
import ./reviews
import ./revisions { Revision }
import ./sample

with scenarios

fn history_of(reader: TestClient, id: Text?) -> List<ListedChange> {
  reader.send(Server.changes.search(id, Query {})).page.rows
}

fn values_in(row: ListedChange) -> List<Text> {
  row.differences.map(it => "{it.label}: {it.before.join(", ")} > {it.after.join(", ")}")
}

// Raises the edge's lower limit too far, lowers it, saves it again as it is, and deletes it.
fn loosen_and_delete(plant: Factory) {
  expect plant.set_limits(plant.edge_id, Limits { ..plant.edge.limits, least: 36.5 }) fails e
    and e.message.contains("under its limit")
  wait(24h)
  lowered = Limits { ..plant.edge.limits, least: 35 }
  plant.set_limits(plant.edge_id, lowered)
  plant.set_limits(plant.edge_id, lowered)
  wait(24h)
  plant.delete_gap(plant.edge_id)
}

test "a gap's history has what was saved, newest first, and outlasts the gap and a restart" {
  play(() => {
    plant = Factory.with_sample()
    loosen_and_delete(plant)
    kill()
    start([])
    listed = history_of(plant.pat, plant.edge_id)
    expect listed.map(it => "{it.deed.name} by {it.who} on {time.date(it.at)}") == [
      "deleted by eva on 2027-03-03",
      "changed by eva on 2027-03-02",
      "added by eva on 2027-03-01",
    ]

    chain = [
      "+ WS-100 Windshield · Pivot to top edge",
      "− WA-210 Driver arm · Length",
      "− AD-030 Blade adapter · Offset",
      "− WB-600 Driver blade · Center to tip",
    ].join(", ")

    expect values_in(listed[0]) == [
      "Name: Driver blade to windshield edge > ",
      "Why it matters: {plant.edge.purpose} > ",
      "At least: 35.000 mm > ",
      "At most: 41.000 mm > ",
      "The chain: {chain} > ",
    ]
    expect values_in(listed[1]) == ["At least: 35.500 mm > 35.000 mm"]
    expect values_in(listed[2])[2..]
      == ["At least:  > 35.500 mm", "At most:  > 41.000 mm", "The chain:  > {chain}"]
    expect anonymous().send(Server.changes.search(none, Query {})) fails e and e.kind is :signed_out
  })
}

test "a change to a part has a revision, though it leaves no earlier drawing" {
  play(() => {
    plant = Factory.with_sample()
    plant.resize(plant.arm_id, 519.5, 520.5)
    plant.change_part(plant.arm_id, arm => Part { ..arm, name: "Arm" })
    cap_id = plant.add_part(factory.part("C-1", "Cap", 5, 60))
    plant.resize(cap_id, 5, 6)
    plant.resize(cap_id, 5, 6)
    expect history_of(plant.rae, none)[..4].map(values_in) == [
      ["Largest allowed: 60.000 mm > 6.000 mm"],
      [
        "Part number:  > C-1",
        "Name:  > Cap",
        "What's measured:  > Length",
        "Smallest allowed:  > 5.000 mm",
        "Largest allowed:  > 60.000 mm",
      ],
      ["Name: Driver arm > Arm"],
      ["Smallest allowed: 519.600 mm > 519.500 mm", "Largest allowed: 520.400 mm > 520.500 mm"],
    ]
  })
}

test "a chain names its parts as they were called, after they're renumbered and deleted" {
  play(() => {
    plant = Factory.with_sample()
    (id, gap_id) = (plant.part_id("BU-550", "Bore"), plant.gap_id("Shaft to bushing"))
    plant.resize(id, 12.04, 12.06)
    plant.delete_gap(gap_id)
    plant.rae.send(Server.reviews.close_earlier(1, ""))
    plant.change_part(id, was => Part { ..was, number: "X-1" })
    plant.delete_part(id)
    expect values_in(history_of(plant.pat, gap_id)[0])[4]
      == "The chain: + BU-550 Pivot bushing · Bore, − PS-510 Pivot shaft · Diameter > "
  })
}

test "a link that's taken out and put back is no change, but one that's moved is" {
  play(() => {
    Factory { eva, edge, edge_id, .. } = Factory()
    put_back = Gap { ..edge, chain: edge.chain.map(link => Link { ..link, id: link.id + 7 }) }
    expect eva.send(Server.gaps.update(edge_id, Edit.of(edge, put_back))) == edge
    moved = Gap { ..edge, chain: edge.chain.reversed() }
    _ = eva.send(Server.gaps.update(edge_id, Edit.of(edge, moved)))
    expect history_of(eva, edge_id).map(it => it.deed) == [:changed, :added]
  })
}

test "a sample that's loaded again doesn't inherit the deleted one's past" {
  play(() => {
    plant = Factory.with_sample()
    eva = plant.eva
    plant.resize(plant.glass_id, 869.4, 870.8)
    plant.rae.send(Server.reviews.close_earlier(1, ""))
    for gap in eva.send(Server.gaps.list()) { plant.delete_gap(gap.id) }
    for part in eva.send(Server.parts.list()) { plant.delete_part(part.id) }

    eva.send(Server.sample.load())
    for part in eva.send(Server.parts.list()) {
      expect history_of(eva, part.id).map(it => it.deed) == [:added]
      expect eva.send(Server.parts.one(part.id)).earlier == []
    }
  })
}

// ## Through the page

test "a gap's history is reached from its screen, and from the whole one once it's deleted"
    with test_tabs {
  play(() => {
    plant = Factory.with_sample()
    own = plant.pat.open_tab("/gaps/{plant.edge_id}")
    own.click("See its history")
    expect own.texts(css("hgroup p")) == ["Driver blade to windshield edge"]
    expect own.texts(css(".deed span")) == ["Added by eva"]
    own.close()

    loosen_and_delete(plant)
    tab = plant.pat.open_tab("/")
    tab.click("History")
    expect tab.count(css("tbody tr")) == 20
    tab.click(css("tbody tr:first-child a"))
    expect tab.texts(css(".deed span")) == ["Deleted by eva", "Changed by eva", "Added by eva"]
    expect tab.texts(css(".deed small")).map(date => Text(date.cut(',').0))
      == ["Mar 3", "Mar 2", "Mar 1"]
    expect tab.texts(css("tr:nth-child(1) dd"))[2..4] == ["35.000 mm", "41.000 mm"]
    expect tab.texts(css("tr:nth-child(1) .in-lines span")) == [
      "+ WS-100 Windshield · Pivot to top edge",
      "− WA-210 Driver arm · Length",
      "− AD-030 Blade adapter · Offset",
      "− WB-600 Driver blade · Center to tip",
    ]
    expect tab.texts(css("tr:nth-child(2) dt")) == ["At least"]
    expect tab.texts(css("tr:nth-child(2) dd")) == ["35.500 mm → 35.000 mm"]
  })
}

test "the history comes in pages, and can be searched by an old name or by who" with test_tabs {
  play(() => {
    tab = signed_in("admin").open_tab("/history")
    expect tab.is_visible("No changes have been recorded yet.")

    plant = Factory()
    (bo, _) = invited("bo", :engineer)
    _ = bo.send(plant.changing_part(plant.arm_id, arm => Part { ..arm, name: "Lever" }))

    (glass, lever, old_arm) = ("G-1 Glass · Length", "A-1 Lever · Length", "A-1 Arm · Length")
    tab.visit("/history?page_size=4")
    expect tab.texts(css("tbody a")) == [lever, "Reach", "Edge", "B-1 Blade · Length"]
    tab.click("Next page")
    expect tab.texts(css("tbody a")) == [old_arm, glass]

    for (words, found) in [("ARM", 2), ("arm bo", 1), ("reach", 1)] {
      tab.type("Search", words)
      wait(1s)
      expect tab.count(css("tbody a")) == found
    }

    tab.visit("/parts/{plant.arm_id}")
    tab.click("See its history")
    expect tab.texts(css("hgroup p")) == [lever] and tab.texts(css("tbody a")) == [lever, old_arm]
    expect tab.texts(css("dd"))[0] == "Arm → Lever"
    expect anonymous().open_tab("/history").is_visible("Password")
  })
}

// ## Records that read alike

test "a swap for a record whose number and name read the same when joined shows in the history"
    with test_tabs {
  play(() => {
    plant = Factory.with_sample()
    twin = Part { ..factory.part("WB-600 Driver", "blade", 299.5, 300.5), feature: "Center to tip" }
    _ = plant.add_part(twin)
    (old_name, new_name) =
      ("WB-600 Driver blade · Center to tip", "“WB-600 Driver” blade · Center to tip")

    gap_id = plant.gap_id("Blade to blade, parked")
    tab = plant.eva.open_tab("/gaps/{gap_id}/edit")
    tab.click("Remove {old_name}")
    tab.type("Add a part", "WB-600 Driver blade")
    expect tab.texts(css("[role=option]")) == [old_name, new_name]
    tab.click(css("[role=option]", text: new_name))
    tab.type("Effect of {new_name}", "subtracts")
    tab.click("Save gap")

    tab.click("See its history")
    expect tab.texts(css("tr:nth-child(1) dt")) == ["The chain"]
    lines = tab.texts(css("tr:nth-child(1) .in-lines span"))
    expect lines[..4] == lines[6..10] and lines[4..6] == ["− {old_name}", "↓ became"]
    expect lines[10..] == ["− {new_name}"]

    asking = plant.pat.open_tab("/exceptions/new")
    asking.type("Part", "WB-600")
    expect asking.texts(css("[role=option]")) == [old_name, new_name]
  })
}

// What the history shows of a revision that's already saved, in which a gap's chain changed.
fn shown_for(was: List<NamedLink>, now: List<NamedLink>) -> List<Difference> {
  var db = State {}
  gap = NamedGap { name: "Edge", purpose: "", limits: Limits { least: 0 }, chain: was }
  change: Change = :gap(gap, NamedGap { ..gap, chain: now })
  stamp = Stamp { user_id: "eva", at: Moment.epoch() }
  db.history.put(1, Revision { id: "edge", change, stamp })
  copy search(backend.fake_user("pat"), db, none, Query {}).page.rows[0].differences
}

test "so does one that was saved while the two records had the same title" {
  arm = NamedLink { sign: :adds, part_id: "arm", part: "WA-210 Driver arm · Length" }
  blade = NamedLink { sign: :subtracts, part_id: "old", part: "WB-600 Driver blade · Tip" }
  expect shown_for([arm, blade], [arm, NamedLink { ..blade, part_id: "new" }]) == [
    Difference {
      label: "The chain",
      before: ["+ {arm.part}", "− {blade.part} (record 1)"],
      after: ["+ {arm.part}", "− {blade.part} (record 2)"],
    },
  ]
}

// Two of these had the same title.
table Record | title: Str {
  blade      | "B-1 Blade · Length"
  twin       | "B-1 Blade · Length"
  arm        | "A-1 Arm · Length"
}

type Links = List<(Sign, Record)> where 1 <= it.size <= 3

fn as_saved(links: Links) -> List<NamedLink> {
  links.map(((sign, record)) => NamedLink { sign, part_id: record.name, part: record.title })
}

test "a revision lists a chain just when it changed, and each changed link reads differently" (
  was: Links,
  now: Links,
) {
  shown = shown_for(as_saved(was), as_saved(now))
  expect shown.size == if was == now { 0 } else { 1 }
  for chain in shown {
    expect (chain.before.size, chain.after.size) == (was.size, now.size)
    for i in 0..min(was.size, now.size) {
      expect (chain.before[i] == chain.after[i]) == (was[i] == now[i])
    }
  }
}
