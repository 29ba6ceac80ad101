import calls { Edit, Seen }
import time
import server/scenarios { TestClient, anonymous, kill, start, wait }
import ../share/sizes { Limits }
import ./drawings { Gap, Link }
import ./factory { Factory }
import ./gaps
import ./main { play }
import ./parts
import ./reviews
import ./sample

with scenarios

fn history_of(reader: TestClient, id: Text?) -> List<ListedChange> {
  reader.send(Server.changes.search(id, Query {})).page.rows
}

fn values_in(entry: ListedChange) -> List<Text> {
  entry.differences.map(it => "{it.label}: {it.before.join(", ")} > {it.after.join(", ")}")
}

// Raises the edge's lower limit too far, lowers it, saves it again as it is, and deletes it.
fn loosen_and_delete(plant: Factory) {
  Factory { eva, edge, edge_id, .. } = plant
  raised = Gap { ..edge, limits: Limits { ..edge.limits, least: 36.5 } }
  expect eva.send(Server.gaps.update(edge_id, Edit.of(edge, raised))) fails e
    and e.message.contains("under its limit")
  wait(24h)
  lowered = Gap { ..edge, limits: Limits { ..edge.limits, least: 35 } }
  _ = eva.send(Server.gaps.update(edge_id, Edit.of(edge, lowered)))
  _ = eva.send(Server.gaps.update(edge_id, Edit.of(lowered, lowered)))
  wait(24h)
  eva.send(Server.gaps.delete(edge_id, Seen.of(lowered)))
}

test "a gap's history has what was saved, newest first, and outlasts the gap and a restart" {
  play(() => {
    plant = Factory.with_sample()
    loosen_and_delete(plant)
    kill()
    start([])
    entries = history_of(plant.pat, plant.edge_id)
    expect entries.map(it => "{it.deed.name} by {it.who} on {time.date(it.at)}") == [
      "deleted by eva on 2027-03-03",
      "changed by eva on 2027-03-02",
      "added by eva on 2027-03-01",
    ]

    chain = [
      "+ WS-100 Windshield · Pivot to top edge",
      "− WA-210 Driver arm · Length",
      "− AD-030 Blade adapter · Offset",
      "− WB-600 Driver blade · Center to tip",
    ].join(", ")

    expect values_in(entries[0]) == [
      "Name: Driver blade to windshield edge > ",
      "Why it matters: {plant.edge.purpose} > ",
      "At least: 35.000 mm > ",
      "At most: 41.000 mm > ",
      "The chain: {chain} > ",
    ]
    expect values_in(entries[1]) == ["At least: 35.500 mm > 35.000 mm"]
    expect values_in(entries[2])[2..]
      == ["At least:  > 35.500 mm", "At most:  > 41.000 mm", "The chain:  > {chain}"]
    expect anonymous().send(Server.changes.search(none, Query {})) fails e and e.kind is :signed_out
  })
}

test "a change to a part has an entry, though it leaves no earlier drawing" {
  play(() => {
    plant = Factory.with_sample()
    plant.resize(plant.arm_id, 519.5, 520.5)
    arm = plant.eva.send(Server.parts.one(plant.arm_id)).part
    _ = plant.eva.send(Server.parts.update(plant.arm_id, Edit.of(arm, Part { ..arm, name: "Arm" })))
    cap_id = plant.eva.send(Server.parts.add(factory.part("C-1", "Cap", 5, 60)))
    plant.resize(cap_id, 5, 6)
    plant.resize(cap_id, 5, 6)
    expect history_of(plant.rae, none)[..4].map(values_in) == [
      ["Largest allowed: 60.000 mm > 6.000 mm"],
      [
        "Part number:  > C-1",
        "Name:  > Cap",
        "What's measured:  > Length",
        "Smallest allowed:  > 5.000 mm",
        "Largest allowed:  > 60.000 mm",
      ],
      ["Name: Driver arm > Arm"],
      ["Smallest allowed: 519.600 mm > 519.500 mm", "Largest allowed: 520.400 mm > 520.500 mm"],
    ]
  })
}

test "a chain names its parts as they were called, after they're renumbered and deleted" {
  play(() => {
    plant = Factory.with_sample()
    gap_id = factory.gap_named(plant.eva, "Shaft to bushing")
    gap = plant.eva.send(Server.gaps.one(gap_id)).gap
    id = gap.chain[0].part_id
    plant.resize(id, 12.04, 12.06)
    plant.eva.send(Server.gaps.delete(gap_id, Seen.of(gap)))
    plant.rae.send(Server.reviews.close_earlier(1, ""))
    was = plant.eva.send(Server.parts.one(id)).part
    now = plant.eva.send(Server.parts.update(id, Edit.of(was, Part { ..was, number: "X-1" })))
    plant.eva.send(Server.parts.delete(id, Seen.of(now)))
    expect values_in(history_of(plant.pat, gap_id)[0])[4]
      == "The chain: + BU-550 Pivot bushing · Bore, − PS-510 Pivot shaft · Diameter > "
  })
}

test "a link that's taken out and put back is no change, but one that's moved is" {
  play(() => {
    Factory { eva, edge, edge_id, .. } = Factory()
    put_back = Gap { ..edge, chain: edge.chain.map(link => Link { ..link, id: link.id + 7 }) }
    expect eva.send(Server.gaps.update(edge_id, Edit.of(edge, put_back))) == edge
    moved = Gap { ..edge, chain: edge.chain.reversed() }
    _ = eva.send(Server.gaps.update(edge_id, Edit.of(edge, moved)))
    expect history_of(eva, edge_id).map(it => it.deed) == [:changed, :added]
  })
}

test "a sample that's loaded again doesn't inherit the deleted one's past" {
  play(() => {
    plant = Factory.with_sample()
    eva = plant.eva
    plant.resize(plant.glass_id, 869.4, 870.8)
    plant.rae.send(Server.reviews.close_earlier(1, ""))
    for gap in eva.send(Server.gaps.list()) {
      eva.send(Server.gaps.delete(gap.id, Seen.of(eva.send(Server.gaps.one(gap.id)).gap)))
    }

    for part in eva.send(Server.parts.list()) {
      eva.send(Server.parts.delete(part.id, Seen.of(eva.send(Server.parts.one(part.id)).part)))
    }

    eva.send(Server.sample.load())
    for part in eva.send(Server.parts.list()) {
      expect history_of(eva, part.id).map(it => it.deed) == [:added]
      expect eva.send(Server.parts.one(part.id)).earlier == []
    }
  })
}
