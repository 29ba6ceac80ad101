import server/scenarios
import ./factory { Factory, gap }
import ./main { play }
import ./people { invited }

with scenarios

test "gaps are listed with their worst cases, tightest first" {
  play(() => {
    expect Factory().worst_cases() == ["Reach: 479.500 to 480.300 mm", "Edge: 19.100 to 21.000 mm"]
  })
}

test "a gap may land exactly on its limits, but not a micrometer past either" {
  play(() => {
    Factory { eva, edge, edge_id, .. } = Factory()
    too_high = Gap { ..edge, limits: Limits { least: 19.101, most: 21 } }
    expect eva.send(Server.gaps.update(edge_id, Edit.of(edge, too_high))) fails e
      and e.message == "“Edge” could narrow to 19.100 mm, which is 1 µm under its limit."

    too_low = Gap { ..edge, name: "New", limits: Limits { least: 19.1, most: 20.999 } }
    expect eva.send(Server.gaps.add(too_low)) fails e
      and e.message == "“New” could widen to 21.000 mm, which is 1 µm over its limit."

    exact = Gap { ..edge, limits: Limits { least: 19.1, most: 21 } }
    expect eva.send(Server.gaps.update(edge_id, Edit.of(edge, exact))) == exact
  })
}

test "a part that's in a chain twice counts as two pieces" {
  play(() => {
    plant = Factory()
    twins = gap("Twins", Limits { least: -9 }, [(:adds, plant.arm_id), (:subtracts, plant.arm_id)])
    _ = plant.eva.send(Server.gaps.add(twins))
    expect plant.worst_cases().has("Twins: -0.500 to 0.500 mm")
  })
}

test "a gap needs a name of its own, and parts that exist" {
  play(() => {
    Factory { eva, edge, .. } = Factory()
    expect eva.send(Server.gaps.add(Gap { ..edge, name: " EDGE" })) fails e
      and e.message == "Another gap has that name."
    expect eva.send(Server.gaps.add(gap("New", Limits { least: 0 }, [(:adds, "gone")]))) fails e
      and e.message.contains("has been deleted")
  })
}

test "a gap isn't changed or deleted from a screen that's out of date" {
  play(() => {
    Factory { eva, edge, edge_id, .. } = Factory()
    renamed = eva.send(Server.gaps.update(edge_id, Edit.of(edge, Gap { ..edge, name: "Rim" })))
    late = Edit.of(edge, Gap { ..edge, name: "Border" })
    expect eva.send(Server.gaps.update(edge_id, late)) fails e and e.code == "changed_elsewhere"
    expect eva.send(Server.gaps.delete(edge_id, Seen.of(edge))) fails e
      and e.code == "changed_elsewhere"
    eva.send(Server.gaps.delete(edge_id, Seen.of(renamed)))
    expect eva.send(Server.gaps.list()).map(listed => listed.name) == ["Reach"]
  })
}

test "only an engineer can record, change or delete a gap" {
  play(() => {
    Factory { edge, edge_id, .. } = Factory()
    (other, _) = invited("bo", each(:production, :reviewer, :admin))
    loose = Gap { ..edge, name: "Loose", limits: Limits { least: 0 } }
    expect other.send(Server.gaps.add(loose)) fails e and e.kind is :forbidden
    expect other.send(Server.gaps.update(edge_id, Edit.of(edge, loose))) fails e
      and e.kind is :forbidden
    expect other.send(Server.gaps.delete(edge_id, Seen.of(edge))) fails e and e.kind is :forbidden
  })
}
