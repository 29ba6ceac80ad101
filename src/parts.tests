import tasks
import test_tabs { css }
import server/scenarios
import ./people { invited }
import ./factory { Factory, arm, blade }
import ./main { play }

test "a part is listed with its allowed sizes" with scenarios, test_tabs {
  play(() => {
    eva = invited("eva", :engineer).0
    _ = eva.send(Server.parts.add(arm))
    expect eva.open_tab("/parts").texts(css("tbody td"))
      == ["A-1", "Arm", "Length", "299.700", "300.200"]
  })
}

test "one size isn't recorded twice, however it's spelled" with scenarios {
  play(() => {
    eva = invited("eva", :engineer).0
    _ = eva.send(Server.parts.add(arm))
    expect eva.send(Server.parts.add(Part { ..arm, number: "a-1 ", feature: "LENGTH" })) fails e
      and e.message.contains("already has a size called")
    _ = eva.send(Server.parts.add(Part { ..arm, feature: "Height" }))
  })
}

test "only an engineer can record, change or delete a part" with scenarios {
  play(() => {
    id = Factory().arm_id
    (other, _) = invited("bo", each(:production, :reviewer, :admin))
    refusal = "Only an engineer can change parts and gaps."
    expect other.send(Server.parts.add(arm)) fails e and e.message == refusal
    expect other.send(Server.parts.update(id, Edit.of(arm, blade))) fails e and e.message == refusal
    expect other.send(Server.parts.delete(id, Seen.of(arm))) fails e and e.message == refusal
  })
}

test "a drawing can't be widened into room that an open exception is using" with scenarios {
  play(() => {
    plant = Factory()
    plant.grant(plant.ask(plant.arm_id, 300.5))
    too_wide = Edit.of(blade, Part { ..blade, largest: 180.301 })
    expect plant.eva.send(Server.parts.update(plant.blade_id, too_wide)) fails e
      and e.message
        == "With EX-1 open, “Edge” could narrow to 18.599 mm, which is 1 µm under its limit."

    _ = plant.eva.send(Server.parts.update(plant.blade_id, Edit.of(blade, Part {
      ..blade,
      largest: 180.3,
    })))

    expect plant.worst_cases()[0] == "Edge: 18.600 to 21.000 mm"
    expect plant.eva.send(Server.parts.update(plant.blade_id, too_wide)) fails e
      and e.code == "changed_elsewhere"
  })
}

test "when an engineer and a reviewer go for the same room at once, only one gets it"
    with scenarios {
  play(() => {
    plant = Factory()
    granting = plant.granting(plant.ask(plant.arm_id, 300.5))
    widening =
      Server.parts.update(plant.blade_id, Edit.of(blade, Part { ..blade, largest: 180.35 }))
    simulate(only: [], () => {
      replies = tasks.map_index(2, i => if i == 0 {
        plant.rae.post_call(granting)
      } else {
        plant.eva.post_call(widening)
      })

      expect replies.map(reply => reply.status()).sorted() == [200, 400]
    })
  })
}

test "a part that a gap or an exception refers to isn't deleted, or made into another"
    with scenarios {
  play(() => {
    plant = Factory()
    expect plant.eva.send(Server.parts.delete(plant.arm_id, Seen.of(arm))) fails e
      and e.message == "This part can't be deleted while it's in the chain of “Edge”."

    cap = factory.part("C-1", "Cap", 5, 6)
    id = plant.eva.send(Server.parts.add(cap))
    _ = plant.ask(id, 7)
    expect plant.eva.send(Server.parts.delete(id, Seen.of(cap))) fails e
      and e.message.contains("exceptions on record")
    for other in [Part { ..cap, number: "C-2" }, Part { ..cap, feature: "Height" }] {
      expect plant.eva.send(Server.parts.update(id, Edit.of(cap, other))) fails e
        and e.message.contains("exceptions on record")
    }

    _ = plant.eva.send(Server.parts.update(id, Edit.of(cap, Part { ..cap, name: "Nut cap" })))
  })
}
