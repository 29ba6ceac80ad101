import tasks
import test_tabs { css }
import server/scenarios
import ./people { invited }
import ./factory { Factory, arm, blade, cap }
import ./main { play }

test "a part is listed with its allowed sizes" with scenarios, test_tabs {
  play(() => {
    eva = invited("eva", :engineer).0
    _ = eva.send(Server.parts.add(arm))
    expect eva.open_tab("/parts").texts(css("tbody td"))
      == ["A-1", "Arm", "Length", "299.700", "300.200", "0"]
  })
}

test "one size isn't recorded twice, however it's spelled" with scenarios {
  play(() => {
    eva = invited("eva", :engineer).0
    _ = eva.send(Server.parts.add(arm))
    expect eva.send(Server.parts.add(Part { ..arm, number: "a-1 ", feature: "LENGTH" })) fails e
      and e.message.contains("already has a size called")
    _ = eva.send(Server.parts.add(Part { ..arm, feature: "Height" }))
  })
}

test "nor is one that differs only in ways that don't show" with scenarios {
  play(() => {
    eva = invited("eva", :engineer).0
    tip = Part { ..arm, feature: "Tip height" }
    _ = eva.send(Server.parts.add(tip))
    twin = each(
      Part { ..tip, feature: "Tip  height" },
      Part { ..tip, feature: "Tip\u{a0}height" },  // a no-break space
      Part { ..tip, number: "A\u{2011}1" },        // a no-break hyphen
      Part { ..tip, number: "A-1\u{200e}" },       // a direction mark
    )

    expect eva.send(Server.parts.add(twin)) fails e
      and e.message.contains("already has a size called")
  })
}

test "only an engineer can record, change or delete a part" with scenarios {
  play(() => {
    id = Factory().arm_id
    (other, _) = invited("bo", each(:production, :reviewer, :admin))
    refusal = "Only an engineer can change parts and gaps."
    expect other.send(Server.parts.add(arm)) fails e and e.message == refusal
    expect other.send(Server.parts.update(id, Edit.of(arm, blade))) fails e and e.message == refusal
    expect other.send(Server.parts.delete(id, Seen.of(arm))) fails e and e.message == refusal
  })
}

test "a drawing can't be widened into room that an open exception is using" with scenarios {
  play(() => {
    plant = Factory()
    plant.grant(plant.ask(plant.arm_id, 300.5))
    too_wide = Edit.of(blade, Part { ..blade, largest: 180.301 })
    expect plant.eva.send(Server.parts.update(plant.blade_id, too_wide)) fails e
      and e.message
        == "With EX-1 open, “Edge” could narrow to 18.599 mm, which is 1 µm under its limit."

    plant.resize(plant.blade_id, 179.8, 180.3)
    expect plant.worst_cases()[0] == "Edge: 18.600 to 21.000 mm"
    expect plant.eva.send(Server.parts.update(plant.blade_id, too_wide)) fails e
      and e.code == "changed_elsewhere"
  })
}

test "when an engineer and a reviewer go for the same room at once, only one gets it"
    with scenarios {
  play(() => {
    plant = Factory()
    granting = plant.granting(plant.ask(plant.arm_id, 300.5))
    widening = plant.changing_part(plant.blade_id, was => Part { ..was, largest: 180.35 })
    simulate(only: [], () => {
      replies = tasks.map_index(2, i => if i == 0 {
        plant.rae.post_call(granting)
      } else {
        plant.eva.post_call(widening)
      })

      expect replies.map(reply => reply.status()).sorted() == [200, 400]
    })
  })
}

test "a part that a gap or an exception refers to isn't deleted, or made into another"
    with scenarios {
  play(() => {
    plant = Factory()
    expect plant.delete_part(plant.arm_id) fails e
      and e.message == "This part can't be deleted while it's in the chain of “Edge”."

    id = plant.add_part(cap)
    _ = plant.ask(id, 7)
    expect plant.delete_part(id) fails e and e.message.contains("exceptions on record")
    for other in [Part { ..cap, number: "C-2" }, Part { ..cap, feature: "Height" }] {
      expect plant.change_part(id, _ => other) fails e
        and e.message.contains("exceptions on record")
    }

    plant.change_part(id, was => Part { ..was, name: "Nut cap" })
  })
}

// ## Through the page

test "an engineer records a part, corrects it, and deletes it" with scenarios, test_tabs {
  play(() => {
    tab = invited("eva", :engineer).0.open_tab("/parts")
    tab.click("New part")
    tab.type("Part number", "C-1")
    tab.type("Name", "Cap")
    tab.type("What's measured", "Height")
    tab.type("Smallest allowed", "6.5")
    tab.type("Largest allowed", "6.025")
    tab.click("Save part")
    expect tab.has_text(css("form"), "The smallest size can't be more than the largest.")
    tab.type("Smallest allowed", "5.9")
    tab.click("Save part")

    tab.click("C-1")
    expect tab.texts(css(".facts dd")) == ["5.900 to 6.025 mm"]
    tab.click("Edit")
    tab.type("Largest allowed", "6.1")
    tab.click("Save part")
    expect tab.texts(css(".facts dd")) == ["5.900 to 6.100 mm"]
    tab.click("Delete")
    tab.click("Delete part")
    expect tab.is_visible("No parts have been recorded yet.")
  })
}

test "a part's screen shows the room that's left, its gaps and its exceptions"
    with scenarios, test_tabs {
  play(() => {
    plant = Factory()
    plant.grant(plant.ask(plant.blade_id, 180.35))
    plant.rae.send(plant.refusing(plant.ask(plant.arm_id, 301)))
    _ = plant.ask(plant.arm_id, 300.5)
    tab = plant.pat.open_tab("/parts")
    expect tab.texts(css("tbody a")) == ["A-1", "B-1", "G-1"] and not tab.is_visible("New part")
    expect tab.texts(css("td:last-child")) == ["2", "2", "1"]

    // Reach has 0.4 mm for a short arm, and the blades have left Edge 0.25 mm for a long one.
    tab.click("A-1")
    expect tab.texts(css(".facts dd")) == ["299.700 to 300.200 mm", "299.300 to 300.450 mm"]
    expect tab.texts(css("tbody a")) == ["Edge", "Reach"] and not tab.is_visible("Edit")
    expect tab.texts(css(".exception-row a")) == ["Arm, 300 µm over"]
    tab.click("Request an exception")
    expect tab.value("Part") == "A-1 Arm · Length"
  })
}

test "a request says so if its drawing has changed since" with scenarios, test_tabs {
  play(() => {
    plant = Factory()
    number = plant.ask(plant.arm_id, 300.5)
    plant.resize(plant.arm_id, 299.7, 300.4)
    tab = plant.rae.open_tab("/exceptions/{number}")
    expect tab.is_visible("299.700 to 300.200 mm") and tab.is_visible("300 µm over")
    expect tab.has_text(css("main"), "It now allows 299.700 to 300.400 mm.")
  })
}
