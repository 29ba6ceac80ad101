import test_tabs { css }
import server/scenarios
import ./factory { Factory, gap }
import ./main { play }
import ./people { invited }

with scenarios

test "gaps are listed with their worst cases, tightest first" {
  play(() => {
    expect Factory().worst_cases() == ["Reach: 479.500 to 480.300 mm", "Edge: 19.100 to 21.000 mm"]
  })
}

test "a gap may land exactly on its limits, but not a micrometer past either" {
  play(() => {
    Factory { eva, edge, edge_id, .. } = Factory()
    too_high = Gap { ..edge, limits: Limits { least: 19.101, most: 21 } }
    expect eva.send(Server.gaps.update(edge_id, Edit.of(edge, too_high))) fails e
      and e.message == "“Edge” could narrow to 19.100 mm, which is 1 µm under its limit."

    too_low = Gap { ..edge, name: "New", limits: Limits { least: 19.1, most: 20.999 } }
    expect eva.send(Server.gaps.add(too_low)) fails e
      and e.message == "“New” could widen to 21.000 mm, which is 1 µm over its limit."

    exact = Gap { ..edge, limits: Limits { least: 19.1, most: 21 } }
    expect eva.send(Server.gaps.update(edge_id, Edit.of(edge, exact))) == exact
  })
}

test "an exception isn't blamed for a gap that would fail without it" {
  play(() => {
    plant = Factory()
    plant.grant(plant.ask(plant.arm_id, 300.5))
    expect plant.set_limits(plant.edge_id, Limits { least: 20 }) fails e
      and e.message == "“Edge” could narrow to 19.100 mm, which is 900 µm under its limit."
  })
}

test "a part that's in a chain twice counts as two pieces" {
  play(() => {
    plant = Factory()
    twins = gap("Twins", Limits { least: -9 }, [(:adds, plant.arm_id), (:subtracts, plant.arm_id)])
    _ = plant.add_gap(twins)
    expect plant.worst_cases().has("Twins: -0.500 to 0.500 mm")
  })
}

test "a new gap counts an exception that was granted while its part was in none" with test_tabs {
  play(() => {
    plant = Factory.with_sample()
    cap_id = plant.add_part(factory.cap)
    plant.rae.open_tab("/exceptions/{plant.ask(cap_id, 7)}").click("Grant")
    tight = gap("Cap room", Limits { least: 5, most: 6.999 }, [(:adds, cap_id)])
    expect plant.add_gap(tight) fails e
      and e.message
        == "With EX-1 open, “Cap room” could widen to 7.000 mm, which is 1 µm over its limit."
    id = plant.add_gap(Gap { ..tight, limits: Limits { least: 5, most: 7 } })
    expect plant.delete_gap(id) fails e
      and e.message.starts_with("“Cap room” has to go on counting EX-1.")
  })
}

test "a chain has up to 50 parts, and an exception counts in each of its part's places"
    with test_tabs {
  play(() => {
    plant = Factory.with_sample()
    washer_id = plant.part_id("TW-530", "Thickness")
    links = List.filled_by(51, id => Link { id, part_id: washer_id, sign: :adds })

    // A Gap can't hold such a chain, so this is sent as text.
    chain = links.map(it => "\{\"id\":{it.id},\"part_id\":\"{washer_id}\",\"sign\":\"adds\"}")
    others = `"name":"Stack","purpose":"","limits":{"least":0,"most":41.5}`
    reply =
      plant.eva.post("/_calls/gaps/add", "\{\"gap\":\{{others},\"chain\":[{chain.join(",")}]}}")
    expect reply.status() == 400 and reply.contains("A chain needs from 1 to 50 parts.")

    limits = Limits { least: 0, most: 41.5 }
    _ = plant.add_gap(Gap { name: "Stack", purpose: "", limits, chain: links[..50] })
    expect plant.worst_cases().has("Stack: 39.000 to 41.000 mm")
    tab = plant.rae.open_tab("/exceptions/{plant.ask(washer_id, 0.83)}")
    expect tab.is_visible("It fits") and tab.texts(css(".effect .badge"))[0] == "At the limit"
    tab.visit("/exceptions/{plant.ask(washer_id, 0.831)}")
    expect tab.texts(css(".fails .badge")) == ["50 µm past the limit"]
  })
}

test "a gap needs a name of its own, and parts that exist" {
  play(() => {
    Factory { eva, edge, .. } = Factory()
    expect eva.send(Server.gaps.add(Gap { ..edge, name: " EDGE" })) fails e
      and e.message == "Another gap has that name."
    expect eva.send(Server.gaps.add(gap("New", Limits { least: 0 }, [(:adds, "gone")]))) fails e
      and e.message.contains("has been deleted")
  })
}

test "a gap isn't changed or deleted from a screen that's out of date" {
  play(() => {
    Factory { eva, edge, edge_id, .. } = Factory()
    renamed = eva.send(Server.gaps.update(edge_id, Edit.of(edge, Gap { ..edge, name: "Rim" })))
    late = Edit.of(edge, Gap { ..edge, name: "Border" })
    expect eva.send(Server.gaps.update(edge_id, late)) fails e and e.code == "changed_elsewhere"
    expect eva.send(Server.gaps.delete(edge_id, Seen.of(edge))) fails e
      and e.code == "changed_elsewhere"
    eva.send(Server.gaps.delete(edge_id, Seen.of(renamed)))
    expect eva.send(Server.gaps.list()).map(listed => listed.name) == ["Reach"]
  })
}

test "only an engineer can record, change or delete a gap" {
  play(() => {
    Factory { edge, edge_id, .. } = Factory()
    (other, _) = invited("bo", each(:production, :reviewer, :admin))
    loose = Gap { ..edge, name: "Loose", limits: Limits { least: 0 } }
    expect other.send(Server.gaps.add(loose)) fails e and e.kind is :forbidden
    expect other.send(Server.gaps.update(edge_id, Edit.of(edge, loose))) fails e
      and e.kind is :forbidden
    expect other.send(Server.gaps.delete(edge_id, Seen.of(edge))) fails e and e.kind is :forbidden
  })
}

// ## Through the page

test "the list shows each worst case, and draws it to scale" with test_tabs {
  play(() => {
    plant = Factory()
    plant.grant(plant.ask(plant.arm_id, 300.5))
    _still_waiting = plant.ask(plant.blade_id, 180.2)
    tab = plant.pat.open_tab("/gaps")
    expect tab.texts(css("tbody a")) == ["Edge", "Reach"]
    expect tab.texts(css("tbody small")) == ["EX-1", "EX-1"]
    expect tab.texts(css("td:nth-child(3)")) == ["18.800 to 21.000 mm", "479.500 to 480.600 mm"]
    expect tab.texts(css(".badge")) == ["200 µm to spare", "400 µm to spare"]

    // The 3.1 mm between the first gap's limits run from 10% to 90%.
    gauge = "tr:has(a[href$='{plant.edge_id}'])"
    expect tab.texts(css("{gauge} text")) == ["18.600", "21.700"]
    expect tab.attribute(css("{gauge} .limit:first-of-type"), "x1") == "10.00%"
    expect tab.attribute(css("{gauge} .limit:last-of-type"), "x1") == "90.00%"
    expect factory.bar(tab, "{gauge} .drawn") == "22.90% + 49.03%"
    expect factory.bar(tab, "{gauge} .open") == "15.16% + 56.77%"
  })
}

test "a gap's screen shows its sum line by line, and its chain to scale" with test_tabs {
  play(() => {
    plant = Factory()
    plant.grant(plant.ask(plant.arm_id, 300.5))
    tab = plant.pat.open_tab("/gaps")
    tab.click("Edge")
    expect tab.texts(css("dd"))
      == ["18.600 to 21.700 mm", "19.100 to 21.000 mm", "18.800 to 21.000 mm"]
    expect tab.is_visible("200 µm to spare") and not tab.is_visible("Delete")
    expect tab.texts(css("td:nth-child(2)"))[..3]
      == ["499.400 to 500.500", "299.700 to 300.200", "179.800 to 180.100"]
    expect tab.texts(css("tr:nth-child(2) .exception-link")) == ["EX-1"]
      and tab.count(css(".exception-link")) == 1
    expect tab.texts(css("td:nth-child(4)")) == ["+499.400", "−300.500", "−180.100", "18.800"]
    expect tab.texts(css("td:nth-child(5)")) == ["+500.500", "−299.700", "−179.800", "21.000"]

    expect factory.bar(tab, ".bar.drawn") == "22.90% + 49.03%"
    expect factory.bar(tab, ".bar.open") == "15.16% + 56.77%"
    expect tab.has_text(css("main"), "Last changed by eva on Mar 1, 2027")

    // The glass's 499.4 mm run from 2% to 98%. The arm comes back to 198.9, and the blade to 18.8.
    ends =
      [1, 2, 3, 4].map(row => tab.attribute(css(".arrow:nth-of-type({row}) .shaft"), "x2") else "")
    expect ends == ["98.00%", "40.23%", "5.61%", "5.61%"]
  })
}

test "an engineer deletes a gap, after being asked" with test_tabs {
  play(() => {
    plant = Factory()
    tab = plant.eva.open_tab("/gaps/{plant.edge_id}")
    tab.click("Delete")
    tab.click("Delete gap")
    expect tab.address() == "/gaps" and tab.texts(css("tbody a")) == ["Reach"]
  })
}

test "an engineer builds a chain, sees its worst case as they go, and saves it" with test_tabs {
  play(() => {
    plant = Factory()
    plant.grant(plant.ask(plant.arm_id, 300.5))
    tab = plant.eva.open_tab("/gaps/new")
    tab.type("Name", "Overhang")
    tab.type("At least", "119")
    tab.type("At most", "120.5")
    tab.click("Save gap")
    expect tab.has_text(css("form"), "A chain needs from 1 to 50 parts.")

    for words in ["arm", "glass", "b-1"] {
      tab.type("Add a part", words)
      tab.press("enter")
    }

    tab.click("Remove G-1 Glass · Length")
    tab.type("Effect of B-1 Blade · Length", "subtracts")
    expect tab.texts(css("output")) == ["119.600 to 120.700 mm"]
      and tab.is_visible("200 µm past the limit")
    tab.click("Save gap")
    expect tab.is_visible(
      "With EX-1 open, “Overhang” could widen to 120.700 mm, which is 200 µm over its limit."
    )

    tab.type("At most", "")
    tab.click("Save gap")
    expect tab.texts(css("dd"))
      == ["at least 119.000 mm", "119.600 to 120.400 mm", "119.600 to 120.700 mm"]
  })
}

test "limits that are the wrong way round are explained, and can be put right" with test_tabs {
  play(() => {
    plant = Factory()
    tab = plant.eva.open_tab("/gaps/{plant.edge_id}")
    tab.click("Edit")
    tab.type("At least", "22")
    tab.click("Save gap")
    expect tab.has_text(css("form"), "The lower limit can't be more than the upper one.")
    tab.type("At least", "19.1")
    tab.click("Save gap")
    expect tab.is_visible("19.100 to 21.700 mm") and tab.is_visible("At the limit")
    expect plant.pat.open_tab("/gaps/new").is_visible("Only an engineer can change parts and gaps.")
  })
}

test "a link that's moved keeps its sign" with test_tabs {
  play(() => {
    plant = Factory()
    tab = plant.eva.open_tab("/gaps/{plant.edge_id}/edit")
    tab.focus("Move G-1 Glass · Length")
    for key in ["space", "arrowdown", "space"] { tab.press(key) }
    tab.click("Save gap")
    expect tab.texts(css("tbody a")) == ["Arm", "Glass", "Blade"]
    expect tab.texts(css("td:nth-child(4)")) == ["−300.200", "+499.400", "−180.100", "19.100"]
  })
}

test "a gap isn't saved without the part that was being typed" with test_tabs {
  play(() => {
    plant = Factory()
    tab = plant.eva.open_tab("/gaps/new")
    tab.type("Name", "Overhang")
    tab.type("At least", "119")
    tab.type("Add a part", "arm")
    tab.press("enter")
    tab.type("Add a part", "bladx")
    tab.press_in(each("Add a part", "Name"), "enter")
    expect tab.address() == "/gaps/new" and plant.worst_cases().size == 2
    expect tab.is_disabled("Save gap") and tab.has_text(css("form"), "Pick this part from the list")
  })
}

test "a chain that's being built is still there after a look at the parts" with test_tabs {
  play(() => {
    tab = Factory().eva.open_tab("/gaps/new")
    tab.type("Name", "Overhang")
    for words in ["arm", "b-1"] {
      tab.type("Add a part", words)
      tab.press("enter")
    }

    tab.type("Effect of B-1 Blade · Length", "subtracts")
    tab.click("Parts")
    tab.back()
    expect tab.value("Name") == "Overhang" and tab.texts(css("output")) == ["119.600 to 120.400 mm"]
  })
}

test "a gap's draft is gone once it has been saved or canceled" with test_tabs {
  play(() => {
    plant = Factory()
    tab = plant.eva.open_tab("/gaps/new")
    tab.type("Name", "Overhang")
    tab.type("At least", "119")
    tab.type("Add a part", "arm")
    tab.press("enter")
    tab.click(each("Save gap", "Cancel"))
    tab.visit("/gaps/new")
    expect tab.value("Name") == "" and tab.count(css(".chain-link")) == 0

    tab.visit("/gaps/{plant.edge_id}/edit")
    tab.click("Remove A-1 Arm · Length")
    tab.click("Cancel")
    tab.click("Edit")
    expect tab.count(css(".chain-link")) == 3
  })
}

test "a draft that's brought back doesn't undo what another engineer has saved since"
    with test_tabs {
  play(() => {
    Factory { eva, edge, edge_id, .. } = Factory()
    tab = eva.open_tab("/gaps/{edge_id}/edit")
    tab.type("Name", "Rim")
    tab.click("Parts")
    tighter = Gap { ..edge, limits: Limits { least: 19, most: 21.7 } }
    _ = invited("bo", :engineer).0.send(Server.gaps.update(edge_id, Edit.of(edge, tighter)))
    tab.back()
    expect tab.value("Name") == "Rim" and tab.value("At least") == "19.000"
    tab.click("Save gap")
    expect eva.send(Server.gaps.one(edge_id)).gap == Gap { ..tighter, name: "Rim" }
  })
}

test "Enter adds no part once what was typed has been cleared, but an arrow can still pick one"
    with test_tabs {
  play(() => {
    tab = Factory().eva.open_tab("/gaps/new")
    tab.type("Add a part", "bladx")
    tab.type("Add a part", "")
    tab.press("enter")
    expect tab.count(css(".chain-link")) == 0
    tab.press("arrowdown")
    tab.press("enter")
    expect tab.texts(css(".chain-link span")) == ["A-1 Arm · Length"]
  })
}
