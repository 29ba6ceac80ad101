import test_tabs { css }
import server/scenarios
import ./factory { Factory }
import ./main { play }

with scenarios

fn worst_cases(effect: Effect) -> List<Text> {
  [effect.gap_name, effect.drawn.text(), effect.without.text(), effect.with_it.text()]
}

test "a request shows each gap that its part is in, as drawn, as it is and as it would be" {
  play(() => {
    plant = Factory()
    plant.grant(plant.ask(plant.blade_id, 180.35))
    shown = plant.read(plant.ask(plant.arm_id, 300.5)).case.effects
    expect shown.map(worst_cases) == [
      ["Edge", "19.100 to 21.000 mm", "18.850 to 21.000 mm", "18.550 to 21.000 mm"],
      ["Reach", "479.500 to 480.300 mm", "479.500 to 480.550 mm", "479.500 to 480.850 mm"],
    ]
    expect shown.all(effect => effect.others == [1])
    expect plant.read(plant.ask(plant.glass_id, 499)).case.effects.map(it => it.gap_name)
      == ["Edge"]
  })
}

test "a request names just the waiting ones that granting it would shut out" {
  play(() => {
    plant = Factory()
    arms = plant.ask(plant.arm_id, 300.5)
    rival = plant.ask(plant.blade_id, 180.35)
    _still_fits = plant.ask(plant.blade_id, 180.3)
    never_fits = plant.ask(plant.blade_id, 181)
    expect plant.read(arms).shuts_out == [rival]
    expect plant.read(never_fits).shuts_out.is_empty()
  })
}

test "the figures that a decision rested on are kept" {
  play(() => {
    plant = Factory()
    arms = plant.ask(plant.arm_id, 300.5)
    seen = plant.read(arms).case.effects
    plant.grant(arms)
    plant.grant(plant.ask(plant.blade_id, 180.2))
    expect plant.read(arms).effects_when_decided == seen
    expect worst_cases(plant.read(arms).case.effects[0])
      == ["Edge", "19.100 to 21.000 mm", "19.000 to 21.000 mm", "18.700 to 21.000 mm"]
  })
}

// ## Through the page

test "a request's screen shows its facts, and each gap's figures and gauge" with test_tabs {
  play(() => {
    plant = Factory()
    plant.grant(plant.ask(plant.blade_id, 180.35))
    tab = plant.eva.open_tab("/exceptions/{plant.ask(plant.arm_id, 300.5)}")
    expect tab.texts(css(".facts dd"))
      == ["300.500 mm", "299.700 to 300.200 mm", "300 µm over", "LOT-7", "1,200"]
    expect tab.texts(css(".verdict > *")) == [
      "It doesn't fit",
      "“Edge” could narrow to 18.550 mm, which is 50 µm under its limit.",
      "It's safe alone, but not with what's already open: EX-1.",
    ]
    expect tab.texts(css(".effect h3")) == ["Edge", "Reach"]
    expect tab.texts(css(".effect .badge")) == ["50 µm past the limit", "400 µm to spare"]
    expect tab.texts(css(".fails dd"))
      == ["18.600 to 21.700 mm", "18.850 to 21.000 mm", "18.550 to 21.000 mm", "EX-1"]

    // The 3.15 mm from 18.55 to 21.7 run from 10% to 90%.
    expect factory.bar(tab, ".fails .this") == "10.00% + 62.22%"
    expect factory.bar(tab, ".fails .open") == "17.62% + 54.60%"
    expect factory.bar(tab, ".fails .drawn") == "23.97% + 48.25%"
    expect factory.bar(tab, ".fails .track + .beyond") == "0.00% + 11.27%"
  })
}

test "the verdict tells a fit from a hopeless request, and from one that nothing checks"
    with test_tabs {
  play(() => {
    plant = Factory()
    (arms, _) = (plant.ask(plant.arm_id, 300.5), plant.ask(plant.blade_id, 180.35))
    tab = plant.eva.open_tab("/exceptions/{arms}")
    expect tab.is_visible("The tightest gap would have 200 µm to spare.")
    expect tab.is_visible("Granting this would leave no room for EX-2.")

    tab.visit("/exceptions/{plant.ask(plant.arm_id, 300.7)}")
    expect tab.is_visible("It fits") and tab.is_visible("At the limit")

    tab.visit("/exceptions/{plant.ask(plant.arm_id, 298.5)}")
    expect tab.is_visible("1,200 µm under") and tab.count(css(".fails")) == 2
    expect tab.is_visible("It wouldn't fit even with no other exception or earlier drawing open.")

    cap_id = plant.add_part(factory.cap)
    tab.visit("/exceptions/{plant.ask(cap_id, 7)}")
    expect tab.is_visible("Nothing to check it against")

    tab.visit("/exceptions/99")
    expect tab.is_visible("There's no EX-99.")
  })
}

test "a granted exception shows its figures now and then, and its history" with test_tabs {
  play(() => {
    plant = Factory()
    arms = plant.ask(plant.arm_id, 300.5)
    plant.grant(arms)
    plant.grant(plant.ask(plant.blade_id, 180.2))
    tab = plant.eva.open_tab("/exceptions/{arms}")
    expect tab.texts(css(".effect .badge")) == ["100 µm to spare", "400 µm to spare"]
    tab.click("When it was granted")
    expect tab.texts(css(".effect .badge")) == ["200 µm to spare", "400 µm to spare"]

    scenarios.wait(48h)
    plant.rae.send(factory.closing(arms, note: "Used up."))
    tab.reload()
    expect tab.texts(css(".badge")) == ["Closed", "200 µm to spare", "400 µm to spare"]
    expect tab.texts(css(".history strong"))
      == ["Requested by pat", "Granted by rae", "Closed by rae"]
    expect tab.texts(css(".history small")).map(date => Text(date.cut(',').0))
      == ["Mar 1", "Mar 1", "Mar 3"]
    expect tab.texts(css(".history p")) == ["The die is worn.", "Used up."]
  })
}
