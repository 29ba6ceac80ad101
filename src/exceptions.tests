import server/scenarios
import ./factory { Factory }
import ./main { play }

with scenarios

fn figures(effect: Effect) -> List<Text> {
  [effect.gap_name, effect.drawn.text(), effect.without.text(), effect.with_it.text()]
}

test "a request shows each gap that its part is in, as drawn, as it is and as it would be" {
  play(() => {
    plant = Factory()
    plant.grant(plant.ask(plant.blade_id, 180.35))
    shown = plant.read(plant.ask(plant.arm_id, 300.5)).case.effects
    expect shown.map(figures) == [
      ["Edge", "19.100 to 21.000 mm", "18.850 to 21.000 mm", "18.550 to 21.000 mm"],
      ["Reach", "479.500 to 480.300 mm", "479.500 to 480.550 mm", "479.500 to 480.850 mm"],
    ]
    expect shown.all(effect => effect.others == [1])
    expect plant.read(plant.ask(plant.glass_id, 499)).case.effects.map(it => it.gap_name)
      == ["Edge"]
  })
}

test "a request names just the waiting ones that granting it would shut out" {
  play(() => {
    plant = Factory()
    arms = plant.ask(plant.arm_id, 300.5)
    rival = plant.ask(plant.blade_id, 180.35)
    _still_fits = plant.ask(plant.blade_id, 180.3)
    never_fits = plant.ask(plant.blade_id, 181)
    expect plant.read(arms).shuts_out == [rival]
    expect plant.read(never_fits).shuts_out.is_empty()
  })
}

test "the figures that a decision rested on are kept" {
  play(() => {
    plant = Factory()
    arms = plant.ask(plant.arm_id, 300.5)
    seen = plant.read(arms).case.effects
    plant.grant(arms)
    plant.grant(plant.ask(plant.blade_id, 180.2))
    expect plant.read(arms).effects_when_decided == seen
    expect figures(plant.read(arms).case.effects[0])
      == ["Edge", "19.100 to 21.000 mm", "19.000 to 21.000 mm", "18.700 to 21.000 mm"]
  })
}
