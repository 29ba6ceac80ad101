// The ticket's cases start from the sample, and are in millimeters.
import server/scenarios
import ./factory { Factory }
import ./main { play }

with scenarios

test "narrowing a drawing frees no room while its older pieces may be on the line" {
  play(() => {
    plant = Factory.with_sample()
    plant.grant(plant.ask(plant.arm_id, 520.78))
    blades = plant.ask(plant.blade_id, 300.85)
    plant.resize(plant.glass_id, 869.4, 870.8)
    expect plant.grant(blades) fails e and e.message.contains("could narrow to 35.420 mm")
  })
}
