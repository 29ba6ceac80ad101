// The ticket's cases start from the sample, and are in millimeters.
import calls { Edit, Seen }
import tasks
import server/scenarios { kill, start }
import ./account { signed_in }
import ./drawings { Part }
import ./factory { Factory }
import ./gaps
import ./listings
import ./main { play }
import ./parts
import ./reviews

with scenarios

test "narrowing a drawing frees no room while its older pieces may be on the line" {
  play(() => {
    plant = Factory.with_sample()
    plant.grant(plant.ask(plant.arm_id, 520.78))
    blades = plant.ask(plant.blade_id, 300.85)
    plant.resize(plant.glass_id, 869.4, 870.8)
    expect plant.grant(blades) fails e and e.message.contains("could narrow to 35.420 mm")
  })
}

// The driver blade's gap as drawn, and at worst.
fn figures(plant: Factory) -> List<Text> {
  sum = plant.pat.send(Server.gaps.one(plant.edge_id)).sum
  [sum.drawn.text(), sum.worst.text()]
}

fn close(plant: Factory, number: Int) { plant.rae.send(Server.reviews.close_earlier(number, "")) }

test "the room is freed once a reviewer closes the earlier drawing" {
  play(() => {
    plant = Factory.with_sample()
    plant.grant(plant.ask(plant.arm_id, 520.78))
    blades = plant.ask(plant.blade_id, 300.85)
    plant.resize(plant.glass_id, 869.4, 870.8)
    kill()
    start([])
    expect figures(plant) == ["36.350 to 39.850 mm", "35.770 to 39.850 mm"]
    expect plant.pat.send(Server.listings.board()).waiting.map(it => it.spare) == [some(-0.08)]
    expect plant.pat.send(Server.parts.one(plant.blade_id)).room.most == some(300.77)
    close(plant, 1)
    plant.grant(blades)
    expect figures(plant)[1] == "35.620 to 39.850 mm"
  })
}

test "each earlier drawing counts until it's closed itself" {
  play(() => {
    plant = Factory.with_sample()
    plant.resize(plant.glass_id, 869.4, 870.8)
    plant.resize(plant.glass_id, 869.6, 870.8)
    expect figures(plant)[1] == "36.150 to 39.850 mm"
    (first, worst, second) = each((2, "36.150 to 39.850 mm", 1), (1, "36.350 to 39.850 mm", 2))
    close(plant, first)
    expect figures(plant)[1] == worst
    close(plant, second)
    expect figures(plant)[1] == "36.550 to 39.850 mm"
  })
}

test "only a reviewer closes an earlier drawing, and only once" {
  play(() => {
    plant = Factory.with_sample()
    plant.resize(plant.glass_id, 869.4, 870.8)
    plant.resize(plant.glass_id, 869.6, 870.8)
    for other in [copy plant.eva, copy plant.pat, signed_in("admin")] {
      for number in [1, 2] {
        expect other.send(Server.reviews.close_earlier(number, "")) fails e
          and e.message == "Only a quality reviewer can close an earlier drawing."
      }
    }

    close(plant, 1)
    expect close(plant, 1) fails e and e.message == "This earlier drawing has already been closed."
    expect close(plant, 3) fails e and e.kind is :not_found
  })
}

test "a drawing can't move into room that another part's earlier drawing is using" {
  play(() => {
    plant = Factory.with_sample()
    plant.resize(plant.blade_id, 298.8, 299.8)
    expect figures(plant) == ["36.850 to 40.550 mm", "36.150 to 40.550 mm"]
    expect plant.resize(plant.arm_id, 520.3, 521.1) fails e
      and e.message.contains("could narrow to 35.450 mm")
    close(plant, 1)
    plant.resize(plant.arm_id, 520.3, 521.1)
    expect figures(plant) == ["36.150 to 39.850 mm", "36.150 to 40.550 mm"]
  })
}

test "a size that only an earlier drawing allows still needs an exception" {
  play(() => {
    plant = Factory.with_sample()
    plant.resize(plant.glass_id, 869.4, 870.8)
    plant.grant(plant.ask(plant.glass_id, 869.3))
    close(plant, 1)
    expect figures(plant)[1] == "36.250 to 39.850 mm"
  })
}

test "a part isn't deleted until its earlier drawing is closed" {
  play(() => {
    plant = Factory.with_sample()
    gap_id = factory.gap_named(plant.eva, "Shaft to bushing")
    gap = plant.eva.send(Server.gaps.one(gap_id)).gap
    id = gap.chain[0].part_id
    plant.resize(id, 12.04, 12.06)
    plant.eva.send(Server.gaps.delete(gap_id, Seen.of(gap)))
    deleting = Server.parts.delete(id, Seen.of(plant.eva.send(Server.parts.one(id)).part))
    expect plant.eva.send(deleting) fails e
      and e.message == "This part can't be deleted until a reviewer closes its earlier drawings."
    close(plant, 1)
    plant.eva.send(deleting)
  })
}

test "a grant that races with the narrowing of a drawing is refused, whichever comes first" {
  play(() => {
    plant = Factory.with_sample()
    plant.grant(plant.ask(plant.arm_id, 520.78))
    granting = plant.granting(plant.ask(plant.blade_id, 300.85))
    glass = plant.eva.send(Server.parts.one(plant.glass_id)).part
    narrowing =
      Server.parts.update(plant.glass_id, Edit.of(glass, Part { ..glass, smallest: 869.4 }))
    simulate(only: [], () => {
      replies = tasks.map_index(2, i => if i == 0 {
        plant.rae.post_call(granting)
      } else {
        plant.eva.post_call(narrowing)
      })

      expect replies[0].contains("could narrow to 35.420 mm") and replies[1].status() == 200
    })
  })
}
