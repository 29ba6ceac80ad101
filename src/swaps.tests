// Changes to a gap whose parts have exceptions. These start from the sample, and are in
// millimeters.
import calls { Edit, ExportCall, Seen }
import tasks
import test_tabs { css }
import extra/data_table { Query }
import server/scenarios
import ../share/sizes { Limits }
import ./changes
import ./drawings { Gap, Link, Part }
import ./factory { Factory, at, gap_named, wait_until }
import ./gaps
import ./listings
import ./main { play }
import ./parts

with scenarios

const edge = "Driver blade to windshield edge"
const parked = "Blade to blade, parked"
const end_float = "Pivot end float"

fn saved(plant: Factory, name: Str) -> Gap {
  plant.eva.send(Server.gaps.one(gap_named(plant.eva, name))).gap
}

fn changing(plant: Factory, name: Str, change: fn(Gap) -> Gap) -> ExportCall<Gap> {
  gap = saved(plant, name)
  Server.gaps.update(gap_named(plant.eva, name), Edit.of(gap, change(gap)))
}

fn deleting(plant: Factory, name: Str) -> ExportCall<()> {
  Server.gaps.delete(gap_named(plant.eva, name), Seen.of(saved(plant, name)))
}

// Records a part again with the same range, and returns the new record's id.
fn record_again(plant: Factory, id: Str, feature: Str) -> Text {
  plant.eva.send(Server.parts.add(Part { ..plant.eva.send(Server.parts.one(id)).part, feature }))
}

fn refusal(gap: Str, names: Str) -> Text {
  "“{gap}” has to go on counting {names}. While an exception is open, its part can't leave a chain or turn its sign, and its gaps can't be deleted."
}

fn history_size(plant: Factory) -> Int {
  plant.pat.send(Server.changes.search(none, Query {})).page.total
}

test "a part isn't swapped out, nor its gap deleted, until its exception is closed" {
  play(() => {
    plant = Factory.with_sample()
    (arms, blades) = (plant.ask(plant.arm_id, 520.78), plant.ask(plant.blade_id, 300.85))
    plant.grant(blades, use_by: at(17))
    twin_id = record_again(plant, plant.blade_id, "Centre to tip")
    swaps = [edge, parked].map(name => {
      changing(plant, name, gap => factory.swapped(gap, plant.blade_id, twin_id))
    })

    // It's in use, used up or overdue.
    (used, hour) = each((0, 10), (1_200, 10), (0, 18))
    if used > 0 { plant.record(blades, :used, used) }
    wait_until(at(hour))

    entries = history_size(plant)
    for i, name in [edge, parked] {
      expect plant.eva.send(swaps[i]) fails e and e.message == refusal(name, "EX-2")
      expect plant.eva.send(deleting(plant, name)) fails e and e.message == refusal(name, "EX-2")
    }

    expect history_size(plant) == entries and plant.worst_edge() == "35.800 to 39.850 mm"
    expect plant.pat.send(Server.listings.board()).waiting.map(it => it.spare) == [some(-0.08)]

    plant.rae.send(factory.closing(blades, 1_200 - used))
    for swap in swaps { _ = plant.eva.send(swap) }
    plant.grant(arms)
    expect plant.worst_edge() == "35.770 to 39.850 mm"
  })
}

test "a gap can be changed in any way that keeps each of an excepted part's links" {
  play(() => {
    plant = Factory.with_sample()
    [_, washer_id, housing_id, _] =
      saved(plant, end_float).chain.map(link => link.part_id) else panic("it has four links")
    plant.grant(plant.ask(washer_id, 0.83))
    _still_waiting = plant.ask(housing_id, 46.07)
    twin_id = record_again(plant, housing_id, "Overall height")

    roomy = Limits { least: 0.03, most: 3 }
    _ = plant.eva.send(changing(plant, end_float, gap => Gap { ..gap, limits: roomy }))
    _ = plant.eva.send(changing(plant, end_float, gap => Gap { ..gap, name: "Play" }))
    _ = plant.eva.send(changing(plant, "Play", gap => Gap { ..gap, chain: gap.chain.reversed() }))
    _ = plant.eva.send(changing(plant, "Play", gap => factory.swapped(gap, housing_id, twin_id)))
    expect plant.worst_cases().has("Play: 0.080 to 0.400 mm")

    // The chain now begins with a washer.
    chain = saved(plant, "Play").chain
    for fewer in [chain[1..].list(), [Link { ..chain[0], sign: :adds }] + chain[1..]] {
      expect plant.eva.send(changing(plant, "Play", gap => Gap { ..gap, chain: fewer })) fails e
        and e.message == refusal("Play", "EX-1")
    }

    third = Link { id: 9, part_id: washer_id, sign: :adds }
    _ = plant.eva.send(changing(plant, "Play", gap => Gap { ..gap, chain: chain + [third] }))
    expect plant.worst_cases().has("Play: 0.860 to 1.230 mm")
  })
}

test "of a grant and a swap of its part at the same moment, just one is saved" {
  play(() => {
    plant = Factory.with_sample()
    granting = plant.granting(plant.ask(plant.blade_id, 300.85))
    twin_id = record_again(plant, plant.blade_id, "Centre to tip")
    swap = changing(plant, edge, gap => factory.swapped(gap, plant.blade_id, twin_id))
    simulate(only: [], () => {
      replies = tasks.map_index(2, i => if i == 0 {
        plant.rae.post_call(granting)
      } else {
        plant.eva.post_call(swap)
      })

      (is_granted, is_swapped) = (plant.read(1).status is :open, saved(plant, edge) != plant.edge)
      expect is_granted != is_swapped
      expect replies.map(reply => reply.status() == 200) == [is_granted, is_swapped]
    })
  })
}

test "the engineer is told of every open exception that a change would drop, and of no other"
    with test_tabs {
  play(() => {
    plant = Factory.with_sample()
    plant.grant(plant.ask(plant.blade_id, 300.6))
    plant.grant(plant.ask(plant.arm_id, 520.5))
    plant.grant(plant.ask(plant.glass_id, 870.9))
    plant.grant(plant.ask(plant.blade_id, 299.4))
    _still_waiting = plant.ask(plant.blade_id, 300.7)
    plant.resize(plant.arm_id, 519.7, 520.4)

    // This would also put the gap outside its limits.
    tab = plant.eva.open_tab("/gaps/{plant.edge_id}/edit")
    tab.click("Remove WB-600 Driver blade · Center to tip")
    tab.type("Effect of WA-210 Driver arm · Length", "adds")
    tab.click("Save gap")
    expect tab.has_text(css("form"), refusal(edge, "EX-1, EX-2 and EX-4"))

    tab.click("Cancel")
    tab.click("Delete")
    tab.click("Delete gap")
    expect tab.has_text(css("body"), refusal(edge, "EX-1, EX-2, EX-3 and EX-4"))
    expect saved(plant, edge) == plant.edge
  })
}
