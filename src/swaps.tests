// Changes to a gap whose parts have exceptions or earlier drawings. These start from the sample,
// and are in millimeters.
import tasks
import test_tabs { css }
import extra/data_table { Query }
import server/scenarios
import ../share/sizes { Limits }
import ./changes
import ./drawings { Gap, Link, Part }
import ./factory { Factory, at, wait_until }
import ./listings
import ./main { play }

with scenarios

const edge = "Driver blade to windshield edge"
const parked = "Blade to blade, parked"

// Records a part again with the same range, and returns the new record's id.
fn record_again(plant: Factory, id: Str, feature: Str) -> Text {
  plant.add_part(Part { ..plant.saved_part(id), feature })
}

fn refusal(gap: Str, names: Str) -> Text {
  "“{gap}” has to go on counting {names}. While an exception is open, its part can't leave a chain or turn its sign, and its gaps can't be deleted."
}

fn history_size(plant: Factory) -> Int {
  plant.pat.send(Server.changes.search(none, Query {})).page.total
}

test "a part isn't swapped out, nor its gap deleted, until its exception is closed" {
  play(() => {
    plant = Factory.with_sample()
    (arms, blades) = (plant.ask(plant.arm_id, 520.78), plant.ask(plant.blade_id, 300.85))
    plant.grant(blades, use_by: at(17))
    twin_id = record_again(plant, plant.blade_id, "Centre to tip")
    swaps = [edge, parked].map(name => {
      plant.changing_gap(plant.gap_id(name), gap => factory.swapped(gap, plant.blade_id, twin_id))
    })

    // It's in use, used up or overdue.
    (used, hour) = each((0, 10), (1_200, 10), (0, 18))
    if used > 0 { plant.record(blades, :used, used) }
    wait_until(at(hour))

    revisions = history_size(plant)
    for i, name in [edge, parked] {
      expect plant.eva.send(swaps[i]) fails e and e.message == refusal(name, "EX-2")
      expect plant.delete_gap(plant.gap_id(name)) fails e and e.message == refusal(name, "EX-2")
    }

    expect history_size(plant) == revisions and plant.worst_edge() == "35.800 to 39.850 mm"
    expect plant.pat.send(Server.listings.board()).waiting.map(it => it.spare) == [some(-0.08)]

    plant.rae.send(factory.closing(blades, 1_200 - used))
    for swap in swaps { _ = plant.eva.send(swap) }
    plant.grant(arms)
    expect plant.worst_edge() == "35.770 to 39.850 mm"
  })
}

test "a gap can be changed in any way that keeps each of an excepted part's links" {
  play(() => {
    plant = Factory.with_sample()
    id = plant.gap_id("Pivot end float")
    washer_id = plant.part_id("TW-530", "Thickness")
    housing_id = plant.part_id("PH-520", "Height")
    plant.grant(plant.ask(washer_id, 0.83))
    _still_waiting = plant.ask(housing_id, 46.07)
    twin_id = record_again(plant, housing_id, "Overall height")

    plant.set_limits(id, Limits { least: 0.03, most: 3 })
    plant.change_gap(id, gap => Gap { ..gap, name: "Play" })
    plant.change_gap(id, gap => Gap { ..gap, chain: gap.chain.reversed() })
    plant.change_gap(id, gap => factory.swapped(gap, housing_id, twin_id))
    expect plant.worst_cases().has("Play: 0.080 to 0.400 mm")

    // The chain now begins with a washer.
    chain = plant.saved_gap(id).chain
    for fewer in [chain[1..].list(), [Link { ..chain[0], sign: :adds }] + chain[1..]] {
      expect plant.change_gap(id, gap => Gap { ..gap, chain: fewer }) fails e
        and e.message == refusal("Play", "EX-1")
    }

    third = Link { id: 9, part_id: washer_id, sign: :adds }
    plant.change_gap(id, gap => Gap { ..gap, chain: chain + [third] })
    expect plant.worst_cases().has("Play: 0.860 to 1.230 mm")
  })
}

test "a part that has only an earlier drawing open can be swapped out, which frees its room" {
  play(() => {
    plant = Factory.with_sample()
    plant.resize(plant.glass_id, 869.4, 870.8)
    expect plant.worst_edge() == "36.150 to 39.850 mm"
    twin_id = record_again(plant, plant.glass_id, "Top · left")
    plant.change_gap(plant.edge_id, gap => factory.swapped(gap, plant.glass_id, twin_id))
    expect plant.worst_edge() == "36.350 to 39.850 mm"

    latest = plant.pat.send(Server.changes.search(plant.edge_id, Query {})).page.rows[0]
    expect latest.differences.map(it => copy it.after[0]) == ["+ WS-100 Windshield · “Top · left”"]
    expect plant.pat.send(Server.listings.board()).earlier.map(it => it.part_id) == [plant.glass_id]
    expect plant.delete_part(plant.glass_id) fails e
      and e.message == "This part can't be deleted until a reviewer closes its earlier drawings."
  })
}

test "of a grant and a swap of its part at the same moment, just one is saved" {
  play(() => {
    plant = Factory.with_sample()
    granting = plant.granting(plant.ask(plant.blade_id, 300.85))
    twin_id = record_again(plant, plant.blade_id, "Centre to tip")
    swap = plant.changing_gap(plant.edge_id, gap => factory.swapped(gap, plant.blade_id, twin_id))
    simulate(only: [], () => {
      replies = tasks.map_index(2, i => if i == 0 {
        plant.rae.post_call(granting)
      } else {
        plant.eva.post_call(swap)
      })

      (is_granted, is_swapped) =
        (plant.read(1).status is :open, plant.saved_gap(plant.edge_id) != plant.edge)
      expect is_granted != is_swapped
      expect replies.map(reply => reply.status() == 200) == [is_granted, is_swapped]
    })
  })
}

test "the engineer is told of every open exception that a change would drop, and of no other"
    with test_tabs {
  play(() => {
    plant = Factory.with_sample()
    plant.grant(plant.ask(plant.blade_id, 300.6))
    plant.grant(plant.ask(plant.arm_id, 520.5))
    plant.grant(plant.ask(plant.glass_id, 870.9))
    plant.grant(plant.ask(plant.blade_id, 299.4))
    _still_waiting = plant.ask(plant.blade_id, 300.7)
    plant.resize(plant.arm_id, 519.7, 520.4)

    // This would also put the gap outside its limits.
    tab = plant.eva.open_tab("/gaps/{plant.edge_id}/edit")
    tab.click("Remove WB-600 Driver blade · Center to tip")
    tab.type("Effect of WA-210 Driver arm · Length", "adds")
    tab.click("Save gap")
    expect tab.has_text(css("form"), refusal(edge, "EX-1, EX-2 and EX-4"))

    tab.click("Cancel")
    tab.click("Delete")
    tab.click("Delete gap")
    expect tab.has_text(css("body"), refusal(edge, "EX-1, EX-2, EX-3 and EX-4"))
    expect plant.saved_gap(plant.edge_id) == plant.edge
  })
}
