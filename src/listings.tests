import test_tabs { css }
import server/scenarios { becomes_true, wait }
import ../share/sizes { Limits }
import ./factory { Factory, at, wait_until }
import ./main { play }
import ./requests
import ./reviews

with scenarios

test "the register lists the newest first, and can be searched, filtered and sorted"
    with test_tabs {
  play(() => {
    plant = Factory()
    tab = plant.eva.open_tab("/exceptions")
    expect tab.is_visible("Nobody has asked for an exception yet.")
      and not tab.is_visible("Request an exception")

    plant.grant(plant.ask(plant.blade_id, 180.35))
    plant.rae.send(plant.refusing(plant.ask(plant.glass_id, 499)))
    _ = plant.ask(plant.arm_id, 300.5)
    tab.reload()
    expect tab.texts(css("tbody a")) == ["EX-3", "EX-2", "EX-1"]
    expect tab.texts(css(".state")) == ["Waiting", "Refused", "Open"]
    expect tab.texts(css("td:nth-child(4) small")) == ["300 µm over", "400 µm under", "250 µm over"]
    expect tab.has_text(css("tr:first-child td:nth-child(4)"), "300.500 mm")

    tab.type("Search", "BLADE lot-7")
    wait(1s)
    expect tab.texts(css("tbody a")) == ["EX-1"]
    tab.visit("/exceptions?filter=status:open,status:waiting")
    expect tab.texts(css("tbody a")) == ["EX-3", "EX-1"]
    tab.visit("/exceptions?sort=part")
    expect tab.texts(css("tbody a")) == ["EX-3", "EX-1", "EX-2"]
    tab.visit("/exceptions?page=2&page_size=2")
    expect tab.texts(css("tbody a")) == ["EX-1"]
  })
}

test "a part's screen lists its current exceptions, and leads to its past ones in the register"
    with test_tabs {
  play(() => {
    plant = Factory.with_sample()
    plant.grant(plant.ask(plant.arm_id, 520.78))
    plant.rae.send(plant.refusing(plant.ask(plant.blade_id, 300.85)))
    plant.pat.send(Server.requests.withdraw(plant.ask(plant.arm_id, 520.5)))
    _ = plant.ask(plant.arm_id, 520.6)
    tab = plant.eva.open_tab("/parts/{plant.arm_id}")
    expect tab.texts(css("hgroup p")) == ["WA-210 · Length"]
    expect tab.texts(css(".exception-row small")).map(it => Text(it.cut(',').0))
      == ["EX-1 · WA-210 · Length · pat", "EX-4 · WA-210 · Length · pat"]
    tab.click("See past ones too")
    expect tab.texts(css("tbody a")) == ["EX-4", "EX-3", "EX-1"]
    tab.visit("/exceptions?sort=status")
    expect tab.texts(css("tbody a")) == ["EX-4", "EX-1", "EX-2", "EX-3"]
  })
}

test "the board judges each waiting request, and follows what reviewers do" with test_tabs {
  play(() => {
    plant = Factory()
    (arms, _) = (plant.ask(plant.arm_id, 300.7), plant.ask(plant.blade_id, 180.35))
    _ = plant.ask(plant.glass_id, 500.6)
    plant.pat.send(Server.requests.withdraw(plant.ask(plant.glass_id, 499)))
    tab = plant.eva.open_tab("/")
    expect tab.texts(css(".stats dd")) == ["3", "0", "400 µm", "Reach"]
    expect tab.texts(css("#waiting a"))
      == ["Arm, 500 µm over", "Blade, 250 µm over", "Glass, 100 µm over"]
    expect tab.texts(css("#waiting .badge")) == ["Fits", "Fits", "Fits"]
    expect tab.is_visible("No exceptions are open.")

    plant.grant(arms)
    expect becomes_true(15s, () => tab.texts(css("#open a")) == ["Arm, 500 µm over"])
    expect tab.texts(css("#waiting .badge")) == ["Doesn't fit", "Fits"]
    expect tab.texts(css(".stats dd")) == ["2", "1", "0 µm", "Edge"]
    expect tab.texts(css("tbody .badge")) == ["At the limit", "400 µm to spare"]
  })
}

test "the board shows the five tightest gaps, and flags a part that's in none" with test_tabs {
  play(() => {
    plant = Factory()
    for spare in [900, 300, 700, 600] {
      limits = Limits { least: Mm.units(299_700 - spare) }
      _ = plant.add_gap(factory.gap("{spare}", limits, [(:adds, plant.arm_id)]))
    }

    _ = plant.ask(plant.add_part(factory.cap), 7)
    tab = plant.rae.open_tab("/")
    expect tab.texts(css("tbody a")) == ["300", "Reach", "Edge", "600", "700"]
    expect tab.texts(css("#waiting .badge")) == ["In no gap"]
  })
}

test "the board lists the used-up first, then the overdue, and every screen marks them"
    with test_tabs {
  play(() => {
    plant = Factory()
    for (over, use_by) in [
      (1, none), (2, some(at(17))), (3, some(at(17))), (4, some(at(12))), (5, none),
    ] {
      plant.grant(plant.ask(plant.arm_id, 300.2 + Mm.units(over)), 1_000, use_by)
    }

    plant.record(1, :used, 600)
    plant.record(1, :scrapped, 50)
    plant.record(5, :scrapped, 1_000)
    plant.record(3, :used, 1_000)
    wait_until(at(17) - 1m)
    (board, register) = (plant.eva.open_tab("/"), plant.eva.open_tab("/exceptions"))
    screen = plant.pat.open_tab("/exceptions/2")
    expect board.texts(css("#open a")) == [3, 5, 4, 1, 2].map(over => "Arm, {over} µm over")
    expect screen.count(css(".mark")) == 0 and screen.is_enabled("Record as used")

    // Nothing is saved at the use-by time, and the screens still follow.
    wait_until(at(17) + 3s)
    expect board.texts(css("#open a")) == [3, 5, 2, 4, 1].map(over => "Arm, {over} µm over")
    expect board.texts(css("#open .mark")) == ["Used up", "Used up", "Overdue", "Overdue"]
    expect board.texts(css("#open .footnote"))[2..] == [
      "LOT-7 · 1,000 pieces left · Use by Mar 1, 2027, 5:00 PM",
      "LOT-7 · 1,000 pieces left · Use by Mar 1, 2027, 12:00 PM",
      "LOT-7 · 350 pieces left · No use-by time",
    ]
    expect register.texts(css("td .badge"))
      == ["Open", "Used up", "Open", "Overdue", "Open", "Used up", "Open", "Overdue", "Open"]
    expect screen.texts(css(".mark")) == ["Overdue"] and screen.is_disabled("Record as used")

    plant.rae.send(Server.reviews.move_use_by(2, at(17, day: 2), "The line was down."))
    plant.rae.send(factory.closing(3, 0, ""))
    wait(3s)
    expect screen.count(css(".mark")) == 0 and screen.is_enabled("Record as used")
    expect register.texts(css(".mark")) == ["Used up", "Overdue"]
    screen.visit("/exceptions/5")
    expect screen.texts(css(".mark")) == ["Used up"]
  })
}
