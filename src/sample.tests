import test_tabs { css }
import server/scenarios
import ./factory { Factory }
import ./main { play }
import ./people { invited }

test "an engineer loads the sample, but only onto an empty board" with scenarios, test_tabs {
  play(() => {
    (eva, _) = invited("eva", :engineer)
    tab = eva.open_tab("/")
    tab.click("Start with the parts")
    tab.click("Load a sample wiper system")
    expect eva.send(Server.parts.list()).size == 13 and eva.send(Server.gaps.list()).size == 5
    expect not tab.is_visible("Load a sample wiper system")
    expect eva.send(Server.sample.load()) fails e and e.message.contains("while there are no parts")
  })
}

test "the example in README.md goes as it says" with scenarios, test_tabs {
  play(() => {
    plant = Factory.with_sample()
    engineer = plant.eva.open_tab("/gaps")
    engineer.click("Driver blade to windshield edge")
    expect engineer.texts(css("dd"))
      == ["35.500 to 41.000 mm", "36.150 to 39.850 mm", "36.150 to 39.850 mm"]

    floor = plant.pat.open_tab("/")
    for (part, size, spare) in [("Driver arm", "520.780", 270), ("Driver blade", "300.850", 300)] {
      floor.click("Board")
      floor.click("Request an exception")
      floor.type("Part", part)
      floor.press("enter")
      floor.type("Measured size", size)
      floor.type("Batch", "LOT-7")
      floor.type("Pieces", "100")
      floor.type("Why use it anyway?", "The die is worn.")
      expect floor.is_visible("The tightest gap would have {spare} µm to spare.")
      floor.click("Send request")
    }

    tab = plant.rae.open_tab("/")
    expect tab.texts(css("#waiting .badge")) == ["Fits", "Fits"]
    tab.click("Driver arm, 380 µm over")
    expect tab.is_visible("35.770 to 39.850 mm")
    expect tab.is_visible("Granting this would leave no room for EX-2.")
    tab.click("Grant")

    tab.click("Board")
    expect tab.texts(css("#waiting .badge")) == ["Doesn't fit"]
    tab.click("Driver blade, 350 µm over")
    expect tab.is_disabled("Grant")
      and tab.is_visible(
        "“Driver blade to windshield edge” could narrow to 35.420 mm, which is 80 µm under its limit."
      )

    floor.visit("/exceptions/1")
    floor.type("Pieces taken", "100")
    floor.click("Record as used")
    tab.visit("/exceptions/1")
    expect tab.texts(css(".mark")) == ["Used up"]
    tab.click("Close exception")
    tab.click("Yes, close it")
    tab.visit("/exceptions/2")
    tab.click("Grant")
    expect plant.worst_edge() == "35.800 to 39.850 mm"
  })
}
