import test_tabs { css }
import server/scenarios { wait }
import ./factory { Factory }
import ./main { play }

with scenarios

test "the register lists the newest first, and can be searched, filtered and sorted"
    with test_tabs {
  play(() => {
    plant = Factory()
    tab = plant.eva.open_tab("/exceptions")
    expect tab.is_visible("Nobody has asked for an exception yet.")
      and not tab.is_visible("Request an exception")

    plant.grant(plant.ask(plant.blade_id, 180.35))
    plant.rae.send(plant.refusing(plant.ask(plant.glass_id, 499)))
    _ = plant.ask(plant.arm_id, 300.5)
    tab.reload()
    expect tab.texts(css("tbody a")) == ["EX-3", "EX-2", "EX-1"]
    expect tab.texts(css(".state")) == ["Waiting", "Refused", "Open"]
    expect tab.texts(css("td:nth-child(4) small")) == ["300 µm over", "400 µm under", "250 µm over"]
    expect tab.has_text(css("tr:first-child td:nth-child(4)"), "300.500 mm")

    tab.type("Search", "BLADE lot-7")
    wait(1s)
    expect tab.texts(css("tbody a")) == ["EX-1"]
    tab.visit("/exceptions?filter=status:open,status:waiting")
    expect tab.texts(css("tbody a")) == ["EX-3", "EX-1"]
    tab.visit("/exceptions?sort=part")
    expect tab.texts(css("tbody a")) == ["EX-3", "EX-1", "EX-2"]
    tab.visit("/exceptions?page=2&page_size=2")
    expect tab.texts(css("tbody a")) == ["EX-1"]
  })
}
