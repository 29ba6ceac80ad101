import test_tabs { css }
import server/scenarios
import ./people { invited }
import ./main { play }

const arm = Part { number: "WA-1", name: "Arm", feature: "Length", smallest: 449.7, largest: 450.3 }

test "a part is listed with its allowed sizes" with scenarios, test_tabs {
  play(() => {
    eva = invited("eva", :engineer).0
    _ = eva.send(Server.parts.add(arm))
    expect eva.open_tab("/parts").texts(css("tbody td"))
      == ["WA-1", "Arm", "Length", "449.700", "450.300"]
  })
}

test "one size isn't recorded twice, however it's spelled" with scenarios {
  play(() => {
    eva = invited("eva", :engineer).0
    _ = eva.send(Server.parts.add(arm))
    expect eva.send(Server.parts.add(Part { ..arm, number: "wa-1 ", feature: "LENGTH" })) fails e
      and e.message.contains("already has a size called")
    _ = eva.send(Server.parts.add(Part { ..arm, feature: "Height" }))
  })
}

test "only an engineer can record a part" with scenarios {
  play(() => {
    (other, _) = invited("bo", each(:production, :reviewer, :admin))
    expect other.send(Server.parts.add(arm)) fails e
      and e.message == "Only an engineer can change parts and gaps."
  })
}
