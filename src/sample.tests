import test_tabs
import server/scenarios
import ./main { play }
import ./people { invited }

test "an engineer loads the sample, but only onto an empty board" with scenarios, test_tabs {
  play(() => {
    (eva, _) = invited("eva", :engineer)
    tab = eva.open_tab("/")
    tab.click("Start with the parts")
    tab.click("Load a sample wiper system")
    expect eva.send(Server.parts.list()).size == 13 and eva.send(Server.gaps.list()).size == 5
    expect not tab.is_visible("Load a sample wiper system")
    expect eva.send(Server.sample.load()) fails e and e.message.contains("while there are no parts")
  })
}
