import tasks
import test_tabs { css }
import server/scenarios { becomes_true, kill, start, wait }
import ./factory { Factory, Requester, at }
import ./main { play }
import ./people { invited }
import ./requests

with scenarios

test "an exception counts from when it's granted until it's closed" {
  play(() => {
    plant = Factory()
    number = plant.ask(plant.arm_id, 300.5)
    as_drawn = plant.worst_cases()
    expect as_drawn == ["Reach: 479.500 to 480.300 mm", "Edge: 19.100 to 21.000 mm"]
    plant.grant(number)
    expect plant.worst_cases() == ["Edge: 18.800 to 21.000 mm", "Reach: 479.500 to 480.600 mm"]
    plant.rae.send(factory.closing(number))
    expect plant.worst_cases() == as_drawn
  })
}

test "an exception may take a gap to its limit, but not a micrometer past it" {
  play(() => {
    plant = Factory()
    expect plant.grant(plant.ask(plant.arm_id, 300.701)) fails e
      and e.message
        == "With EX-1 open, “Edge” could narrow to 18.599 mm, which is 1 µm under its limit."
    plant.grant(plant.ask(plant.arm_id, 300.7))

    // A short arm suits the first gap, but not the second.
    expect plant.grant(plant.ask(plant.arm_id, 299.299)) fails e and e.message.contains("“Reach”")
    plant.grant(plant.ask(plant.arm_id, 299.3))
  })
}

test "of two that fail together, the second waits until the first is closed, even after a restart" {
  play(() => {
    plant = Factory()
    (arms, blades) = (plant.ask(plant.arm_id, 300.5), plant.ask(plant.blade_id, 180.35))
    plant.grant(arms)
    kill()
    start([])
    expect plant.grant(blades) fails e
      and e.message
        == "With EX-1 and EX-2 open, “Edge” could narrow to 18.550 mm, which is 50 µm under its limit."
    plant.rae.send(factory.closing(arms, note: "Used up."))
    plant.grant(blades)
  })
}

test "when two reviewers grant such a pair at the same moment, exactly one succeeds" {
  play(() => {
    plant = Factory()
    reviewers = [copy plant.rae, invited("rob", :reviewer).0]
    grants = [plant.ask(plant.arm_id, 300.5), plant.ask(plant.blade_id, 180.35)].map(
      number => plant.granting(number)
    )
    simulate(only: [], () => {
      replies = tasks.map_index(2, i => reviewers[i].post_call(grants[i]))
      expect replies.count(reply => reply.status() == 200) == 1
      expect replies.count(reply => reply.contains("With EX-1 and EX-2 open")) == 1
    })
  })
}

test "a grant that's sent again after a crash or a failed disk is saved once, and counts" {
  play(() => {
    plant = Factory()
    (arms, blades) = (plant.ask(plant.arm_id, 300.5), plant.ask(plant.blade_id, 180.35))
    (same_call, granting) =
      (plant.rae.with_header("idempotency-key", "first"), plant.granting(arms))
    _ = simulate(() => same_call.post_call(granting))
    same_call.send(granting)
    expect plant.grant(blades) fails e and e.message.contains("With EX-1 and EX-2 open")
  })
}

test "two batches of one part don't add up, and a long glass doesn't make room for a long arm" {
  play(() => {
    plant = Factory()
    plant.grant(plant.ask(plant.arm_id, 300.6))
    plant.grant(plant.ask(plant.arm_id, 300.5))
    plant.grant(plant.ask(plant.glass_id, 501))
    expect plant.worst_cases().has("Edge: 18.700 to 21.500 mm")
    expect plant.grant(plant.ask(plant.arm_id, 300.8)) fails e
      and e.message.contains("100 µm under")
  })
}

test "a request is decided once, and only an open exception is closed" {
  play(() => {
    plant = Factory()
    (first, second) = (plant.ask(plant.arm_id, 300.3), plant.ask(plant.arm_id, 300.4))
    closing = factory.closing(first)
    expect plant.rae.send(closing) fails e and e.message == "EX-1 is still waiting for a decision."
    plant.grant(first)
    expect plant.rae.send(plant.refusing(first)) fails e
      and e.message == "EX-1 has already been granted."
    expect plant.pat.send(Server.requests.withdraw(first)) fails e
      and e.message == "EX-1 has already been granted."
    plant.rae.send(closing)
    expect plant.grant(first) fails e and e.message == "EX-1 has already been closed."
    plant.rae.send(plant.refusing(second))
    expect plant.grant(second) fails e and e.message == "EX-2 has already been refused."
  })
}

test "only a reviewer can grant, refuse or close" {
  play(() => {
    plant = Factory()
    (waiting, open) = (plant.ask(plant.arm_id, 300.3), plant.ask(plant.arm_id, 300.4))
    plant.grant(open)
    (other, _) = invited("bo", each(:production, :engineer, :admin))
    for call in [plant.granting(waiting), plant.refusing(waiting), factory.closing(open)] {
      expect other.send(call) fails e
        and e.message == "Only a quality reviewer can grant, refuse or close an exception."
    }
  })
}

test "someone who becomes a reviewer can't decide what they asked for" {
  play(() => {
    plant = Factory()
    asker = Requester(plant.arm_id, 300.3)
    (bo, number) = (asker.made_reviewer(), asker.number)
    for call in [plant.granting(number), plant.refusing(number)] {
      expect bo.send(call) fails e
        and e.message == "You asked for this, so another reviewer has to decide."
    }
  })
}

test "nobody decides on figures that have changed, even if the request still fits" {
  play(() => {
    plant = Factory()
    arms = plant.ask(plant.arm_id, 300.3)
    late = each(plant.granting(arms), plant.refusing(arms))
    plant.grant(plant.ask(plant.blade_id, 180.2))
    expect plant.rae.send(late) fails e and e.message == out_of_date
    expect plant.read(arms).status is :waiting
    plant.grant(arms)
  })
}

test "a grant is for from 1 piece up to the number asked for, and any time is in the future" {
  play(() => {
    plant = Factory.with_sample()
    arms = plant.ask(plant.arm_id, 520.78)
    for pieces in [-1, 0, 1_201] {
      expect plant.grant(arms, pieces) fails e
        and e.message == "Grant from 1 piece up to the 1,200 asked for."
    }

    expect plant.grant(arms, 100, at(8)) fails e and e.message == "Choose a time in the future."
    (asked, pieces) = each((none, 1_200), (some(1), 1), (some(1_200), 1_200))
    plant.grant(arms, asked, at(17))
    expect plant.read(arms).history[1].particulars
      == some(:granted(Terms { pieces, use_by: at(17) }))
  })
}

// ## Through the page

test "a reviewer grants fewer pieces, with a use-by time in their own zone" with test_tabs {
  play(() => {
    plant = Factory()
    address = "/exceptions/{plant.ask(plant.arm_id, 300.5)}"
    test_tabs.open_blank_tab(browser: "tokyo").set_time_zone("Asia/Tokyo")
    tab = plant.rae.open_tab(address, browser: "tokyo")
    expect tab.value("Pieces to grant") == "1200"
    tab.type("Pieces to grant", "1000")

    // It's already 18:00 in Tokyo.
    tab.type("Use by (optional)", "2027-03-01T17:00")
    tab.click("Grant")
    expect tab.texts(css(".field-error")) == ["Choose a time in the future."]
    tab.type("Use by (optional)", "2027-03-02T02:00")
    tab.click("Grant")
    expect tab.texts(css(".history span")) == ["1,000 pieces, to use by Mar 2, 2027, 2:00 AM"]
    expect plant.pat.open_tab(address).texts(css(".history span"))
      == ["1,000 pieces, to use by Mar 1, 2027, 5:00 PM"]
  })
}

test "a reviewer grants once, whatever the network does, and later closes" with test_tabs {
  play(() => {
    plant = Factory()
    tab = plant.rae.open_tab("/exceptions/{plant.ask(plant.arm_id, 300.5)}")
    tab.type("Note", "This batch only.")
    tab.set_network(each(:ok, :lost_request(1), :lost_reply(1), :repeat(5s)))
    tab.click("Grant")
    expect becomes_true(30s, () => tab.is_visible("EX-1 is granted."))
    wait(10s)
    expect tab.texts(css(".state")) == ["Open"] and not tab.has_text(css("body"), "already")

    tab.type("Note", "Used up.")
    tab.click("Close exception")
    tab.click("Yes, close it")
    expect tab.texts(css(".state")) == ["Closed"]
    expect tab.texts(css(".history p")) == ["The die is worn.", "This batch only.", "Used up."]
  })
}

test "a refusal needs a reason, which production sees without reloading" with test_tabs {
  play(() => {
    plant = Factory()
    address = "/exceptions/{plant.ask(plant.arm_id, 301)}"
    (tab, floor) = (plant.rae.open_tab(address), plant.pat.open_tab(address))
    expect tab.is_disabled("Grant")
    tab.click("Refuse")
    expect tab.is_visible("Tell production why you're refusing.")
    tab.type("Note", "Rework them.")
    tab.click("Refuse")
    expect becomes_true(15s, () => floor.is_visible("Refused by rae"))
    expect floor.is_visible("Rework them.") and not floor.is_visible("Withdraw request")
  })
}

test "of two reviewers who both see a fit, the slower is told what got there first" with test_tabs {
  play(() => {
    plant = Factory()
    (arms, blades) = (plant.ask(plant.arm_id, 300.5), plant.ask(plant.blade_id, 180.35))
    rae = plant.rae.open_tab("/exceptions/{arms}")
    rob = invited("rob", :reviewer).0.open_tab("/exceptions/{blades}")
    expect rae.is_visible("It fits") and rob.is_visible("It fits")

    // Rob presses first, on a slow connection, and Rae's grant overtakes his.
    rob.set_network(:late_request(2s))
    rob.click("Grant")
    rae.click("Grant")
    expect becomes_true(10s, () => rob.has_text(css("form"), "With EX-1 and EX-2 open, “Edge”"))
    expect rob.is_visible("It doesn't fit") and rob.is_disabled("Grant")
    expect plant.read(arms).status is :open and plant.read(blades).status is :waiting
  })
}

test "Grant is stopped once if the figures have changed under the reviewer" with test_tabs {
  play(() => {
    plant = Factory()
    arms = plant.ask(plant.arm_id, 300.5)
    tab = plant.rae.open_tab("/exceptions/{arms}")
    plant.grant(plant.ask(plant.blade_id, 180.2))
    expect becomes_true(15s, () => tab.is_visible("100 µm to spare"))
    wait(2s)
    tab.click("Grant")
    expect tab.has_text(css("body"), "has changed since") and plant.read(arms).status is :waiting
    tab.click("Grant")
    expect plant.read(arms).status is :open
  })
}

test "each person is offered just their own steps, and a request can be withdrawn" with test_tabs {
  play(() => {
    plant = Factory()
    address = "/exceptions/{plant.ask(plant.arm_id, 300.5)}"
    expect plant.eva.open_tab(address).count(css("aside button")) == 0
    expect plant.rae.open_tab(address).texts(css("aside button")) == ["Grant", "Refuse"]
    tab = plant.pat.open_tab(address)
    expect tab.texts(css("aside button")) == ["Withdraw request"]
    tab.click("Withdraw request")
    tab.click("Withdraw")
    expect tab.is_visible("Withdrawn by pat") and tab.count(css("aside button")) == 0
  })
}
