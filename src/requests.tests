import test_tabs { css }
import server/scenarios { kill, start }
import ./counts
import ./drawings { Part }
import ./factory { Factory, at, request, wait_until }
import ./memory_limits { in_little_memory, long_register }
import ./listings
import ./main { play }
import ./people { invited }

with scenarios

test "a size needs an exception once it's a micrometer outside its drawing" {
  play(() => {
    plant = Factory()
    expect plant.ask(plant.arm_id, each(299.7, 300, 300.2)) fails e
      and e.message == "That size is within the drawing, so it needs no exception."
    expect plant.ask(plant.arm_id, 300.201) == 1 and plant.ask(plant.arm_id, 299.699) == 2
    expect plant.ask("gone", 1) fails e and e.kind is :not_found
  })
}

test "a batch isn't requested twice at one size, unless the first request was withdrawn" {
  play(() => {
    plant = Factory()
    first = plant.ask(plant.arm_id, 300.5)
    again = Server.requests.add(Request { ..request(plant.arm_id, 300.5), batch: " lot-7" })
    expect plant.pat.send(again) fails e
      and e.message == "EX-1 is already for this batch at this size."
    plant.pat.send(Server.requests.withdraw(first))
    expect plant.pat.send(again) == 2
    plant.grant(2)
    expect plant.pat.send(again) fails e and e.message.starts_with("EX-2 is already")
  })
}

test "the rest of a batch can be asked for once its exception is used up" {
  play(() => {
    plant = Factory.with_sample()
    plant.grant(plant.ask(plant.arm_id, 520.78), 100)
    plant.record(1, :used, 99)
    expect plant.ask(plant.arm_id, 520.78) fails e
      and e.message == "EX-1 is already for this batch at this size."
    plant.record(1, each(:used, :scrapped), 1)
    expect plant.ask(plant.arm_id, 520.78) == 2
    expect plant.ask(plant.arm_id, 520.78) fails e
      and e.message == "EX-2 is already for this batch at this size."

    plant.pat.send(Server.counts.void(2, "Miscounted."))
    expect plant.stock(1).left() == 1 and plant.read(2).status is :waiting
    plant.grant(2)
  })
}

test "a batch that's overdue still has pieces left, so it isn't asked for again" {
  play(() => {
    plant = Factory()
    plant.grant(plant.ask(plant.arm_id, 300.5), 100, at(17))
    wait_until(at(18))
    expect plant.ask(plant.arm_id, 300.5) fails e and e.message.starts_with("EX-1 is already")
  })
}

test "only production staff can ask" {
  play(() => {
    plant = Factory()
    (other, _) = invited("bo", each(:engineer, :reviewer, :admin))
    expect other.send(Server.requests.add(request(plant.arm_id, 300.5))) fails e
      and e.message == "Only production staff can request an exception."
  })
}

test "only the person who asked can withdraw a request, and only once" {
  play(() => {
    plant = Factory()
    withdrawing = Server.requests.withdraw(plant.ask(plant.arm_id, 300.5))
    (other, _) = invited("bo", each(:production, :engineer, :reviewer, :admin))
    expect other.send(withdrawing) fails e and e.kind is :forbidden
    plant.pat.send(withdrawing)
    expect plant.pat.send(withdrawing) fails e and e.message == "EX-1 has already been withdrawn."
  })
}

test "a request is saved once, even if it's sent again after the server is killed" {
  play(() => {
    plant = Factory()
    same_call = plant.pat.with_header("idempotency-key", "first")
    asking = Server.requests.add(request(plant.arm_id, 300.5))
    expect same_call.send(asking) == 1
    kill()
    start([])
    expect same_call.send(asking) == 1
    expect plant.ask(plant.arm_id, 300.6) == 2
  })
}

test "looking for a repeat doesn't need all of a part's past decisions at once" {
  (db, pat) = (long_register(ruling => :refused(ruling)), backend.fake_user("pat"))
  expect in_little_memory(() => check_not_repeated(db, pat, request("arm", 301))) succeeds
}

// ## Through the page

test "production sees the outlook as they type, and sends the request" with test_tabs {
  play(() => {
    plant = Factory()
    plant.grant(plant.ask(plant.blade_id, 180.35))
    tab = plant.pat.open_tab("/exceptions/new")
    tab.type("Part", "arm")
    tab.press("enter")
    tab.type("Measured size", "300.1")
    expect tab.texts(css(".facts dd")) == ["299.700 to 300.200 mm", "within the drawing"]
    tab.type("Measured size", "300.5")
    expect tab.is_visible("“Edge” could narrow to 18.550 mm, which is 50 µm under its limit.")
    tab.type("Measured size", "300.425")
    expect tab.is_visible("The tightest gap would have 25 µm to spare.")

    tab.type("Batch", "L-22")
    tab.type("Pieces", "800")
    tab.type("Why use it anyway?", "The line stops on Friday.")
    tab.click("Send request")
    expect tab.address() == "/exceptions/2"
    expect tab.texts(css(".facts dd"))
      == ["300.425 mm", "299.700 to 300.200 mm", "225 µm over", "L-22", "800"]
  })
}

test "a size that's finer than a micrometer is refused, and not rounded" with test_tabs {
  play(() => {
    plant = Factory()
    tab = plant.pat.open_tab("/exceptions/new?part={plant.arm_id}")
    expect tab.value("Part") == "A-1 Arm · Length" and tab.is_visible("299.700 to 300.200 mm")
    tab.type("Measured size", "300.7004")
    tab.type("Batch", "L-22")
    tab.type("Pieces", "0")
    tab.type("Why use it anyway?", "The line stops on Friday.")
    tab.click("Send request")
    expect tab.texts(css(".field-error")) == [
      "Enter a plain number such as 0.500, with at most 3 decimal places.",
      "Enter at least 1 piece.",
    ]
    expect tab.value("Measured size") == "300.7004"

    fields = `"batch":"L-22","quantity":1,"reason":"Why not"`
    for (measured, status) in [("300.7004", 400), ("300.7", 200)] {
      body = "\{\"request\":\{\"part_id\":\"{plant.arm_id}\",\"measured\":{measured},{fields}}}"
      expect plant.pat.post("/_calls/requests/add", body).status() == status
    }
  })
}

test "a request is for at most 1,000,000 pieces" with test_tabs {
  play(() => {
    plant = Factory()
    tab = plant.pat.open_tab("/exceptions/new?part={plant.arm_id}")
    tab.type("Measured size", "300.5")
    tab.type("Batch", "L-22")
    tab.type("Pieces", "1000001")
    tab.type("Why use it anyway?", "The line stops on Friday.")
    tab.click("Send request")
    expect tab.texts(css(".field-error")) == ["Ask for at most 1,000,000 pieces."]
    tab.type("Pieces", "1000000")
    tab.click("Send request")
    expect plant.read(1).request.quantity == 1_000_000
  })
}

test "a request that's being typed is still there after a look at one of its gaps" with test_tabs {
  play(() => {
    plant = Factory()
    tab = plant.pat.open_tab(each("/exceptions/new", "/exceptions/new?part={plant.arm_id}"))
    tab.type("Part", "blade")
    tab.press("enter")
    tab.type("Measured size", "180.2")
    tab.type("Batch", "L-22")
    tab.type("Pieces", "800")
    tab.type("Why use it anyway?", "The line stops on Friday.")
    tab.click("Edge")
    tab.back()
    expect tab.value("Part") == "B-1 Blade · Length"
    tab.click("Send request")
    expect tab.texts(css(".facts dd"))
      == ["180.200 mm", "179.800 to 180.100 mm", "100 µm over", "L-22", "800"]
  })
}

test "a request follows a part that's renumbered while it's typed, and then holds its number"
    with test_tabs {
  play(() => {
    plant = Factory.with_sample()
    tab = plant.pat.open_tab("/exceptions/new?part={plant.arm_id}")
    tab.type("Measured size", "520.780")
    tab.type("Batch", "L-22")
    tab.type("Pieces", "800")
    tab.type("Why use it anyway?", "The line stops on Friday.")
    plant.change_part(plant.arm_id, arm => Part { ..arm, number: "WA-211" })
    tab.click("Send request")
    expect tab.address() == "/exceptions/1" and tab.texts(css("hgroup p")) == ["WA-211 · Length"]

    expect plant.change_part(plant.arm_id, arm => Part { ..arm, number: "WA-212" }) fails e
      and e.message.contains("has exceptions on record")
    plant.change_part(plant.arm_id, arm => Part { ..arm, number: "wa-211" })
    expect plant.saved_part(plant.arm_id).number == "wa-211"
    expect plant.pat.send(Server.listings.board()).earlier == []
  })
}

test "a request's form is blank again once it has been sent or canceled" with test_tabs {
  play(() => {
    plant = Factory()
    address = "/exceptions/new?part={plant.arm_id}"
    tab = plant.pat.open_tab(address)
    tab.type("Measured size", "300.5")
    tab.type("Batch", "L-22")
    tab.type("Pieces", "800")
    tab.type("Why use it anyway?", "The line stops on Friday.")
    tab.click(each("Send request", "Cancel"))
    tab.visit(address)
    expect tab.value("Batch") == "" and not tab.has_text(css("body"), "L-22")
  })
}
