// Recording and voiding pieces, use-by times, and closing an exception on its count.
import tasks
import test_tabs { BrowserTab, css }
import server/scenarios { becomes_true, kill, start, wait }
import ../share/stock { Stock }
import ./account { signed_in }
import ./factory { Factory, Requester, at, closing, wait_until }
import ./main { play }
import ./people { invited }
import ./reviews

with scenarios

// Of 1,200 long arms, 1,000 are granted, 600 used and 50 scrapped.
fn partly_used() -> Factory {
  plant = Factory.with_sample()
  plant.grant(plant.ask(plant.arm_id, 520.78), 1_000)
  plant.record(1, :used, 600)
  plant.record(1, :scrapped, 50)
  plant
}

test "pieces are counted down from those granted, and no more than are left" {
  play(() => {
    plant = partly_used()
    expect plant.stock(1) == Stock { granted: 1_000, used: 600, scrapped: 50, use_by: none }
    expect plant.read(1).request.quantity == 1_200
    fate = each(Fate.used, Fate.scrapped)
    expect plant.record(1, fate, 351) fails e
      and e.message == "That's too many. EX-1 has 350 pieces left."
    plant.record(1, fate, 350)
    expect plant.record(1, fate, 1) fails e
      and e.message == "That's too many. EX-1 has 0 pieces left."
  })
}

test "only production records pieces, at least one at a time, under an open exception" {
  play(() => {
    plant = partly_used()
    for other in [copy plant.eva, copy plant.rae, signed_in("admin")] {
      expect other.send(Server.counts.record(1, :used, 1, "")) fails e
        and e.message == "Only production staff can record pieces."
    }

    for (count, status) in [("0", 400), ("-1", 400), ("1.5", 400), ("1", 200)] {
      body = "\{\"number\":1,\"fate\":\"used\",\"count\":{count},\"note\":\"\"}"
      expect plant.pat.post("/_calls/counts/record", body).status() == status
    }

    waiting = plant.ask(plant.arm_id, 520.5)
    expect plant.record(waiting, :used, 1) fails e
      and e.message == "EX-2 is still waiting for a decision."
    plant.rae.send(plant.refusing(waiting))
    expect plant.record(waiting, :used, 1) fails e and e.message == "EX-2 has already been refused."
  })
}

test "of two entries at the same moment that are too many together, just one is saved" {
  play(() => {
    plant = partly_used()
    workers = [copy plant.pat, invited("pia", :production).0]
    simulate(only: [], () => {
      replies =
        tasks.map_index(2, i => workers[i].post_call(Server.counts.record(1, :used, 200, "")))
      expect replies.count(reply => reply.status() == 200) == 1
      expect replies.count(reply => reply.contains("EX-1 has 150 pieces left.")) == 1
    })

    kill()
    start([])
    expect plant.stock(1) == Stock { granted: 1_000, used: 800, scrapped: 50, use_by: none }
    expect plant.stock(1).left() == 150
  })
}

test "an entry that's sent again after a crash or a failed disk counts once" {
  play(() => {
    plant = partly_used()
    (same_call, using) =
      (plant.pat.with_header("idempotency-key", "first"), Server.counts.record(1, :used, 100, ""))
    _ = simulate(() => same_call.post_call(using))
    same_call.send(using)
    expect plant.stock(1).left() == 250
  })
}

test "from the use-by time on, pieces can be scrapped but not used, and still count" {
  play(() => {
    plant = Factory.with_sample()
    plant.grant(plant.ask(plant.arm_id, 520.78), 100, at(17))
    wait_until(at(17) - 1m)
    plant.record(1, :used, 10)
    wait_until(at(17))
    expect plant.record(1, :used, 10) fails e
      and e.message == "EX-1 is overdue, so its pieces can only be scrapped."
    plant.record(1, :scrapped, 20)
    expect plant.stock(1).left() == 70
    expect plant.worst_edge() == "35.770 to 39.850 mm"
  })
}

// ## Voiding

const not_theirs = "Only a quality reviewer, or its author while in production, can void an entry."

test "an entry is voided once, by its author or a reviewer, and its pieces are left again" {
  play(() => {
    plant = partly_used()
    voiding = Server.counts.void(1, "Counted twice.")
    for other in [invited("pia", :production).0, copy plant.eva, signed_in("admin")] {
      expect other.send(voiding) fails e and e.message == not_theirs
    }

    expect plant.pat.post("/_calls/counts/void", `{"id":1,"reason":" "}`).status() == 400
    (first, name, second) = each((plant.pat, "pat", plant.rae), (plant.rae, "rae", plant.pat))
    first.send(voiding)
    expect second.send(voiding) fails e and e.message == "This entry has already been voided."
    expect plant.stock(1) == Stock { granted: 1_000, used: 0, scrapped: 50, use_by: none }

    listed = plant.pat.send(Server.counts.entries(1, Query {})).rows
    expect listed.map(row => (row.count, row.may_void)) == [(50, true), (600, false)]
    expect listed[1].voided?.who == name and listed[1].voided?.reason == "Counted twice."
  })
}

test "a used-up exception isn't overdue until a voiding gives it pieces again" {
  play(() => {
    plant = Factory.with_sample()
    plant.grant(plant.ask(plant.arm_id, 520.78), 100, at(17))
    plant.record(1, :used, 100)
    wait_until(at(18))
    marks = Server.counts.marks()
    expect plant.pat.send(marks).get(1)?.title == "Used up"
    plant.pat.send(Server.counts.void(1, "Wrong batch."))
    expect plant.pat.send(marks).get(1)?.title == "Overdue"

    expect plant.record(1, :used, 101) fails e
      and e.message == "That's too many. EX-1 has 100 pieces left."
    expect plant.record(1, :used, 100) fails e
      and e.message == "EX-1 is overdue, so its pieces can only be scrapped."
    plant.record(1, :scrapped, 100)
    expect plant.pat.send(marks).get(1)?.title == "Used up"
    expect plant.worst_edge() == "35.770 to 39.850 mm"
  })
}

test "an author who has left production can't void their entry" {
  play(() => {
    plant = partly_used()
    (pia, pia_id) = invited("pia", :production)
    pia.send(Server.counts.record(1, :used, 1, ""))
    signed_in("admin").send(Server.people.set_role(pia_id, each(:engineer, :admin)))
    expect pia.send(Server.counts.void(3, "Mine.")) fails e and e.message == not_theirs
  })
}

test "when two people void an entry at the same moment, its pieces come back once" {
  play(() => {
    plant = partly_used()
    people = [copy plant.pat, copy plant.rae]
    simulate(only: [], () => {
      replies = tasks.map_index(2, i => people[i].post_call(Server.counts.void(2, "Miscounted.")))
      expect replies.count(reply => reply.status() == 200) == 1
      expect plant.stock(1).left() == 400
    })
  })
}

// ## Moving the use-by time

test "another reviewer moves an overdue exception's time, and its pieces can be used again"
    with test_tabs {
  play(() => {
    plant = Factory.with_sample()
    asker = Requester(plant.arm_id, 520.78)
    plant.grant(asker.number, 100, at(17))
    plant.record(1, :used, 10)
    wait_until(at(17))
    plant.record(1, :scrapped, 20)
    bo = asker.made_reviewer()
    moving = Server.reviews.move_use_by(1, at(17, day: 2), "Mine.")
    expect bo.send(moving) fails e
      and e.message == "You asked for this, so another reviewer has to decide."
    expect not bo.open_tab("/exceptions/1").is_visible("Move the use-by time")
    for other in [copy plant.pat, copy plant.eva, signed_in("admin")] {
      expect other.send(moving) fails e
        and e.message == "Only a quality reviewer can move a use-by time."
    }

    tab = plant.rae.open_tab("/exceptions/1")
    tab.click("Move the use-by time")
    tab.type("Use by", "2027-03-01T17:00")
    tab.type("Reason", "The line was down.")
    tab.click("Save time")
    expect tab.texts(css(".field-error")) == ["Choose a time in the future."]
    tab.type("Use by", "2027-03-02T17:00")
    tab.click("Save time")
    plant.record(1, :used, 10)
    expect plant.stock(1).left() == 60
    expect tab.texts(css(".history strong"))[1..] == ["Granted by rae", "Use-by time set by rae"]
    expect tab.texts(css(".history span"))
      == ["100 pieces, to use by Mar 1, 2027, 5:00 PM", "To use by Mar 2, 2027, 5:00 PM"]
    expect tab.texts(css(".history p"))[1] == "The line was down."
  })
}

test "a time can be set where there was none, and brought forward, for just that exception" {
  play(() => {
    plant = partly_used()
    plant.grant(plant.ask(plant.arm_id, 520.5))
    for hour in [17, 12] {
      plant.rae.send(Server.reviews.move_use_by(1, at(hour), "Rust."))
    }

    kill()
    start([])
    expect plant.stock(1).use_by == at(12) and plant.stock(2).use_by is none
    wait_until(at(12))
    expect plant.record(1, :used, 1) fails e and e.message.contains("is overdue")
    plant.record(2, :used, 1)
  })
}

test "a time that's thousands of years away is kept and shown" with test_tabs {
  play(() => {
    plant = partly_used()
    far = at(9) + 24h * 3_652_425
    plant.rae.send(Server.reviews.move_use_by(1, far, "They keep."))
    plant.record(1, :used, 1)
    expect plant.pat.open_tab("/exceptions/1").is_visible("To use by Mar 1, 12027, 9:00 AM")
  })
}

// ## Closing

fn used_up() -> Factory {
  plant = Factory.with_sample()
  plant.grant(plant.ask(plant.arm_id, 520.78), 100)
  plant.record(1, :used, 100)
  plant
}

test "a close needs the count that's left now, and a note if there are any" {
  play(() => {
    plant = used_up()
    plant.pat.send(Server.counts.void(1, "Wrong batch."))
    expect plant.rae.send(closing(1, 0)) fails e
      and e.message == "The count has changed since you saw it. EX-1 now has 100 pieces left."
    expect plant.rae.send(closing(1, 100, each("", " \n"))) fails e
      and e.message == "Say what became of the 100 pieces left."
    plant.rae.send(closing(1, 100, "Returned to the supplier"))
    expect plant.read(1).history[2].particulars == some(:closed(100))
    expect plant.stock(1) == Stock { granted: 100, used: 0, scrapped: 0, use_by: none }
  })
}

test "a reviewer who asked for an exception can void its entries and close it, but not set its time" {
  play(() => {
    plant = Factory.with_sample()
    asker = Requester(plant.arm_id, 520.78)
    plant.grant(asker.number)
    plant.record(1, :used, 4)
    bo = asker.made_reviewer()
    expect bo.send(Server.reviews.move_use_by(1, at(17), "Mine.")) fails e
      and e.message == "You asked for this, so another reviewer has to decide."
    bo.send(Server.counts.void(1, "Wrong batch."))
    bo.send(closing(1, 1_200, "Returned to the supplier"))
    expect plant.worst_edge() == "36.150 to 39.850 mm"
  })
}

test "a closed exception takes no more entries, voidings or moves" {
  play(() => {
    plant = partly_used()
    plant.rae.send(closing(1, 350))
    for (person, call) in [
      (copy plant.pat, Server.counts.record(1, :scrapped, 1, "")),
      (copy plant.pat, Server.counts.void(1, "Miscounted.")),
      (copy plant.rae, Server.counts.void(1, "Miscounted.")),
      (copy plant.rae, Server.reviews.move_use_by(1, at(17), "Later.")),
    ] {
      expect person.send(call) fails e and e.message == "EX-1 has already been closed."
    }
  })
}

test "of a close and a voiding at the same moment, just one is saved" {
  play(() => {
    plant = used_up()
    acts = [(copy plant.rae, closing(1, 0, "")), (copy plant.pat, Server.counts.void(1, "Oops."))]
    simulate(only: [], () => {
      replies = tasks.map(acts, ((person, call)) => person.post_call(call))
      expect replies.count(reply => reply.status() == 200) == 1
      expect (plant.read(1).status is :closed) == (plant.stock(1).left() == 0)
    })
  })
}

test "a reviewer is stopped if the count changes under them, even while they confirm"
    with test_tabs {
  play(() => {
    plant = used_up()
    tab = plant.rae.open_tab("/exceptions/1")
    tab.type("Note", "All fitted.")
    is_asking = each(false, true)
    if is_asking { tab.click("Close exception") }
    plant.pat.send(Server.counts.void(1, "Wrong batch."))
    expect becomes_true(15s, () => tab.has_text(css("aside"), "It has 100 pieces left"))
    wait(2s)
    if not is_asking { tab.click("Close exception") }
    tab.click("Yes, close it")
    expect tab.has_text(css("body"), "has changed since") and plant.read(1).status is :open

    tab.type("Note", "")
    tab.click("Close exception")
    expect tab.texts(css(".field-error")) == ["Say what became of the 100 pieces left."]
    tab.type("Note", "Returned to the supplier")
    tab.click("Close exception")
    tab.click("Yes, close it")
    expect tab.texts(css(".history span"))[1] == "100 pieces left at closing"
    expect tab.texts(css(".history p"))[1] == "Returned to the supplier"
  })
}

// ## The exception's screen

fn cells(tab: BrowserTab, column: Int) -> List<Text> {
  tab.texts(css("#pieces tbody td:nth-child({column})"))
}

test "production records pieces, and everyone sees the counts and the entries" with test_tabs {
  play(() => {
    plant = Factory.with_sample()
    tab = plant.pat.open_tab("/exceptions/{plant.ask(plant.arm_id, 520.78)}")
    expect tab.count(css("#pieces")) == 0
    plant.grant(1, 1_000, at(17))
    expect becomes_true(15s, () => tab.is_visible("No pieces have been recorded."))
    other = plant.eva.open_tab("/exceptions/1")
    wait(2s)

    tab.type("Pieces taken", "600")
    tab.click("Record as used")
    wait_until(at(10))
    tab.type("Pieces taken", "50")
    tab.type("Note (optional)", "Bent.")
    tab.click("Record as scrapped")
    wait(2s)
    expect tab.value("Pieces taken") == ""
    for (typed, error) in [
      ("351", "That's too many. EX-1 has 350 pieces left."),
      ("0", "Enter at least 1 piece."),
    ] {
      tab.type("Pieces taken", typed)
      tab.click("Record as used")
      expect tab.texts(css(".field-error")) == [Text(error)]
      wait(2s)
    }

    expect other.texts(css(".counts dd")) == ["1,000", "600", "50", "350", "Mar 1, 2027, 5:00 PM"]
    expect other.texts(css(".facts dd"))[4] == "1,200"
    expect cells(other, 1) == ["50 scrapped", "600 used"] and cells(other, 3) == ["Bent.", ""]
    expect other.texts(css("#pieces td small")) == ["Mar 1, 2027, 10:00 AM", "Mar 1, 2027, 9:00 AM"]
    expect cells(other, 2).all(cell => cell.starts_with("pat"))
    expect not other.is_visible("Record as used") and other.count(css("#pieces td button")) == 0
  })
}

test "an entry counts once whatever the network does, and an equal one counts again"
    with test_tabs {
  play(() => {
    plant = partly_used()
    tab = plant.pat.open_tab("/exceptions/1")
    tab.type("Pieces taken", "100")
    tab.set_network(each(:ok, :lost_request(1), :lost_reply(1), :repeat(5s)))
    tab.click("Record as used")
    expect becomes_true(30s, () => tab.is_visible("Recorded 100 pieces as used."))
    wait(10s)
    expect plant.stock(1).left() == 250
    tab.type("Pieces taken", "100")
    tab.click("Record as used")
    expect cells(tab, 1) == ["100 used", "100 used", "50 scrapped", "600 used"]
  })
}

test "an entry counts once if it's sent again after the page gave up, or was reloaded"
    with test_tabs {
  play(() => {
    plant = partly_used()
    tab = plant.pat.open_tab("/exceptions/1")
    tab.type("Pieces taken", "100")
    tab.set_network(each(:lost_reply(1_000), :lost_request(1_000)))
    tab.click("Record as used")
    wait(2m)
    if each(false, true) { tab.reload() }
    tab.set_network(:ok)
    wait(1m)
    tab.click("Record as used")
    expect cells(tab, 1) == ["100 used", "50 scrapped", "600 used"]
  })
}

test "an entry counts twice if the person wrongly says that it wasn't saved" with test_tabs {
  play(() => {
    plant = Factory.with_sample()
    plant.grant(plant.ask(plant.arm_id, 520.78))
    tab = plant.pat.open_tab("/exceptions/1")
    tab.type("Pieces taken", "8")
    tab.set_network(:lost_reply(1_000))
    tab.click("Record as used")
    wait(2m)
    tab.reload()
    tab.set_network(:ok)
    wait(1m)
    tab.click("It wasn't saved")
    tab.click("Record as used")
    expect cells(tab, 1) == ["8 used", "8 used"] and cells(tab, 4) == ["Void", "Void"]
    expect plant.stock(1).used == 16
  })
}

test "an author voids their entry, which a closed exception still shows" with test_tabs {
  play(() => {
    plant = used_up()
    expect not invited("pia", :production).0.open_tab("/exceptions/1").is_visible("Void 100 used")
    tab = plant.pat.open_tab("/exceptions/1")
    tab.click("Void 100 used")
    tab.type("Reason", "Wrong batch.")
    tab.click("Void entry")
    expect tab.texts(css(".counts dd"))[..4] == ["100", "0", "0", "100"]
    expect not tab.is_visible("Void 100 used")

    plant.rae.send(closing(1, 100, "Returned to the supplier"))
    tab.reload()
    expect tab.texts(css(".counts .main > *")) == ["Left at closing", "100"]
    expect tab.texts(css("#pieces del")) == ["100 used"]
    expect tab.is_visible("Voided by pat on Mar 1, 2027, 9:00 AM")
      and cells(tab, 4)[0].starts_with("Wrong batch.")
    expect not tab.is_visible("Record as used")
  })
}

test "the entries come in pages, and newer ones don't disturb a voiding" with test_tabs {
  play(() => {
    plant = Factory()
    plant.grant(plant.ask(plant.arm_id, 300.5))
    plant.grant(plant.ask(plant.arm_id, 300.4))
    plant.record(2, :used, 99)
    for count in 1..=12 { plant.record(1, :used, count) }
    tab = plant.rae.open_tab("/exceptions/1")
    expect cells(tab, 1) == List.filled_by(10, i => "{12 - i} used")
    tab.click("Void 3 used")
    tab.type("Reason", "Counted twice.")
    plant.record(1, :used, 13)
    expect becomes_true(15s, () => cells(tab, 1)[0] == "13 used")
    tab.click("Void entry")
    tab.click("Next page")
    expect cells(tab, 1) == ["3 used", "2 used", "1 used"]
    expect tab.texts(css("#pieces del")) == ["3 used"]
  })
}

// ## Room that used-up exceptions hold

const would_fit = "It would fit with the used-up exceptions closed"

test "a used-up exception counts until it's closed, and a request that it blocks says so"
    with test_tabs {
  play(() => {
    plant = partly_used()
    plant.record(1, :used, 200)
    blades = plant.ask(plant.blade_id, 300.85)
    (tab, board) = (plant.rae.open_tab("/exceptions/{blades}"), plant.eva.open_tab("/"))
    expect tab.count(css(".hint")) == 0 and board.count(css("#waiting .footnote")) == 0

    plant.record(1, :used, 150)
    expect plant.worst_edge() == "35.770 to 39.850 mm"
    expect plant.grant(blades) fails e and e.message.contains("could narrow to 35.420 mm")
    expect becomes_true(15s, () => tab.texts(css(".hint")) == ["{would_fit}: EX-1."])
    expect tab.is_visible("It doesn't fit") and tab.is_disabled("Grant")
    expect board.texts(css("#waiting .footnote")) == ["{would_fit}."]
    expect board.texts(css("#waiting .badge")) == ["Doesn't fit"]

    tab.visit("/exceptions/1")
    tab.click("Close exception")
    tab.click("Yes, close it")
    plant.grant(blades)
    expect plant.worst_edge() == "35.800 to 39.850 mm"
  })
}

test "a request names just the used-up exceptions in its way, and only if closing them is enough"
    with test_tabs {
  play(() => {
    plant = Factory.with_sample()
    plant.grant(plant.ask(plant.arm_id, 520.78))
    plant.grant(plant.ask(plant.arm_id, 520.75))
    plant.grant(plant.ask(plant.part_id("TW-530", "Thickness"), 0.83))
    blades = plant.ask(plant.blade_id, 300.85)
    for number in [1, 3] { plant.record(number, :used, 1_200) }
    board = plant.eva.open_tab("/")
    expect board.texts(css("#open small:first-of-type")).map(it => Text(it.cut(' ').0))
      == ["EX-1", "EX-3", "EX-2"]
    expect board.count(css("#waiting .footnote")) == 0 and plant.read(blades).used_up_in_way == []

    plant.record(2, :scrapped, 1_200)
    board.reload()
    expect board.texts(css("#waiting .footnote")) == ["{would_fit}."]
    board.visit("/exceptions/{blades}")
    expect board.texts(css(".hint")) == ["{would_fit}: EX-1, EX-2."]
  })
}

test "counts and times don't put the figures for another request out of date" {
  play(() => {
    plant = partly_used()
    granting = plant.granting(plant.ask(plant.blade_id, 300.6))
    plant.pat.send(Server.counts.void(2, "They were sound."))
    plant.rae.send(Server.reviews.move_use_by(1, at(10), "Rust."))
    wait_until(at(10))
    plant.record(1, :scrapped, each(1, 400))
    plant.rae.send(granting)
  })
}
