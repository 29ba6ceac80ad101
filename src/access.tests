import calls { Edit, Seen }
import extra/data_table { Query }
import server/access_test { Customer }
import server/request_search
import server/scenarios { Reply, TestClient, anonymous, kill, main_host, start }
import server/two_worlds
import ../share/sizes { Limits }
import ./account { signed_in }
import ./counts
import ./drawings { Gap, Part }
import ./factory { granting_all }
import ./gaps
import ./main { play }
import ./parts
import ./people { invited }
import ./register { Fate }
import ./requests
import ./reviews
import ./exceptions

// This finds each export by itself. Everyone works on the same rows, so what it tests is that a
// visitor gets nothing, and that each role is refused all but what's listed for it below.
test "each route is only for the roles that it's meant for" with scenarios {
  set_time_limit(5m)
  access_test.run(play, set_up_endings, [:shared("/*")])
}

// This sends generated calls, and fails if one gets past its mutation's checks to break a rule, or
// panics.
test "no call gets a server error" (seed: request_search.Seed) with scenarios {
  set_time_limit(10m)
  request_search.run(play, seed, set_up_decisions)
}

// This plays a scene twice, changing only a secret, and fails if any route then sends an outsider
// something different.
test "only an admin can tell what a member's email address is" with scenarios {
  set_time_limit(5m)
  two_worlds.run(play, worlds => {
    (admin, (bo, _)) = (signed_in("admin"), invited("bo"))
    _ = worlds.secretly_either(
      owner: admin,
      outsiders: [bo, anonymous()],
      () => admin.post_call(Server.people.invite("Ann", "ann@example.com", :production)),
      () => admin.post_call(Server.people.invite("Ann", "amy@example.com", :production)),
    )
  })
}

// Ann's name is then on a part, a gap, a request and a decision.
test "nor can anyone tell it from the work that the member has done" with scenarios {
  set_time_limit(5m)

  // Outsiders try the scene's own calls, and would sign in with Ann's real address and password.
  // The test above covers signing in.
  two_worlds.run(play, except: ["POST /_calls/account/sign_in"], worlds => {
    (admin, plant) = (signed_in("admin"), factory.Factory())
    _ = worlds.secretly_either(
      owner: admin,
      outsiders: [copy plant.eva, copy plant.pat, copy plant.rae],
      () => work_as_ann(admin, plant, "ann"),
      () => work_as_ann(admin, plant, "amy"),
    )

    // Each outsider is refused because of something that Ann did.
    expect plant.grant(2) fails e and e.message.starts_with("EX-2 has already been refused")
    expect plant.ask(plant.arm_id, 300.5) fails e and e.message.starts_with("EX-1 is already")
    stale = Edit.of(plant.edge, Gap { ..plant.edge, name: "Rim" })
    expect plant.eva.send(Server.gaps.update(plant.edge_id, stale)) fails e
      and e.code == "changed_elsewhere"
    expect plant.eva.send(Server.gaps.add(plant.edge)) fails e and e.field == "name"
  })
}

fn work_as_ann(admin: TestClient, plant: factory.Factory, mailbox: Str) -> Reply {
  (ann, id) = invited("Ann", :engineer, mailbox: mailbox)
  _ = ann.send(Server.parts.add(factory.cap))
  explained = Edit.of(plant.edge, Gap { ..plant.edge, purpose: "Clears the molding." })
  _ = ann.send(Server.gaps.update(plant.edge_id, explained))
  admin.send(Server.people.set_role(id, :production))
  _ = ann.send(Server.requests.add(factory.request(plant.arm_id, 300.5)))
  admin.send(Server.people.set_role(id, :reviewer))
  ann.post_call(plant.refusing(plant.ask(plant.blade_id, 181)))
}

// A route that's added later is refused to every role until it's listed.
const all_but_reading = """
  /_calls/* except /_calls/account/* /_calls/reset/* /_calls/session /_calls/sign_out
  /_calls/parts/list /_calls/parts/one /_calls/changes/search
  /_calls/counts/entries /_calls/counts/marks
  /_calls/gaps/list /_calls/gaps/one /_calls/exceptions/one /_calls/listings/*
  """

// This is called twice on one server.
fn set_up_users(name: Str) -> Customer {
  (worker, signed_out, admin) = (invited(name).0, invited("old-{name}").0, signed_in("admin"))
  expect signed_out.post("/_calls/sign_out", "").status() == 204
  (engineer, _) = invited("engineer-{name}", :engineer)
  (reviewer, _) = invited("reviewer-{name}", :reviewer)
  (leaver, leaver_id) = invited("left-{name}", :reviewer)
  admin.send(Server.people.set_disabled(leaver_id, true))

  part_id = engineer.send(Server.parts.add(factory.part(name, name, 10, 11)))
  _ = engineer.send(Server.gaps.add(factory.gap(name, Limits { least: -4 }, [
    (:adds, part_id),
    (:subtracts, part_id),
  ])))
  _ = worker.send(Server.requests.add(factory.request(part_id, 12)))
  mistake = worker.send(Server.requests.add(factory.request(part_id, 9)))
  worker.send(Server.requests.withdraw(mistake))
  number = worker.send(Server.requests.add(factory.request(part_id, 13)))
  reviewer.send(Server.reviews.grant(seen_by(reviewer, number), "", 3))
  for fate in Fate.all { worker.send(Server.counts.record(number, fate, 1, "")) }

  all_but_signing_in =
    "/_calls/* except /_calls/account/sign_in /_calls/reset/* /_calls/session /_calls/sign_out"
  Customer {
    people: [copy reviewer, copy engineer, copy worker],
    staff: [copy admin],
    staff_only: ["/_calls/people/*"],
    refused: [
      (signed_out, all_but_signing_in),
      (leaver, all_but_signing_in),
      (worker, "{all_but_reading} /_calls/requests/* /_calls/counts/*"),
      (engineer, "{all_but_reading} /_calls/parts/* /_calls/gaps/* /_calls/sample/*"),
      (reviewer, "{all_but_reading} /_calls/reviews/* /_calls/selections/* /_calls/counts/void"),
      (admin, "{all_but_reading} /_calls/people/*"),
    ],
  }
}

// The test of the roles only finds a working call of these by luck, so this shows it one of each.
fn set_up_endings(name: Str) -> Customer {
  customer = set_up_users(name)
  [reviewer, engineer, worker] = customer.people else panic("there's one in each role")
  spare = factory.part("spare-{name}", name, 1, 2)
  engineer.send(Server.parts.delete(engineer.send(Server.parts.add(spare)), Seen.of(spare)))

  part_id = engineer.send(Server.parts.add(spare))
  gap = factory.gap("spare-{name}", Limits { least: 0 }, [(:adds, part_id)])
  _ = engineer.send(Server.gaps.add(gap))
  _ = engineer.send(Server.parts.update(part_id, Edit.of(spare, Part { ..spare, smallest: 2 })))
  [earlier] = reviewer.send(Server.parts.one(part_id)).earlier else panic("it was just narrowed")
  reviewer.send(Server.reviews.close_earlier(earlier.number, ""))

  first = worker.send(Server.requests.add(factory.request(part_id, 3)))
  second = worker.send(Server.requests.add(factory.request(part_id, 4)))
  _ = reviewer.send(granting_all(reviewer, [first, second]))
  worker.send(Server.counts.record(first, :used, 1, ""))
  entry = worker.send(Server.counts.entries(first, Query {})).rows[0]
  worker.send(Server.counts.void(entry.id, "Miscounted."))
  reviewer.send(factory.closing(second))
  customer
}

fn seen_by(reviewer: TestClient, number: Int) -> Seen<exceptions.Case> {
  Seen.of(reviewer.send(Server.exceptions.one(number)).case)
}

// ## Examples for the search

// The search replays the set-up's calls with the same exception numbers, and a request is only
// decided once. So this makes each call as an example, and then puts the server's disk back.
fn rehearse(make_calls: fn()) {
  before = main_host().edit_disk(disk => copy disk)
  make_calls()
  kill()
  main_host().edit_disk(disk => { disk = copy before })
  start([])
}

fn set_up_decisions(name: Str) -> Customer {
  customer = set_up_users(name)
  [reviewer, engineer, worker] = customer.people else panic("there's one in each role")

  // A replay alters any text that has `name` in it, and what was seen would then be out of date.
  initial = name.first_bytes(1)
  rehearse_clashes(initial, reviewer, engineer, worker)
  rehearse_endings(initial, reviewer, engineer, worker)
  customer
}

// Leaves a gap with room for any one of a long arm, a long blade, a wider drawing or a lower limit.
fn rehearse_clashes(initial: Str, reviewer: TestClient, engineer: TestClient, worker: TestClient) {
  pair = ["Arm", "Blade"].map(it => factory.part("{it}-{initial}", it, 1, 2))
  ids = pair.map(part => engineer.send(Server.parts.add(part)))
  limits = Limits { least: 0, most: 5 }
  gap = factory.gap("Reach-{initial}", limits, [(:adds, ids[0]), (:adds, ids[1])])
  gap_id = engineer.send(Server.gaps.add(gap))
  numbers = ids.map(id => worker.send(Server.requests.add(factory.request(id, 3))))

  rehearse(() => {
    for number in numbers {
      reviewer.send(Server.reviews.grant(seen_by(reviewer, number), ""))
      reviewer.send(factory.closing(number))
    }

    tighter = Gap { ..gap, limits: Limits { ..limits, most: 4 } }
    _ = engineer.send(Server.gaps.update(gap_id, Edit.of(gap, tighter)))
  })

  rehearse(() => { _ = reviewer.send(granting_all(reviewer, numbers)) })

  wider = Edit.of(pair[0], Part { ..pair[0], largest: 3 })
  rehearse(() => { _ = engineer.send(Server.parts.update(ids[0], wider)) })
}

// These have rows of their own, so that replaying them doesn't spoil the clashes.
fn rehearse_endings(initial: Str, reviewer: TestClient, engineer: TestClient, worker: TestClient) {
  spares = ["Nut", "Cap"].map(it => factory.part("{it}-{initial}", it, 1, 2))
  ids = spares.map(part => engineer.send(Server.parts.add(part)))
  number = worker.send(Server.requests.add(factory.request(ids[0], 3)))
  gap = factory.gap("Fit-{initial}", Limits { least: 0 }, [(:adds, ids[1])])
  gap_id = engineer.send(Server.gaps.add(gap))
  narrowing = Edit.of(spares[1], Part { ..spares[1], smallest: 2 })
  narrowed = engineer.send(Server.parts.update(ids[1], narrowing))
  [earlier] = reviewer.send(Server.parts.one(ids[1])).earlier else panic("it was just narrowed")

  rehearse(() => {
    reviewer.send(Server.reviews.move_use_by(3, Clock.now() + 1h, "The line was down."))
    reviewer.send(Server.counts.void(1, "Miscounted."))
    reviewer.send(Server.reviews.refuse(seen_by(reviewer, number), "Rework them."))
    reviewer.send(Server.reviews.close_earlier(earlier.number, ""))
    engineer.send(Server.gaps.delete(gap_id, Seen.of(gap)))
    engineer.send(Server.parts.delete(ids[1], Seen.of(narrowed)))
  })
}
