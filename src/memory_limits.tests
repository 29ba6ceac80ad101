// Decisions keep their figures for good, so a call that held them all at once would one day pass
// the server's limit on a request's memory. These try that at a thirtieth of the size.
import tasks
import extra/data_table { Query }
import server/backend
import ../share/sizes { Limits }
import ../share/worst_case { Sign }
import ./changes
import ./counts
import ./drawings { Stamp, Stamped }
import ./effects
import ./exceptions
import ./factory { arm, gap, request }
import ./gaps
import ./listings
import ./parts
import ./register { Closing, Exception, PieceEntry, Progress, Ruling }
import ./requests
import ./revisions { Change, NamedGap, Revision }
import ./stacks { OffSize }
import ./state { State }

const stamp = Stamp { user_id: "rae", at: Moment.epoch() }
const decided = 600

// The arm is in 200 gaps, and its many exceptions have all come to this.
pub fn long_register(outcome: fn(Ruling) -> Progress) -> State {
  var db = State {}
  db.parts.put("arm", Stamped { drawing: arm, stamp })
  for n in 0..200 {
    drawing = gap("Gap {n}", Limits { least: 0 }, [(:adds, "arm")])
    db.gaps.put(n.zero_pad(32), Stamped { drawing, stamp })
  }

  shown = effects.of(db, OffSize.asked(1, "arm", 301), [])
  progress = outcome(Ruling { stamp, note: "", effects: shown })
  row = Exception { request: request("arm", 301), part: arm, requested: stamp, progress }
  for number in 1..=decided { db.exceptions.put(number, row) }
  db
}

pub fn in_little_memory<R: Copy + Owned, E: Copy>(call: concurrent fn() -> R fails E) -> R
    fails E | tasks.StopReport {
  tasks.isolated(limits: tasks.Limits { memory: 8 << 20 }, call)
}

test "the register can be searched, however many figures its decisions have kept" {
  (db, pat) = (long_register(ruling => :refused(ruling)), backend.fake_user("pat"))
  expect in_little_memory(() => listings.search(pat, db, Query {}).total) == decided
}

table Outcome | current: Int {
  open        | decided
  closed      | 0
  refused     | 0
}

test "no screen needs all of the kept figures at once" {
  set_time_limit(2m)
  (outcome, pat) = (each(Outcome.all), backend.fake_user("pat"))
  db = long_register(ruling => match outcome {
    :open => :open(ruling)
    :closed => :closed(ruling, Closing { stamp, note: "" })
    :refused => :refused(ruling)
  })

  expect in_little_memory(() => listings.search(pat, db, Query {}).total) == decided
  expect in_little_memory(() => listings.board(pat, db).open.size) == outcome.current
  expect in_little_memory(() => parts.one(pat, db, "arm").exceptions.size) == outcome.current
  expect in_little_memory(() => counts.marks(pat, db, stamp.at).size) == 0
  expect in_little_memory(() => gaps.list(pat, db).size) == 200
  expect in_little_memory(() => exceptions.one(pat, db, 1).case.effects.size) == 200
  expect in_little_memory(() => requests.preview(pat, db, "arm", 302).effects.size) == 200

  // The store checks this after every change.
  expect in_little_memory(() => stacks.failing_gap(db)) is none
}

test "nor does the history of the drawings need all of its revisions at once" {
  set_time_limit(2m)
  var db = State {}
  db.parts.put("arm", Stamped { drawing: arm, stamp })
  links = List.filled(50, (Sign.adds, "arm"[..]))
  longest = revisions.named(db, gap("Long", Limits { least: 0 }, links))
  for number in 1..=2_000 {
    change: Change = :gap(longest, NamedGap { ..longest, purpose: "{number}" })
    db.history.put(number, Revision { id: "long", change, stamp })
  }

  pat = backend.fake_user("pat")
  (of, search) = (each(none, some(Text("long"))), each("", "long"))
  expect in_little_memory(() => changes.search(pat, db, of, Query { search }).page.total) == 2_000
}

test "nor does an exception's screen need all of its entries of pieces at once" {
  set_time_limit(2m)
  var db = long_register(ruling => :open(ruling))
  entry = PieceEntry { exception: 1, fate: :used, count: 1, note: "W".repeat(1_000), stamp }
  for id in 1..=20_000 { db.entries.put(id, entry) }
  pat = backend.fake_user("pat")
  expect in_little_memory(() => counts.entries(pat, db, 1, Query {}).total) == 20_000
}
