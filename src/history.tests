// Decisions keep their figures for good, so a call that held them all at once would one day pass
// the server's limit on a request's memory. These try that at a thirtieth of the size.
import tasks
import extra/data_table { Query }
import server/backend
import ../share/sizes { Limits }
import ./drawings { Stamp, Stamped }
import ./effects
import ./factory { arm, gap, request }
import ./listings
import ./register { Exception, Progress, Ruling }
import ./stacks { OffSize }
import ./state { State }

const stamp = Stamp { user_id: "rae", at: Moment.epoch() }
const decided = 600

// The arm is in 200 gaps, and its many exceptions have all ended in this way.
fn long_history(ending: fn(Ruling) -> Progress) -> State {
  var db = State {}
  db.parts.put("arm", Stamped { drawing: arm, stamp })
  for n in 0..200 {
    drawing = gap("Gap {n}", Limits { least: 0 }, [(:adds, "arm")])
    db.gaps.put(n.zero_pad(32), Stamped { drawing, stamp })
  }

  shown = effects.of(db, OffSize { number: 1, part_id: "arm", size: 301 }, [])
  progress = ending(Ruling { stamp, note: "", effects: shown })
  row = Exception { request: request("arm", 301), part: arm, requested: stamp, progress }
  for number in 1..=decided { db.exceptions.put(number, row) }
  db
}

fn in_little_memory<R: Copy + Owned, E: Copy>(call: concurrent fn() -> R fails E) -> R
    fails E | tasks.StopReport {
  tasks.isolated(limits: tasks.Limits { memory: 8 << 20 }, call)
}

test "the register can be searched, however many figures its decisions have kept" {
  (db, pat) = (long_history(ruling => :refused(ruling)), backend.fake_user("pat"))
  expect in_little_memory(() => listings.search(pat, db, Query {}).total) == decided
}
