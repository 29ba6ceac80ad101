// Works out the gaps' worst cases from the saved rows.
import calls
import ../share/sizes { Span }
import ../share/worst_case { Term }
import ./drawings { Gap, Link, Part }
import ./state { State }

pub fn part_in(db: State, link: Link) -> Part {
  db.parts.get(link.part_id)?.drawing else panic("a chain's parts exist")
}

pub fn worst(db: State, chain: [Link]) -> Span {
  worst_case.add_up(chain.map(link => Term { sign: link.sign, sizes: part_in(db, link).allowed() }))
}

pub fn has_parts(db: State, chain: [Link]) -> Bool { chain.all(link => db.parts.has(link.part_id)) }

fn holds(db: State, gap: Gap) -> Bool {
  has_parts(db, gap.chain) and gap.limits.admit(worst(db, gap.chain))
}

pub fn failing_gap(db: State) -> Gap? {
  db.gaps.all().values().first_where(gap => not holds(db, gap.drawing))?.drawing
}

// A mutation calls this after its edits, so that it judges just what would be saved. Failing undoes
// them.
pub fn check_gaps(db: State) {
  gap = failing_gap(db) else return
  fail calls.invalid("“{gap.name}” {gap.limits.breach(worst(db, gap.chain))}.")
}
