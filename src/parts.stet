// The parts, and the sizes that their drawings allow.
import calls { Edit, Seen }
import fields
import server/backend { Tx, User }
import ../share/sizes { Limits, Mm }
import ./access
import ./account
import ./drawings { Part, Stamp, Stamped }
import ./gaps { ListedGap }
import ./listings { ListedEarlier, ListedException }
import ./register { EarlierDrawing }
import ./revisions
import ./room
import ./stacks
import ./state { State }

pub data ListedPart {
  key id: Text,
  title: Text,
  number: Text,
  name: Text,
  feature: Text,
  smallest: Mm,
  largest: Mm,
  gap_count: Int,
}

pub ListedPart is fields.Fields

export query list(user: User, db: State) -> List<ListedPart> {
  access.parts(db, user).map(((id, part)) => {
    Part { number, name, feature, smallest, largest } = part
    gap_count = db.gaps.count_by(it => it.part, id)
    ListedPart { id, title: part.title(), number, name, feature, smallest, largest, gap_count }
  })
}

// `exceptions` has those that are waiting or open. `earlier` has the closed drawings too, last.
pub data PartDetail {
  part: Part,
  room: Limits,
  gaps: List<ListedGap>,
  exceptions: List<ListedException>,
  earlier: List<ListedEarlier>,
  changed_by: Text,
  changed_at: Moment,
}

export query one(user: User, db: State, id: Text) -> PartDetail {
  Stamped { drawing: part, stamp } = access.part(db, user, id)
  on_record = access.exceptions_for(db, user, id).map(number => listings.listed(db, user, number))
  earlier = listings.listed_earlier(db, user, access.earlier_drawings_of(db, user, id))
  PartDetail {
    part,
    room: room.for_part(db, id, stacks.off_sizes(db, :open)),
    gaps: gaps.listed(db, access.gaps_with(db, user, id)),
    exceptions: on_record.filter(row => row.status is :waiting | :open),
    earlier: earlier.sorted_by(row => row.closed is not none),
    changed_by: account.name_of(db, stamp.user_id),
    changed_at: stamp.at,
  }
}

export mutation add(user: User, edit db: State, edit tx: Tx, part: Part) -> Text {
  claim if succeeds { db.parts.row(result)?.drawing == part }

  access.permit(user, :draw)
  id = tx.new_id()
  insert(edit db, tx, id, part)
  id
}

export mutation update(
  user: User,
  edit db: State,
  edit tx: Tx,
  id: Text,
  change: Edit<Part>,
) -> Part {
  claim if succeeds { db.parts.row(id)?.drawing == result }

  access.permit(user, :draw)
  saved = access.part(db, user, id).drawing
  part = change.over(saved)
  if part.identity() != saved.identity() and has_exceptions(db, id) {
    fail calls.invalid(
      "This part has exceptions on record, so its number and what's measured can't change."
    )
  }

  if part != saved {
    db.parts.put(id, checked_row(db, tx, id, part))
    revisions.record(edit db, tx, id, :part(saved, part))
  }

  opened = keep_earlier_drawing(edit db, tx, id, saved, part)
  stacks.check_gaps(db, opened: opened)
  part
}

// Returns the earlier drawing's number, if this change opens one. A part that has never been in a
// gap gets none, so that a typing slip can be put right.
fn keep_earlier_drawing(edit db: State, tx: Tx, id: Str, was: Part, now: Part) -> Int? {
  if now.allowed().covers(was.allowed()) or not has_been_in_a_gap(db, id) { return none }
  number = db.earlier.size() + 1
  db.earlier.insert(number, EarlierDrawing { part_id: id, part: was, replaced: Stamp(tx) })
  number
}

// A part can only leave a gap by a change whose revision in the history has the chain as it was.
fn has_been_in_a_gap(db: State, id: Str) -> Bool {
  db.gaps.count_by(it => it.part, id) > 0 or db.history.count_by(it => it.former_part, id) > 0
}

export mutation delete(user: User, edit db: State, edit tx: Tx, id: Text, seen: Seen<Part>) {
  access.permit(user, :draw)
  saved = access.part(db, user, id).drawing
  seen.check_unchanged(saved)
  if access.gaps_with(db, user, id).first() is some((_, gap)) {
    fail calls.invalid("This part can't be deleted while it's in the chain of “{gap.name}”.")
  }

  if has_exceptions(db, id) {
    fail calls.invalid("This part has exceptions on record, so it can't be deleted.")
  }

  if db.has_open_earlier_drawing(id) {
    fail calls.invalid("This part can't be deleted until a reviewer closes its earlier drawings.")
  }

  db.parts.remove(id)
  revisions.record(edit db, tx, id, :part(saved, none))
}

fn has_exceptions(db: State, id: Str) -> Bool { db.exceptions.count_by(it => it.part, id) > 0 }

// A new part is in no chain and has no exceptions, so this needs neither of `update`'s checks.
pub fn insert(edit db: State, tx: Tx, id: Str, part: Part) {
  db.parts.insert(id, checked_row(db, tx, id, part))
  revisions.record(edit db, tx, id, :part(none, part))
}

fn checked_row(db: State, tx: Tx, id: Str, part: Part) -> Stamped<Part> {
  row = Stamped { drawing: part, stamp: Stamp(tx) }

  // If one size had two records, an exception against one would be missed by the other's gaps.
  if db.parts.has_conflict(id, row) {
    fail calls.invalid(
      "{part.number} already has a size called “{part.feature}”.",
      field: "feature",
    )
  }

  row
}
