// The gaps, and the chains of sizes that make them.
import calls { Edit, Seen }
import fields
import server/backend { Tx, User }
import ../share/earlier { EarlierRange }
import ../share/sizes { Limits, Mm, Span }
import ../share/status { in_a_sentence, label }
import ./access
import ./account
import ./chains
import ./drawings { Gap, Link, Stamp, Stamped }
import ./revisions { named }
import ./safety
import ./stacks
import ./state { State }
import ./what_if

// `drawn` is the worst case from the drawings alone, and `worst` has the `open` exceptions and the
// `earlier` drawings too.
pub data ListedGap {
  key id: Text,
  name: Text,
  limits: Limits,
  drawn: Span,
  worst: Span,
  spare: Mm,
  open: List<Int>,
  earlier: List<EarlierRange>,
}

pub ListedGap is fields.Fields

spec fn is_true_of(db: State, gap: Gap, row: ListedGap) -> Bool {
  row.limits == gap.limits
    and what_if.is_worst_case(db, [], gap.chain, row.drawn)
    and safety.is_worst_case(db, gap.chain, row.worst)
}

// The gaps that have the least to spare come first.
pub fn listed(db: State, gaps: [(Text, Gap)]) -> List<ListedGap> {
  claim result.size == gaps.size
  claim every (id, _) in gaps {
    any row in result { row.id == id }
  }

  claim every row in result {
    any (id, gap) in gaps { row.id == id and is_true_of(db, gap, row) }
  }

  open = stacks.off_sizes(db, :open)
  rows = gaps.map(((id, gap)) => {
    worst = stacks.worst(db, gap.chain, open)
    ListedGap {
      id,
      name: gap.name,
      limits: gap.limits,
      drawn: stacks.worst(db, gap.chain, []),
      worst,
      spare: gap.limits.spare(worst),
      open: stacks.involved(gap.chain, open, :exception),
      earlier: stacks.earlier_in(db, gap.chain, open),
    }
  })

  rows.sorted_by(gap => gap.spare)
}

export query list(user: User, db: State) -> List<ListedGap> { listed(db, access.gaps(db, user)) }

pub data GapDetail { gap: Gap, sum: chains.Sum, changed_by: Text, changed_at: Moment }

export query one(user: User, db: State, id: Text) -> GapDetail {
  claim if db.gaps.row(id)?.drawing is some(saved) {
    succeeds
      and result.gap == saved
      and what_if.is_worst_case(db, [], saved.chain, result.sum.drawn)
      and safety.is_worst_case(db, saved.chain, result.sum.worst)
  }

  Stamped { drawing: gap, stamp } = access.gap(db, user, id)
  changed_by = account.name_of(db, stamp.user_id)
  GapDetail { gap, sum: chains.sum(db, gap.chain), changed_by, changed_at: stamp.at }
}

// What a chain that's being edited would add up to.
export query preview(user: User, db: State, chain: List<Link>) -> chains.Sum {
  access.permit(user, :draw)
  check_parts_exist(db, chain)
  chains.sum(db, chain)
}

export mutation add(user: User, edit db: State, edit tx: Tx, gap: Gap) -> Text {
  claim if succeeds { db.gaps.row(result)?.drawing == gap }

  access.permit(user, :draw)
  id = tx.new_id()
  insert(edit db, tx, id, gap)
  id
}

export mutation update(
  user: User,
  edit db: State,
  edit tx: Tx,
  id: Text,
  change: Edit<Gap>,
) -> Gap {
  claim if succeeds { db.gaps.row(id)?.drawing == result }

  access.permit(user, :draw)
  saved = access.gap(db, user, id).drawing
  gap = change.over(saved)

  // A link that's taken out and put back gets a new id, which changes nothing in the drawing.
  if stacks.has_parts(db, gap.chain) and named(db, gap) == named(db, saved) { return saved }
  check_exceptions_stay(db, saved, gap.chain)
  db.gaps.put(id, checked_row(db, tx, id, gap))
  revisions.record(edit db, tx, id, :gap(named(db, saved), named(db, gap)))
  stacks.check_gaps(db)
  gap
}

export mutation delete(user: User, edit db: State, edit tx: Tx, id: Text, seen: Seen<Gap>) {
  access.permit(user, :draw)
  saved = access.gap(db, user, id).drawing
  seen.check_unchanged(saved)
  check_exceptions_stay(db, saved, [])
  db.gaps.remove(id)
  revisions.record(edit db, tx, id, :gap(named(db, saved), none))
}

pub fn insert(edit db: State, tx: Tx, id: Str, gap: Gap) {
  db.gaps.insert(id, checked_row(db, tx, id, gap))
  revisions.record(edit db, tx, id, :gap(none, named(db, gap)))
  stacks.check_gaps(db)
}

fn checked_row(db: State, tx: Tx, id: Str, gap: Gap) -> Stamped<Gap> {
  row = Stamped { drawing: gap, stamp: Stamp(tx) }
  if db.gaps.has_conflict(id, row) {
    fail calls.invalid("Another gap has that name.", field: "name")
  }

  check_parts_exist(db, gap.chain)
  row
}

// An open exception's pieces are on the line, whatever the drawings say. `chain` is what this gap
// would have next, and is empty if it's to be deleted.
fn check_exceptions_stay(db: State, gap: Gap, chain: [Link]) {
  claim succeeds == every number: Int {
    if db.exceptions.row(number) is some(exception) and exception.progress is :open(_) {
      safety.keeps_part(gap.chain, chain, exception.request.part_id)
    }
  }

  fewer = gap.chain.filter(link => count_like(link, chain) < count_like(link, gap.chain))
  dropped = stacks.involved(fewer, stacks.off_sizes(db, :open), :exception)
  if dropped.is_empty() { return }
  fail calls.invalid(
    "“{gap.name}” has to go on counting {in_a_sentence(dropped.map(label))}. While an exception is open, its part can't leave a chain or turn its sign, and its gaps can't be deleted."
  )
}

fn count_like(link: Link, chain: [Link]) -> Int {
  chain.count(other => other.part_id == link.part_id and other.sign == link.sign)
}

fn check_parts_exist(db: State, chain: [Link]) {
  if not stacks.has_parts(db, chain) {
    fail calls.invalid("A part in this chain has been deleted, so remove it from the chain.")
  }
}
