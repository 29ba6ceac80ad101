// Granting several requests at once: what the confirmation lists, and the grant itself.
import calls
import fields
import server/backend { Tx, User }
import ../share/effect { Effect, least_spare }
import ../share/sizes { Mm }
import ./access
import ./drawings { Note, Stamp }
import ./effects
import ./exceptions { Case }
import ./figures
import ./listings { ListedException }
import ./register { Exception, Ruling, Terms }
import ./reviews
import ./roles { Role }
import ./safety
import ./stacks { OffSize }
import ./state { State }
import ./turns {
  Turn, counted_at, fingerprint, grants, is_shut_out, take_turns, turns_agree_with_rows,
  turns_keep_true_figures,
}

// A ticked request, as its confirmation lists it. `spare` is what its tightest gap would have left.
pub data Proposal {
  exception: ListedException,
  pieces: Int,
  spare: Mm?,
  follows: List<Int>,
  refusal: Text?,
  fingerprint: Text,
}

pub Proposal is fields.Fields

// `shuts_out` has the unticked requests that fit now, but wouldn't after these grants. Both lists
// have the oldest first.
pub data Confirmation { proposals: List<Proposal>, shuts_out: List<Int> }

// The waiting requests that a confirmation lists as to be granted.
spec fn to_be_granted(db: State, listed: [Proposal]) -> List<OffSize> {
  stacks.off_sizes(db, :waiting)
    .filter(off => any row in listed { row.exception.number == off.number and row.refusal is none })
}

// What granting these would do.
export query preview(user: User, db: State, ticked: Set<Int>) -> Confirmation {
  claim if succeeds {
    every number: Int {
      result.shuts_out.has(number)
        == is_shut_out(db, ticked, to_be_granted(db, result.proposals), number)
    }
  }

  access.permit(user, :review)
  round = take_turns(db, user, ticked, none)
  proposals = round.turns.map(turn => Proposal {
    exception: listings.listed(db, user, turn.case.number),
    pieces: access.exception(db, user, turn.case.number).request.quantity,
    spare: least_spare(turn.case.effects),
    follows: turn.follows,
    refusal: turn.refusal,
    fingerprint: fingerprint(turn.case),
  })

  // The warning is worked out from the turns, and the list shows the same grants.
  prove every number: Int {
    grants(round.turns, number)
      == any row in proposals { row.exception.number == number and row.refusal is none }
  }

  prove to_be_granted(db, proposals) == round.waiting.filter(off => grants(round.turns, off.number))
  Confirmation { proposals, shuts_out: round.shuts_out(db, ticked) }
}

// A request that has no `refusal` was granted.
pub data Outcome { key number: Int, refusal: Text? }

// What the reviewer gives to every request that's granted.
data Approval { stamp: Stamp, note: Note, use_by: Moment? }

// `seen` has each ticked request's number, and its fingerprint from the preview.
export mutation grant(
  user: User,
  edit db: State,
  edit tx: Tx,
  seen: Map<Int, Text>,
  note: Note,
  use_by: Moment?,
) -> List<Outcome> {
  spec given = Approval { stamp: Stamp(old tx), note, use_by }
  claim if succeeds { changes_only_ticked(old db, db, seen) }
  claim if succeeds { answers_each_tick(seen, result) }
  claim if succeeds {
    every outcome in result { is_truthful(old db, db, seen, given, outcome) }
  }

  claim if succeeds {
    1 <= seen.size <= 50 and (if use_by is some(time) { (old tx).now < time })
  }

  claim if succeeds { keeps_the_rules(old db, db, user, given) }

  access.permit(user, :review)
  turns = take_turns(db, user, Set.of(seen.keys()), seen).turns
  if use_by is some(time) { reviews.check_future(tx, time) }
  save(edit db, turns, Approval { stamp: Stamp(tx), note, use_by })
  prove every number: Int {
    seen.has(number) == turns.map(turn => turn.case.number).has(number)
  }

  prove every number: Int {
    counted_at(old db, turns, number) == stacks.open_at_turn(old db, db, number)
  } by {
    turns_agree_with_rows(old db, db, turns, number)
  }

  proof turns_keep_true_figures(old db, db, turns)

  stacks.check_gaps(db)
  turns.map(turn => Outcome { number: turn.case.number, refusal: turn.refusal })
}

fn save(edit db: State, turns: [Turn], approval: Approval) {
  proved require every j in 0..turns.size {
    every i in 0..j { turns[i].case.number < turns[j].case.number }
  }

  proved require every turn in turns {
    if turn.refusal is none {
      db.exceptions.row(turn.case.number)?.progress is some(:waiting)
    }
  }

  claim identical(db, State { ..old db, exceptions: db.exceptions })
  claim every number: Int { grants(turns, number) or is_unchanged(old db, db, number) }
  claim every turn in turns { is_carried_out(old db, db, turn, approval) }

  Approval { stamp, note, use_by } = approval
  for done, turn in turns {
    invariant every number: Int {
      grants(turns[..done], number) or is_unchanged(old db, db, number)
    }

    invariant every i in 0..done { is_carried_out(old db, db, turns[i], approval) }

    if turn.refusal is not none { continue }
    exception = db.exceptions.get(turn.case.number) else panic("it has just had its turn")
    terms = Terms { pieces: exception.request.quantity, use_by }
    ruling = Ruling { stamp, note, effects: turn.case.effects, terms }
    db.exceptions.put(turn.case.number, Exception { ..exception, progress: :open(ruling) })
  }
}

// ## What the claims on a grant mean

spec fn is_unchanged(before: State, after: State, number: Int) -> Bool {
  after.exceptions.row(number) == before.exceptions.row(number)
}

// Whether this waiting request is now open for all of its pieces, with this approval.
spec fn is_granted_in_full(before: State, after: State, number: Int, given: Approval) -> Bool {
  before.exceptions.row(number) is some(was)
    and after.exceptions.row(number) is some(now)
    and was.progress is :waiting
    and now.progress is :open(ruling)
    and now == Exception { ..was, progress: now.progress }
    and (ruling.stamp, ruling.note) == (given.stamp, given.note)
    and ruling.terms == Terms { pieces: was.request.quantity, use_by: given.use_by }
}

spec fn kept_figures(db: State, number: Int) -> List<Effect>? {
  if db.exceptions.row(number)?.progress is some(:open(ruling)) { ruling.effects } else { none }
}

// If this turn grants its request, that's on record with the turn's figures.
spec fn is_carried_out(before: State, after: State, turn: Turn, given: Approval) -> Bool {
  if turn.refusal is none {
    is_granted_in_full(before, after, turn.case.number, given)
      and kept_figures(after, turn.case.number) == turn.case.effects
  }
}

// A request that wasn't ticked is never granted with the others.
spec fn changes_only_ticked(before: State, after: State, seen: Map<Int, Text>) -> Bool {
  every number: Int { seen.has(number) or is_unchanged(before, after, number) }
}

spec fn answers_each_tick(seen: Map<Int, Text>, outcomes: [Outcome]) -> Bool {
  every number: Int {
    seen.has(number) == any outcome in outcomes { outcome.number == number }
  }
}

// One that's left out is as it was. One that's called granted is, on figures that have the
// fingerprint that was `seen`.
spec fn is_truthful(
  before: State,
  after: State,
  seen: Map<Int, Text>,
  given: Approval,
  outcome: Outcome,
) -> Bool {
  number = outcome.number
  if outcome.refusal is not none { return is_unchanged(before, after, number) }
  is_granted_in_full(before, after, number, given)
    and before.exceptions.row(number) is some(was)
    and before.parts.row(was.request.part_id) is some(part)
    and kept_figures(after, number) is some(kept)
    and seen.get(number) == fingerprint(Case { number, part: part.drawing, effects: kept })
}

// What State.rules needs to know of a grant.
spec fn keeps_the_rules(before: State, after: State, user: User, given: Approval) -> Bool {
  user.role == Role.reviewer.rank
    and identical(after, State { ..before, exceptions: after.exceptions })
    and safety.every_gap_holds(after)
    and figures.decisions_are_true(before, after)
    and every number: Int {
      is_unchanged(before, after, number)
        or (is_granted_in_full(before, after, number, given)
          and before.exceptions.row(number) is some(was)
          and was.requested.user_id != user.id
          and (if stacks.open_at_turn(before, after, number) returns counted
              and effects.of(before, OffSize(number, was), counted) returns shown {
                kept_figures(after, number) == shown
              }))
    }
}
