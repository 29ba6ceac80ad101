// Granting several requests at once: what the confirmation lists, and the grant itself.
import calls
import fields
import server/backend { Tx, User }
import ../share/effect { least_spare }
import ../share/sizes { Mm }
import ./access
import ./drawings { Note, Stamp }
import ./effects
import ./exceptions { Case }
import ./figures
import ./listings { ListedException }
import ./register { Exception, Ruling, Terms }
import ./reviews
import ./roles { Role }
import ./safety
import ./stacks { OffSize }
import ./state { State }
import ./turns {
  Turn, counted_at, fingerprint, grants, is_shut_out, take_turns, turns_agree_with_rows,
  turns_keep_true_figures,
}

// A ticked request, as its confirmation lists it. `spare` is what its tightest gap would have left.
pub data Proposal {
  exception: ListedException,
  pieces: Int,
  spare: Mm?,
  follows: List<Int>,
  refusal: Text?,
  fingerprint: Text,
}

pub Proposal is fields.Fields

// `shuts_out` has the unticked requests that fit now, but wouldn't after these grants. Both lists
// have the oldest first.
pub data Confirmation { proposals: List<Proposal>, shuts_out: List<Int> }

// The waiting requests that a confirmation lists as to be granted.
spec fn to_be_granted(db: State, listed: [Proposal]) -> List<OffSize> {
  stacks.off_sizes(db, :waiting)
    .filter(off => any row in listed { row.exception.number == off.number and row.refusal is none })
}

// What granting these would do.
export query preview(user: User, db: State, ticked: Set<Int>) -> Confirmation {
  claim if succeeds {
    every number: Int {
      result.shuts_out.has(number)
        == is_shut_out(db, ticked, to_be_granted(db, result.proposals), number)
    }
  }

  access.permit(user, :review)
  round = take_turns(db, user, ticked, none)
  proposals = round.turns.map(turn => Proposal {
    exception: listings.listed(db, user, turn.case.number),
    pieces: access.exception(db, user, turn.case.number).request.quantity,
    spare: least_spare(turn.case.effects),
    follows: turn.follows,
    refusal: turn.refusal,
    fingerprint: fingerprint(turn.case),
  })

  // The warning is worked out from the turns, and the list shows the same grants.
  prove every number: Int {
    grants(round.turns, number)
      == any row in proposals { row.exception.number == number and row.refusal is none }
  }

  prove to_be_granted(db, proposals) == round.waiting.filter(off => grants(round.turns, off.number))
  Confirmation { proposals, shuts_out: round.shuts_out(db, ticked) }
}

// A request that has no `refusal` was granted.
pub data Outcome { key number: Int, refusal: Text? }

// Whether this waiting request is now open in full, with this stamp, note and time, on figures that
// have the fingerprint that was `seen`.
spec fn is_granted(
  before: State,
  after: State,
  number: Int,
  seen: Text?,
  stamp: Stamp,
  note: Note,
  use_by: Moment?,
) -> Bool {
  before.exceptions.row(number) is some(was)
    and after.exceptions.row(number) is some(now)
    and was.progress is :waiting
    and now.progress is :open(ruling)
    and now == Exception { ..was, progress: now.progress }
    and (ruling.stamp, ruling.note) == (stamp, note)
    and ruling.terms == Terms { pieces: was.request.quantity, use_by }
    and before.parts.row(was.request.part_id) is some(part)
    and seen == fingerprint(Case { number, part: part.drawing, effects: ruling.effects })
}

// `seen` has each ticked request's number, and its fingerprint from the preview.
export mutation grant(
  user: User,
  edit db: State,
  edit tx: Tx,
  seen: Map<Int, Text>,
  note: Note,
  use_by: Moment?,
) -> List<Outcome> {
  // A request that wasn't ticked is never granted with the others.
  claim if succeeds {
    every number: Int {
      seen.has(number) or db.exceptions.row(number) == (old db).exceptions.row(number)
    }
  }

  // The reviewer is told the truth about each one that was.
  claim if succeeds {
    every number: Int {
      seen.has(number) == any outcome in result { outcome.number == number }
    }
  }

  claim if succeeds {
    every outcome in result {
      if outcome.refusal is none {
        is_granted(
          old db,
          db,
          outcome.number,
          seen.get(outcome.number),
          Stamp(old tx),
          note,
          use_by,
        )
      } else {
        db.exceptions.row(outcome.number) == (old db).exceptions.row(outcome.number)
      }
    }
  }

  claim if succeeds {
    1 <= seen.size <= 50 and (if use_by is some(time) { (old tx).now < time })
  }

  // State.rules needs these.
  claim if succeeds {
    user.role == Role.reviewer.rank
      and identical(db, State { ..old db, exceptions: db.exceptions })
      and safety.every_gap_holds(db)
      and figures.decisions_are_true(old db, db)
  }

  claim if succeeds {
    every number: Int {
      db.exceptions.row(number) == (old db).exceptions.row(number)
        or ((old db).exceptions.row(number) is some(was)
          and was.progress is :waiting
          and was.requested.user_id != user.id
          and db.exceptions.row(number) is some(now)
          and now == Exception { ..was, progress: now.progress }
          and now.progress is :open(ruling)
          and ruling.stamp == Stamp(old tx)
          and ruling.terms == Terms { pieces: was.request.quantity, use_by }
          and (if stacks.open_at_turn(old db, db, number) returns counted
              and effects.of(old db, OffSize(number, was), counted) returns shown {
                ruling.effects == shown
              }))
    }
  }

  access.permit(user, :review)
  turns = take_turns(db, user, Set.of(seen.keys()), seen).turns
  if use_by is some(time) { reviews.check_future(tx, time) }
  save(edit db, tx, turns, note, use_by)
  prove every number: Int {
    seen.has(number) == turns.map(turn => turn.case.number).has(number)
  }

  prove every number: Int {
    counted_at(old db, turns, number) == stacks.open_at_turn(old db, db, number)
  } by {
    turns_agree_with_rows(old db, db, turns, number)
  }

  proof turns_keep_true_figures(old db, db, turns)

  stacks.check_gaps(db)
  turns.map(turn => Outcome { number: turn.case.number, refusal: turn.refusal })
}

spec fn is_saved(
  before: State,
  after: State,
  tx: Tx,
  turn: Turn,
  note: Note,
  use_by: Moment?,
) -> Bool {
  before.exceptions.row(turn.case.number) is some(was)
    and after.exceptions.row(turn.case.number) == Exception {
      ..was,
      progress: :open(Ruling {
        stamp: Stamp { user_id: tx.user_id, at: tx.now },
        note,
        effects: turn.case.effects,
        terms: Terms { pieces: was.request.quantity, use_by },
      }),
    }
}

fn save(edit db: State, tx: Tx, turns: [Turn], note: Note, use_by: Moment?) {
  proved require every j in 0..turns.size {
    every i in 0..j { turns[i].case.number < turns[j].case.number }
  }

  claim identical(db, State { ..old db, exceptions: db.exceptions })
  claim every number: Int {
    grants(turns, number) or db.exceptions.row(number) == (old db).exceptions.row(number)
  }

  claim every turn in turns {
    if turn.refusal is none { is_saved(old db, db, tx, turn, note, use_by) }
  }

  for done, turn in turns {
    invariant every number: Int {
      grants(turns[..done], number) or db.exceptions.row(number) == (old db).exceptions.row(number)
    }

    invariant every i in 0..done {
      if turns[i].refusal is none { is_saved(old db, db, tx, turns[i], note, use_by) }
    }

    if turn.refusal is not none { continue }
    exception = db.exceptions.get(turn.case.number) else panic("it has just had its turn")
    terms = Terms { pieces: exception.request.quantity, use_by }
    ruling = Ruling { stamp: Stamp(tx), note, effects: turn.case.effects, terms }
    db.exceptions.put(turn.case.number, Exception { ..exception, progress: :open(ruling) })
  }
}
