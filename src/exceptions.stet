// What everyone can read about exceptions.
import json { Json }
import server/backend { User }
import ../share/earlier { EarlierRange }
import ../share/effect { Effect }
import ../share/sizes { Span }
import ../share/status { Status }
import ../share/stock { Stock }
import ./access { Step }
import ./account
import ./drawings { Part, Stamp }
import ./effects
import ./figures
import ./register { Exception, Move, Request, Ruling, Terms }
import ./stacks { OffSize }
import ./state { State }
import ./stocks

// What a reviewer's decision rests on. The request itself never changes.
pub data Case { number: Int, part: Part, effects: List<Effect> }

pub Case is Json

pub fn case_now(db: State, user: User, number: Int) -> Case {
  claim if succeeds {
    result.number == number
      and figures.are_current(db, number, result.effects)
      and figures.have_each_gap_once(result.effects)
  }

  off = OffSize(number, access.exception(db, user, number))
  part = access.part(db, user, off.part_id).drawing
  Case { number, part, effects: effects.of(db, off, stacks.off_sizes(db, :open)) }
}

pub type Particulars = granted(Terms) | moved(use_by: Moment) | closed(left: Int)

// A line of an exception's history, which says who brought it to `status`, or who moved its use-by
// time while it was open.
pub data Event { status: Status, who: Text, at: Moment, note: Text, particulars: Particulars? }

// `earlier` has the earlier drawings that the figures count, now or when it was decided.
pub data ExceptionDetail {
  case: Case,
  status: Status,
  request: Request,
  stock: Stock?,
  allowed_when_asked: Span,
  allowed_now: Span,
  effects_when_decided: List<Effect>?,
  earlier: List<EarlierRange>,
  shuts_out: List<Int>,
  used_up_in_way: List<Int>,
  history: List<Event>,
  steps: List<Step>,
}

export query one(user: User, db: State, number: Int) -> ExceptionDetail {
  claim succeeds
    == (db.exceptions.row(number) is some(saved)
      and db.parts.row(saved.request.part_id) is not none)
  claim if succeeds {
    result.case.number == number
      and figures.are_current(db, number, result.case.effects)
      and figures.have_each_gap_once(result.case.effects)
  }

  claim if succeeds
      and db.exceptions.row(number)?.progress
        is some(:open(ruling) | :closed(ruling, _) | :refused(ruling)) {
    result.effects_when_decided == ruling.effects
  }

  claim if succeeds { result.stock == stocks.of(db, number) }

  exception = access.exception(db, user, number)
  case = case_now(db, user, number)
  effects_when_decided = exception.decision()?.effects
  earlier = effects.earlier_counted_in(db, case.effects + (effects_when_decided else []))
  (shuts_out, used_up_in_way) = if exception.status() is :waiting {
    (off, open) = (OffSize(number, exception), stacks.off_sizes(db, :open))
    (effects.shut_out_by(db, off, open), effects.used_up_in_way(db, off, open, case.effects))
  } else {
    ([], [])
  }

  ExceptionDetail {
    case,
    status: exception.status(),
    request: exception.request,
    stock: stocks.of(db, number),
    allowed_when_asked: exception.part.allowed(),
    allowed_now: case.part.allowed(),
    effects_when_decided,
    earlier,
    shuts_out,
    used_up_in_way,
    history: history(db, exception, access.moves_of(db, user, number)),
    steps: access.steps(user, exception),
  }
}

fn history(db: State, exception: Exception, moves: [Move]) -> List<Event> {
  asked = event(db, :waiting, exception.requested, exception.request.reason)
  match exception.progress {
    :waiting => [asked]
    :withdrawn(stamp) => [asked, event(db, :withdrawn, stamp, "")]
    :refused(ruling) => [asked, event(db, :refused, ruling.stamp, ruling.note)]
    :open(granted) => [asked] + while_open(db, granted, moves)
    :closed(granted, closed) => [asked] + while_open(db, granted, moves) + [
      event(db, :closed, closed.stamp, closed.note, closed.left.map(it => Particulars.closed(it))),
    ]
  }
}

fn while_open(db: State, granted: Ruling, moves: [Move]) -> List<Event> {
  terms = granted.terms.map(it => Particulars.granted(it))
  [event(db, :open, granted.stamp, granted.note, terms)]
    + moves.map(move => event(db, :open, move.stamp, move.reason, Particulars.moved(move.use_by)))
}

fn event(
  db: State,
  status: Status,
  stamp: Stamp,
  note: Str,
  particulars: Particulars? = none,
) -> Event {
  Event { status, who: account.name_of(db, stamp.user_id), at: stamp.at, note, particulars }
}
