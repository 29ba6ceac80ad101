// Granting several requests at once. They take their turns oldest first, so each is judged beside
// the older ones that are granted with it.
import calls
import codec
import fields
import json
import sha256
import server/backend { Tx, User }
import ../share/effect { Effect, least_spare }
import ../share/sizes { Mm }
import ../share/status { in_a_sentence, label }
import ../share/ticks { max_ticks }
import ./access
import ./drawings { Note, Stamp }
import ./effects
import ./exceptions { Case }
import ./listings { ListedException }
import ./register { Exception, Ruling, Terms }
import ./reviews
import ./stacks { OffSize }
import ./state { State }

// `follows` has the older ticked requests that its tightest gap counts. If it has a `refusal`, it's
// left out.
data Turn { case: Case, follows: List<Int>, refusal: Text? }

// The figures of 50 requests can be too large to send back, so this stands for a request's.
pub fn fingerprint(case: Case) -> Text { codec.hex(sha256.sha256(json.encode(case))) }

// `seen` has the fingerprints that the reviewer was sent, or is none if they've yet to see any.
fn take_turns(db: State, user: User, ticked: Set<Int>, seen: Map<Int, Text>?) -> List<Turn> {
  if not 1 <= ticked.size <= max_ticks {
    fail calls.invalid("Tick from 1 to {max_ticks} requests.")
  }

  var counted = stacks.off_sizes(db, :open), turns = List<Turn>()
  for number in ticked.into_list().sorted() {
    exception = access.exception(db, user, number)
    off = OffSize(number, exception)
    part = access.part(db, user, off.part_id).drawing
    case = Case { number, part, effects: effects.of(db, off, counted) }
    beside = case.effects.first()?.others else []
    follows =
      beside.filter(other => turns.any(it => it.case.number == other and it.refusal is none))
    refusal = access.refusal_to_grant(user, exception)
      else misfit(case.effects, follows)
      else staleness(case, seen)
    if refusal is none { counted.push(off) }
    turns.push(Turn { case, follows, refusal })
  }

  turns
}

fn misfit(shown: [Effect], follows: [Int]) -> Text? {
  // Only its own screen warns that nothing was checked.
  if shown.is_empty() {
    return "Its part is in no gap, so it has to be decided on its own screen."
  }

  gap = try shown.first_where(effect => not effect.fits())
  after = if follows.is_empty() { "" } else { " after {in_a_sentence(follows.map(label))}" }
  "It doesn't fit{after}: “{gap.gap_name}” {gap.limits.breach(gap.with_it)}."
}

fn staleness(case: Case, seen: Map<Int, Text>?) -> Text? {
  if (try seen).get(case.number) == fingerprint(case) { return none }
  "Its figures have changed since you saw them."
}

// A ticked request, as its confirmation lists it. `spare` is what its tightest gap would have left.
pub data Proposal {
  exception: ListedException,
  pieces: Int,
  spare: Mm?,
  follows: List<Int>,
  refusal: Text?,
  fingerprint: Text,
}

pub Proposal is fields.Fields

// What granting these would do, oldest first.
export query preview(user: User, db: State, ticked: Set<Int>) -> List<Proposal> {
  access.permit(user, :review)
  take_turns(db, user, ticked, none).map(turn => Proposal {
    exception: listings.listed(db, user, turn.case.number),
    pieces: access.exception(db, user, turn.case.number).request.quantity,
    spare: least_spare(turn.case.effects),
    follows: turn.follows,
    refusal: turn.refusal,
    fingerprint: fingerprint(turn.case),
  })
}

// A request that has no `refusal` was granted.
pub data Outcome { key number: Int, refusal: Text? }

// `seen` has each ticked request's number, and its fingerprint from the preview.
export mutation grant(
  user: User,
  edit db: State,
  edit tx: Tx,
  seen: Map<Int, Text>,
  note: Note,
  use_by: Moment?,
) -> List<Outcome> {
  access.permit(user, :review)
  turns = take_turns(db, user, Set.of(seen.keys()), seen)
  if use_by is some(time) { reviews.check_future(tx, time) }
  for turn in turns {
    if turn.refusal is not none { continue }
    exception = access.exception_to(db, user, turn.case.number, :grant)
    terms = Terms { pieces: exception.request.quantity, use_by }
    ruling = Ruling { stamp: Stamp(tx), note, effects: turn.case.effects, terms }
    db.exceptions.put(turn.case.number, Exception { ..exception, progress: :open(ruling) })
  }

  stacks.check_gaps(db)
  turns.map(turn => Outcome { number: turn.case.number, refusal: turn.refusal })
}
