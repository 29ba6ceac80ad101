// Judges the requests that a reviewer has ticked. They take their turns oldest first, so each is
// judged beside the older ones that are granted with it.
import calls
import codec
import json
import sha256
import server/backend { User }
import ../share/effect { Effect }
import ../share/status { in_a_sentence, label }
import ../share/ticks { max_ticks }
import ./access
import ./effects
import ./exceptions { Case }
import ./figures
import ./roles { Role }
import ./stacks { OffSize }
import ./state { State }
import ./trials { Trial }
import ./what_if

// `follows` has the older ticked requests that its tightest gap counts. If it has a `refusal`, it's
// left out.
pub data Turn { case: Case, follows: List<Int>, refusal: Text? }

// The turns that have been taken, and what was `open` and `waiting` before the first.
pub data Round { open: List<OffSize>, waiting: List<OffSize>, turns: List<Turn> }

spec fn Round.is_from(self, db: State) -> Bool {
  stacks.off_sizes(db, :open) returns _
    and stacks.off_sizes(db, :waiting) returns _
    and @open == stacks.off_sizes(db, :open)
    and @waiting == stacks.off_sizes(db, :waiting)
}

// The figures of 50 requests can be too large to send back, so this stands for a request's.
pub fn fingerprint(case: Case) -> Text { codec.hex(sha256.sha256(json.encode(case))) }

pub spec fn grants(turns: [Turn], number: Int) -> Bool {
  any turn in turns { turn.case.number == number and turn.refusal is none }
}

// What's open, and the requests that these turns grant before this one.
pub spec fn counted_at(db: State, turns: [Turn], number: Int) -> List<OffSize> {
  stacks.off_sizes(db, :open) + stacks.off_sizes(db, :waiting)
    .filter(off => off.number < number and grants(turns, off.number))
}

// Whether this turn has true figures beside what's `counted`, and is refused just when it should
// be.
spec fn is_judged(
  db: State,
  user: User,
  seen: Map<Int, Text>?,
  counted: [OffSize],
  turn: Turn,
) -> Bool {
  db.exceptions.row(turn.case.number) is some(saved)
    and db.parts.row(saved.request.part_id)?.drawing == turn.case.part
    and counted.size <= Size.max_items()
    and turn.case.effects == effects.of(db, OffSize(turn.case.number, saved), counted)
    and figures.are_true(db, what_if.as_asked(turn.case.number, saved), counted, turn.case.effects)
    and (turn.refusal is none)
      == (user.role == Role.reviewer.rank
        and saved.progress is :waiting
        and saved.requested.user_id != user.id
        and not turn.case.effects.is_empty()
        and figures.show_a_fit(turn.case.effects)
        and (if seen is some(sent) { sent.get(turn.case.number) == fingerprint(turn.case) }))
}

// `seen` has the fingerprints that the reviewer was sent, or is none if they've yet to see any.
pub fn take_turns(db: State, user: User, ticked: Set<Int>, seen: Map<Int, Text>?) -> Round {
  claim if succeeds { result.is_from(db) }

  claim if succeeds {
    1 <= ticked.size <= 50
      and result.turns.map(turn => turn.case.number) == ticked.into_list().sorted()
  }

  claim if succeeds {
    every turn in result.turns {
      is_judged(db, user, seen, counted_at(db, result.turns, turn.case.number), turn)
    }
  }

  if not 1 <= ticked.size <= max_ticks {
    fail calls.invalid("Tick from 1 to {max_ticks} requests.")
  }

  numbers = ticked.into_list().sorted()
  (open, waiting) = (stacks.off_sizes(db, :open), stacks.off_sizes(db, :waiting))
  var turns = List<Turn>()
  for done, number in numbers {
    invariant turns.map(turn => turn.case.number) == numbers[..done]
    invariant every turn in turns {
      is_judged(db, user, seen, counted_at(db, turns, turn.case.number), turn)
    }

    granted = granted_in(turns)
    counted = copy open + waiting.filter(off => granted.has(off.number))
    spec older = turns
    prove every turn in older { turn.case.number < number }
    prove every n: Int { granted.has(n) == (n < number and grants(older, n)) }
    prove counted == counted_at(db, older, number)
    turns.push(take_turn(db, user, seen, number, counted, granted))
    prove every n: Int {
      if n <= number { counted_at(db, turns, n) == counted_at(db, older, n) }
    } by {
      newer_turns_dont_count(db, older, turns, n)
    }
  }

  Round { open, waiting, turns }
}

fn granted_in(turns: [Turn]) -> List<Int> {
  claim every number: Int { result.has(number) == grants(turns, number) }

  turns.filter(turn => turn.refusal is none).map(turn => turn.case.number)
}

proof fn newer_turns_dont_count(db: State, older: [Turn], all: [Turn], number: Int) {
  require every n: Int {
    if n < number { grants(all, n) == grants(older, n) }
  }

  claim counted_at(db, all, number) == counted_at(db, older, number)
}

fn take_turn(
  db: State,
  user: User,
  seen: Map<Int, Text>?,
  number: Int,
  counted: [OffSize],
  granted: [Int],
) -> Turn {
  claim if succeeds {
    result.case.number == number and is_judged(db, user, seen, counted, result)
  }

  exception = access.exception(db, user, number)
  part = access.part(db, user, exception.request.part_id).drawing
  case = Case { number, part, effects: effects.of(db, OffSize(number, exception), counted) }
  follows = (case.effects.first()?.others else []).filter(other => granted.has(other))
  refusal = access.refusal_to_grant(user, exception)
    else misfit(case.effects, follows)
    else staleness(case, seen)
  Turn { case, follows, refusal }
}

fn misfit(shown: [Effect], follows: [Int]) -> Text? {
  // Only its own screen warns that nothing was checked.
  if shown.is_empty() {
    return "Its part is in no gap, so it has to be decided on its own screen."
  }

  gap = try shown.first_where(effect => not effect.fits())
  after = if follows.is_empty() { "" } else { " after {in_a_sentence(follows.map(label))}" }
  "It doesn't fit{after}: “{gap.gap_name}” {gap.limits.breach(gap.with_it)}."
}

fn staleness(case: Case, seen: Map<Int, Text>?) -> Text? {
  if (try seen).get(case.number) == fingerprint(case) { return none }
  "Its figures have changed since you saw them."
}

// ## What the grants would shut out

// Whether this is an unticked request that fits now, but wouldn't once those were `granted`.
pub spec fn is_shut_out(db: State, ticked: Set<Int>, granted: [OffSize], number: Int) -> Bool {
  open = stacks.off_sizes(db, :open)
  not ticked.has(number) and any rival: OffSize {
    rival.number == number
      and what_if.is_on_record(db, rival, :waiting)
      and figures.would_fit(db, rival, open)
      and not figures.would_fit(db, rival, open + granted)
  }
}

// The oldest comes first.
pub fn Round.shuts_out(self, db: State, ticked: Set<Int>) -> List<Int> {
  proved require @is_from(db)
  proved require every turn in @turns { ticked.has(turn.case.number) }
  claim every number: Int {
    result.has(number)
      == is_shut_out(db, ticked, @waiting.filter(off => grants(@turns, off.number)), number)
  }

  numbers = granted_in(@turns)
  granted = @waiting.filter(off => numbers.has(off.number))
  unticked = @waiting.filter(off => not ticked.has(off.number))
  prove every off in granted { ticked.has(off.number) }
  effects.losing_room(unticked, Trial(db, @open), Trial(db, @open + granted))
}

// ## Once the turns are saved

// Whether a change has granted just the requests that these turns do.
spec fn opens_just_their_grants(before: State, after: State, turns: [Turn]) -> Bool {
  every n: Int {
    grants(turns, n)
      == (before.exceptions.row(n)?.progress is some(:waiting)
        and after.exceptions.row(n)?.progress is some(:open(_)))
  }
}

pub proof fn turns_agree_with_rows(before: State, after: State, turns: [Turn], number: Int) {
  require opens_just_their_grants(before, after, turns)

  claim counted_at(before, turns, number) == stacks.open_at_turn(before, after, number)

  filter_same(
    stacks.off_sizes(before, :waiting),
    off => off.number < number and grants(turns, off.number),
    off => off.number < number and after.is_open(off.number),
  )
}

pub proof fn turns_keep_true_figures(before: State, after: State, turns: [Turn]) {
  require stacks.off_sizes(before, :open) returns _, stacks.off_sizes(before, :waiting) returns _
  require every number: Int {
    if before.exceptions.row(number)?.progress is some(:waiting)
        and after.exceptions.row(number)?.progress is some(:open(ruling) | :refused(ruling)) {
      before.exceptions.row(number) is some(was)
        and counted_at(before, turns, number).size <= Size.max_items()
        and figures.are_true(
          before,
          what_if.as_asked(number, was),
          counted_at(before, turns, number),
          ruling.effects,
        )
    }
  }

  require opens_just_their_grants(before, after, turns)

  claim figures.decisions_are_true(before, after)

  prove every number: Int {
    every off: OffSize {
      counted_at(before, turns, number).has(off)
        == figures.is_open_at_turn(before, after, number, off)
    }
  }
}
