// A slow, plain model of the whole board, written from NOTES.md. It finds a worst case by building
// every wiper. It uses the app's records to hold values, but calls none of its functions. A
// type whose name begins with Model stands for the saved one that has the rest of that name.
import ../share/earlier { EarlierRange }
import ../share/effect { Effect }
import ../share/sizes { Limits, Mm, Span }
import ../share/status { Status }
import ./drawings { Gap, Link, Part }
import ./exceptions { Case }
import ./factory
import ./register { Fate, Request }
import ./roles { Role }

pub table Person | first_role: Role {
  eva            | :engineer
  pat            | :production
  pia            | :production
  rae            | :reviewer
  rob            | :reviewer
}

// `seen` is what the person's screen showed, which may be out of date.
pub type Action =
  | add_part(Part)
  | change_part(id: Text, seen: Part, part: Part)
  | delete_part(id: Text, seen: Part)
  | add_gap(Gap)
  | change_gap(id: Text, seen: Gap, gap: Gap)
  | delete_gap(id: Text, seen: Gap)
  | ask(Request)
  | withdraw(number: Int)
  | grant(seen: Case, note: Text, pieces: Int?, use_by: Moment?)
  | grant_ticked(seen: List<Case>, note: Text, use_by: Moment?)
  | refuse(seen: Case, note: Text)
  | close(number: Int, left: Int, note: Text)
  | close_earlier(number: Int, note: Text)
  | record(number: Int, fate: Fate, count: Int, note: Text)
  | void(id: Int, reason: Text)
  | move_use_by(number: Int, use_by: Moment, reason: Text)

// `words` are in the message that the person gets.
pub table Refusal | words: Str {
  wrong_person    | "Only "
  own_request     | "another reviewer has to decide"
  missing         | "been deleted"
  out_of_date     | "changed"
  same_part       | "already has a size called"
  same_gap        | "Another gap has that name"
  in_a_chain      | "while it's in the chain"
  has_exceptions  | "has exceptions on record"
  drops_exception | "has to go on counting"
  has_earlier     | "closes its earlier drawings"
  within_drawing  | "within the drawing"
  repeated        | "is already for this batch"
  too_early       | "is still waiting"
  too_late        | "has already been"
  wrong_number    | "Grant from 1 piece"
  in_the_past     | "in the future"
  too_many        | "too many"
  overdue         | "is overdue"
  unexplained     | "Say what became of"
  in_no_gap       | "is in no gap"
  breaks_a_gap    | " its limit."
}

// `voided` says who voided it, and why.
pub data ModelPieceEntry {
  id: Int,
  fate: Fate,
  count: Int,
  note: Text,
  author: Person,
  voided: (Person, Text)? = none,
}

// `history` says who brought it to each status or moved its time, and with what note. `times` has
// the grant's use-by time, and then each move's.
pub data ModelException {
  number: Int,
  request: Request,
  part_when_asked: Part,
  history: List<(Status, Person, Text)>,
  effects_when_decided: List<Effect>? = none,
  granted: Int = 0,
  times: List<Moment?> = [],
  entries: List<ModelPieceEntry> = [],
}

pub fn ModelException.status(self) -> Status { @history[@history.size - 1].0 }
pub fn ModelException.asker(self) -> Person { @history[0].1 }
pub fn ModelException.use_by(self) -> Moment? { try @times.last() }

pub fn ModelException.taken(self, fate: Fate) -> Int {
  @entries.filter(it => it.fate == fate and it.voided is none).sum(it => it.count)
}

pub fn ModelException.left(self) -> Int { @granted - @taken(:used) - @taken(:scrapped) }
pub fn ModelException.is_used_up(self) -> Bool { @status() is :open and @left() == 0 }

pub fn ModelException.is_overdue(self, now: Moment) -> Bool {
  @status() is :open and @left() > 0 and @use_by() is some(time) and now >= time
}

// `made_as` is its part just before the change. `closed` says who closed it, and with what note.
pub data ModelEarlierDrawing {
  number: Int,
  part_id: Text,
  made_as: Part,
  allowed: Span,
  changed_by: Person,
  closed: (Person, Text)? = none,
}

// Each side has a drawing's values by their labels, or is empty.
pub data ModelRevision {
  id: Text,
  person: Person,
  before: Map<Text, List<Text>>,
  after: Map<Text, List<Text>>,
}

pub data Model {
  now: Moment = factory.at(9),
  roles: List<Role> = Person.all.map(person => person.first_role),
  parts: Map<Text, Part> = Map(),
  gaps: Map<Text, Gap> = Map(),
  exceptions: List<ModelException> = [],
  earlier: List<ModelEarlierDrawing> = [],
  revisions: List<ModelRevision> = [],
  ever_in_a_gap: Set<Text> = Set(),  // parts' ids
}

// ## Figures

pub fn Model.that_are(self, status: Status) -> List<ModelException> {
  @exceptions.filter(exception => exception.status() == status)
}

pub fn Model.open_earlier(self) -> List<ModelEarlierDrawing> {
  @earlier.filter(it => it.closed is none)
}

// The same board, if no piece had been made to an earlier drawing.
pub fn Model.as_drawn(self) -> Model { Model { ..self, earlier: [] } }

// Every size that the gap can have, in micrometers and in order.
fn Model.builds(self, gap: Gap, excepted: [ModelException]) -> List<Int> {
  var totals: List<Int> = [0]
  for link in gap.chain {
    part = @parts[link.part_id]
    var pieces = List<Int>(), sums = Set<Int>()
    for size in part.smallest.units..=part.largest.units { pieces.push(size) }
    for earlier in @open_earlier() {
      if earlier.part_id != link.part_id { continue }
      for size in earlier.allowed.low.units..=earlier.allowed.high.units { pieces.push(size) }
    }

    for exception in excepted {
      if exception.request.part_id == link.part_id { pieces.push(exception.request.measured.units) }
    }

    for total in totals {
      for piece in pieces {
        sums.add(if link.sign is :adds { total + piece } else { total - piece })
      }
    }

    totals = sums.into_list()
  }

  totals.sorted()
}

pub fn Model.ends(self, gap: Gap, excepted: [ModelException]) -> Span {
  sizes = @builds(gap, excepted)
  Span { low: Mm.units(sizes[0]), high: Mm.units(sizes[sizes.size - 1]) }
}

fn Model.holds(self, gap: Gap, excepted: [ModelException]) -> Bool {
  @builds(gap, excepted)
    .all(size => gap.limits.least.units <= size <= (gap.limits.most?.units else size))
}

// Whether every gap would hold with these exceptions beside the open ones.
pub fn Model.has_room_for(self, more: [ModelException]) -> Bool {
  excepted = @that_are(:open) + more
  @gaps.all((_, gap) => @holds(gap, excepted))
}

pub fn has_part(gap: Gap, part_id: Str) -> Bool { gap.chain.any(link => link.part_id == part_id) }

pub fn numbers_in(gap: Gap, exceptions: [ModelException]) -> List<Int> {
  exceptions.filter(it => has_part(gap, it.request.part_id)).map(it => it.number)
}

pub fn title_of(part: Part) -> Text { "{part.number} {part.name} · {part.feature}" }

pub fn Model.earlier_in(self, gap: Gap) -> List<EarlierRange> {
  @open_earlier().filter(it => has_part(gap, it.part_id)).map(it => EarlierRange {
    number: it.number,
    part_id: it.part_id,
    part: title_of(it.made_as),
    allowed: it.allowed,
  })
}

pub fn margin(limits: Limits, span: Span) -> Mm {
  min(span.low - limits.least, (limits.most else 10_000) - span.high)
}

pub fn Model.case(self, exception: ModelException) -> Case {
  others = @that_are(:open).filter(other => other.number != exception.number)
  drawings = @as_drawn()
  var effects = List<Effect>()
  for id, gap in @gaps {
    if not has_part(gap, exception.request.part_id) { continue }
    effects.push(Effect {
      gap_id: id,
      gap_name: gap.name,
      limits: gap.limits,
      drawn: drawings.ends(gap, []),
      without: @ends(gap, others),
      with_it: @ends(gap, others + [exception]),
      others: numbers_in(gap, others),
      fits_alone: drawings.holds(gap, [exception]),
      earlier: @earlier_in(gap).map(earlier => earlier.number),
    })
  }

  effects.sort_by(effect => (margin(effect.limits, effect.with_it), effect.gap_id[..]))
  Case { number: exception.number, part: @parts[exception.request.part_id], effects }
}

pub fn Model.shut_out_by(self, exception: ModelException) -> List<Int> {
  if exception.status() != :waiting or not @has_room_for([exception]) { return [] }
  rivals = @that_are(:waiting)
    .filter(rival => @has_room_for([rival]) and not @has_room_for([exception, rival]))
  rivals.map(rival => rival.number)
}

// The used-up exceptions in the gaps that a request fails, if closing them all would make it fit.
pub fn Model.used_up_in_way(self, exception: ModelException) -> List<Int> {
  if exception.status() != :waiting or @has_room_for([exception]) { return [] }
  once_closed = Model { ..self, exceptions: @exceptions.filter(it => not it.is_used_up()) }
  if not once_closed.has_room_for([exception]) { return [] }
  failing = @gaps.values().filter(gap => not @holds(gap, @that_are(:open) + [exception]))
  used_up = @exceptions.filter(it => it.is_used_up())
  used_up.filter(it => failing.any(gap => has_part(gap, it.request.part_id))).map(it => it.number)
}

// ## Changes

// Fails with a Refusal if the action isn't allowed. A new part or gap is kept under `new_id`.
pub fn Model.after(self, person: Person, action: Action, new_id: Str) -> Model {
  if role_for(action) is some(role) and @roles[Int(person)] != role { fail Refusal.wrong_person }
  var next = copy self
  match action {
    :add_part(part) => next.put_part(new_id, part)
    :change_part(id, seen, part) => {
      check_seen(@parts, id, seen)
      next.put_part(id, part)
      next.keep_earlier_drawing(person, id, seen)
    }
    :delete_part(id, seen) => {
      check_seen(@parts, id, seen)
      next.delete_part(id)
    }
    :add_gap(gap) => next.put_gap(new_id, gap)
    :change_gap(id, seen, gap) => {
      check_seen(@gaps, id, seen)
      @check_links_stay(seen.chain, gap.chain)
      next.put_gap(id, gap)
    }
    :delete_gap(id, seen) => {
      check_seen(@gaps, id, seen)
      @check_links_stay(seen.chain, [])
      next.gaps.retain((other, _) => other != id)
    }
    :ask(request) => next.ask(person, request)
    :withdraw(number) => {
      if @exceptions[number - 1].asker() != person { fail Refusal.wrong_person }
      next.move(number, :waiting, (:withdrawn, person, ""))
    }
    :grant(seen, note, pieces, use_by) => {
      next.decide(person, seen, :open, note)
      edit exception = next.exceptions[seen.number - 1]
      exception.granted = pieces else exception.request.quantity
      if exception.granted < 1 or exception.granted > exception.request.quantity {
        fail Refusal.wrong_number
      }

      if use_by is some(time) and time <= @now { fail Refusal.in_the_past }
      exception.times.push(use_by)
    }
    :grant_ticked(seen, note, use_by) => {
      if use_by is some(time) and time <= @now { fail Refusal.in_the_past }
      next = @grant_each(person, seen, note, use_by).0
    }
    :record(number, fate, count, note) => {
      id = @exceptions.sum(it => Int(it.entries.size)) + 1
      next.record(number, ModelPieceEntry { id, fate, count, note, author: person })
    }
    :void(id, reason) => next.void(person, id, reason)
    :move_use_by(number, use_by, reason) => {
      if @exceptions[number - 1].asker() == person { fail Refusal.own_request }
      next.move(number, :open, (:open, person, reason))
      if use_by <= @now { fail Refusal.in_the_past }
      next.exceptions[number - 1].times.push(use_by)
    }
    :refuse(seen, note) => next.decide(person, seen, :refused, note)
    :close(number, left, note) => {
      next.move(number, :open, (:closed, person, note))
      if left != @exceptions[number - 1].left() { fail Refusal.out_of_date }
      if left > 0 and note.is_blank() { fail Refusal.unexplained }
    }
    :close_earlier(number, note) => {
      edit earlier = next.earlier[number - 1]
      if earlier.closed is not none { fail Refusal.too_late }
      earlier.closed = (person, Text(note))
    }
  }

  if not next.has_room_for([]) { fail Refusal.breaks_a_gap }
  if action is :grant(seen, _, _, _) | :refuse(seen, _)
      and seen != @case(@exceptions[seen.number - 1]) {
    fail Refusal.out_of_date
  }

  // Renaming a part isn't a change to its gaps.
  for id in Set.of(@parts.keys() + @gaps.keys() + [Text(new_id)]) {
    if @parts.get(id) == next.parts.get(id) and @gaps.get(id) == next.gaps.get(id) { continue }
    next.revisions.push(ModelRevision {
      id,
      person,
      before: @values_of(id),
      after: next.values_of(id),
    })
  }

  next
}

// Granting several is granting each in full, oldest first. This also says why any was left out.
pub fn Model.grant_each(
  self,
  person: Person,
  seen: [Case],
  note: Str,
  use_by: Moment?,
) -> (Model, List<(Int, Refusal?)>) {
  var next = copy self, outcomes = List<(Int, Refusal?)>()
  for case in seen.sorted_by(it => it.number) {
    next = next.after_turn(person, case, note, use_by) catch refusal {
      outcomes.push((case.number, refusal))
      continue
    }

    outcomes.push((case.number, none))
  }

  (next, outcomes)
}

fn Model.after_turn(self, person: Person, seen: Case, note: Str, use_by: Moment?) -> Model {
  exception = @exceptions[seen.number - 1]
  exception.check_is(:waiting)
  if exception.asker() != person and @case(exception).effects.is_empty() { fail Refusal.in_no_gap }
  @after(person, :grant(seen, note, none, use_by), "")
}

// What a confirmation rests on: each request's figures, once the older ones have had their turns.
pub fn Model.confirmation(self, person: Person, numbers: [Int]) -> List<Case> {
  var cases = List<Case>()
  for number in numbers.sorted() {
    so_far = @grant_each(person, cases, "", none).0
    cases.push(so_far.case(so_far.exceptions[number - 1]))
  }

  cases
}

// The unticked requests that fit now, and wouldn't once this confirmation was accepted.
pub fn Model.shut_out_by_ticks(self, person: Person, numbers: [Int]) -> List<Int> {
  later = @grant_each(person, @confirmation(person, numbers), "", none).0
  unticked = @that_are(:waiting).filter(it => not numbers.has(it.number))
  unticked.filter(it => @has_room_for([it]) and not later.has_room_for([it])).map(it => it.number)
}

fn Model.values_of(self, id: Str) -> Map<Text, List<Text>> {
  var values = Map<Text, List<Text>>()
  if @parts.get(id) is some(part) {
    values["Part number"] = [part.number]
    values["Name"] = [part.name]
    values["What's measured"] = [part.feature]
    values["Smallest allowed"] = ["{part.smallest} mm"]
    values["Largest allowed"] = ["{part.largest} mm"]
  } else if @gaps.get(id) is some(gap) {
    values["Name"] = [gap.name]
    values["Why it matters"] = [gap.purpose]
    values["At least"] = ["{gap.limits.least} mm"]
    values["At most"] = [if gap.limits.most is some(most) { "{most} mm" } else { "No limit" }]
    values["The chain"] = gap.chain.map(link => match link.sign {
      :adds => "+ {title_of(@parts[link.part_id])}"
      :subtracts => "− {title_of(@parts[link.part_id])}"
    })
  }

  values
}

pub fn role_for(action: Action) -> Role? {
  match action {
    :withdraw(_) | :void(_, _) => none
    :ask(_) | :record(_, _, _, _) => Role.production
    :grant_ticked(_, _, _) | :move_use_by(_, _, _) => Role.reviewer
    :grant(_, _, _, _) | :refuse(_, _) | :close(_, _, _) | :close_earlier(_, _) => Role.reviewer
    else => Role.engineer
  }
}

fn check_seen<T: Equal>(saved: Map<Text, T>, id: Str, seen: T) {
  current = saved.get(id) else fail Refusal.missing
  if current != seen { fail Refusal.out_of_date }
}

fn is_same_name(a: Str, b: Str) -> Bool { a.trim().equals_no_case_ascii(b.trim()) }

fn is_same_size(a: Part, b: Part) -> Bool {
  is_same_name(a.number, b.number) and is_same_name(a.feature, b.feature)
}

pub fn Model.has_exceptions(self, part_id: Str) -> Bool {
  @exceptions.any(exception => exception.request.part_id == part_id)
}

fn Model.put_part(edit self, id: Str, part: Part) {
  if @has_exceptions(id) and not is_same_size(@parts[id], part) { fail Refusal.has_exceptions }
  if @parts.any((other_id, other) => other_id != id and is_same_size(other, part)) {
    fail Refusal.same_part
  }

  @parts[id] = part
}

fn Model.keep_earlier_drawing(edit self, person: Person, part_id: Str, was: Part) {
  if not @ever_in_a_gap.has(part_id) { return }
  now = copy @parts[part_id]
  for size in was.smallest.units..=was.largest.units {
    if now.smallest.units <= size <= now.largest.units { continue }
    allowed = Span { low: was.smallest, high: was.largest }
    @earlier.push(ModelEarlierDrawing {
      number: @earlier.size + 1,
      part_id,
      made_as: was,
      allowed,
      changed_by: person,
    })

    return
  }
}

fn Model.delete_part(edit self, id: Str) {
  if @gaps.any((_, gap) => has_part(gap, id)) { fail Refusal.in_a_chain }
  if @has_exceptions(id) { fail Refusal.has_exceptions }
  if @open_earlier().any(earlier => earlier.part_id == id) { fail Refusal.has_earlier }
  @parts.retain((other, _) => other != id)
}

// Each link whose part has an open exception needs one of its own in the new chain.
fn Model.check_links_stay(self, was: [Link], now: [Link]) {
  var unmatched = now.map(link => (link.part_id, link.sign))
  for link in was {
    if @that_are(:open).all(exception => exception.request.part_id != link.part_id) { continue }
    unmatched.remove(unmatched.find((link.part_id, link.sign)) else fail Refusal.drops_exception)
  }
}

fn Model.put_gap(edit self, id: Str, gap: Gap) {
  if @gaps.any((other_id, other) => other_id != id and is_same_name(other.name, gap.name)) {
    fail Refusal.same_gap
  }

  if gap.chain.any(link => not @parts.has(link.part_id)) { fail Refusal.missing }
  @gaps[id] = gap
  for link in gap.chain { @ever_in_a_gap.add(link.part_id) }
}

fn Model.ask(edit self, person: Person, request: Request) {
  part = @parts.get(request.part_id) else fail Refusal.missing
  if part.smallest <= request.measured <= part.largest { fail Refusal.within_drawing }
  for exception in @that_are(:waiting) + @that_are(:open).filter(it => it.left() > 0) {
    other = exception.request
    if other.part_id == request.part_id
        and other.measured == request.measured
        and is_same_name(other.batch, request.batch) {
      fail Refusal.repeated
    }
  }

  @exceptions.push(ModelException {
    number: @exceptions.size + 1,
    request,
    part_when_asked: part,
    history: [(:waiting, person, request.reason)],
  })
}

fn Model.decide(edit self, person: Person, seen: Case, status: Status, note: Str) {
  exception = copy @exceptions[seen.number - 1]
  if exception.asker() == person { fail Refusal.own_request }
  @exceptions[seen.number - 1].effects_when_decided = @case(exception).effects
  @move(seen.number, :waiting, (status, person, note))
}

fn ModelException.check_is(self, needed: Status) {
  if @status() != needed {
    fail if @status() is :waiting { Refusal.too_early } else { Refusal.too_late }
  }
}

fn Model.move(edit self, number: Int, from: Status, event: (Status, Person, Text)) {
  edit exception = @exceptions[number - 1]
  exception.check_is(from)
  exception.history.push(event)
}

fn Model.record(edit self, number: Int, entry: ModelPieceEntry) {
  edit exception = @exceptions[number - 1]
  exception.check_is(:open)
  if entry.count > exception.left() { fail Refusal.too_many }
  if entry.fate is :used and exception.is_overdue(@now) { fail Refusal.overdue }
  exception.entries.push(entry)
}

fn Model.void(edit self, person: Person, id: Int, reason: Text) {
  role = @roles[Int(person)]
  for edit exception in @exceptions {
    is_open = exception.status() is :open
    for edit entry in exception.entries {
      if entry.id != id { continue }
      if role != :reviewer and (role, person) != (:production, entry.author) {
        fail Refusal.wrong_person
      }

      if not is_open or entry.voided is not none { fail Refusal.too_late }
      entry.voided = (person, reason)
    }
  }
}

test "the model agrees with a clash that was worked out by hand" {
  edge = factory.gap("Edge", Limits { least: 18.6, most: 21.7 }, [
    (:adds, "G-1"), (:subtracts, "A-1"), (:subtracts, "B-1"),
  ])
  var model = Model {}
  for part in [factory.glass, factory.arm, factory.blade] {
    model = model.after(:eva, :add_part(part), part.number)
  }

  model = model.after(:eva, :add_gap(edge), "edge")
  model = model.after(:pat, :ask(factory.request("A-1", 300.5)), "")
  model = model.after(:pat, :ask(factory.request("B-1", 180.35)), "")
  expect model.ends(edge, model.exceptions) == Span { low: 18.55, high: 21 }
  expect model.shut_out_by(model.exceptions[0]) == [2]
}
