// Plays drawn runs on the real server and on the model, and compares every answer.
import calls { Edit, Seen }
import random { Rng }
import sim
import tasks
import extra/data_table { Query }
import server/scenarios { TestClient, kill, start, wait }
import ../share/sizes { Mm, Span }
import ../share/stock { Mark, Stock }
import ./account { signed_in }
import ./changes { Difference, ListedChange }
import ./counts
import ./draws { Step, draw_race, draw_step, run_length }
import ./exceptions { Particulars }
import ./gaps { ListedGap }
import ./listings { ListedEarlier }
import ./main { play }
import ./model {
  Action, Model, ModelEarlierDrawing, ModelException, Person, Refusal, has_part, margin, numbers_in,
  title_of,
}
import ./parts
import ./people { invited }
import ./register { Terms }
import ./requests { Forecast }
import ./reviews
import ./selections
import ./turns
import ./drawings
import ./factory

with scenarios

// If a request races with a change to its part, only `against` shows which came first.
type Answer =
  | saved
  | added(id: Text)
  | asked(number: Int, against: Span)
  | took_turns(List<(Int, Refusal?)>)
  | refused(Refusal)

// `past` has the model as it was after each change so far.
data Run { admin: TestClient, people: List<(TestClient, Text)>, past: List<Model> }

fn Run.new() -> Run {
  people = Person.all.map(person => invited(person.name, person.first_role))
  Run { admin: signed_in("admin"), people, past: [Model {}] }
}

fn Run.now(self) -> Model { @past[@past.size - 1] }
fn Run.client(self, person: Person) -> TestClient { @people[Int(person)].0 }

fn send(client: TestClient, action: Action) -> Answer {
  match action {
    :add_part(part) => return :added(client.send(Server.parts.add(part)))
    :change_part(id, seen, part) => {
      saved = client.send(Server.parts.update(id, Edit.of(seen, part)))
      expect saved == part
    }
    :delete_part(id, seen) => client.send(Server.parts.delete(id, Seen.of(seen)))
    :add_gap(gap) => return :added(client.send(Server.gaps.add(gap)))
    :change_gap(id, seen, gap) => {
      saved = client.send(Server.gaps.update(id, Edit.of(seen, gap)))
      expect saved == gap
    }
    :delete_gap(id, seen) => client.send(Server.gaps.delete(id, Seen.of(seen)))
    :ask(request) => {
      number = client.send(Server.requests.add(request))
      return :asked(number, client.send(Server.exceptions.one(number)).allowed_when_asked)
    }
    :withdraw(number) => client.send(Server.requests.withdraw(number))
    :grant(seen, note, pieces, use_by) =>
      client.send(Server.reviews.grant(Seen.of(seen), note, pieces, use_by))
    :grant_ticked(seen, note, use_by) => {
      fingerprints = Map.of(seen, case => (case.number, turns.fingerprint(case)))
      outcomes = client.send(Server.selections.grant(fingerprints, note, use_by))
      return :took_turns(outcomes.map(it => (it.number, it.refusal.map(why => refusal_in(why)))))
    }
    :record(number, fate, count, note) =>
      client.send(Server.counts.record(number, fate, count, note))
    :void(id, reason) => client.send(Server.counts.void(id, reason))
    :move_use_by(number, use_by, reason) =>
      client.send(Server.reviews.move_use_by(number, use_by, reason))
    :refuse(seen, note) => client.send(Server.reviews.refuse(Seen.of(seen), note))
    :close(number, left, note) => client.send(Server.reviews.close(number, Seen.of(left), note))
    :close_earlier(number, note) => client.send(Server.reviews.close_earlier(number, note))
  }

  :saved
}

fn refusal_in(message: Str) -> Refusal {
  [refusal] = Refusal.all.filter(it => message.contains(it.words))
    else panic("the model knows no such refusal: {message}")
  refusal
}

fn answer_to(client: TestClient, action: Action) -> Answer {
  send(client, action) catch e { :refused(refusal_in(e.message)) }
}

// The model's answer, and the model afterward. It takes only a new row's id from the server's.
fn foretell(model: Model, person: Person, action: Action, given: Answer) -> (Answer, Model) {
  new_id: Text = if given is :added(id) { id } else { "new" }
  next = model.after(person, action, new_id) catch refusal { return (:refused(refusal), model) }
  answer: Answer = match action {
    :add_part(_) | :add_gap(_) => :added(new_id)
    :ask(request) => :asked(next.exceptions.size, allowed_by(model.parts[request.part_id]))
    :grant_ticked(seen, note, use_by) => :took_turns(model.grant_each(person, seen, note, use_by).1)
    else => :saved
  }

  (answer, next)
}

fn allowed_by(part: drawings.Part) -> Span { Span { low: part.smallest, high: part.largest } }

fn Run.take_step(edit self, step: Step) {
  var next = @now()
  match step {
    :restart => {
      kill()
      start([])
    }
    :wait_an_hour => {
      wait(1h)
      next.now += 1h
    }
    :set_role(person, role) => {
      @admin.send(Server.people.set_role(@people[Int(person)].1, role))
      next.roles[Int(person)] = role
    }
    :act(person, action) => {
      given = answer_to(@client(person), action)
      (expected, after) = foretell(next, person, action, given)
      expect (person, action, given) == (person, action, expected)
      next = after
    }
  }

  if next != @now() { @past.push(next) }
}

// ## Reading it all back

fn Run.compare(self) {
  (model, reader) = (@now(), @client(:pat))
  compare_parts(model, reader)
  compare_gaps(model, reader)
  compare_history(model, reader)
  compare_confirmation(model, @client(:rae))
  compare_warning(model, @client(:rae))
  for exception in model.exceptions {
    compare_exception(model, reader, exception)
    expect entries_shown(reader, exception.number) == entries_of(exception)
  }

  marks = reader.send(Server.counts.marks())
  for exception in model.exceptions {
    expect (marks.get(exception.number) == some(Mark.used_up)) == exception.is_used_up()
    expect (marks.get(exception.number) == some(Mark.overdue)) == exception.is_overdue(model.now)
  }

  board = reader.send(Server.listings.board())
  expect board.open.map(row => row.exception.number)
    == model.that_are(:open).map(exception => exception.number)
  expect board.open.map(row => row.stock) == model.that_are(:open).map(stock_of)
  expect board.waiting.map(row => row.needs_only_closing)
    == model.that_are(:waiting).map(exception => not model.used_up_in_way(exception).is_empty())
  compare_earlier(board.earlier, model.open_earlier())
  expect board.waiting.map(row => (row.exception.number, row.spare))
    == model.that_are(:waiting).map(
      asked => (
        asked.number,
        model.case(asked).effects.map(it => margin(it.limits, it.with_it)).min(),
      )
    )
}

// With every waiting request ticked.
fn compare_confirmation(model: Model, rae: TestClient) {
  numbers = model.that_are(:waiting).map(exception => exception.number)
  if numbers.is_empty() { return }
  (shown, cases) = (factory.previewed(rae, numbers), model.confirmation(:rae, numbers))
  expect shown.map(it => (it.exception.number, it.refusal.map(why => refusal_in(why))))
    == model.grant_each(:rae, cases, "", none).1
  expect shown.map(it => it.spare)
    == cases.map(case => case.effects.map(it => margin(it.limits, it.with_it)).min())
  expect shown.map(it => it.fingerprint) == cases.map(turns.fingerprint)
}

// With every other waiting request ticked.
fn compare_warning(model: Model, rae: TestClient) {
  numbers = model.that_are(:waiting).chunks(2).map(pair => pair[0].number)
  if numbers.is_empty() { return }
  expect rae.send(Server.selections.preview(Set.of(numbers))).shuts_out
    == model.shut_out_by_ticks(:rae, numbers)
}

fn compare_earlier(shown: [ListedEarlier], earlier: [ModelEarlierDrawing]) {
  expect shown.map(it => (it.number, it.part_id, it.allowed, it.changed_by))
    == earlier.map(it => (it.number, it.part_id, it.allowed, Text(it.changed_by.name)))
  expect shown.map(it => (it.part, it.part_detail))
    == earlier.map(it => (Text(it.made_as.name), "{it.made_as.number} · {it.made_as.feature}"))
  expect shown.map(row => row.closed.map(it => (it.who, it.note)))
    == earlier.map(it => it.closed.map(((who, note)) => (Text(who.name), note)))
}

fn compare_parts(model: Model, reader: TestClient) {
  listed = reader.send(Server.parts.list())
  expect listed.map(row => (row.id, row.gap_count)).sorted()
    == model.parts.keys()
      .map(id => (id, Int(model.gaps.count((_, gap) => has_part(gap, id)))))
      .sorted()

  for id, part in model.parts {
    shown = reader.send(Server.parts.one(id))
    expect shown.part == part
    compare_earlier(
      shown.earlier.sorted_by(row => row.number),
      model.earlier.filter(it => it.part_id == id),
    )
    for exception in model.that_are(:waiting).filter(it => it.request.part_id == id) {
      has_room = shown.room.least <= exception.request.measured <= (shown.room.most else 10_000)
      expect has_room == model.has_room_for([exception])
    }
  }
}

fn compare_gaps(model: Model, reader: TestClient) {
  open = model.that_are(:open)
  var rows = List<ListedGap>()
  for id, gap in model.gaps {
    (drawn, worst) = (model.as_drawn().ends(gap, []), model.ends(gap, open))
    shown = reader.send(Server.gaps.one(id))
    expect (shown.gap, shown.sum.drawn, shown.sum.worst) == (gap, drawn, worst)
    lines = shown.sum.lines
    expect Span { low: lines.sum(it => it.effect.low), high: lines.sum(it => it.effect.high) }
      == worst
    for line in lines {
      expect line.earlier == model.earlier_in(gap).filter(it => it.part_id == line.part_id)
    }

    spare = margin(gap.limits, worst)
    rows.push(ListedGap {
      id,
      name: gap.name,
      limits: gap.limits,
      drawn,
      worst,
      spare,
      open: numbers_in(gap, open),
      earlier: model.earlier_in(gap),
    })
  }

  listed = reader.send(Server.gaps.list())
  expect listed.sorted_by(row => row.id[..]) == rows.sorted_by(row => row.id[..])
  expect listed.map(row => row.spare) == rows.map(row => row.spare).sorted()
}

fn whole_history(reader: TestClient) -> List<ListedChange> {
  reader.send(Server.changes.search(none, Query { page_size: 100 })).page.rows
}

fn compare_history(model: Model, reader: TestClient) {
  shown = whole_history(reader)
  expect shown.size == model.revisions.size
  for i, revision in model.revisions.reversed() {
    var differences = List<Difference>()
    for label in Set.of(revision.before.keys() + revision.after.keys()) {
      (before, after) = (revision.before.get(label) else [], revision.after.get(label) else [])
      if before != after { differences.push(Difference { label, before, after }) }
    }

    expect (shown[i].id, shown[i].who, shown[i].differences)
      == (revision.id, Text(revision.person.name), differences)
  }

  latest = shown.first() else return
  expect reader.send(Server.changes.search(latest.id, Query { page_size: 100 })).page.rows
    == shown.filter(row => row.id == latest.id)
}

fn stock_of(exception: ModelException) -> Stock {
  Stock {
    granted: exception.granted,
    used: exception.taken(:used),
    scrapped: exception.taken(:scrapped),
    use_by: exception.use_by(),
  }
}

fn particulars_of(exception: ModelException) -> List<Particulars> {
  var all = List<Particulars>()
  for i, use_by in exception.times {
    all.push(
      if i == 0 {
        :granted(Terms { pieces: exception.granted, use_by })
      } else {
        :moved(use_by else panic("a move has a time"))
      }
    )
  }

  if exception.status() is :closed { all.push(:closed(exception.left())) }
  all
}

// These two put an exception's entries of pieces in the same words, newest first.
fn entries_of(exception: ModelException) -> List<Text> {
  exception.entries.reversed().map(it => {
    voided = it.voided.map(((who, reason)) => "{who.name}: {reason}") else ""
    "{it.id} {it.author.name} {it.count} {it.fate.name} {it.note} {voided}"
  })
}

fn entries_shown(reader: TestClient, number: Int) -> List<Text> {
  reader.send(Server.counts.entries(number, Query { page_size: 100 })).rows.map(it => {
    voided = it.voided.map(voiding => "{voiding.who}: {voiding.reason}") else ""
    "{it.id} {it.who} {it.count} {it.fate.name} {it.note} {voided}"
  })
}

fn compare_exception(model: Model, reader: TestClient, exception: ModelException) {
  shown = reader.send(Server.exceptions.one(exception.number))
  expect shown.case == model.case(exception)
  expect shown.shuts_out == model.shut_out_by(exception)
  expect shown.used_up_in_way == model.used_up_in_way(exception)
  expect shown.stock
    == if exception.status() is :open | :closed { some(stock_of(exception)) } else { none }
  expect shown.history.filter_map(event => event.particulars) == particulars_of(exception)
  expect shown.effects_when_decided == exception.effects_when_decided
  effects = model.case(exception).effects + (exception.effects_when_decided else [])
  counted = model.earlier.filter(earlier => effects.any(it => it.earlier.has(earlier.number)))
  expect shown.earlier.map(it => (it.number, it.part_id, it.part, it.allowed))
    == counted.map(it => (it.number, it.part_id, title_of(it.made_as), it.allowed))
  expect shown.request == exception.request and shown.status == exception.status()
  expect shown.allowed_when_asked == allowed_by(exception.part_when_asked)
  expect shown.history.map(event => (event.status, event.who, event.note))
    == exception.history.map(((status, person, note)) => (status, Text(person.name), note))

  if exception.status() is :waiting {
    preview = Server.requests.preview(exception.request.part_id, exception.request.measured)
    expect reader.send(preview) == Forecast { effects: shown.case.effects, earlier: shown.earlier }
  }
}

test "the server agrees with the model after every step of a run" (seed: sim.Seed) {
  set_time_limit(10m)
  play(() => {
    var run = Run(), rng = random.new(seed)
    for _ in 0..run_length {
      run.take_step(draw_step(edit rng, run.past))
      run.compare()
    }
  })
}

// ## Acting at the same moment

const orders = [[0, 1, 2], [0, 2, 1], [1, 0, 2], [1, 2, 0], [2, 0, 1], [2, 1, 0]]

// The model after these acts in this order, if that gives each the answer that it got.
fn explain(model: Model, acts: [(Person, Action)], answers: [Answer], order: [Int]) -> Model? {
  var next = copy model
  for i in order {
    (expected, after) = foretell(next, acts[i].0, acts[i].1, answers[i])
    if expected != answers[i] { return none }
    next = after
  }

  next
}

// Whether the entries of pieces and the moves came in the same order as this model's.
fn has_same_order(model: Model, reader: TestClient) -> Bool {
  model.exceptions.all(exception => {
    history = reader.send(Server.exceptions.one(exception.number)).history
    entries_shown(reader, exception.number) == entries_of(exception)
      and history.map(it => (it.who, it.note))
        == exception.history.map(it => (Text(it.1.name), it.2))
  })
}

test "three people who act at once are answered as if they'd taken turns" (seed: sim.Seed) {
  set_time_limit(10m)
  play(() => {
    var run = Run(), rng = random.new(seed)
    for _ in 0..12 {
      for _ in 0..3 { run.take_step(draw_step(edit rng, run.past)) }
      acts = draw_race(edit rng, run.now())
      answers = tasks.map(acts, ((person, action)) => answer_to(run.client(person), action))
      explained = orders.filter_map(order => explain(run.now(), acts, answers, order))

      // Two changes may get the same answers in either order. What's on record says which.
      changed = whole_history(run.client(:pat)).map(row => row.id).reversed()
      found = explained.first_where(
        model => model.revisions.map(it => it.id) == changed
          and has_same_order(model, run.client(:pat))
      )
      run.past.push(found else panic("no order of these acts gives their answers and history"))
      run.compare()
    }
  })
}
