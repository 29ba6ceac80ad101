// These tests break each rule in src/rules/ and in `invariants` on purpose. The mutations never do,
// so nothing else would notice if a rule were weakened or removed.
import ../share/effect { Effect }
import ../share/sizes { Length, Limits }
import ./drawings { Stamp }
import ./effects
import ./factory { arm, cap, gap, request }
import ./register { Closing, Fate, Progress, Ruling, Terms }
import ./revisions { Change, NamedGap, NamedLink }
import ./stacks { OffSize }

fn stamp(user_id: Str) -> Stamp { Stamp { user_id, at: Moment.epoch() } }

fn ruling(user_id: Str) -> Ruling {
  Ruling {
    stamp: stamp(user_id),
    note: "",
    effects: [],
    terms: Terms { pieces: 100, use_by: none },
  }
}

fn stamped<T>(take drawing: T) -> Stamped<T> { Stamped { drawing, stamp: stamp("eva") } }

fn long_arm(part_id: Str, asked_by: Str, take progress: Progress = :waiting) -> Exception {
  Exception { request: request(part_id, 300.6), part: arm, requested: stamp(asked_by), progress }
}

fn closing_by(user_id: Str) -> Closing { Closing { stamp: stamp(user_id), note: "" } }

fn old_cap() -> EarlierDrawing {
  EarlierDrawing { part_id: "cap", part: Part { ..cap, smallest: 4 }, replaced: stamp("eva") }
}

// Pieces of EX-3, which has 100.
fn taken(fate: Fate, count: register.Quantity, user_id: Str) -> PieceEntry {
  PieceEntry { exception: 3, fate, count, note: "", stamp: stamp(user_id) }
}

// Adds an entry or replaces one, and keeps its exception's tally true.
fn enter(edit db: State, id: Int, entry: PieceEntry) {
  db.entries.put(id, entry)
  own = db.entries.all().values().filter(it => it.exception == entry.exception)
  db.tallies.put(entry.exception, Tally {
    used: own.sum(it => it.counted_as(:used)),
    scrapped: own.sum(it => it.counted_as(:scrapped)),
  })
}

// Two arms of up to 300.2 mm have to fit in 601 mm, so there's room for one of them to be long.
fn sample_state() -> State {
  var sample = State {}
  sample.parts.put("left", stamped(arm))
  sample.parts.put("right", stamped(Part { ..arm, number: "A-2" }))
  sample.gaps.put("both", stamped(gap("Both", Limits { least: 599, most: 601 }, [
    (:adds, "left"), (:adds, "right"),
  ])))
  sample.exceptions.put(1, long_arm("left", "pat"))
  sample.exceptions.put(2, long_arm("left", "bo"))
  sample.exceptions.put(3, long_arm("left", "pat", :open(ruling("rae"))))
  sample.exceptions.put(4, long_arm("left", "pat", :refused(ruling("rae"))))
  sample.exceptions.put(5, long_arm("right", "pat"))
  sample.exceptions.put(6, long_arm("left", "pat", :closed(ruling("rae"), closing_by("rae"))))
  enter(edit sample, 1, taken(:used, 60, "pat"))
  enter(edit sample, 2, taken(:scrapped, 10, "bo"))
  sample.parts.put("cap", stamped(cap))
  note(edit sample, "cap", :part(none, cap), user_id: "eva")
  sample.earlier.put(1, old_cap())
  sample.earlier.put(2, EarlierDrawing { ..old_cap(), closed: closing_by("rae") })
  sample
}

// A ruling with the figures that this request has in the sample.
fn ruling_on(number: Int, user_id: Str) -> Ruling {
  db = sample_state()
  off = OffSize(number, db.exceptions.get(number) else panic("the sample has it"))
  Ruling { ..ruling(user_id), effects: effects.of(db, off, stacks.off_sizes(db, :open)) }
}

// Returns the name of the rule that Bo would break by making this edit in this role, and recording
// what it does to the drawings.
fn broken_rule(role: Role, make_edit: fn(edit State)) -> Text? {
  broken_by_just(role, db => {
    before = copy db
    make_edit(edit db)
    for id in Set.of(before.parts.all().keys() + db.parts.all().keys()) {
      if before.parts.get(id) != db.parts.get(id) {
        note(edit db, id, :part(before.parts.get(id)?.drawing, db.parts.get(id)?.drawing))
      }
    }

    for id in Set.of(before.gaps.all().keys() + db.gaps.all().keys()) {
      if before.gaps.get(id) != db.gaps.get(id) {
        note(edit db, id, :gap(gap_in(before, id), gap_in(db, id)))
      }
    }
  })
}

fn gap_in(db: State, id: Str) -> NamedGap? {
  db.gaps.get(id).map(row => revisions.named(db, row.drawing))
}

fn note(edit db: State, id: Str, take change: Change, user_id: Str = "bo") {
  db.history.put(db.history.size() + 1, Revision { id, change, stamp: stamp(user_id) })
}

fn broken_by_just(role: Role, make_edit: fn(edit State)) -> Text? {
  broken_from(sample_state(), role, make_edit)
}

fn broken_from(before: State, role: Role, make_edit: fn(edit State)) -> Text? {
  var after = copy before, tx = saved_state.fake_tx("bo", Moment.epoch(), role.rank)
  make_edit(edit after)
  saved_state.run_rules(before, after, edit tx)
  tx.broken_rule.map(rule => "{rule.text()}")
}

test "only an admin can set someone else's name" {
  expect broken_rule(:reviewer, db => db.names.put("bo", "Bo")) is none
  expect broken_rule(:admin, db => db.names.put("ann", "Ann")) is none
  expect broken_rule(:reviewer, db => db.names.put("ann", "Ann"))
    == "only an admin can set someone else's name"
}

test "only an engineer changes a drawing" {
  role = each(Role.all)
  expected: Text? = if role is :engineer { none } else { "only an engineer changes a drawing" }
  expect broken_rule(role, db => db.parts.put("left", stamped(Part { ..arm, largest: 300 })))
    == expected
  expect broken_rule(role, db => db.gaps.remove("both")) == expected
}

test "every gap's worst case is within its limits" {
  rule = "every gap's worst case is within its limits"
  expect broken_rule(:engineer, db => db.parts.put("right", stamped(Part {
    ..arm,
    number: "A-2",
    largest: 300.4,
  }))) is none

  expect broken_rule(:engineer, db => db.parts.put("left", stamped(Part {
    ..arm,
    largest: 300.801,
  }))) == rule

  expect broken_rule(:engineer, db => db.parts.remove("left")) == rule
  tight = gap("Tight", Limits { least: 299.701 }, [(:adds, "left")])
  expect broken_rule(:engineer, db => db.gaps.put("tight", stamped(tight))) == rule
}

test "only production asks, in their own name" {
  rule = "only production asks, in their own name"
  expect broken_rule(:production, db => db.exceptions.put(9, long_arm("left", "bo"))) is none
  expect broken_rule(:production, db => db.exceptions.put(9, long_arm("left", "pat"))) == rule
  role = each(Role.engineer, Role.reviewer, Role.admin)
  expect broken_rule(role, db => db.exceptions.put(9, long_arm("left", "bo"))) == rule
}

// A public mutation or a job has no user id, and has the rank 0, which is production's.
test "a visitor isn't taken for production" {
  before = sample_state()
  var after = copy before, tx = saved_state.fake_tx("", Moment.epoch(), 0)
  after.exceptions.put(9, long_arm("left", ""))
  saved_state.run_rules(before, after, edit tx)
  expect tx.broken_rule.map(rule => "{rule.text()}") == "only production asks, in their own name"
}

test "a new request is for at most 1,000,000 pieces" {
  asked = long_arm("left", "bo")
  (quantity, expected) = each(
    (1_000_000, none),
    (1_000_001, some(Text("a new request is for at most 1,000,000 pieces"))),
  )
  row = Exception { ..asked, request: register.Request { ..asked.request, quantity } }
  expect broken_rule(:production, db => db.exceptions.put(9, row)) == expected
}

test "a request is never changed or deleted" {
  rule = "a request is never changed or deleted"
  expect broken_rule(:production, db => db.exceptions.put(1, long_arm("right", "pat"))) == rule
  expect broken_rule(:production, db => db.exceptions.put(1, long_arm("left", "bo"))) == rule
  expect broken_rule(:admin, db => db.exceptions.remove(1)) == rule
}

fn rule_against(role: Role, number: Int, progress: Progress) -> Text? {
  broken_rule(role, db => {
    _ = db.exceptions.update(number, row => { row.progress = progress })
  })
}

test "two exceptions that fail together can't both be open" {
  expect rule_against(:reviewer, 5, :open(ruling_on(5, "bo")))
    == "every gap's worst case is within its limits"
}

test "each step is taken once, by the right person" {
  rule = "each step is taken once, by the right person"
  (by_bo, by_rae) = (ruling_on(1, "bo"), ruling("rae"))
  other = each(Role.production, Role.engineer, Role.admin)
  decision = each(Progress.open(by_bo), Progress.refused(by_bo))
  expect rule_against(:reviewer, 1, decision) is none
  expect rule_against(other, 1, decision) == rule
  for number in [2, 3, 4] { expect rule_against(:reviewer, number, decision) == rule }
  expect rule_against(:reviewer, 1, :open(ruling_on(1, "rae"))) == rule
  expect rule_against(:reviewer, 3, :waiting) == rule
  expect broken_rule(:production, db => db.exceptions.put(9, long_arm("left", "bo", decision)))
    == rule

  closing = Closing { stamp: stamp("bo"), note: "Reworked.", left: 30 }
  expect rule_against(:reviewer, 3, :closed(by_rae, closing)) is none
  expect rule_against(other, 3, :closed(by_rae, closing)) == rule
  expect rule_against(:reviewer, 3, :closed(by_bo, closing)) == rule
  expect rule_against(:reviewer, 1, :closed(by_rae, closing)) == rule

  expect rule_against(:production, 2, :withdrawn(stamp("bo"))) is none
  expect rule_against(:production, 1, :withdrawn(stamp("bo"))) == rule
}

test "a decision keeps the figures of its moment" {
  rule = "a decision keeps the figures of its moment"
  right = ruling_on(1, "bo")
  [effect] = right.effects else panic("the left arm is in one gap")
  expect effect.with_it.text() == "599.400 to 600.800 mm" and effect.others == [3]

  wrong: List<List<Effect>> = [
    [],
    [effect, effect],
    [Effect { ..effect, with_it: effect.drawn }],
    [Effect { ..effect, without: effect.drawn, others: [] }],  // as they were before EX-3
    ruling_on(5, "bo").effects,
  ]

  for kept in wrong {
    expect rule_against(:reviewer, 1, :open(Ruling { ..right, effects: kept })) == rule
    expect rule_against(:reviewer, 1, :refused(Ruling { ..right, effects: kept })) == rule
  }
}

test "of two grants in one change, just the newer one's figures count the other" {
  var before = sample_state()
  before.exceptions.put(2, long_arm("left", "pat"))
  alone = ruling_on(1, "bo")
  [effect] = alone.effects else panic("the left arm is in one gap")
  after_first = Ruling { ..alone, effects: [Effect { ..effect, others: [1, 3] }] }
  after_second = Ruling { ..alone, effects: [Effect { ..effect, others: [2, 3] }] }

  rule = some(Text("a decision keeps the figures of its moment"))
  (first, second, expected) = each<(Progress, Ruling, Text?)>(
    (Progress.open(alone), after_first, none),
    (Progress.refused(alone), alone, none),
    (Progress.open(alone), alone, rule),
    (Progress.open(after_second), alone, rule),
    (Progress.refused(alone), after_first, rule),
  )
  expect broken_from(before, :reviewer, db => {
    db.exceptions.put(1, long_arm("left", "pat", first))
    db.exceptions.put(2, long_arm("left", "pat", :open(second)))
  }) == expected
}

test "a grant is for no more than was asked, and isn't overdue" {
  right = ruling_on(1, "bo")
  longest = Terms { pieces: 1_200, use_by: Moment.epoch() + 1ms }
  expect rule_against(:reviewer, 1, :open(Ruling { ..right, terms: longest })) is none

  wrong: List<Terms?> = [
    none,
    Terms { ..longest, pieces: 1_201 },
    Terms { ..longest, use_by: Moment.epoch() },
  ]
  for terms in wrong {
    expect rule_against(:reviewer, 1, :open(Ruling { ..right, terms }))
      == "a grant is for no more than was asked, and isn't overdue"
  }
}

test "an exception's part exists" {
  rule = "an exception's part exists"
  expect broken_rule(:production, db => db.exceptions.put(9, long_arm("gone", "bo"))) == rule
  expect broken_rule(:engineer, db => {
    db.gaps.remove("both")
    db.parts.remove("right")
  }) == rule
}

test "a part that has exceptions isn't made into another" {
  renumbered = stamped(Part { ..arm, number: "Z-9" })
  expect broken_rule(:engineer, db => db.parts.put("left", renumbered))
    == "a part that has exceptions isn't made into another"
}

test "only a reviewer ends an earlier drawing, once, in their own name" {
  rule = "only a reviewer ends an earlier drawing, once, in their own name"
  closed = EarlierDrawing { ..old_cap(), closed: closing_by("bo") }
  for role in Role.all {
    expected: Text? = if role is :reviewer { none } else { rule }
    expect broken_rule(role, db => db.earlier.put(1, closed)) == expected
    expect broken_rule(role, db => db.earlier.remove(1)) == rule
  }

  wrong: List<(Int, EarlierDrawing)> = [
    (1, EarlierDrawing { ..closed, closed: closing_by("rae") }),
    (1, EarlierDrawing { ..closed, replaced: stamp("bo") }),
    (1, EarlierDrawing { ..old_cap(), part: cap }),
    (2, closed),
    (2, old_cap()),
    (3, closed),
  ]

  for (number, row) in wrong {
    expect broken_rule(:reviewer, db => db.earlier.put(number, row)) == rule
  }
}

fn rule_against_leaving(earlier: EarlierDrawing, largest: Length) -> Text? {
  broken_rule(:engineer, db => {
    db.parts.put("cap", stamped(Part { ..cap, largest }))
    db.earlier.put(3, earlier)
  })
}

test "an earlier drawing is the one that a change replaced" {
  rule = "an earlier drawing is the one that a change replaced"
  right = EarlierDrawing { part_id: "cap", part: cap, replaced: stamp("bo") }
  expect rule_against_leaving(right, 5.999) is none
  expect rule_against_leaving(right, 6.001) == rule
  expect rule_against_leaving(EarlierDrawing { ..right, replaced: stamp("eva") }, 5.999) == rule
  expect rule_against_leaving(EarlierDrawing { ..right, part: Part { ..cap, smallest: 6 } }, 5.999)
    == rule
}

test "an open earlier drawing's part exists" {
  expect broken_rule(:engineer, db => db.parts.remove("cap"))
    == "an open earlier drawing's part exists"
}

test "a revision is never changed or deleted" {
  (role, rule) = (each(Role.all), "a revision is never changed or deleted")
  expect broken_by_just(role, db => db.history.remove(1)) == rule
  expect broken_by_just(role, db => {
    _ = db.history.update(1, row => { row.stamp = stamp("bo") })
  }) == rule
}

const nut = Part { ..cap, name: "Nut" }

// Renames the cap, and lets `record` write the history.
fn rule_against_renaming(record: fn(edit State)) -> Text? {
  broken_by_just(:engineer, db => {
    db.parts.put("cap", stamped(nut))
    record(edit db)
  })
}

test "each change to a drawing is in the history" {
  rule = "each change to a drawing is in the history"
  expect rule_against_renaming(db => note(edit db, "cap", :part(cap, nut))) is none
  expect rule_against_renaming(_ => {}) == rule
  expect rule_against_renaming(db => note(edit db, "left", :part(cap, nut))) == rule
  expect rule_against_renaming(db => note(edit db, "cap", :gap(none, none))) == rule
  expect broken_by_just(:engineer, db => db.gaps.remove("both")) == rule
}

test "a new revision is true, and comes last" {
  rule = "a new revision is true, and comes last"
  expect rule_against_renaming(db => note(edit db, "cap", :part(none, nut))) == rule
  expect rule_against_renaming(db => note(edit db, "cap", :part(cap, arm))) == rule
  expect rule_against_renaming(db => note(edit db, "cap", :part(cap, nut), user_id: "eva")) == rule
  expect rule_against_renaming(db => {
    note(edit db, "cap", :part(cap, nut))
    db.history.put(0, Revision { id: "cap", change: :part(cap, nut), stamp: stamp("bo") })
    note(edit db, "cap", :part(cap, nut))
  }) == rule

  both = gap_in(sample_state(), "both")
  made_up: List<(Text, Change)> = [
    ("cap", :part(cap, nut)),
    ("cap", :part(cap, cap)),
    ("both", :gap(both, none)),
    ("both", :gap(both, both)),
  ]

  for (id, change) in made_up {
    expect broken_by_just(:engineer, db => note(edit db, id, change)) == rule
  }
}

test "a revision keeps every value of a gap, and its parts' names" {
  right = gap_in(sample_state(), "both") else panic("the sample has it")
  [left, last] = right.chain else panic("it has two arms")
  kept = each(
    right,
    NamedGap { ..right, name: "Other" },
    NamedGap { ..right, purpose: "Other" },
    NamedGap { ..right, limits: Limits { least: 599 } },
    NamedGap { ..right, chain: [left] },
    NamedGap { ..right, chain: [left, NamedLink { ..last, sign: :subtracts }] },
    NamedGap { ..right, chain: [left, NamedLink { ..last, part_id: "left" }] },
    NamedGap { ..right, chain: [left, NamedLink { ..last, part: left.part }] },
  )

  expected: Text? = if kept == right { none } else { "a new revision is true, and comes last" }
  expect broken_by_just(:engineer, db => {
    db.gaps.remove("both")
    note(edit db, "both", :gap(kept, none))
  }) == expected
}

// ## Counting pieces

test "only production records pieces, in their own name, under an open exception" {
  rule = "only production records pieces, in their own name, under an open exception"
  right = taken(:used, 30, "bo")
  for role in Role.all {
    expected: Text? = if role is :production { none } else { rule }
    expect broken_rule(role, db => enter(edit db, 9, right)) == expected
  }

  expect broken_rule(:production, db => enter(edit db, 9, taken(:used, 30, "pat"))) == rule
  expect broken_rule(:production, db => enter(edit db, 9, voided_by(right, "rae"))) == rule
  for exception in [1, 4, 6, 99] {
    expect broken_rule(:production, db => enter(edit db, 9, PieceEntry { ..right, exception }))
      == rule
  }
}

test "no more pieces are taken than were granted" {
  fate = each(Fate.all)
  expect broken_rule(:production, db => enter(edit db, 9, taken(fate, 30, "bo"))) is none
  expect broken_rule(:production, db => enter(edit db, 9, taken(fate, 31, "bo")))
    == "no more pieces are taken than were granted"
}

test "a tally is the sum of its entries" {
  rule = "a tally is the sum of its entries"
  expect broken_rule(:production, db => db.entries.put(9, taken(each(Fate.all), 1, "bo"))) == rule
  expect broken_rule(:reviewer, db => db.tallies.put(3, Tally { used: 10, scrapped: 60 })) == rule
  expect broken_rule(:reviewer, db => db.tallies.remove(3)) == rule
}

// The sample, if EX-3 had been granted with this use-by time.
fn due_at(use_by: Moment) -> State {
  var db = sample_state()
  granted = Ruling { ..ruling("rae"), terms: Terms { pieces: 100, use_by } }
  db.exceptions.put(3, long_arm("left", "pat", :open(granted)))
  db
}

fn rule_against_taking(before: State, fate: Fate) -> Text? {
  broken_from(before, :production, db => enter(edit db, 9, taken(fate, 1, "bo")))
}

test "no piece is used from its use-by time on" {
  now = Moment.epoch()
  expect rule_against_taking(due_at(now + 1ms), :used) is none
  expect rule_against_taking(due_at(now), :used) == "no piece is used from its use-by time on"
  expect rule_against_taking(due_at(now), :scrapped) is none
}

fn voided_by(entry: PieceEntry, user_id: Str) -> PieceEntry {
  PieceEntry { ..entry, voided: register.Voiding { stamp: stamp(user_id), reason: "Miscounted." } }
}

test "an entry of pieces is only ever voided, once, by the right person" {
  rule = "an entry of pieces is only ever voided, once, by the right person"
  (pats, own) = (taken(:used, 60, "pat"), taken(:scrapped, 10, "bo"))
  for role in Role.all {
    expect broken_rule(role, db => enter(edit db, 1, voided_by(pats, "bo")))
      == if role is :reviewer { none } else { some(Text(rule)) }
    expect broken_rule(role, db => enter(edit db, 2, voided_by(own, "bo")))
      == if role is :reviewer | :production { none } else { some(Text(rule)) }
    expect broken_rule(role, db => enter(edit db, 2, taken(:scrapped, 9, "bo"))) == rule
    expect broken_rule(role, db => {
      db.entries.remove(2)
      db.tallies.put(3, Tally { used: 60 })
    }) == rule
  }

  for forged in [voided_by(own, "rae"), voided_by(taken(:scrapped, 9, "bo"), "bo")] {
    expect broken_rule(:reviewer, db => enter(edit db, 2, forged)) == rule
  }

  var later = sample_state()
  enter(edit later, 2, voided_by(own, "rae"))
  enter(edit later, 3, PieceEntry { ..own, exception: 6 })
  wrong: List<(Int, PieceEntry)> = [
    (2, own),
    (2, voided_by(own, "bo")),
    (3, voided_by(PieceEntry { ..own, exception: 6 }, "bo")),
  ]
  for (id, entry) in wrong {
    expect broken_from(later, :reviewer, db => enter(edit db, id, entry)) == rule
  }
}

fn move_by(user_id: Str, use_by: Moment = Moment.epoch() + 1ms) -> Move {
  Move { use_by, reason: "The line was down.", stamp: stamp(user_id) }
}

test "a use-by time is moved by another reviewer, and each move stays" {
  rule = "a use-by time is moved by another reviewer, and each move stays"
  var before = sample_state()
  before.moves.put((3, 1), move_by("rae"))
  before.exceptions.put(7, long_arm("left", "bo", :open(ruling("rae"))))
  for role in Role.all {
    expected: Text? = if role is :reviewer { none } else { rule }
    expect broken_from(before, role, db => db.moves.put((3, 2), move_by("bo"))) == expected
    expect broken_from(before, role, db => db.moves.remove((3, 1))) == rule
  }

  wrong: List<((Int, Int), Move)> = [
    ((3, 2), move_by("rae")),
    ((3, 2), move_by("bo", Moment.epoch())),
    ((3, 0), move_by("bo")),
    ((3, 1), move_by("bo")),
    ((3, 3), move_by("bo")),
    ((1, 1), move_by("bo")),
    ((6, 1), move_by("bo")),
    ((7, 1), move_by("bo")),
  ]

  for (place, move) in wrong {
    expect broken_from(before, :reviewer, db => db.moves.put(place, move)) == rule
  }
}

test "the latest move says when pieces may be used" {
  now = Moment.epoch()
  var db = due_at(now)
  db.moves.put((3, 1), move_by("rae", now + 1ms))
  expect rule_against_taking(db, :used) is none
  db.moves.put((3, 2), move_by("rae", now))
  expect rule_against_taking(db, :used) == "no piece is used from its use-by time on"
}

test "a close keeps the count left, and explains it" {
  rule = "a close keeps the count left, and explains it"
  right = Closing { stamp: stamp("bo"), note: "Reworked.", left: 30 }
  expect rule_against(:reviewer, 3, :closed(ruling("rae"), right)) is none
  for wrong in [
    Closing { ..right, left: 0 },
    Closing { ..right, left: none },
    Closing { ..right, note: " " },
  ] {
    expect rule_against(:reviewer, 3, :closed(ruling("rae"), wrong)) == rule
  }
}
