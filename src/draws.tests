// Draws what people do next in a run. The sizes are tiny and the names few, so that many steps
// land on a limit, or get in each other's way.
import random { Rng }
import ../share/sizes { Limit, Limits, Mm }
import ../share/status { Status }
import ../share/worst_case { Sign }
import ./drawings { Gap, Link, Part }
import ./model { Action, Model, ModelException, Person, Refusal, title_of }
import ./register { Fate, Request }
import ./roles { Role }

pub type Step = act(Person, Action) | set_role(Person, Role) | restart | wait_an_hour

pub const run_length = 80

table Kind      | weight: F64 {
  add_part      | 2
  change_part   | 3
  delete_part   | 2.5
  add_gap       | 2
  change_gap    | 2
  delete_gap    | 1
  ask           | 10
  withdraw      | 1
  grant         | 8
  grant_ticked  | 3
  refuse        | 1.5
  close         | 2
  close_earlier | 1.5
  record        | 7
  void          | 2
  move_use_by   | 1.5
  wait_an_hour  | 2.5
  set_role      | 1.5
  restart       | 0.5
}

pub fn pick<T: Copy>(edit rng: Rng, items: [T]) -> T {
  rng.choice(items) else panic("there's something to pick")
}

// `past` has the model as it was after each change so far.
pub fn draw_step(edit rng: Rng, past: [Model]) -> Step {
  now = past[past.size - 1]
  kind = Kind.all[rng.weighted(Kind.all.map(it => it.weight)) else panic("weights are positive")]
  if kind is :restart { return :restart }
  if kind is :wait_an_hour { return :wait_an_hour }

  // Pia goes to and fro, so that she meets her own requests as a reviewer.
  if kind is :set_role {
    return :set_role(
      :pia,
      if now.roles[Int(Person.pia)] is :reviewer { :production } else { :reviewer },
    )
  }

  // Some people act from a screen that's a few changes behind, and some outside their roles.
  behind = if rng.chance(0.3) { rng.below(min(past.size, 8)) } else { 0 }
  action = draw_action(edit rng, past[past.size - 1 - behind], kind)
  usual: Role = if action is :void(_, _) and rng.chance(0.5) { :reviewer } else { :production }
  role = model.role_for(action) else usual
  is_anyone = rng.chance(0.08)
  :act(pick(edit rng, Person.all.filter(it => is_anyone or now.roles[Int(it)] == role)), action)
}

// Three things for people to do at the same moment. If two waiting requests fit alone but not
// together, two of the three are reviewers granting those. If not, two often count the same batch.
pub fn draw_race(edit rng: Rng, now: Model) -> List<(Person, Action)> {
  var acts = List<(Person, Action)>()
  if rng.choice(now.exceptions.filter(it => not now.shut_out_by(it).is_empty()))
      is some(exception) {
    rival = now.exceptions[pick(edit rng, now.shut_out_by(exception)) - 1]
    acts = [
      (:rae, :grant(now.case(exception), "", none, none)),
      (:rob, :grant(now.case(rival), "", none, none)),
    ]
  } else if rng.choice(now.that_are(:open)) is some(exception) and rng.chance(0.5) {
    acts = [Person.pat, Person.pia].map(person => (person, draw_recording(edit rng, exception)))
  }

  while acts.size < 3 {
    if draw_step(edit rng, [now]) is :act(person, action) { acts.push((person, action)) }
  }

  rng.shuffle(edit acts)
  acts
}

fn draw_action(edit rng: Rng, seen: Model, kind: Kind) -> Action {
  if seen.parts.size < 3 or kind is :add_part { return :add_part(draw_part(edit rng)) }
  if seen.gaps.size < 1 or kind is :add_gap { return :add_gap(draw_gap(edit rng, seen)) }

  part_id = pick(edit rng, seen.parts.keys())
  gap_id = pick(edit rng, seen.gaps.keys())
  (part, gap) = (seen.parts[part_id], seen.gaps[gap_id])
  note = "Note {rng.below(100)}"
  if kind is :delete_part | :delete_gap and toward_deleting(seen) is some(action) { return action }
  if kind is :close_earlier and rng.choice(seen.earlier) is some(earlier) {
    return :close_earlier(earlier.number, note)
  }

  if kind is :void and rng.choice(seen.exceptions.flat_map(it => copy it.entries)) is some(entry) {
    return :void(entry.id, note)
  }

  status: Status = if kind is :close | :record | :move_use_by { :open } else { :waiting }
  match (kind, draw_exception(edit rng, seen, status)) {
    (:change_part, _) => {
      other = draw_part(edit rng)
      resized = Part { ..other, number: part.number, feature: part.feature }
      :change_part(part_id, part, if rng.chance(0.7) { resized } else { other })
    }
    (:delete_part, _) => :delete_part(part_id, part)
    (:change_gap, _) => :change_gap(gap_id, gap, match rng.below(3) {
      0 => with_new_limits(edit rng, seen, gap)
      1 => with_new_limits(edit rng, seen, with_link_changed(edit rng, seen, gap))
      else => draw_gap(edit rng, seen)
    })
    (:delete_gap, _) => :delete_gap(gap_id, gap)
    (:withdraw, some(exception)) => :withdraw(exception.number)
    (:grant, some(exception)) => {
      pieces = if rng.chance(0.3) {
        some(rng.between(0, exception.request.quantity + 1))
      } else {
        none
      }

      use_by = if rng.chance(0.5) { some(draw_time(edit rng, seen)) } else { none }
      :grant(seen.case(exception), note, pieces, use_by)
    }
    (:grant_ticked, some(exception)) => {
      others = seen.that_are(:waiting).filter(it => it != exception and rng.chance(0.7))
      ticked = (others + [exception]).map(it => it.number)
      use_by = if rng.chance(0.5) { some(draw_time(edit rng, seen)) } else { none }
      :grant_ticked(seen.confirmation(:rae, ticked).reversed(), note, use_by)
    }
    (:record, some(exception)) => draw_recording(edit rng, exception)
    (:move_use_by, some(exception)) =>
      :move_use_by(exception.number, draw_time(edit rng, seen), note)
    (:refuse, some(exception)) => :refuse(seen.case(exception), note)
    (:close, some(exception)) =>
      :close(exception.number, exception.left(), if rng.chance(0.7) { note } else { " " })
    else => :ask(draw_request(edit rng, seen))
  }
}

// The server's clock runs a few seconds ahead of the model's, so times are on the half hour.
fn draw_time(edit rng: Rng, seen: Model) -> Moment {
  seen.now + pick(edit rng, [-30m, 30m, 30m, 30m, 30m, 90m])
}

// Often just what's left, or one more.
fn draw_recording(edit rng: Rng, exception: ModelException) -> Action {
  count = max(1, pick(edit rng, [1, 2, exception.left(), exception.left(), exception.left() + 1]))
  :record(exception.number, pick(edit rng, Fate.all), count, "Note {rng.below(100)}")
}

// Chance seldom leaves a part with nothing but an earlier drawing to keep it. So if there's one
// that has no exceptions, this deletes its gaps, and then tries to delete it.
fn toward_deleting(seen: Model) -> Action? {
  part_id = try seen.open_earlier().first_where(it => not seen.has_exceptions(it.part_id))?.part_id
  for id, gap in seen.gaps {
    if model.has_part(gap, part_id) { return Action.delete_gap(id, gap) }
  }

  Action.delete_part(part_id, seen.parts[part_id])
}

// Usually one with this status, but sometimes any.
fn draw_exception(edit rng: Rng, seen: Model, status: Status) -> ModelException? {
  if rng.chance(0.2) { rng.choice(seen.exceptions) } else { rng.choice(seen.that_are(status)) }
}

fn draw_part(edit rng: Rng) -> Part {
  smallest = rng.between(99, 101)
  Part {
    number: pick(edit rng, ["A", "a ", "B", "C"]),
    name: pick(edit rng, ["Arm", "Blade"]),
    feature: pick(edit rng, ["Length", "Height"]),
    smallest: Mm.units(smallest),
    largest: Mm.units(smallest + rng.below(3)),
  }
}

fn draw_gap(edit rng: Rng, seen: Model) -> Gap {
  var chain = List<Link>()
  for id in 0..pick(edit rng, [1, 2, 3, 3, 4]) {
    chain.push(Link {
      id,
      part_id: pick(edit rng, seen.parts.keys()),
      sign: pick(edit rng, Sign.all),
    })
  }

  name = pick(edit rng, ["Edge", " EDGE", "Reach", "Float"])
  with_new_limits(edit rng, seen, Gap { name, purpose: "", limits: Limits { least: 0 }, chain })
}

// One link is moved to the end, taken out, repeated, or given another sign or part.
fn with_link_changed(edit rng: Rng, seen: Model, gap: Gap) -> Gap {
  var chain: List<Link> = copy gap.chain
  link = chain.remove(rng.below(chain.size))
  match rng.below(5) {
    0 => chain.push(link)
    1 => if chain.is_empty() { chain.push(link) }
    2 => chain += [link, link]
    3 => chain.push(Link { ..link, sign: if link.sign is :adds { :subtracts } else { :adds } })
    else => chain.push(Link { ..link, part_id: pick(edit rng, seen.parts.keys()) })
  }

  Gap { ..gap, chain: List.filled_by(chain.size, id => Link { ..chain[id], id }) }
}

// The limits leave the drawings a few micrometers, or now and then one too few.
fn with_new_limits(edit rng: Rng, seen: Model, gap: Gap) -> Gap {
  drawn = seen.as_drawn().ends(gap, [])
  least = drawn.low - Mm.units(rng.between(-1, 6))
  most = Limit(max(least, drawn.high + Mm.units(rng.between(-1, 6))))
  Gap { ..gap, limits: Limits { least, most: if rng.chance(0.8) { most } else { none } } }
}

// Most requests are for a part that's in a chain, so that they compete for room.
fn draw_request(edit rng: Rng, seen: Model) -> Request {
  in_chain = pick(edit rng, seen.gaps.values()).chain.map(link => link.part_id)
  part_ids = if rng.chance(0.85) { in_chain } else { seen.parts.keys() }
  part_id = pick(edit rng, part_ids)
  (part, miss) = (seen.parts[part_id], Mm.units(pick(edit rng, [0, 1, 1, 2, 2, 2, 3, 3, 4])))
  Request {
    part_id,
    measured: if rng.chance(0.5) { part.largest + miss } else { part.smallest - miss },
    batch: pick(edit rng, ["L-1", "l-1", "L-2"]),
    quantity: rng.between(1, 9),
    reason: "Reason {rng.below(100)}",
  }
}

fn kind_of(action: Action) -> Kind {
  match action {
    :add_part(_) => :add_part
    :change_part(_, _, _) => :change_part
    :delete_part(_, _) => :delete_part
    :add_gap(_) => :add_gap
    :change_gap(_, _, _) => :change_gap
    :delete_gap(_, _) => :delete_gap
    :ask(_) => :ask
    :withdraw(_) => :withdraw
    :grant(_, _, _, _) => :grant
    :grant_ticked(_, _, _) => :grant_ticked
    :refuse(_, _) => :refuse
    :close(_, _, _) => :close
    :close_earlier(_, _) => :close_earlier
    :record(_, _, _, _) => :record
    :void(_, _) => :void
    :move_use_by(_, _, _) => :move_use_by
  }
}

// Runs in which nothing was ever granted would agree with the model too.
test "the runs save every kind of change, and meet every refusal" {
  set_time_limit(2m)
  var saved = List<Kind>(), refused = List<(Kind, Refusal)>(), with_rivals = 0, held_up = 0
  var in_turn = 0, renamed = 0
  for seed in 0..64 {
    var rng = random.new(seed), past: List<Model> = [Model {}]
    for index in 0..run_length {
      var now = copy past[past.size - 1]
      if now.exceptions.any(it => not now.shut_out_by(it).is_empty()) { with_rivals += 1 }
      if now.exceptions.any(it => not now.used_up_in_way(it).is_empty()) { held_up += 1 }
      renamed += now.open_earlier()
        .count(it => title_of(it.made_as) != title_of(now.parts[it.part_id]))
      match draw_step(edit rng, past) {
        :restart => continue
        :wait_an_hour => now.now += 1h
        :set_role(person, role) => now.roles[Int(person)] = role
        :act(person, action) => {
          was = copy now
          now = now.after(person, action, index.zero_pad(3)) catch refusal {
            refused.push((kind_of(action), refusal))
            continue
          }

          saved.push(kind_of(action))
          if action is :grant_ticked(seen, _, _) {
            outcomes = was.grant_each(person, seen, "", none).1
            refused += outcomes.filter_map(it => it.1.map(refusal => (Kind.grant_ticked, refusal)))
            granted = seen.filter(case => outcomes.has((case.number, none)))
            if granted.any(case => case != was.case(was.exceptions[case.number - 1])) {
              in_turn += 1
            }
          }
        }
      }

      past.push(now)
    }
  }

  expect Kind.all.filter(kind => saved.count(it => it == kind) < 10)
    == [:wait_an_hour, :set_role, :restart]
  expect Refusal.all.filter(refusal => refused.all(it => it.1 != refusal)) == []
  for kind in [Kind.grant, :change_part, :add_gap, :change_gap] {
    expect refused.has((kind, :breaks_a_gap))
  }

  for kind in [Kind.change_gap, :delete_gap] {
    expect refused.count(it => it == (kind, :drops_exception)) >= 10
  }

  expect refused.has((:grant, :out_of_date)) and refused.has((:refuse, :out_of_date))
  expect refused.has((:close, :out_of_date)) and refused.has((:move_use_by, :in_the_past))
  expect with_rivals >= 40 and held_up >= 20 and renamed >= 200

  // Ticked requests are left out for each reason, and some count an older one that's granted too.
  for refusal in [Refusal.too_late, :own_request, :breaks_a_gap, :in_no_gap, :out_of_date] {
    expect refused.has((:grant_ticked, refusal))
  }

  expect in_turn >= 10
}
