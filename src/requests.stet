// What production staff do: ask for an exception, and withdraw one that's still waiting.
import calls
import server/backend { Tx, User }
import ../share/earlier { EarlierRange }
import ../share/effect { Effect }
import ../share/sizes { Length }
import ../share/status { label }
import ./access
import ./drawings { Stamp }
import ./effects
import ./figures
import ./ledger
import ./register { Exception, Request, max_request }
import ./spelling
import ./stacks { OffSize }
import ./state { State }
import ./stocks
import ./what_if

// No exception is ever deleted, so no number is used twice.
fn next_number(db: State) -> Int { db.exceptions.size() + 1 }

pub data Forecast { effects: List<Effect>, earlier: List<EarlierRange> }

// What a request that's being typed would do to the gaps.
export query preview(user: User, db: State, part_id: Text, measured: Length) -> Forecast {
  claim if succeeds {
    any open: List<OffSize> {
      what_if.lists_just(db, :open, open)
        and figures.are_true(
          db,
          what_if.as_typed(next_number(db), part_id, measured),
          open,
          result.effects,
        )
    }
  }

  access.permit(user, :request)
  off = OffSize.asked(next_number(db), part_id, measured)
  shown = effects.of(db, off, stacks.off_sizes(db, :open))
  Forecast { earlier: effects.earlier_counted_in(db, shown), effects: shown }
}

// Returns the exception's number. A request that doesn't fit is taken too, since it may fit once
// another exception has been closed.
export mutation add(user: User, edit db: State, edit tx: Tx, request: Request) -> Int {
  // The main rule is about the saved size, so that has to be the size that was measured.
  claim if succeeds {
    (old db).exceptions.row(result) is none and db.exceptions.row(result)?.request == request
  }

  access.permit(user, :request)
  part = access.part(db, user, request.part_id).drawing
  if part.allowed().has(request.measured) {
    fail calls.invalid(
      "That size is within the drawing, so it needs no exception.",
      field: "measured",
    )
  }

  if request.quantity > max_request {
    fail calls.invalid("Ask for at most {max_request.with_commas()} pieces.", field: "quantity")
  }

  check_not_repeated(db, user, request)
  number = next_number(db)
  db.exceptions.insert(number, Exception { request, part, requested: Stamp(tx) })
  number
}

spec fn repeats(db: State, request: Request, number: Int) -> Bool {
  db.exceptions.row(number) is some(other)
    and (other.request.part_id, other.request.measured) == (request.part_id, request.measured)
    and spelling.key_of(other.request.batch) == spelling.key_of(request.batch)
    and (other.progress is :waiting or (other.progress is :open(_) and ledger.left(db, number) > 0))
}

// Two shifts may report the same batch. Closing one of the pair would then leave the other open.
// Once an exception is used up, the rest of its batch needs a new one.
fn check_not_repeated(db: State, user: User, request: Request) {
  claim if ledger.is_sound(db) {
    fails == any number: Int { repeats(db, request, number) }
  }

  numbers = access.exceptions_for(db, user, request.part_id)
  for done, number in numbers {
    invariant if ledger.is_sound(db) {
      every i in 0..done { not repeats(db, request, numbers[i]) }
    }

    other = access.exception(db, user, number)
    is_same = other.request.measured == request.measured
      and spelling.key_of(other.request.batch) == spelling.key_of(request.batch)
    if not is_same { continue }
    is_current = match other.status() {
      :waiting => true
      :open => not stocks.of_open(db, number).is_used_up()
      :closed | :refused | :withdrawn => false
    }

    if is_current {
      fail calls.invalid("{label(number)} is already for this batch at this size.", field: "batch")
    }
  }
}

export mutation withdraw(user: User, edit db: State, edit tx: Tx, number: Int) {
  exception = access.exception_to(db, user, number, :withdraw)
  db.exceptions.put(number, Exception { ..exception, progress: :withdrawn(Stamp(tx)) })
}
