// Lists of exceptions.
import fields
import text_search
import extra/data_table { Query, ServerPage }
import server/backend { User }
import ../share/sizes { Mm }
import ../share/status { Status, label }
import ./access
import ./account
import ./figures
import ./gaps { ListedGap }
import ./stacks { OffSize }
import ./state { State }
import ./trials { Trial }
import ./what_if

// `miss` says how far the size was outside the drawing when it was asked for.
pub data ListedException {
  key number: Int,
  status: Status,
  part: Text,
  part_detail: Text,
  measured: Mm,
  miss: Text,
  batch: Text,
  asked_by: Text,
  asked_at: Moment,
}

pub ListedException is fields.Fields

pub fn listed(db: State, user: User, number: Int) -> ListedException {
  claim if succeeds { result.number == number }

  exception = access.exception(db, user, number)
  request = exception.request
  part = access.part(db, user, request.part_id).drawing
  ListedException {
    number,
    status: exception.status(),
    part: part.name,
    part_detail: "{part.number} · {part.feature}",
    measured: request.measured,
    miss: exception.part.allowed().miss(request.measured),
    batch: request.batch,
    asked_by: account.name_of(db, exception.requested.user_id),
    asked_at: exception.requested.at,
  }
}

// One page of the register, which has every exception that was ever requested.
export query search(user: User, db: State, query: Query) -> ServerPage<ListedException> {
  (words, statuses) = (query.search_words(), query.filter_values("status"))
  var found = access.exceptions(db, user).map(number => listed(db, user, number))
  if not statuses.is_empty() { found.retain(row => statuses.has(row.status.name)) }
  if not words.is_empty() { found.retain(row => has_words(row, words)) }

  order = query.order("-label")
  match order.field {
    "status" => found.sort_by(row => Int(row.status))
    "part" => found.sort_by(row => text_search.fold(row.part))
    else => {}
  }

  if order.is_descending { found.reverse() }
  query.page_of(found)
}

fn has_words(row: ListedException, words: [Text]) -> Bool {
  text = "{label(row.number)} {row.part} {row.part_detail} {row.batch} {row.asked_by}"
  words.all(word => text_search.contains(text, word))
}

// `spare` is what the tightest gap would have left if this were granted, or none if its part is in
// no gap.
pub data Waiting { exception: ListedException, spare: Mm? }

// The oldest exceptions come first.
pub data Board { waiting: List<Waiting>, open: List<ListedException>, tightest: List<ListedGap> }

spec fn has_right_verdict(db: State, open: [OffSize], row: Waiting) -> Bool {
  db.exceptions.row(row.exception.number) is some(saved)
    and ((row.spare else 0) >= 0)
      == figures.would_fit(db, what_if.as_asked(row.exception.number, saved), open)
}

const gaps_on_board = 5

export query board(user: User, db: State) -> Board {
  // A request is shown as fitting just when each gap that its part is in would hold.
  claim if succeeds {
    any open: List<OffSize> {
      what_if.lists_just(db, :open, open)
        and every row in result.waiting { has_right_verdict(db, open, row) }
    }
  }

  counted = stacks.off_sizes(db, :open)
  trial = Trial(db, counted)
  var waiting = List<Waiting>()
  for number in access.exceptions_that_are(db, user, :waiting) {
    invariant every row in waiting { has_right_verdict(db, counted, row) }

    spare = trial.least_spare(OffSize(number, access.exception(db, user, number)))
    waiting.push(Waiting { exception: listed(db, user, number), spare })
  }

  open = access.exceptions_that_are(db, user, :open).map(number => listed(db, user, number))
  var tightest = gaps.listed(db, access.gaps(db, user))
  tightest.truncate(gaps_on_board)
  Board { waiting, open, tightest }
}
