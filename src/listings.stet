// Lists of exceptions and earlier drawings.
import fields
import text_search
import extra/data_table { Query, ServerPage }
import server/backend { User }
import ../share/part_text { part_detail }
import ../share/sizes { Mm, Span }
import ../share/status { Status, label }
import ../share/stock { Stock }
import ./access
import ./account
import ./figures
import ./gaps { ListedGap }
import ./register { EarlierDrawing }
import ./stacks { OffSize }
import ./state { State }
import ./stocks
import ./trials { Trial }
import ./what_if

// `miss` says how far the size was outside the drawing when it was asked for.
pub data ListedException {
  key number: Int,
  status: Status,
  part: Text,
  part_detail: Text,
  measured: Mm,
  miss: Text,
  batch: Text,
  asked_by: Text,
  asked_at: Moment,
}

pub ListedException is fields.Fields

pub fn listed(db: State, user: User, number: Int) -> ListedException {
  claim if succeeds { result.number == number }

  exception = access.exception(db, user, number)
  request = exception.request
  part = access.part(db, user, request.part_id).drawing
  ListedException {
    number,
    status: exception.status(),
    part: part.name,
    part_detail: part_detail(part.number, part.feature),
    measured: request.measured,
    miss: exception.part.allowed().miss(request.measured),
    batch: request.batch,
    asked_by: account.name_of(db, exception.requested.user_id),
    asked_at: exception.requested.at,
  }
}

// One page of the register, which has every exception that was ever requested.
export query search(user: User, db: State, query: Query) -> ServerPage<ListedException> {
  (words, statuses) = (query.search_words(), query.filter_values("status"))
  var found = access.exceptions(db, user).map(number => listed(db, user, number))
  if not statuses.is_empty() { found.retain(row => statuses.has(row.status.name)) }
  if not words.is_empty() { found.retain(row => has_words(row, words)) }

  order = query.order("-label")
  match order.field {
    "status" => found.sort_by(row => Int(row.status))
    "part" => found.sort_by(row => text_search.fold(row.part))
    else => {}
  }

  if order.is_descending { found.reverse() }
  query.page_of(found)
}

fn has_words(row: ListedException, words: [Text]) -> Bool {
  text = "{label(row.number)} {row.part} {row.part_detail} {row.batch} {row.asked_by}"
  words.all(word => text_search.contains(text, word))
}

pub data Closure { who: Text, at: Moment, note: Text }

// `part` and `part_detail` are what its pieces were made as. `today` is what the part is called
// now, if that differs.
pub data ListedEarlier {
  key number: Int,
  part_id: Text,
  part: Text,
  part_detail: Text,
  today: Text?,
  allowed: Span,
  changed_by: Text,
  changed_at: Moment,
  closed: Closure?,
}

pub fn listed_earlier(db: State, user: User, rows: [(Int, EarlierDrawing)]) -> List<ListedEarlier> {
  rows.map(((number, earlier)) => {
    (part, today) = (earlier.part, access.part(db, user, earlier.part_id).drawing.title())
    ListedEarlier {
      number,
      part_id: earlier.part_id,
      part: part.name,
      part_detail: part_detail(part.number, part.feature),
      today: if today == part.title() { none } else { today },
      allowed: part.allowed(),
      changed_by: account.name_of(db, earlier.replaced.user_id),
      changed_at: earlier.replaced.at,
      closed: earlier.closed.map(it => Closure {
        who: account.name_of(db, it.stamp.user_id),
        at: it.stamp.at,
        note: it.note,
      }),
    }
  })
}

// `spare` is what the tightest gap would have left if this were granted, or none if its part is in
// no gap. If it `needs_only_closing`, it doesn't fit, but would with every used-up exception
// closed.
pub data Waiting { exception: ListedException, spare: Mm?, needs_only_closing: Bool }

pub data Open { exception: ListedException, stock: Stock }

// The oldest exceptions and earlier drawings come first.
pub data Board {
  waiting: List<Waiting>,
  open: List<Open>,
  earlier: List<ListedEarlier>,
  tightest: List<ListedGap>,
}

spec fn has_right_verdict(db: State, open: [OffSize], row: Waiting) -> Bool {
  db.exceptions.row(row.exception.number) is some(saved)
    and ((row.spare else 0) >= 0)
      == figures.would_fit(db, what_if.as_asked(row.exception.number, saved), open)
}

const gaps_on_board = 5

export query board(user: User, db: State) -> Board {
  // A request is shown as fitting just when each gap that its part is in would hold.
  claim if succeeds {
    any open: List<OffSize> {
      what_if.lists_just(db, :open, open)
        and every row in result.waiting { has_right_verdict(db, open, row) }
    }
  }

  counted = stacks.off_sizes(db, :open)
  trial = Trial(db, counted)
  unfinished = stocks.all_but_used_up(db, counted)
  once_closed = if unfinished.size < counted.size { some(Trial(db, unfinished)) } else { none }
  var waiting = List<Waiting>()
  for number in access.exceptions_that_are(db, user, :waiting) {
    invariant every row in waiting { has_right_verdict(db, counted, row) }

    off = OffSize(number, access.exception(db, user, number))
    spare = trial.least_spare(off)
    needs_only_closing = (spare else 0) < 0 and once_closed is some(freed) and freed.fits(off)
    waiting.push(Waiting { exception: listed(db, user, number), spare, needs_only_closing })
  }

  open = access.exceptions_that_are(db, user, :open)
    .map(number => Open { exception: listed(db, user, number), stock: stocks.of_open(db, number) })

  earlier = listed_earlier(db, user, access.open_earlier_drawings(db, user))
  var tightest = gaps.listed(db, access.gaps(db, user))
  tightest.truncate(gaps_on_board)
  Board { waiting, open, earlier, tightest }
}
