// The first screen: what's waiting for a decision, what's open, and where there's least room.
import locale
import widgets/relative_time { RelativeTime }
import ../../share/sizes { micrometers }
import ../../share/status { label, pieces_text }
import ../../share/stock { Mark }
import ../../src/account
import ../../src/counts
import ../../src/listings { ListedException, Open, Waiting }
import ./earlier_views { EarlierList }
import ./gaps_screen { GapTable }
import ./labels { MarkBadge }
import ./layout { Shell }

view BoardScreen() at "/" in Shell {
  live me = await Server.account.me()
  live board = await Server.listings.board()
  live marks = await Server.counts.marks()
  live open = @board.open.sorted_by(row => place(@marks.get(row.exception.number)))

  <title>"Review board"</title>
  <header>
    <h1>"Review board"</h1>
    if @me.duties.has(:request) {
      <a class="button primary" href="/exceptions/new">"Request an exception"</a>
    }
  </header>
  if @board.tightest.first() is some(tightest) {
    <dl class="stats">
      <div><dt>"Waiting"</dt><dd>"{@board.waiting.size}"</dd></div>
      <div><dt>"Open exceptions"</dt><dd>"{@board.open.size}"</dd></div>
      <div>
        <dt>"Least margin"</dt><dd>{micrometers(tightest.spare)}</dd><dd>{tightest.name}</dd>
      </div>
    </dl>
  } else {
    <GettingStarted me={@me}/>
  }
  <div class="columns">
    <section id="waiting">
      <h2>"Waiting for a decision"</h2>
      if @board.waiting.is_empty() { <p class="empty">"No requests are waiting."</p> }
      <ul class="list">
        for waiting in @board.waiting key waiting.exception.number {
          <ExceptionRow exception={waiting.exception} footnote={hint(waiting)}>
            <FitBadge waiting={waiting}/>
          </ExceptionRow>
        }
      </ul>
    </section>
    <section id="open">
      <h2>"Open on the line"</h2>
      if @board.open.is_empty() { <p class="empty">"No exceptions are open."</p> }
      <ul class="list">
        for row in @open key row.exception.number {
          <ExceptionRow exception={row.exception} footnote={stock_text(row)}>
            <MarkBadge mark={@marks.get(row.exception.number)}/>
          </ExceptionRow>
        }
      </ul>
    </section>
  </div>
  if not @board.earlier.is_empty() {
    <section id="earlier">
      <h2>"Earlier drawings on the line"</h2>
      <EarlierList rows={@board.earlier} may_close={@me.duties.has(:close_earlier)}/>
    </section>
  }
  if not @board.tightest.is_empty() {
    <section>
      <header><h2>"Tightest gaps"</h2><a href="/gaps">"All gaps"</a></header>
      <GapTable rows={@board.tightest}/>
    </section>
  }
}

fn hint(waiting: Waiting) -> Text? {
  if not waiting.needs_only_closing { return none }
  "It would fit with the used-up exceptions closed."
}

// Those that have no mark come last.
fn place(mark: Mark?) -> Int { mark.map(it => Int(it)) else Mark.all.size }

fn stock_text(row: Open) -> Text {
  due = row.stock.use_by.map(time => "Use by {locale.date_time(time)}") else "No use-by time"
  "{row.exception.batch} · {pieces_text(row.stock.left())} left · {due}"
}

view GettingStarted(me: account.Me) {
  <div class="card stack">
    <h2>"No gaps have been recorded yet"</h2>
    <p>
      "An engineer records the parts, and the chains of sizes that make each gap. Every request is then checked against those."
    </p>
    if me.duties.has(:draw) {
      <p><a class="button primary" href="/parts">"Start with the parts"</a></p>
    }
    if me.duties.has(:manage_people) {
      <p><a class="button primary" href="/people">"Invite your team"</a></p>
    }
  </div>
}

pub view ExceptionRow(exception: ListedException, children: view(), footnote: Text? = none) {
  <li class="exception-row">
    <div>
      <a href="/exceptions/{exception.number}">"{exception.part}, {exception.miss}"</a>
      <small>
        "{label(exception.number)} · {exception.part_detail} · {exception.asked_by}, "
        <RelativeTime at={exception.asked_at} is_past={true}/>
      </small>
      if footnote is some(text) { <small class="footnote">{text}</small> }
    </div>
    children()
  </li>
}

view FitBadge(waiting: Waiting) {
  match waiting.spare {
    none => <span class="badge warning">"In no gap"</span>
    some(spare) if spare >= 0 => <span class="badge success">"Fits"</span>
    some(_) => <span class="badge danger">"Doesn't fit"</span>
  }
}
