// The first screen: what's waiting for a decision, what's open, and where there's least room.
import locale
import ../../share/sizes { micrometers }
import ../../share/status { label, pieces_text }
import ../../share/stock { Mark }
import ../../share/ticks { max_ticks }
import ../../src/account
import ../../src/counts
import ../../src/listings { Open, Waiting }
import ../../src/selections { Confirmation, Outcome }
import ./earlier_views { EarlierList }
import ./exception_row { ExceptionRow }
import ./gap_table { GapTable }
import ./labels { MarkBadge }
import ./layout { Shell }
import ./selection_views { GrantDialog, Outcomes }

view BoardScreen() at "/" in Shell {
  live me = await Server.account.me()
  live board = await Server.listings.board()
  live marks = await Server.counts.marks()
  live open = @board.open.sorted_by(row => place(@marks.get(row.exception.number)))

  <title>"Review board"</title>
  <header>
    <h1>"Review board"</h1>
    if @me.duties.has(:request) {
      <a class="button primary" href="/exceptions/new">"Request an exception"</a>
    }
  </header>
  if @board.tightest.first() is some(tightest) {
    <dl class="stats">
      <div><dt>"Waiting"</dt><dd>"{@board.waiting.size}"</dd></div>
      <div><dt>"Open exceptions"</dt><dd>"{@board.open.size}"</dd></div>
      <div>
        <dt>"Least margin"</dt><dd>{micrometers(tightest.spare)}</dd><dd>{tightest.name}</dd>
      </div>
    </dl>
  } else {
    <GettingStarted me={@me}/>
  }
  <div class="columns">
    <WaitingList rows={@board.waiting} may_grant={@me.duties.has(:review)}/>
    <section id="open">
      <h2>"Open on the line"</h2>
      if @board.open.is_empty() { <p class="empty">"No exceptions are open."</p> }
      <ul class="list">
        for row in @open key row.exception.number {
          <ExceptionRow exception={row.exception} footnote={stock_text(row)}>
            <MarkBadge mark={@marks.get(row.exception.number)}/>
          </ExceptionRow>
        }
      </ul>
    </section>
  </div>
  if not @board.earlier.is_empty() {
    <section id="earlier">
      <h2>"Earlier drawings on the line"</h2>
      <EarlierList rows={@board.earlier} may_close={@me.duties.has(:close_earlier)}/>
    </section>
  }
  if not @board.tightest.is_empty() {
    <section>
      <header><h2>"Tightest gaps"</h2><a href="/gaps">"All gaps"</a></header>
      <GapTable rows={@board.tightest}/>
    </section>
  }
}

// This is outside the view, so that the ticks are still there after a look at another screen.
var ticked = Set<Int>()

view WaitingList(rows: List<Waiting>, may_grant: Bool) {
  live tickable = rows
    .filter(row => may_grant and row.spare is some(spare) and spare >= 0)
    .map(row => row.exception.number)
  live is_full = @ticked.size >= max_ticks
  var confirmation: Confirmation? = none
  var outcomes: List<Outcome>? = none

  // A tick goes with its box, or it couldn't be taken back.
  task drop_ticks {
    restart on @tickable

    @ticked.retain(number => @tickable.has(number))
  }

  <section id="waiting">
    <h2>"Waiting for a decision"</h2>
    <div id="outcomes" role="status" tabindex="-1">
      if @outcomes is some(outcomes) { <Outcomes outcomes={outcomes}/> }
    </div>
    if rows.is_empty() { <p class="empty">"No requests are waiting."</p> }
    <form on.submit={@confirmation = await Server.selections.preview(@ticked)}>
      <ul class="list">
        for waiting in rows key waiting.exception.number {
          number = waiting.exception.number
          <ExceptionRow exception={waiting.exception} footnote={hint(waiting)}>
            view lead() {
              if @tickable.has(number) {
                <label class="tick">
                  <input
                    type="checkbox"
                    aria-label="Select {label(number)}"
                    checked={@ticked.has(number)}
                    disabled={@is_full and not @ticked.has(number)}
                    on.change={
                      if checked {
                        _ = @ticked.add(number)
                      } else {
                        _ = @ticked.swap_remove(number)
                      }
                    }
                  />
                </label>
              } else if may_grant {
                <span class="tick"></span>
              }
            }
            <FitBadge waiting={waiting}/>
          </ExceptionRow>
        }
      </ul>
      if may_grant and not rows.is_empty() {
        <div class="row tick-bar">
          <button class="primary" disabled={@ticked.is_empty()}>"Grant selected"</button>
          <small class="muted" role="status">
            "{@ticked.size} ticked"
            if @is_full { ", which is the most at once" }
          </small>
        </div>
      }
    </form>
    if @confirmation is some(shown) {
      <GrantDialog
        shown={shown}
        on.cancel={@confirmation = none}
        on.done={
          (@confirmation, @outcomes, @ticked) = (none, value, Set())
          Window.focus("outcomes")
        }
      />
    }
  </section>
}

fn hint(waiting: Waiting) -> Text? {
  if not waiting.needs_only_closing { return none }
  "It would fit with the used-up exceptions closed."
}

// Those that have no mark come last.
fn place(mark: Mark?) -> Int { mark.map(it => Int(it)) else Mark.all.size }

fn stock_text(row: Open) -> Text {
  due = row.stock.use_by.map(time => "Use by {locale.date_time(time)}") else "No use-by time"
  "{row.exception.batch} · {pieces_text(row.stock.left())} left · {due}"
}

view GettingStarted(me: account.Me) {
  <div class="card stack">
    <h2>"No gaps have been recorded yet"</h2>
    <p>
      "An engineer records the parts, and the chains of sizes that make each gap. Every request is then checked against those."
    </p>
    if me.duties.has(:draw) {
      <p><a class="button primary" href="/parts">"Start with the parts"</a></p>
    }
    if me.duties.has(:manage_people) {
      <p><a class="button primary" href="/people">"Invite your team"</a></p>
    }
  </div>
}

view FitBadge(waiting: Waiting) {
  match waiting.spare {
    none => <span class="badge warning">"In no gap"</span>
    some(spare) if spare >= 0 => <span class="badge success">"Fits"</span>
    some(_) => <span class="badge danger">"Doesn't fit"</span>
  }
}
