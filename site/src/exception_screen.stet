// One exception: what was asked, what it does to the gaps, and what became of it.
import locale
import extra/data_table { Query }
import widgets/tabs
import ../../share/earlier { EarlierRange }
import ../../share/effect { Effect }
import ../../share/part_text { part_detail }
import ../../share/status { Status, label, pieces_text }
import ../../src/counts
import ../../src/exceptions { Event, ExceptionDetail, Particulars }
import ./decision_forms { DecisionForms }
import ./effect_views { EffectList, ShutOutWarning, Verdict }
import ./labels { ExceptionLinks, MarkBadge, StatusBadge }
import ./layout { Shell }
import ./piece_views { Counts, EntryTable, RecordForm }

// `page` and `page_size` are for its entries of pieces.
view ExceptionScreen(
  number: Int,
  edit page: Int = 1,
  edit page_size: Int = 10,
) at "/exceptions/{number}" in Shell {
  live detail = await Server.exceptions.one(number)
  live entries = await Server.counts.entries(number, Query { page: @page, page_size: @page_size })
  live marks = await Server.counts.marks()
  live mark = @marks.get(number)
  live part = @detail.case.part

  <title>"{label(number)} · {@part.name}"</title>
  <header>
    <hgroup>
      <h1>"{label(number)} · {@part.name}"</h1>
      <p>
        <a href="/parts/{@detail.request.part_id}">{part_detail(@part.number, @part.feature)}</a>
      </p>
    </hgroup>
    <span class="badges"><StatusBadge status={@detail.status}/><MarkBadge mark={@mark}/></span>
  </header>
  <div class="with-aside">
    <div class="stack">
      <Facts detail={@detail}/>
      if @detail.stock is some(stock) {
        <section id="pieces" class="stack">
          <h2>"Pieces"</h2>
          <Counts stock={stock} is_closed={@detail.status is :closed}/>
          if @detail.steps.has(:record) {
            <RecordForm number={number} is_overdue={@mark is some(:overdue)}/>
          }
          <EntryTable
            found={@entries}
            query={Query { page: @page, page_size: @page_size }}
            on.query={(@page, @page_size) = (value.page, value.page_size)}
          />
        </section>
      }
      <AffectedGaps detail={@detail}/>
    </div>
    <aside class="stack">
      <DecisionForms detail={@detail}/>
      <History events={@detail.history}/>
    </aside>
  </div>
}

view Facts(detail: ExceptionDetail) {
  live request = detail.request
  live allowed = detail.allowed_when_asked

  <dl class="figures facts">
    <div class="main"><dt>"Measured"</dt><dd>"{@request.measured} mm"</dd></div>
    <div><dt>"Drawing"</dt><dd>{@allowed.text()}</dd></div>
    <div class="main"><dt>"Off by"</dt><dd>{@allowed.miss(@request.measured)}</dd></div>
    <div><dt>"Batch"</dt><dd>{@request.batch}</dd></div>
    <div><dt>"Pieces asked for"</dt><dd>{@request.quantity.with_commas()}</dd></div>
  </dl>
  if detail.allowed_now != @allowed {
    <p class="alert">
      "The drawing has changed since this was asked. It now allows {detail.allowed_now.text()}."
    </p>
  }
}

view AffectedGaps(detail: ExceptionDetail) {
  if detail.status is :waiting {
    <Verdict effects={detail.case.effects} earlier={detail.earlier}/>
    if not detail.used_up_in_way.is_empty() {
      <div class="alert hint">
        <p>
          "It would fit with the used-up exceptions closed: "
          <ExceptionLinks numbers={detail.used_up_in_way}/> "."
        </p>
      </div>
    }
    <ShutOutWarning numbers={detail.shuts_out}/>
    if not detail.case.effects.is_empty() { <h2>"Affected gaps"</h2> }
    <EffectList effects={detail.case.effects} earlier={detail.earlier}/>
  } else if detail.effects_when_decided is some(recorded) {
    if detail.status is :open {
      <h2>"Affected gaps"</h2>
      <NowAndThen now={detail.case.effects} recorded={recorded} earlier={detail.earlier}/>
    } else {
      <h2>"Affected gaps, when it was decided"</h2>
      <EffectsOrNone effects={recorded} earlier={detail.earlier}/>
    }
  }
}

view NowAndThen(now: List<Effect>, recorded: List<Effect>, earlier: List<EarlierRange>) {
  var shows_now = true

  <tabs.Tabs
    id="figures"
    aria-label="Figures"
    items={[true, false]}
    selected={@shows_now}
    on.select={@shows_now = value}
  >
    view label(is_now) {
      if is_now { "Now" } else { "When it was granted" }
    }
  </tabs.Tabs>
  <tabs.Panel id="figures" class="stack">
    <EffectsOrNone effects={if @shows_now { now } else { recorded }} earlier={earlier}/>
  </tabs.Panel>
}

view EffectsOrNone(effects: List<Effect>, earlier: List<EarlierRange>) {
  if effects.is_empty() { <p class="empty">"No gaps are affected."</p> }
  <EffectList effects={effects} earlier={earlier}/>
}

table verb(status: Status, is_move: Bool) -> Str {
  :waiting | _     => "Requested"
  :open    | false => "Granted"
  :open    | true  => "Use-by time set"
  _        | _     => status.title
}

fn described(particulars: Particulars) -> Text {
  match particulars {
    :granted(terms) => match terms.use_by {
      some(time) => "{pieces_text(terms.pieces)}, to use by {locale.date_time(time)}"
      none => "{pieces_text(terms.pieces)}, with no use-by time"
    }
    :closed(left) => "{pieces_text(left)} left at closing"
    :moved(time) => "To use by {locale.date_time(time)}"
  }
}

view History(events: List<Event>) {
  <h2>"History"</h2>
  <ol class="history">
    for i, line in events key i {
      <li>
        <strong>"{verb(line.status, line.particulars is some(:moved(_)))} by {line.who}"</strong>
        <small class="muted">{locale.date_time(line.at)}</small>
        if line.particulars is some(particulars) { <span>{described(particulars)}</span> }
        if not line.note.is_blank() { <p>{line.note}</p> }
      </li>
    }
  </ol>
}
