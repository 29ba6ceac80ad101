// Small pieces of text that several screens show.
import locale
import ../../share/earlier { EarlierRange }
import ../../share/status { Status, label }
import ../../share/stock { Mark }

// Exceptions, and then any earlier drawings that are counted beside them.
pub view ExceptionLinks(numbers: List<Int>, earlier: List<EarlierRange> = []) {
  <span>
    for i, number in numbers key number {
      if i > 0 { ", " }
      <a class="exception-link" href="/exceptions/{number}">{label(number)}</a>
    }
    for i, range in earlier {
      if i > 0 or not numbers.is_empty() { ", " }
      <a href="/parts/{range.part_id}">{range.text()}</a>
    }
  </span>
}

pub view LastChanged(id: Str, who: Str, at: Moment) {
  <p class="muted">
    <small>
      "Last changed by {who} on {locale.date_time(at)} · "
      <a href="/history?of={id}">"See its history"</a>
    </small>
  </p>
}

table tone(status: Status) -> Literal {
  :waiting              => "primary"
  :open                 => "warning"
  :refused              => "danger"
  :closed or :withdrawn => ""
}

pub view StatusBadge(status: Status) {
  <span class="badge state {tone(status)}">{status.title}</span>
}

pub view MarkBadge(mark: Mark?) {
  if mark is some(shown) {
    <span class="badge mark {if shown is :overdue { "danger" } else { "primary" }}">
      {shown.title}
    </span>
  }
}
