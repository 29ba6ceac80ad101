// Small pieces of text that several screens show.
import locale
import ../../share/status { Status, label }

pub view ExceptionLinks(numbers: List<Int>) {
  <span>
    for i, number in numbers key number {
      if i > 0 { ", " }
      <a class="exception-link" href="/exceptions/{number}">{label(number)}</a>
    }
  </span>
}

pub view LastChanged(who: Str, at: Moment) {
  <p class="muted"><small>"Last changed by {who} on {locale.date_time(at)}"</small></p>
}

table tone(status: Status) -> Literal {
  :waiting              => "primary"
  :open                 => "warning"
  :refused              => "danger"
  :closed or :withdrawn => ""
}

pub view StatusBadge(status: Status) {
  <span class="badge state {tone(status)}">{status.title}</span>
}
