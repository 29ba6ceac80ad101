// An exception in a list. `lead` goes before its name, and its children, such as a badge, go after.
import widgets/relative_time { RelativeTime }
import ../../share/status { label }
import ../../src/listings { ListedException }

pub view ExceptionRow(
  exception: ListedException,
  children: view(),
  footnote: Text? = none,
  lead: view() = view() {},
) {
  <li class="exception-row">
    lead()
    <div>
      <a href="/exceptions/{exception.number}">"{exception.part}, {exception.miss}"</a>
      <small>
        "{label(exception.number)} · {exception.part_detail} · {exception.asked_by}, "
        <RelativeTime at={exception.asked_at} is_past={true}/>
      </small>
      if footnote is some(text) { <small class="footnote">{text}</small> }
    </div>
    children()
  </li>
}
