// What everyone can read of the history of the parts and the gaps.
import fields
import text_search
import extra/data_table { Query, ServerPage }
import server/backend { User }
import ./access
import ./account
import ./drawings { Part }
import ./revisions { Change, NamedGap, NamedLink, Subject }
import ./state { State }

pub type Deed = added | changed | deleted

// A value has a line for each link if it's a chain, and has no lines where there was no drawing.
pub data Difference { key label: Text, before: List<Text>, after: List<Text> }

// `title` is what the part or the gap was called then, and `exists` is whether it's still there.
pub data ListedChange {
  key number: Int,
  subject: Subject,
  id: Text,
  title: Text,
  exists: Bool,
  deed: Deed,
  differences: List<Difference>,
  who: Text,
  at: Moment,
}

pub ListedChange is fields.Fields

// `only` is what the part or the gap that was asked for is called, unless it has been deleted.
pub data History { only: Text?, page: ServerPage<ListedChange> }

// One page of the history, newest first. `of` is a part's or a gap's id, or none for all of them.
export query search(user: User, db: State, of: Text?, query: Query) -> History {
  var numbers = access.history(db, user, of)
  words = query.search_words()
  if not words.is_empty() { numbers.retain(number => has_words(db, user, number, words)) }

  ServerPage { rows, total, .. } = query.page_of(numbers)
  History {
    only: if of is some(id) { current_title(db, id) } else { none },
    page: ServerPage { rows: rows.map(number => listed(db, user, number)), total, query },
  }
}

fn current_title(db: State, id: Str) -> Text? {
  if db.parts.get(id) is some(part) { part.drawing.title() } else { db.gaps.get(id)?.drawing.name }
}

// What the drawing was called before the change and after it, where there was one.
fn titles(change: Change) -> List<Text> {
  match change {
    :part(before, after) => [before?.title(), after?.title()].filter_map(it => it)
    :gap(before, after) => [before?.name, after?.name].filter_map(it => it)
  }
}

fn has_words(db: State, user: User, number: Int, words: [Text]) -> Bool {
  revision = access.revision(db, user, number)
  text = "{titles(revision.change).join(" ")} {account.name_of(db, revision.stamp.user_id)}"
  words.all(word => text_search.contains(text, word))
}

fn listed(db: State, user: User, number: Int) -> ListedChange {
  revision = access.revision(db, user, number)
  (before, after) = match revision.change {
    :part(was, now) => (was.map(part_values), now.map(part_values))
    :gap(was, now) => {
      records = records_by_title((was?.chain else []) + (now?.chain else []))
      (was.map(gap => gap_values(gap, records)), now.map(gap => gap_values(gap, records)))
    }
  }

  ListedChange {
    number,
    subject: revision.change.subject(),
    id: revision.id,
    title: titles(revision.change).last() else panic("a revision has a drawing on one side"),
    exists: db.parts.has(revision.id) or db.gaps.has(revision.id),
    deed: if before is none { :added } else if after is none { :deleted } else { :changed },
    differences: differences(before else [], after else []),
    who: account.name_of(db, revision.stamp.user_id),
    at: revision.stamp.at,
  }
}

// One of a drawing's values, under the label that its form gives it. A chain's words can't show
// for sure whether it has changed, so it has its parts' ids too.
data Value { label: Text, lines: List<Text>, part_ids: List<Text> = [] }

fn part_values(part: Part) -> List<Value> {
  Part { number, name, feature, smallest, largest } = part
  [
    Value { label: "Part number", lines: [number] },
    Value { label: "Name", lines: [name] },
    Value { label: "What's measured", lines: [feature] },
    Value { label: "Smallest allowed", lines: ["{smallest} mm"] },
    Value { label: "Largest allowed", lines: ["{largest} mm"] },
  ]
}

fn gap_values(gap: NamedGap, records: Map<Text, List<Text>>) -> List<Value> {
  NamedGap { name, purpose, limits, chain } = gap
  [
    Value { label: "Name", lines: [name] },
    Value { label: "Why it matters", lines: [purpose] },
    Value { label: "At least", lines: ["{limits.least} mm"] },
    Value { label: "At most", lines: [limits.most.map(most => "{most} mm") else "No limit"] },
    Value {
      label: "The chain",
      lines: chain.map(link => link_text(link, records[link.part])),
      part_ids: chain.map(link => link.part_id),
    },
  ]
}

// The ids of the parts that have each title. An older revision may have one title for several.
fn records_by_title(links: [NamedLink]) -> Map<Text, List<Text>> {
  var records = Map<Text, List<Text>>()
  for link in links {
    edit ids = records.get_or_insert(link.part, [])
    if not ids.has(link.part_id) { ids.push(link.part_id) }
  }

  records
}

// `namesakes` has the id of each part in the revision that has this link's title.
fn link_text(link: NamedLink, namesakes: [Text]) -> Text {
  text = "{if link.sign is :adds { "+" } else { "−" }} {link.part}"
  if namesakes.size == 1 { return text }
  "{text} (record {(namesakes.find(link.part_id) else panic("its own part is one of them")) + 1})"
}

// Each side has all of a drawing's values, or none.
fn differences(before: [Value], after: [Value]) -> List<Difference> {
  var changed = List<Difference>()
  for i, value in if after.is_empty() { before } else { after } {
    if before.get(i) == after.get(i) { continue }
    changed.push(Difference {
      label: value.label,
      before: before.get(i)?.lines else [],
      after: after.get(i)?.lines else [],
    })
  }

  changed
}
