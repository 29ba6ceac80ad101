// Holds the history to the rows before and after a mutation, for State.rules. It doesn't use the
// code that writes an entry, so it doesn't share its mistakes.
import ./drawings { Link, Stamp }
import ./revisions { NamedGap, NamedLink, Revision, Subject }
import ./state { State }

// Whether one of the entries that have just been added is about this part or gap.
pub fn has_entry(before: State, after: State, subject: Subject, id: Str) -> Bool {
  claim result == any number in before.history.size() + 1..=after.history.size() {
    after.history.row(number) is some(entry)
      and entry.id == id
      and entry.change.subject() == subject
  }

  for number in before.history.size() + 1..=after.history.size() {
    entry = after.history.get(number) else continue
    if entry.id == id and entry.change.subject() == subject { return true }
  }

  false
}

// Whether the drawing has changed, from and to just what the entry says.
pub fn has_happened(before: State, after: State, entry: Revision) -> Bool {
  match entry.change {
    :part(was, now) => was != now
      and was == before.parts.get(entry.id)?.drawing
      and now == after.parts.get(entry.id)?.drawing
    :gap(was, now) => was != now and is_gap(before, entry.id, was) and is_gap(after, entry.id, now)
  }
}

fn is_gap(db: State, id: Str, kept: NamedGap?) -> Bool {
  gap = db.gaps.get(id)?.drawing else return kept is none
  named = kept else return false
  named.name == gap.name
    and named.purpose == gap.purpose
    and named.limits == gap.limits
    and is_chain(db, gap.chain, named.chain)
}

fn is_chain(db: State, chain: [Link], named: [NamedLink]) -> Bool {
  claim result
    == (named.size == chain.size and every i in 0..chain.size { is_link(db, chain[i], named[i]) })

  if named.size != chain.size { return false }
  for i, link in chain {
    if not is_link(db, link, named[i]) { return false }
  }

  true
}

fn is_link(db: State, link: Link, named: NamedLink) -> Bool {
  named.sign == link.sign
    and named.part_id == link.part_id
    and db.parts.get(link.part_id)?.drawing.title() == some(named.part)
}

// What the rules ask of the history. A loop that changes several drawings has to keep this true.
pub spec fn is_all_on_record(before: State, after: State, stamp: Stamp) -> Bool {
  before.history.size() <= after.history.size()
    and (every id: Text {
      if after.parts.row(id) != before.parts.row(id) { has_entry(before, after, :part, id) }
    })
    and (every id: Text {
      if after.gaps.row(id) != before.gaps.row(id) { has_entry(before, after, :gap, id) }
    })
    and every number: Int {
      if after.history.row(number) is some(entry) and before.history.row(number) != entry {
        before.history.size() < number <= after.history.size()
          and entry.stamp == stamp
          and has_happened(before, after, entry)
      }
    }
}
