// Holds the history to the rows before and after a mutation, for State.rules. It doesn't use the
// code that writes a revision, so it doesn't share its mistakes.
import ./drawings { Link, Stamp }
import ./revisions { NamedGap, NamedLink, Revision, Subject }
import ./state { State }

// Whether one of the revisions that have just been added is about this part or gap.
pub fn has_revision(before: State, after: State, subject: Subject, id: Str) -> Bool {
  claim result == any number in before.history.size() + 1..=after.history.size() {
    after.history.row(number) is some(revision)
      and revision.id == id
      and revision.change.subject() == subject
  }

  for number in before.history.size() + 1..=after.history.size() {
    revision = after.history.get(number) else continue
    if revision.id == id and revision.change.subject() == subject { return true }
  }

  false
}

// Whether the drawing has changed, from and to just what the revision says.
pub fn has_happened(before: State, after: State, revision: Revision) -> Bool {
  match revision.change {
    :part(was, now) => was != now
      and was == before.parts.get(revision.id)?.drawing
      and now == after.parts.get(revision.id)?.drawing
    :gap(was, now) =>
      was != now and is_gap(before, revision.id, was) and is_gap(after, revision.id, now)
  }
}

fn is_gap(db: State, id: Str, kept: NamedGap?) -> Bool {
  gap = db.gaps.get(id)?.drawing else return kept is none
  named = kept else return false
  named.name == gap.name
    and named.purpose == gap.purpose
    and named.limits == gap.limits
    and is_chain(db, gap.chain, named.chain)
}

fn is_chain(db: State, chain: [Link], named: [NamedLink]) -> Bool {
  claim result
    == (named.size == chain.size and every i in 0..chain.size { is_link(db, chain[i], named[i]) })

  if named.size != chain.size { return false }
  for i, link in chain {
    if not is_link(db, link, named[i]) { return false }
  }

  true
}

fn is_link(db: State, link: Link, named: NamedLink) -> Bool {
  named.sign == link.sign
    and named.part_id == link.part_id
    and db.parts.get(link.part_id)?.drawing.title() == some(named.part)
}

// What the rules ask of the history. A loop that changes several drawings has to keep this true.
pub spec fn is_all_on_record(before: State, after: State, stamp: Stamp) -> Bool {
  before.history.size() <= after.history.size()
    and (every id: Text {
      if after.parts.row(id) != before.parts.row(id) { has_revision(before, after, :part, id) }
    })
    and (every id: Text {
      if after.gaps.row(id) != before.gaps.row(id) { has_revision(before, after, :gap, id) }
    })
    and every number: Int {
      if after.history.row(number) is some(revision) and before.history.row(number) != revision {
        before.history.size() < number <= after.history.size()
          and revision.stamp == stamp
          and has_happened(before, after, revision)
      }
    }
}
