// The history of the parts and the gaps, as it's saved. Its revisions are numbered from 1, and stay
// for good.
import server/saved_state { Tx }
import server/store
import ../share/sizes { Limits }
import ../share/worst_case { Sign }
import ./drawings { Gap, Part, Stamp }
import ./stacks
import ./state { State }

// `part` is what the part was called then, since it may later be renamed or deleted.
pub data NamedLink { sign: Sign, part_id: Text, part: Text }

pub data NamedGap { name: Text, purpose: Text, limits: Limits, chain: List<NamedLink> }

// A drawing is none before it's added, and after it's deleted.
pub type Change = part(before: Part?, after: Part?) | gap(before: NamedGap?, after: NamedGap?)

pub type Subject = part | gap

pub fn Change.subject(self) -> Subject {
  if self is :part(_, _) { :part } else { :gap }
}

// `id` is the part's or the gap's.
pub data Revision { id: Text, change: Change, stamp: Stamp }

// The chain that a gap had until this change. It's empty for a new gap, and for a part.
pub fn Change.former_chain(self) -> List<NamedLink> {
  if self is :gap(some(before), _) { before.chain } else { [] }
}

pub data RevisionIndexes { drawing: store.Index<Text>, former_part: store.Index<Text> }

pub RevisionIndexes is store.Indexes<Int, Revision> {
  fn add_keys(edit self, _number: Int, revision: Revision) {
    claim every part_id: Text {
      @former_part.has(part_id)
        == (old @former_part.has(part_id)
          or any link in revision.change.former_chain() { link.part_id == part_id })
    }

    @drawing.add(revision.id)
    for link in revision.change.former_chain() { @former_part.add(link.part_id) }
  }
}

pub fn named(db: State, gap: Gap) -> NamedGap {
  chain = gap.chain.map(link => NamedLink {
    sign: link.sign,
    part_id: link.part_id,
    part: stacks.part_in(db, link).title(),
  })

  NamedGap { name: gap.name, purpose: gap.purpose, limits: gap.limits, chain }
}

// State.rules has every mutation call this for each part or gap that it changes.
pub fn record(edit db: State, tx: Tx, id: Str, change: Change) {
  db.history.insert(db.history.size() + 1, Revision { id, change, stamp: Stamp(tx) })
}
