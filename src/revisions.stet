// The history of the parts and the gaps, as it's saved. Its entries are numbered from 1, and stay
// for good.
import server/saved_state { Tx }
import server/store
import ../share/sizes { Limits }
import ../share/worst_case { Sign }
import ./drawings { Gap, Part, Stamp }
import ./stacks
import ./state { State }

// `part` is what the part was called then, since it may later be renamed or deleted.
pub data NamedLink { sign: Sign, part_id: Text, part: Text }

pub data NamedGap { name: Text, purpose: Text, limits: Limits, chain: List<NamedLink> }

// A drawing is none before it's added, and after it's deleted.
pub type Change = part(before: Part?, after: Part?) | gap(before: NamedGap?, after: NamedGap?)

// `id` is the part's or the gap's.
pub data Revision { id: Text, change: Change, stamp: Stamp }

pub data RevisionIndexes { drawing: store.Index<Text> }

pub RevisionIndexes is store.Indexes<Int, Revision> {
  fn add_keys(edit self, _number: Int, revision: Revision) { @drawing.add(revision.id) }
}

pub fn named(db: State, gap: Gap) -> NamedGap {
  // The rules and the mutations both call this, so only these would notice a mistake in it.
  claim result.name == gap.name and result.purpose == gap.purpose and result.limits == gap.limits
  claim result.chain.size == gap.chain.size and every i in 0..gap.chain.size {
    result.chain[i].sign == gap.chain[i].sign
      and result.chain[i].part_id == gap.chain[i].part_id
      and db.parts.row(gap.chain[i].part_id)?.drawing.title() == some(result.chain[i].part)
  }

  chain = gap.chain.map(link => NamedLink {
    sign: link.sign,
    part_id: link.part_id,
    part: stacks.part_in(db, link).title(),
  })

  NamedGap { name: gap.name, purpose: gap.purpose, limits: gap.limits, chain }
}

pub fn gap_in(db: State, id: Str) -> NamedGap? {
  gap = try db.gaps.get(id)
  named(db, gap.drawing)
}

// State.rules has every mutation call this for each part or gap that it changes.
pub fn record(edit db: State, tx: Tx, id: Str, change: Change) {
  db.history.insert(db.history.size() + 1, Revision { id, change, stamp: Stamp(tx) })
}
