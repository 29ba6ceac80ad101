// The parts, and the sizes that their drawings allow.
import calls
import fields
import server/backend { Tx, User }
import ../share/sizes { Mm }
import ./access
import ./drawings { Part, Stamp, Stamped }
import ./state { State }

pub data ListedPart {
  key id: Text,
  number: Text,
  name: Text,
  feature: Text,
  smallest: Mm,
  largest: Mm,
}

pub ListedPart is fields.Fields

export query list(user: User, db: State) -> List<ListedPart> {
  access.parts(db, user).map(((id, part)) => {
    Part { number, name, feature, smallest, largest } = part
    ListedPart { id, number, name, feature, smallest, largest }
  })
}

export mutation add(user: User, edit db: State, edit tx: Tx, part: Part) -> Text {
  access.permit(user, :draw)
  id = tx.new_id()
  save(edit db, tx, id, part)
  id
}

pub fn save(edit db: State, tx: Tx, id: Str, part: Part) {
  row = Stamped { drawing: part, stamp: Stamp(tx) }

  // If one size had two records, an exception against one would be missed by the other's gaps.
  if db.parts.has_conflict(id, row) {
    fail calls.invalid(
      "{part.number} already has a size called “{part.feature}”.",
      field: "feature",
    )
  }

  db.parts.put(id, row)
}
