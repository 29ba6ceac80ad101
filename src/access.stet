// Who may do what. Queries and mutations get their rows from these functions, and don't test the
// user themselves.
import server/backend { User }
import ./drawings { Part }
import ./state { State }

// Everyone who is signed in may read every row, so these ask only for a User.

// Each part with its id, in the order of their numbers.
pub fn parts(db: State, _user: User) -> List<(Text, Part)> {
  db.parts.all_by(it => it.identity).map(row => (row.key(), row.value().drawing))
}
