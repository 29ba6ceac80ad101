// Who may do what. Queries and mutations get their rows from these functions, and don't test the
// user themselves.
import calls
import server/backend { User }
import ../share/status { Status, label }
import ./drawings { Gap, Part, Stamped }
import ./register { Exception }
import ./roles { Role }
import ./state { State }

// Each duty belongs to one role, and everyone else gets the refusal.
pub table Duty  | role: Role  | refusal: Str {
  draw          | :engineer   | "Only an engineer can change parts and gaps."
  request       | :production | "Only production staff can request an exception."
  review        | :reviewer   | "Only a quality reviewer can grant, refuse or close an exception."
  manage_people | :admin      | "Only an admin can manage people."
}

// The page asks for these, so that it offers only what the server would allow.
pub fn duties(user: User) -> List<Duty> { Duty.all.filter(duty => duty.role.rank == user.role) }

pub fn permit(user: User, duty: Duty) {
  if duty.role.rank != user.role { fail calls.forbidden(duty.refusal) }
}

// ## Reading
// Everyone who is signed in may read every row, so these ask only for a User.

// Each part with its id, in the order of their numbers.
pub fn parts(db: State, _user: User) -> List<(Text, Part)> {
  db.parts.all_by(it => it.identity).map(row => (row.key(), row.value().drawing))
}

pub fn part(db: State, _user: User, id: Str) -> Stamped<Part> {
  db.parts.get(id) else fail calls.not_found("There's no such part. It may have been deleted.")
}

// Each gap with its id, in the order of their names.
pub fn gaps(db: State, _user: User) -> List<(Text, Gap)> {
  db.gaps.all_by(it => it.name).map(row => (row.key(), row.value().drawing))
}

pub fn gap(db: State, _user: User, id: Str) -> Stamped<Gap> {
  db.gaps.get(id) else fail calls.not_found("There's no such gap. It may have been deleted.")
}

// A part's exceptions with their numbers, oldest first.
pub fn exceptions_for(db: State, _user: User, part_id: Str) -> List<(Int, Exception)> {
  db.exceptions.all_with_key(it => it.part, part_id).to_list()
}

pub fn exception(db: State, _user: User, number: Int) -> Exception {
  db.exceptions.get(number) else fail calls.not_found("There's no {label(number)}.")
}

// ## Acting on an exception

// Returns the exception if `user` may withdraw it now.
pub fn exception_to_withdraw(db: State, user: User, number: Int) -> Exception {
  saved = exception(db, user, number)
  if saved.requested.user_id != user.id {
    fail calls.forbidden("Only the person who asked can withdraw a request.")
  }

  if saved.status() is not :waiting { fail calls.invalid("{label(number)} {saved.status().news}.") }
  saved
}
