// Who may do what. Queries and mutations get their rows from these functions, and don't test the
// user themselves.
import calls { CallError }
import server/backend { User }
import ../share/status { Status, label }
import ./drawings { Gap, Part, Stamped }
import ./register { EarlierDrawing, Exception, Move, PieceEntry }
import ./revisions { Revision }
import ./roles { Role }
import ./safety
import ./state { State }

// Each duty belongs to one role, and everyone else gets the refusal.
pub table Duty  | role: Role  | refusal: Str {
  draw          | :engineer   | "Only an engineer can change parts and gaps."
  request       | :production | "Only production staff can request an exception."
  count         | :production | "Only production staff can record pieces."
  review        | :reviewer   | "Only a quality reviewer can grant, refuse or close an exception."
  close_earlier | :reviewer   | "Only a quality reviewer can close an earlier drawing."
  manage_people | :admin      | "Only an admin can manage people."
}

fn has_duty(user: User, duty: Duty) -> Bool { user.role == duty.role.rank }

// The page asks for these, so that it offers only what the server would allow.
pub fn duties(user: User) -> List<Duty> { Duty.all.filter(duty => has_duty(user, duty)) }

// The rules' proof needs this, to tell production from a visitor.
fn check_signed_in(user: User) {
  if user.id == "" { panic("a User has signed in") }
}

pub fn permit(user: User, duty: Duty) {
  check_signed_in(user)
  if not has_duty(user, duty) { fail calls.forbidden(duty.refusal) }
}

// ## Reading
// Everyone who is signed in may read every row, so these ask only for a User.

// Each part with its id, in the order of their numbers.
pub fn parts(db: State, _user: User) -> List<(Text, Part)> {
  db.parts.all_by(it => it.identity).map(row => (row.key(), row.value().drawing))
}

pub fn part(db: State, _user: User, id: Str) -> Stamped<Part> {
  db.parts.get(id) else fail calls.not_found("There's no such part. It may have been deleted.")
}

// Each gap with its id, in the order of their names.
pub fn gaps(db: State, _user: User) -> List<(Text, Gap)> {
  db.gaps.all_by(it => it.name).map(row => (row.key(), row.value().drawing))
}

// The gaps that have this part in their chains.
pub fn gaps_with(db: State, _user: User, part_id: Str) -> List<(Text, Gap)> {
  claim every id: Text {
    if db.gaps.row(id) is some(gap) and safety.is_in_chain(gap.drawing.chain, part_id) {
      result.has((id, gap.drawing))
    }
  }

  db.gaps.all_with_key(it => it.part, part_id).to_list().map(((id, gap)) => (id, gap.drawing))
}

pub fn gap(db: State, _user: User, id: Str) -> Stamped<Gap> {
  db.gaps.get(id) else fail calls.not_found("There's no such gap. It may have been deleted.")
}

// These give exceptions' numbers, oldest first. A row keeps all of its decision's figures, so a
// long list of rows wouldn't fit in a request's memory. Read them one at a time.
pub fn exceptions(db: State, _user: User) -> List<Int> { db.exceptions.all().keys() }

pub fn exceptions_that_are(db: State, _user: User, status: Status) -> List<Int> {
  db.exceptions.all_with_key(it => it.status, status.name).keys()
}

pub fn exceptions_for(db: State, _user: User, part_id: Str) -> List<Int> {
  db.exceptions.all_with_key(it => it.part, part_id).keys()
}

pub fn exception(db: State, _user: User, number: Int) -> Exception {
  db.exceptions.get(number) else fail calls.not_found("There's no {label(number)}.")
}

// The moves of an exception's use-by time, oldest first.
pub fn moves_of(db: State, _user: User, number: Int) -> List<Move> {
  db.moves.all().under(number).values()
}

// The ids of an exception's entries of pieces, newest first.
pub fn piece_entries_under(db: State, _user: User, number: Int) -> List<Int> {
  db.entries.all_with_key(it => it.exception, number).reversed().keys()
}

pub fn piece_entry(db: State, _user: User, id: Int) -> PieceEntry {
  db.entries.get(id) else fail calls.not_found("There's no such entry.")
}

// These give earlier drawings with their numbers, oldest first.
pub fn open_earlier_drawings(db: State, _user: User) -> List<(Int, EarlierDrawing)> {
  db.earlier.all_with_key(it => it.status, Status.open.name).to_list()
}

pub fn earlier_drawings_of(db: State, _user: User, part_id: Str) -> List<(Int, EarlierDrawing)> {
  db.earlier.all_with_key(it => it.part, part_id).to_list()
}

// The numbers of the history's revisions, newest first. `of` narrows them to one part's or gap's.
pub fn history(db: State, _user: User, of: Str?) -> List<Int> {
  id = of else return db.history.all().reversed().keys()
  db.history.all_with_key(it => it.drawing, id).reversed().keys()
}

pub fn revision(db: State, _user: User, number: Int) -> Revision {
  db.history.get(number) else fail calls.not_found("There's no such entry in the history.")
}

// ## Acting on an exception, an entry of pieces or an earlier drawing

// Each step starts from one status.
pub table Step | needs: Status {
  grant        | :waiting
  refuse       | :waiting
  withdraw     | :waiting
  close        | :open
  record       | :open
  move         | :open
}

// The first row that matches wins.
table step_rules(step: Step, may_count: Bool, is_reviewer: Bool, is_own: Bool) -> Str? {
  :withdraw                  | _     | _     | true  => none
  :withdraw                  | _     | _     | false => "Only the person who asked can withdraw a request."
  :record                    | true  | _     | _     => none
  :record                    | false | _     | _     => Duty.count.refusal
  :move                      | _     | false | _     => "Only a quality reviewer can move a use-by time."
  _                          | _     | false | _     => Duty.review.refusal
  :grant or :refuse or :move | _     | true  | true  => "You asked for this, so another reviewer has to decide."
  _                          | _     | true  | _     => none
}

// Returns why `user` may not take this step, or none if they may.
fn step_refusal(user: User, saved: Exception, step: Step) -> Str? {
  step_rules(
    step,
    may_count: has_duty(user, :count),
    is_reviewer: has_duty(user, :review),
    is_own: saved.requested.user_id == user.id,
  )
}

// The steps that the page should offer.
pub fn steps(user: User, saved: Exception) -> List<Step> {
  Step.all.filter(step => saved.status() == step.needs and step_refusal(user, saved, step) is none)
}

// Returns the exception if `user` may take this step with it now.
pub fn exception_to(db: State, user: User, number: Int, step: Step) -> Exception {
  check_signed_in(user)
  saved = exception(db, user, number)
  if step_refusal(user, saved, step) is some(reason) { fail calls.forbidden(reason) }
  if saved.status() != step.needs { fail calls.invalid("{label(number)} {saved.status().news}.") }
  saved
}

// Returns why `user` may not grant this request now, or none if they may.
pub fn refusal_to_grant(user: User, saved: Exception) -> Text? {
  if saved.status() != Step.grant.needs { return "It {saved.status().news}." }
  Text(try step_refusal(user, saved, :grant))
}

// Returns why `user` may not void this entry, or none if they may. `status` is its exception's.
fn voiding_refusal(user: User, saved: PieceEntry, status: Status) -> CallError? {
  is_author = has_duty(user, :count) and saved.stamp.user_id == user.id
  if not is_author and not has_duty(user, :review) {
    return calls.forbidden(
      "Only a quality reviewer, or its author while in production, can void an entry."
    )
  }

  if status is not :open {
    return calls.invalid("{label(saved.exception)} {status.news}.")
  }

  if saved.voided is not none { return calls.invalid("This entry has already been voided.") }
  none
}

pub fn may_void(user: User, saved: PieceEntry, status: Status) -> Bool {
  voiding_refusal(user, saved, status) is none
}

// Returns the entry if `user` may void it now.
pub fn piece_entry_to_void(db: State, user: User, id: Int) -> PieceEntry {
  saved = piece_entry(db, user, id)
  status = exception(db, user, saved.exception).status()
  if voiding_refusal(user, saved, status) is some(refusal) { fail refusal }
  saved
}

// Returns the earlier drawing if `user` may close it now.
pub fn earlier_drawing_to_close(db: State, user: User, number: Int) -> EarlierDrawing {
  permit(user, :close_earlier)
  saved = db.earlier.get(number) else fail calls.not_found("There's no such earlier drawing.")
  if saved.closed is not none {
    fail calls.invalid("This earlier drawing has already been closed.")
  }

  saved
}
