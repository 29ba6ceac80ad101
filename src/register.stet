// Exceptions, the entries that count their pieces, and earlier drawings, as they're saved. Each has
// a number, and stays for good.
import server/store
import ../share/effect { Effect }
import ../share/sizes { Length }
import ../share/status { Status }
import ./drawings { Name, Note, Part, Stamp }

pub type Quantity = Int where it >= 1, "Enter at least 1 piece."

// This isn't on Quantity, since requests that are older than the limit may be above it.
pub const max_request = 1_000_000

pub type Reason = Text
  where not it.is_blank() and it.char_count() <= 1_000, "Say why, in up to 1,000 characters."

// What production asks for: to use a batch whose pieces measure `measured`.
pub data Request {
  part_id: Text,
  measured: Length,
  batch: Name,
  quantity: Quantity,
  reason: Reason,
}

// How many pieces a grant is for, and the time from which they may no longer be used.
pub data Terms { pieces: Quantity, use_by: Moment? }

// A grant or a refusal, with the figures that it rested on. A refusal has no terms, and nor has a
// grant from before pieces were counted.
pub data Ruling { stamp: Stamp, note: Note, effects: List<Effect>, terms: Terms? = none }

// `left` is how many of an exception's pieces were left. It's none for an earlier drawing, and for
// an exception that was closed before pieces were counted.
pub data Closing { stamp: Stamp, note: Note, left: Int? = none }

pub type Progress =
  | waiting
  | open(Ruling)
  | closed(granted: Ruling, closed: Closing)
  | refused(Ruling)
  | withdrawn(Stamp)

// `part` is the drawing as it was when the request was made.
pub data Exception { request: Request, part: Part, requested: Stamp, progress: Progress = :waiting }

pub fn Exception.status(self) -> Status {
  match @progress {
    :waiting => :waiting
    :open(_) => :open
    :closed(_, _) => :closed
    :refused(_) => :refused
    :withdrawn(_) => :withdrawn
  }
}

pub fn Exception.decision(self) -> Ruling? {
  match @progress {
    :open(ruling) | :closed(ruling, _) | :refused(ruling) => ruling
    :waiting | :withdrawn(_) => none
  }
}

// The terms that its pieces are counted against. An exception that was granted before they were
// counted has all that were asked for, and one that was also closed by then has no terms.
pub fn Exception.terms(self) -> Terms? {
  match @progress {
    :closed(_, closed) if closed.left is none => none
    :open(ruling) | :closed(ruling, _) => ruling.terms
      else Terms { pieces: @request.quantity, use_by: none }
    :waiting | :refused(_) | :withdrawn(_) => none
  }
}

pub data ExceptionIndexes { part: store.Index<Text>, status: store.Index<Text> }

pub ExceptionIndexes is store.Indexes<Int, Exception> {
  fn add_keys(edit self, _number: Int, exception: Exception) {
    @part.add(exception.request.part_id)
    @status.add(exception.status().name)
  }
}

// A use-by time that was set or moved after the grant.
pub data Move { use_by: Moment, reason: Reason, stamp: Stamp }

pub type Fate = used | scrapped

pub data Voiding { stamp: Stamp, reason: Reason }

// Pieces that production took from an exception's batch.
pub data PieceEntry {
  exception: Int,
  fate: Fate,
  count: Quantity,
  note: Note,
  stamp: Stamp,
  voided: Voiding? = none,
}

pub fn PieceEntry.counted_as(self, fate: Fate) -> Int {
  if @fate == fate and @voided is none { @count } else { 0 }
}

pub data PieceEntryIndexes { exception: store.Index<Int> }

pub PieceEntryIndexes is store.Indexes<Int, PieceEntry> {
  fn add_keys(edit self, _id: Int, entry: PieceEntry) { @exception.add(entry.exception) }
}

// The sums of an exception's entries. They're kept apart from its row, which is large, and would be
// written again for each entry.
pub data Tally { used: Int = 0, scrapped: Int = 0 }

// A part's drawing as it was, until a change left some of its sizes out. Pieces that were made to
// it may be on the line until a reviewer closes it.
pub data EarlierDrawing { part_id: Text, part: Part, replaced: Stamp, closed: Closing? = none }

pub fn EarlierDrawing.status(self) -> Status {
  if @closed is none { :open } else { :closed }
}

pub data EarlierIndexes { part: store.Index<Text>, status: store.Index<Text> }

pub EarlierIndexes is store.Indexes<Int, EarlierDrawing> {
  fn add_keys(edit self, _number: Int, earlier: EarlierDrawing) {
    @part.add(earlier.part_id)
    @status.add(earlier.status().name)
  }
}
