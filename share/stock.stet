// An exception's pieces: how many were granted, what has become of them, and when they're due.
import calls
import ./status { pieces_text }

pub data Stock { granted: Int, used: Int, scrapped: Int, use_by: Moment? }

pub fn Stock.left(self) -> Int {
  claim result == @granted - @used - @scrapped

  @granted - @used - @scrapped
}

pub fn Stock.is_past_use_by(self, now: Moment) -> Bool { @use_by is some(time) and time <= now }

// The page checks this too, so that it doesn't ask to confirm a close that would be refused.
pub fn check_explained(left: Int, note: Str) {
  if left > 0 and note.is_blank() {
    fail calls.invalid("Say what became of the {pieces_text(left)} left.", field: "note")
  }
}
