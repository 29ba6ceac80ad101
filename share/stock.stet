// An exception's pieces: how many were granted, what has become of them, and when they're due.
import calls
import ./status { pieces_text }

pub data Stock { granted: Int, used: Int, scrapped: Int, use_by: Moment? }

pub fn Stock.left(self) -> Int { @granted - @used - @scrapped }
pub fn Stock.is_past_use_by(self, now: Moment) -> Bool { @use_by is some(time) and time <= now }

// Why an open exception needs a reviewer's eye. The board lists them in this order.
pub table Mark | title: Str {
  used_up      | "Used up"
  overdue      | "Overdue"
}

pub fn Stock.is_used_up(self) -> Bool { @left() == 0 }

pub fn Stock.mark(self, now: Moment) -> Mark? {
  if @is_used_up() { return Mark.used_up }
  if @is_past_use_by(now) { return Mark.overdue }
  none
}

// The page checks this too, so that it doesn't ask to confirm a close that would be refused.
pub fn check_explained(left: Int, note: Str) {
  if left > 0 and note.is_blank() {
    fail calls.invalid("Say what became of the {pieces_text(left)} left.", field: "note")
  }
}

test "an exception is overdue from the very moment of its time, unless it's used up" {
  due = Moment.epoch()
  stock = Stock { granted: 10, used: 6, scrapped: 3, use_by: due }
  expect stock.mark(due - 1ms) is none and stock.mark(due) == some(:overdue)
  expect Stock { ..stock, scrapped: 4 }.mark(due) == some(:used_up)
  expect Stock { ..stock, use_by: none }.mark(due) is none
}
