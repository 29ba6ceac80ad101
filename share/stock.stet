// An exception's pieces: how many were granted, what has become of them, and when they're due.

pub data Stock { granted: Int, used: Int, scrapped: Int, use_by: Moment? }

pub fn Stock.left(self) -> Int {
  claim result == @granted - @used - @scrapped

  @granted - @used - @scrapped
}

pub fn Stock.is_past_use_by(self, now: Moment) -> Bool { @use_by is some(time) and time <= now }
