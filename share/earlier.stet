// An earlier drawing, as it's named beside the figures that count it.
import ./sizes { Span }

pub data EarlierRange { key number: Int, part_id: Text, part: Text, allowed: Span }

pub fn EarlierRange.text(self) -> Text { "earlier {@drawing()}" }
pub fn EarlierRange.capitalized(self) -> Text { "Earlier {@drawing()}" }

fn EarlierRange.drawing(self) -> Text { "drawing of {@part} ({@allowed.text()})" }
