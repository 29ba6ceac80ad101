// What an exception is called, and where it stands.

// `news` follows an exception's label, to tell someone why they're too early or too late.
pub table Status | title: Str  | news: Str {
  waiting        | "Waiting"   | "is still waiting for a decision"
  withdrawn      | "Withdrawn" | "has already been withdrawn"
}

pub fn label(number: Int) -> Text { "EX-{number}" }
