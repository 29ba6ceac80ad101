// What an exception is called, and where it stands.

// `news` follows an exception's label, to tell someone why they're too early or too late.
pub table Status | title: Str  | news: Str {
  waiting        | "Waiting"   | "is still waiting for a decision"
  open           | "Open"      | "has already been granted"
  closed         | "Closed"    | "has already been closed"
  refused        | "Refused"   | "has already been refused"
  withdrawn      | "Withdrawn" | "has already been withdrawn"
}

pub fn label(number: Int) -> Text { "EX-{number}" }

pub fn pieces_text(count: Int) -> Text { count.with_noun("piece", "pieces") }

pub fn in_a_sentence(take names: List<Text>) -> Text {
  last = names.pop() else return ""
  if names.is_empty() { last } else { "{names.join(", ")} and {last}" }
}

expect [1, 1_200].map(pieces_text) == ["1 piece", "1,200 pieces"]
expect in_a_sentence([label(4)]) == "EX-4"
expect in_a_sentence([4, 7, 12].map(label)) == "EX-4, EX-7 and EX-12"
