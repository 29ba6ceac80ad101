// Every name of up to three of these words, which could all be taken for part of a title's frame.
fn awkward_texts() -> List<Text> {
  words: List<Text> = ["a", "·", "“a", "a”", "“", "”", "\u{ad}"]
  pairs = words.flat_map(first => words.map(last => "{first} {last}"))
  words + pairs + pairs.flat_map(first => words.map(last => "{first}\u{a0}{last}"))
}

test "two records that can both exist never have titles that look the same" {
  set_time_limit(2m)
  (texts, varies_number) = (awkward_texts(), each(true, false))
  var found = Map<Text, Part>()
  for name in texts {
    for other in texts {
      (number, feature) = if varies_number { (other, Text("a")) } else { (Text("a"), other) }
      part = Part { number, name, feature, smallest: 1, largest: 2 }
      first = copy found.get_or_insert(spelling.key_of(part.title()), part)
      expect (part.title(), first.identity()) == (part.title(), part.identity())
    }
  }
}
