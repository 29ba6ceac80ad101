// What follows a part's name, to say which record it is. The name is shown apart from it, so this
// needs none of the quotes that Part.title adds.
pub fn part_detail(number: Str, feature: Str) -> Text { "{number} · {feature}" }
