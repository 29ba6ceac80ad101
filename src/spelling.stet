// Tells whether two names are the same, as someone who reads them would.
import unicode

// Names have one key if they differ only in capitals, in the kind or the number of spaces between
// their words, in the kind of dash, or by characters that don't show. Pasted text has all of those.
pub fn key_of(name: Str) -> Text {
  var shown = ""
  for c in name.chars {
    if is_dash(c) {
      shown.push('-')
    } else if not unicode.is_default_ignorable(c) {
      shown.push_char(c)
    }
  }

  unicode.name_key(unicode.words(shown).join(" "))
}

const minus_sign: Char = '\u{2212}'

fn is_dash(c: Char) -> Bool { unicode.category(c) is :dash_punctuation or c == minus_sign }
