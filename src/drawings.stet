// What engineers record. A form shows the message that follows each `where`.
import unicode
import server/saved_state { Tx }
import server/store
import ../share/sizes { Length, Limits, Span }
import ../share/worst_case { Sign }
import ./spelling

pub type Name = Text
  where not it.is_blank() and it.char_count() <= 80, "Enter from 1 to 80 characters."

pub type Note = Text where it.char_count() <= 1_000, "Keep this to 1,000 characters."

// Who did something, and when.
pub data Stamp { user_id: Text, at: Moment }

pub fn Stamp.new(tx: Tx) -> Stamp {
  // The rules and the mutations both call this, so only this claim would notice a mistake in it.
  claim result.user_id == tx.user_id and result.at == tx.now

  Stamp { user_id: tx.user_id, at: tx.now }
}

// A drawing as it's saved. The engineer's form gives the drawing, and the server gives the stamp.
pub data Stamped<T> { drawing: T, stamp: Stamp }

// A part, and the size that its drawing allows. `feature` says what's measured, such as its length.
// A part with two features that matter is recorded twice, under the same number.
pub data Part { number: Name, name: Name, feature: Name, smallest: Length, largest: Length }
  where smallest <= largest, "The smallest size can't be more than the largest."

pub fn Part.allowed(self) -> Span { Span { low: @smallest, high: @largest } }

// The number ends at the first space, and what's measured follows the last dot. One for which that
// might not be so is put in quotes, so that no two records read the same.
//
// This tests the characters itself, and doesn't call `spelling.key_of`. The proof of `sample.load`
// needs to know that a title can always be made, which isn't known of a key. It's quicker too.
pub fn Part.title(self) -> Text {
  is_odd_number =
    @number.trim().chars.any(c => c.is_space() or c == '“' or unicode.is_default_ignorable(c))
  is_odd_feature = @feature.contains("·") or @feature.contains("”")
  "{quoted_if(is_odd_number, @number)} {@name} · {quoted_if(is_odd_feature, @feature)}"
}

// A quote inside the text is doubled, so that it can't be taken for one of those around it.
fn quoted_if(is_odd: Bool, text: Name) -> Text {
  if is_odd { "“{text.replace("“", "““").replace("”", "””")}”" } else { text }
}

// Two records with the same identity are about the same size, however they're spelled.
pub fn Part.identity(self) -> (Text, Text) {
  // A rule and its mutation both call this, so only this claim would notice a field left out.
  claim result.0 == spelling.key_of(@number) and result.1 == spelling.key_of(@feature)

  (spelling.key_of(@number), spelling.key_of(@feature))
}

pub data PartIndexes { identity: store.Index<(Text, Text)> }

pub PartIndexes is store.Indexes<Text, Stamped<Part>> {
  fn add_keys(edit self, _id: Text, part: Stamped<Part>) {
    @identity.add_unique(part.drawing.identity())
  }
}

// One part's place in a chain. A part may be in a chain twice, so a form tells links apart by `id`.
pub data Link { key id: Int, part_id: Text, sign: Sign }

pub type Chain = List<Link>
  where 1 <= it.size <= 50 and it.all(link => it.count(other => other.id == link.id) == 1),
    "A chain needs from 1 to 50 parts."

pub data Gap { name: Name, purpose: Note, limits: Limits, chain: Chain }

pub data GapIndexes { name: store.Index<Text>, part: store.Index<Text> }

pub GapIndexes is store.Indexes<Text, Stamped<Gap>> {
  fn add_keys(edit self, _id: Text, gap: Stamped<Gap>) {
    claim every part_id: Text {
      @part.has(part_id)
        == (old @part.has(part_id) or any link in gap.drawing.chain { link.part_id == part_id })
    }

    @name.add_unique(spelling.key_of(gap.drawing.name))
    for link in gap.drawing.chain { @part.add(link.part_id) }
  }
}
