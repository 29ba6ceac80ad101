// What engineers record. A form shows the message that follows each `where`.
import unicode
import server/store
import ../share/sizes { Length, Span }

pub type Name = Text
  where not it.is_blank() and it.char_count() <= 80, "Enter from 1 to 80 characters."

// Who did something, and when.
pub data Stamp { user_id: Text, at: Moment }

// A drawing as it's saved. The engineer's form gives the drawing, and the server gives the stamp.
pub data Stamped<T> { drawing: T, stamp: Stamp }

// A part, and the size that its drawing allows. `feature` says what's measured, such as its length.
// A part with two features that matter is recorded twice, under the same number.
pub data Part { number: Name, name: Name, feature: Name, smallest: Length, largest: Length }
  where smallest <= largest, "The smallest size can't be more than the largest."

pub fn Part.allowed(self) -> Span { Span { low: @smallest, high: @largest } }

// Two records with the same identity are about the same size, however they're spelled.
pub fn Part.identity(self) -> (Text, Text) {
  (unicode.name_key(@number), unicode.name_key(@feature))
}

pub data PartIndexes { identity: store.Index<(Text, Text)> }

pub PartIndexes is store.Indexes<Text, Stamped<Part>> {
  fn add_keys(edit self, _id: Text, part: Stamped<Part>) {
    @identity.add_unique(part.drawing.identity())
  }
}
