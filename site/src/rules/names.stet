// The name of a town, a sight or a hotel.
import text_search
import unicode

// People type the same place in different ways, so names are compared by a key that ignores case,
// accents and the spaces at either end.
pub type Name { pub readonly text: Text, folded: Text }

pub fn Name.new(text: Str) -> Name { Name { text, folded: text_search.fold(unicode.trim(text)) } }

pub fn Name.matches(self, other: Name) -> Bool { @folded == other.folded }

pub fn Name.is_blank(self) -> Bool { @folded.is_empty() }

// Only the text is saved.
pub Name is StandIn {
  fn stand_in(self) -> Text { @text }
  fn from_stand_in(take text: Text) -> Name? { Name(text) }
}

expect Name("Ynys Môn").matches(Name(" ynys mon "))
expect not Name("Bath").matches(Name("Baths"))
expect Name(" \u{a0}").is_blank() and not Name("Bath").is_blank()
