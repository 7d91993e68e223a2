// A day's text is a list of pieces, some of which are linked to the tour.
import ./meaning { Meaning }

pub type Piece =
  | words(Text)
  | phrase(Phrase)
  | unlinked(Text)  // The writer took its link away, so it isn't linked again.

// "Our last night in Bath" has the lead "Our ", the words "last night" and the tail " in Bath".
// Only the words are ever rewritten.
pub data Phrase { lead: Text, words: Text, tail: Text, grammar: Grammar, meaning: Meaning }

// How a phrase's words sit in their sentence, which any new words have to suit.
pub type Grammar =
  | plain
  | adverb  // A weekday needs "on" here: "yesterday evening" becomes "on Monday evening".
  | possessive  // The words bring their own "our": "a final night" becomes "our second night".
  | participle  // "returning to"
  | compound  // "two-night"
  | compound_with_article  // "a two-night"

pub fn Phrase.text(self) -> Text { "{@lead}{@words}{@tail}" }

pub fn Piece.text(self) -> Text {
  match self {
    :words(text) | :unlinked(text) => text
    :phrase(phrase) => phrase.text()
  }
}

pub fn text_of(pieces: [Piece]) -> Text { pieces.map(piece => piece.text()).join("") }
