// A day's text is a list of pieces, some of which are linked to the tour.
import ./meaning { Meaning }
import ./names { Name }

pub type Piece =
  | words(Text)
  | phrase(Phrase)
  | unlinked(Text)  // The writer took its link away, so it isn't linked again.

// "Our last night in Bath" has the lead "Our ", the words "last night" and the tail " in Bath".
// Only the words are ever rewritten.
pub data Phrase {
  lead: Text,
  words: Text,
  tail: Text,
  grammar: Grammar,
  meaning: Meaning,
  // Words that have never been true may be a wrong guess, so they aren't rewritten. Earlier
  // releases didn't save this, and their phrases count as having been true.
  has_been_true: Bool = true,
  // In "tomorrow we see the castle and the garden", the time follows one and answers for both.
  listed_with: List<Name> = [],
  basis: Basis = :guessed,
}

// Why a phrase is about what it is, which decides whether that outlasts a rewording.
pub type Basis =
  | guessed
  | picked         // The writer chose it in "Link to".
  | renamed(Text)  // It's a look back, and the writer now calls its sight this, in lower case.

// How a phrase's words sit in their sentence, which any new words have to suit.
pub type Grammar =
  | plain
  | adverb  // A weekday needs "on" here: "yesterday evening" becomes "on Monday evening".
  | possessive  // The words bring their own "our": "a final night" becomes "our second night".
  | participle  // "returning to"
  | compound  // "two-night"
  | compound_with_article  // "a two-night"

pub fn Phrase.text(self) -> Text { "{@lead}{@words}{@tail}" }

pub fn Piece.text(self) -> Text {
  claim result == spelling(self)

  match self {
    :words(text) | :unlinked(text) => text
    :phrase(phrase) => phrase.text()
  }
}

pub fn text_of(pieces: [Piece]) -> Text {
  claim result == spelled(pieces)

  var text = ""
  for piece in pieces { text.add(piece.text()) }
  text
}

// What the guest reads.
pub spec fn spelled(pieces: [Piece]) -> [u8] { pieces.flat_map(piece => spelling(piece)) }

pub spec fn spelling(piece: Piece) -> [u8] {
  match piece {
    :words(text) | :unlinked(text) => text.bytes
    :phrase(phrase) => phrase.lead.bytes + phrase.words.bytes + phrase.tail.bytes
  }
}

// Whether it's a link, or words that the writer has unlinked. Neither counts if it has no text.
pub spec fn is_marked(piece: Piece) -> Bool { piece is not :words(_) and spelling(piece).size > 0 }

// Whether two pieces are the same, but for what a link notes of the tour and its sentence.
pub spec fn is_same_link(before: Piece, after: Piece) -> Bool {
  (:phrase(earlier), :phrase(later)) = (before, after) else return before == after
  later == Phrase { ..earlier, has_been_true: later.has_been_true, listed_with: later.listed_with }
}

pub spec fn has_link(prose: [Piece], piece: Piece) -> Bool {
  any other in prose { is_same_link(piece, other) }
}

// Whether every link is still there, and all that the writer unlinked is still unlinked.
pub spec fn keeps_links(before: [Piece], after: [Piece]) -> Bool {
  every piece in before {
    if is_marked(piece) { has_link(after, piece) }
  }
}
