// Where a sentence begins and ends. Prose is divided in two ways, which differ at some full stops.
//
// A *sentence* is what a reader would call one, so it runs past the stops in "9.30" and "Dr.
// Johnson". Use it where stopping short would miss something: a market or a date that holds a
// weekday still, a time's verb, or the words that typing has read.
//
// A *stretch* (`Token.stretch`) ends at those stops too. It only runs past the one in "St." or
// "Mt.", and in a Setting, past one inside a date or a sight's name. Use it for what a phrase can
// be linked to, as linking and lists do. Going by sentences there would change links: in "Tomorrow
// we set off at 9.30 for Conwy Castle", the time follows the day, and the castle is only watched.
import ../rules/calendar { Weekday }
import ./dates
import ./passage { Passage }

const titles: List<Text> = ["dr", "mr", "mrs"]

// The positions of the first word in a word's sentence, and of the word after its last.
pub fn sentence_around(passage: Passage, at: Size) -> (Size, Size) {
  var first = at, end = at + 1
  while first > 0 and not starts_sentence(passage, first) { first -= 1 }
  while end < passage.tokens.size and not starts_sentence(passage, end) { end += 1 }
  (first, end)
}

// The same, but it doesn't end inside a name such as "Westward Ho! Beach", which a Setting's
// passage has made one stretch.
pub fn sentence_with_whole_names(passage: Passage, at: Size) -> (Size, Size) {
  (first, end) = sentence_around(passage, at)
  (passage.stretch_around(first).0, passage.stretch_around(end - 1).1)
}

// Opening hours are full of stops that end nothing, as in "open from 9.30 to 5 p.m. Monday".
pub fn starts_sentence(passage: Passage, at: Size) -> Bool {
  claim if result { passage.has_joint(at, :stop) }

  (before, token) = (passage.tokens[at - 1], passage.tokens[at])
  if token.joint != :stop { return false }
  gap = passage.gap_before(at)
  if gap.bytes.any(byte => byte is '!' | '?' | '\n') { return true }
  is_initial = before.is_capitalized and before.word.size == 1 and before.joint != :apostrophe
  is_short_form = is_initial or titles.has(before.word) or before.word is "incl" | "excl"
  if is_short_form or gap.contains(".,") or not token.is_capitalized { return false }

  // A sentence may well end in "p.m." or "Aug.", but a weekday straight after that belongs to the
  // hours or the date, and a title could be either.
  is_dotted = (before.word.size == 1 and passage.gap_before(at - 1) == ".")
    or dates.is_short_month(before.word)
  not is_dotted or (Weekday.from_name(token.word) is none and not titles.has(token.word))
}
