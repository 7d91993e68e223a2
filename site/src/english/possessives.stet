// The apostrophe in "three nights' dinner" goes with the count, so it has to be rewritten with it.
import ../rules/prose { Phrase }
import ./passage { Passage }

const apostrophes: List<Text> = ["'", "’"]

// If the phrase that starts at this byte is a count that's possessive, its words take in the
// ending.
pub fn with_ending(passage: Passage, start: Size, phrase: Phrase) -> Phrase {
  claim result == Phrase { ..phrase, words: result.words, tail: result.tail }

  words_end = start + phrase.lead.size + phrase.words.size
  next = passage.words_before(words_end)
  unit = passage.tokens[..next].last() else return phrase
  is_count = unit.word is "nights" | "days"
    or (unit.word == "night" and phrase.meaning.says is :stay_length(_, _) | :tour_nights(_))
  if not is_count or unit.end != words_end { return phrase }
  ending = ending_before(passage, next) else return phrase
  Phrase {
    ..phrase,
    words: phrase.words + ending,
    tail: phrase.tail.strip_prefix(ending) else phrase.tail,
  }
}

// The possessive ending of the word before this position, if it has one.
fn ending_before(passage: Passage, at: Size) -> Text? {
  token = try passage.tokens.get(at)
  gap = passage.gap_before(at)
  apostrophe = try apostrophes.first_where(mark => gap.starts_with(mark))
  if gap == apostrophe and token.word == "s" { return apostrophe + passage.quote(at, at + 1) }
  leads_on =
    token.joint != :stop and [" ", "\u{a0}"].any(space => gap.starts_with(apostrophe + space))
  if leads_on and not closes_quotation(passage, at) { apostrophe } else { none }
}

// Whether the mark before this word has to be the end of a quotation, as in ‘for two nights’ only.
fn closes_quotation(passage: Passage, at: Size) -> Bool {
  (first, end) = passage.stretch_around(at)
  earlier =
    List.filled_by(at - first, step => first + step).filter_map(gap => quote_at(passage, gap))
  later = List.filled_by(end - at, step => at + 1 + step).filter_map(gap => quote_at(passage, gap))
  earlier.last() == Quote.opening and later.first() != Quote.closing
}

type Quote = opening | closing

// The single quotation mark before a word, if there is one. Those in "it's" and "the '60s" aren't.
fn quote_at(passage: Passage, at: Size) -> Quote? {
  gap = passage.gap_before(at)
  has_word = at < passage.tokens.size
  if at > 0 and has_word and gap is "'" | "’" { return none }
  if has_word and passage.tokens[at].word.ends_with("0s") { return none }
  if gap.contains("‘") or (has_word and gap.ends_with("'")) { return Quote.opening }
  if apostrophes.any(mark => gap.contains(mark)) { Quote.closing } else { none }
}

// The apostrophe that a phrase's words end in, with or without an "s" after it.
pub fn apostrophe_of(words: Str) -> Text? {
  stem = words.strip_suffix("s") else words.strip_suffix("S") else words
  apostrophes.first_where(mark => stem.ends_with(mark))
}
