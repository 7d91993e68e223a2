// Finds the weekdays that the words around them hold still. This goes by the prose and not by the
// links, so it covers a phrase however and whenever that was linked.
import ../rules/prose { Piece, spelled, text_of }
import ./dates
import ./passage { Passage }
import ./pins
import ./sentences { starts_sentence }

const market_words: List<Text> = [
  "market", "markets", "open", "opens", "opening", "closed", "closes", "shut",
]

// The positions of the phrases that must never be given a new weekday.
pub fn pinned_pieces(prose: [Piece]) -> List<Size> {
  claim if text_of(prose) returns text
      and Passage(text) returns passage
      and dates.find_all(passage) returns dated {
    every at in 0..prose.size {
      result.has(at)
        == (pins.has_digit_or_market(text) and pins.is_pinned(prose, passage, dated, at))
    }
  }

  text = text_of(prose)
  if not might_pin(text) { return [] }
  passage = Passage(text)
  dated = dates.find_all(passage)
  is_fixed = in_fixed_sentences(passage, dated)
  var pinned = List<Size>(), end: Size = 0
  for at, piece in prose {
    invariant end == spelled(prose[..at]).size
    invariant every done in pinned { done < at }
    invariant every done in 0..at {
      pinned.has(done) == pins.is_pinned(prose, passage, dated, done)
    }

    prove spelled(prose) == spelled(prose[..at + 1]) + spelled(prose[at + 1..])
    first = passage.words_before(end)
    end += piece.text().size
    :phrase(phrase) = piece else continue
    is_weekday = phrase.meaning.says is :weekday(_) | :fixed_weekday(_)

    // "Until tomorrow, 11 May" mustn't become "until Wednesday, 11 May".
    has_date = dates.date_at(passage, passage.words_before(end)) is not none
    is_pinned = has_date or (is_weekday and is_fixed.get(first) == true)

    // The proof is slow without these steps.
    prove end == spelled(prose[..at + 1]).size and end <= passage.text.size
    prove (is_fixed.get(first) == true) == pins.is_in_fixed_sentence(passage, dated, first)
    prove is_pinned == pins.is_pinned(prose, passage, dated, at)
    if is_pinned { pinned.push(at) }
  }

  pinned
}

// Most days have no date and no market, and this is far quicker than splitting them into words.
fn might_pin(text: Str) -> Bool {
  claim result == pins.has_digit_or_market(text)

  lower = text.lower_ascii()
  lower.bytes.any(byte => byte.is_digit()) or market_words.any(word => lower.contains(word))
}

// For each word, whether its sentence has a date, or is about markets or opening days.
fn in_fixed_sentences(passage: Passage, dated: [Size]) -> List<Bool> {
  claim result.size == passage.tokens.size
  claim every at, answer in result { answer == pins.is_in_fixed_sentence(passage, dated, at) }

  var answers = List<Bool>(), is_fixed = false
  for at in 0..passage.tokens.size {
    invariant answers.size <= at and (at < passage.tokens.size or answers.size == at)
    invariant answers.size == 0
      or answers.size == passage.tokens.size
      or starts_sentence(passage, answers.size)
    invariant pins.is_one_sentence(passage, answers.size, at)
    invariant is_fixed
      == any word in answers.size..at { pins.names_a_market(passage, word) or dated.has(word) }

    if is_market_word(passage, at) or dated.has(at) { is_fixed = true }
    if at + 1 == passage.tokens.size or starts_sentence(passage, at + 1) {
      answers.grow_by(at + 1 - answers.size, is_fixed)
      is_fixed = false
    }
  }

  answers
}

fn is_market_word(passage: Passage, at: Size) -> Bool {
  require at < passage.tokens.size
  claim result == pins.names_a_market(passage, at)

  word = passage.tokens[at].word
  market_words.has(word) and not (word == "market" and passage.next(at + 1) is "town" | "towns")
}
