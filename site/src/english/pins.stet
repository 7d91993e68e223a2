// What it takes for a phrase to be pinned. These definitions never run. They're the standard that
// pinning.stet is proved against, so they have their own list of words.
import ../rules/prose { Piece, spelled }
import ./dates
import ./passage { Passage }
import ./sentences { starts_sentence }

// `passage` is the text of `prose`, split into words, and `dated` is where its dates are.
pub spec fn is_pinned(prose: [Piece], passage: Passage, dated: [Size], at: Int) -> Bool {
  require 0 <= at < prose.size

  spec (start, end) = (spelled(prose[..at]).size, spelled(prose[..at + 1]).size)
  :phrase(phrase) = prose[at] else return false
  spec is_weekday = phrase.meaning.says is :weekday(_) | :fixed_weekday(_)
  end <= passage.text.size
    and (dates.date_at(passage, passage.words_before(end)) is not none
      or (is_weekday and is_in_fixed_sentence(passage, dated, passage.words_before(start))))
}

// Whether the word at `at` is in a sentence that has a date, or is about markets or opening days.
pub spec fn is_in_fixed_sentence(passage: Passage, dated: [Size], at: Int) -> Bool {
  0 <= at < passage.tokens.size and any other in 0..passage.tokens.size {
    (dated.has(other) or names_a_market(passage, other))
      and is_one_sentence(passage, min(at, other), max(at, other))
  }
}

pub spec fn is_one_sentence(passage: Passage, first: Int, last: Int) -> Bool {
  every at in 1..passage.tokens.size {
    if first < at <= last { not starts_sentence(passage, at) }
  }
}

pub spec fn names_a_market(passage: Passage, at: Int) -> Bool {
  require 0 <= at < passage.tokens.size

  match passage.tokens[at].word {
    "market" => passage.next(at + 1) is not "town" | "towns"
    "markets" | "open" | "opens" | "opening" | "closed" | "closes" | "shut" => true
    else => false
  }
}

// A date has a digit in it, and each of the words above has one of these.
pub spec fn has_digit_or_market(text: Str) -> Bool {
  spec lower = text.lower_ascii()
  (any byte in lower.bytes { '0' <= byte <= '9' })
    or lower.contains("market")
    or lower.contains("open")
    or lower.contains("closed")
    or lower.contains("closes")
    or lower.contains("shut")
}
