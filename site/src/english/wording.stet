// Puts a meaning into words, in the style of the words that it replaces.
import unicode
import ../rules/meaning { Rank, Saying }
import ../rules/prose { Phrase }
import ./numbers
import ./passage { Passage }
import ./phrasebook { is_wording, reads_as }
import ./possessives { apostrophe_of }

// `before` and `after` are the day's text on each side of the phrase.
pub fn words_for(says: Saying, phrase: Phrase, before: Str, after: Str) -> Text {
  claim if has_other_words(says) { reads_as(result, says) }

  var words = lower_case_words(says, phrase)
  if apostrophe_of(phrase.words) is some(mark) {
    words += if words.ends_with("s") { mark } else { "{mark}s" }
  } else if needs_here(says, phrase, after) {
    words += " here"
  }

  in_case_of(phrase.words, words, before + phrase.lead)
}

// With no place, "our only night" would be taken for the whole tour's. Once "here" has been
// accepted it's among the words, and has to stay when the stay grows again.
fn needs_here(says: Saying, phrase: Phrase, after: Str) -> Bool {
  :night(:same_town, rank) = says else return false
  if phrase.words.lower_ascii().ends_with(" here") { return true }
  if rank != :only or phrase.tail != "" { return false }
  next = Passage(phrase.words + after)
  at = next.words_before(phrase.words.size)
  next.has_joint(at, :stop) or next.tokens.get(at)?.word is not some("here" | "there")
}

spec fn has_other_words(says: Saying) -> Bool {
  says is not :near_day(_) | :fixed_weekday(_) | :dated(_, _) | :some_time | :leaving(_)
}

fn lower_case_words(says: Saying, phrase: Phrase) -> Text {
  claim if has_other_words(says) { is_wording(result, says) }

  match says {
    :days_away(gap) => days_away(gap, phrase)
    :weekday(day) => if phrase.grammar == :adverb { "on {day.label}" } else { day.label }
    :day_number(number) => "day {figure(number, phrase)}"
    :night(_, rank) => ranked_night(rank, phrase)
    :ranked_day(:all_days, rank) => ranked(rank, "day", phrase)
    :ranked_day(_, rank) => ranked(rank, "full day", phrase)
    :stay_length(_, nights) | :tour_nights(nights) => length(nights, "night", phrase)
    :nights_left(_, 1) => "the night"
    :nights_left(_, nights) => "the next {figure(nights, phrase)} nights"
    :tour_days(days) => length(days, "day", phrase)
    :reaching_town(_, is_return) => reaching(is_return, "in", phrase)
    :reaching_hotel(is_return) => reaching(is_return, "at", phrase)
    // These have no other wording. They're true as they stand, or else they're flagged.
    :near_day(_) | :fixed_weekday(_) | :dated(_, _) | :some_time | :leaving(_) => phrase.words
  }
}

fn days_away(gap: Int, phrase: Phrase) -> Text {
  match gap {
    -1 => "yesterday"
    0 => "today"
    1 if apostrophe_of(phrase.words) is not none => "in {figure(1, phrase)} day"
    1 => "tomorrow"
    _ if gap < 0 => "{figure(-gap, phrase)} days ago"
    else => "in {figure(gap, phrase)} days"
  }
}

fn ranked_night(rank: Rank, phrase: Phrase) -> Text {
  night = if phrase.words.lower_ascii().contains("evening") { "evening" } else { "night" }
  words = ranked(rank, night, phrase)
  if phrase.grammar == :possessive { "our {words}" } else { words }
}

fn ranked(rank: Rank, unit: Str, phrase: Phrase) -> Text {
  match rank {
    :nth(number) => "{numbers.ordinal(number)} {unit}"
    :nth_of(number, total) => "{numbers.ordinal(number)} of {figure(total, phrase)} {unit}s"
    :last => "last {unit}"
    :only => "only {unit}"
  }
}

fn length(count: Int, unit: Str, phrase: Phrase) -> Text {
  number = figure(count, phrase)
  match phrase.grammar {
    :compound => "{number}-{unit}"
    :compound_with_article => "{numbers.article(count)} {number}-{unit}"
    else => if count == 1 { "{number} {unit}" } else { "{number} {unit}s" }
  }
}

fn reaching(is_return: Bool, preposition: Str, phrase: Phrase) -> Text {
  if phrase.grammar == :participle {
    if is_return { "returning to" } else { "arriving {preposition}" }
  } else {
    if is_return { "return to" } else { "arrive {preposition}" }
  }
}

// A writer who used digits gets digits.
fn figure(number: Int, phrase: Phrase) -> Text {
  if phrase.words.bytes.any(byte => byte.is_digit()) {
    "{number}"
  } else {
    numbers.cardinal(number)
  }
}

fn in_case_of(model: Str, words: Str, before: Str) -> Text {
  claim result.bytes.equals_no_case_ascii(words.bytes)

  if model == unicode.upper(model) { return words.upper_ascii() }
  initial = model.first_bytes(1)

  // A digit has no case to copy, so then it goes by whether the words open their sentence.
  has_capital = if initial.bytes.any(byte => byte.is_digit()) {
    Passage(before + initial).tokens.last()?.joint == :stop
  } else {
    initial != initial.lower_ascii()
  }

  if has_capital { capitalized(words) } else { words }
}

pub fn capitalized(words: Str) -> Text {
  first = words.first_bytes(1)
  first.upper_ascii() + words[first.size..]
}
