// Reads the date that comes straight after a weekday, and finds any other in its sentence.
import unicode
import ../rules/calendar { WrittenDate }
import ./numbers
import ./passage { Passage }

// Returns the date that begins at a position, and the position after it.
pub fn date_at(passage: Passage, at: Size) -> (WrittenDate, Size)? {
  if not runs_on(passage, at) { return none }
  (date, end) =
    month_first(passage, at) else day_first(passage, at) else return day_alone(passage, at)
  year = year_at(passage, end) else return (date, end)
  (WrittenDate { ..date, year }, end + 1)
}

// The position of each date's first number. A date here is a day's number with a month's name, or
// two numbers joined by a slash.
pub fn find_all(passage: Passage) -> List<Size> {
  var found = List<Size>()
  for at, token in passage.tokens {
    if not token.word.bytes.any(byte => byte.is_digit()) { continue }
    if is_day_of_month(passage, at) or is_before_slash(passage, at) { found.push(at) }
  }

  found
}

fn is_day_of_month(passage: Passage, at: Size) -> Bool {
  (day, _) = day_at(passage, at) else return false
  start = if passage.previous(at) == "the" { at - 1 } else { at }
  has_month = day_first(passage, at) is not none
    or (start > 0 and month_first(passage, start - 1) is not none)
  has_month and 1 <= day <= 31
}

fn is_before_slash(passage: Passage, at: Size) -> Bool {
  is_number(passage, at)
    and is_number(passage, at + 1)
    and unicode.trim(passage.gap_before(at + 1)) == "/"
}

fn is_number(passage: Passage, at: Size) -> Bool {
  at < passage.tokens.size and passage.tokens[at].word.bytes.all(byte => byte.is_digit())
}

// "May 10", "May 10th"
fn month_first(passage: Passage, at: Size) -> (WrittenDate, Size)? {
  month = try calendar.month_named(passage.tokens[at].word)
  if passage.next(at + 1) == "" and not follows_short_month(passage, at + 1) { return none }
  (day, end) = try day_at(passage, at + 1)
  (WrittenDate { day, month }, end)
}

// "10 May", "10th May", "the 10th of May"
fn day_first(passage: Passage, at: Size) -> (WrittenDate, Size)? {
  (day, after) = try day_at(passage, at)
  name = passage.then(after, ["of"]) else after
  (WrittenDate { day, month: try calendar.month_named(passage.next(name)) }, name + 1)
}

// "The 10th", but not "10 coaches", "the 12th-century keep" or "on Monday, the 2nd day of our
// tour".
fn day_alone(passage: Passage, at: Size) -> (WrittenDate, Size)? {
  (day, end) = try day_at(passage, at)
  is_ordinal = numbers.read_ordinal(passage.tokens[end - 1].word) is not none
  counts_something =
    passage.next(end) == "century" or (passage.has_joint(at, :pause) and passage.next(end) != "")
  if is_ordinal and not counts_something { (WrittenDate { day }, end) } else { none }
}

// It has to be in digits, since "on Monday the first stop is Bath" gives no date.
fn day_at(passage: Passage, at: Size) -> (Int, Size)? {
  number = if passage.tokens[at].word == "the" and passage.next(at + 1) != "" { at + 1 } else { at }
  word = passage.tokens[number].word
  if not word.bytes.any(byte => byte.is_digit()) { return none }
  (try (numbers.read_cardinal(word) else numbers.read_ordinal(word)), number + 1)
}

fn year_at(passage: Passage, at: Size) -> Int? {
  if not runs_on(passage, at) and not follows_short_month(passage, at) { return none }
  word = passage.tokens[at].word
  if word.size == 4 { word.parse_digits(10) } else { none }
}

// Whether there's a word here, with no more than a comma before it.
fn runs_on(passage: Passage, at: Size) -> Bool {
  passage.has_joint(at, :space)
    or (passage.has_joint(at, :pause) and unicode.trim(passage.gap_before(at)) == ",")
}

// Whether there's a word here that follows a month such as "Aug.".
fn follows_short_month(passage: Passage, at: Size) -> Bool {
  at < passage.tokens.size
    and passage.gap_before(at) == ". "
    and is_short_month(passage.tokens[at - 1].word)
}

pub fn is_short_month(word: Str) -> Bool {
  (word.size == 3 or word == "sept") and word != "may" and calendar.month_named(word) is not none
}
