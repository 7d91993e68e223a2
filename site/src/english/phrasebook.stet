// What words tell a reader. These definitions never run. They're the standard that wording.stet is
// proved against, so they spell everything out for themselves.
import ../rules/calendar { Weekday }
import ../rules/meaning { Rank, Saying }

// Whether a phrase's words say this, in capitals or not, and with or without a possessive ending.
// The town or hotel that it names isn't among them, since that's never rewritten, but a night that
// names neither may say "here".
pub spec fn reads_as(words: [u8], says: Saying) -> Bool {
  any plain: Text {
    is_wording(plain, says)
      and ((any ending in endings(plain) { words.equals_no_case_ascii(plain.bytes + ending) })
        or (says is :night(:same_town, _) and words.equals_no_case_ascii(plain.bytes + " here")))
  }
}

pub spec fn endings(plain: [u8]) -> [[u8]] {
  if plain.ends_with("s") { ["", "'", "’"] } else { ["", "'s", "’s"] }
}

pub spec fn is_wording(words: [u8], says: Saying) -> Bool {
  match says {
    :days_away(-1) => words == "yesterday"
    :days_away(0) => words == "today"
    :days_away(1) => words == "tomorrow" or is_count(words, "in ", 1, " day")
    :days_away(gap) => if gap < 0 {
      is_count(words, "", -gap, " days ago")
    } else {
      is_count(words, "in ", gap, " days")
    }
    :weekday(day) => words == weekday_name(day) or words == "on {weekday_name(day)}"
    :day_number(number) => is_count(words, "day ", number, "")
    :night(_, rank) => is_rank(words, "", rank, "night")
      or is_rank(words, "our ", rank, "night")
      or is_rank(words, "", rank, "evening")
      or is_rank(words, "our ", rank, "evening")
    :ranked_day(:all_days, rank) => is_rank(words, "", rank, "day")
    :ranked_day(_, rank) => is_rank(words, "", rank, "full day")
    :stay_length(_, nights) | :tour_nights(nights) => is_length(words, nights, "night")
    :nights_left(_, 1) => words == "the night"
    :nights_left(_, nights) => is_count(words, "the next ", nights, " nights")
    :tour_days(days) => is_length(words, days, "day")
    :reaching_town(_, true) | :reaching_hotel(true) =>
      words == "return to" or words == "returning to"
    :reaching_town(_, false) => words == "arrive in" or words == "arriving in"
    :reaching_hotel(false) => words == "arrive at" or words == "arriving at"
    :near_day(_) | :fixed_weekday(_) | :dated(_, _) | :some_time | :leaving(_) => false
  }
}

// Whether it's the number, in digits or in words, between these two texts.
pub spec fn is_count(words: [u8], before: [u8], number: Int, after: [u8]) -> Bool {
  words == before + signed_decimal(number) + after or words == before + cardinal(number) + after
}

pub spec fn is_rank(words: [u8], before: [u8], rank: Rank, unit: [u8]) -> Bool {
  match rank {
    :nth(number) => words == before + ordinal(number) + " " + unit
    :nth_of(number, total) =>
      is_count(words, before + ordinal(number) + " of ", total, " ".bytes + unit + "s")
    :last => words == before + "last " + unit
    :only => words == before + "only " + unit
  }
}

pub spec fn is_length(words: [u8], count: Int, unit: [u8]) -> Bool {
  spec article = if count == 8 or count == 11 or count == 18 or 80 <= count < 90 {
    "an "
  } else {
    "a "
  }

  is_count(words, "", count, " ".bytes + unit + (if count == 1 { "" } else { "s" }))
    or is_count(words, "", count, "-".bytes + unit)
    or is_count(words, article, count, "-".bytes + unit)
}

pub spec fn weekday_name(day: Weekday) -> Str {
  match day {
    :monday => "Monday"
    :tuesday => "Tuesday"
    :wednesday => "Wednesday"
    :thursday => "Thursday"
    :friday => "Friday"
    :saturday => "Saturday"
    :sunday => "Sunday"
  }
}

pub spec fn cardinal(number: Int) -> [u8] {
  if 1 <= number <= 20 { number_names(number).0 } else { signed_decimal(number) }
}

pub spec fn ordinal(number: Int) -> [u8] {
  if 1 <= number <= 20 { return number_names(number).1 }
  spec last_digit = if number % 100 / 10 == 1 { 0 } else { number % 10 }
  signed_decimal(number)
    + if last_digit == 1 {
      "st"
    } else if last_digit == 2 {
      "nd"
    } else if last_digit == 3 {
      "rd"
    } else {
      "th"
    }
}

spec fn number_names(number: Int) -> (Str, Str) {
  match number {
    1 => ("one", "first")
    2 => ("two", "second")
    3 => ("three", "third")
    4 => ("four", "fourth")
    5 => ("five", "fifth")
    6 => ("six", "sixth")
    7 => ("seven", "seventh")
    8 => ("eight", "eighth")
    9 => ("nine", "ninth")
    10 => ("ten", "tenth")
    11 => ("eleven", "eleventh")
    12 => ("twelve", "twelfth")
    13 => ("thirteen", "thirteenth")
    14 => ("fourteen", "fourteenth")
    15 => ("fifteen", "fifteenth")
    16 => ("sixteen", "sixteenth")
    17 => ("seventeen", "seventeenth")
    18 => ("eighteen", "eighteenth")
    19 => ("nineteen", "nineteenth")
    else => ("twenty", "twentieth")
  }
}
