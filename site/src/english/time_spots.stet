// Wordings that say when something happens: "yesterday", "on Friday", "we saw".
import ../rules/calendar { Weekday }
import ../rules/meaning { Side }
import ./dates
import ./numbers
import ./passage { Passage }
import ./spots { Spot }
import ./tenses
import ./verb_forms { may_follow_day }
import ./verbs
import ./word_classes { parts_of_day }

pub const words_for_tour: List<Text> = ["tour", "trip", "holiday", "journey", "break", "itinerary"]

// These can come before a time that opens its sentence.
const openers: List<Text> = [
  "and", "but", "so", "then", "on", "by", "from", "early", "earlier", "late", "later", "last",
  "next", "this", "first", "thing",
]

// These happen on their own day of the week, wherever the tour is.
const weekly_events: List<Text> = [
  "market", "markets", "roast", "lunch", "brunch", "service", "mass", "evensong", "fair", "matinee",
  "concert", "parade",
]

// Each is the first half of a day's name, as in "Shrove Tuesday".
const feast_names: List<Text> = [
  "advent", "ash", "black", "bloody", "easter", "good", "holiday", "holy", "maundy", "mothering",
  "palm", "remembrance", "shrove", "trinity", "whit",
]

pub fn spot_at(passage: Passage, at: Size) -> Spot? {
  named_day(passage, at)
    else last_night(passage, at)
    else counted_days(passage, at)
    else dated_weekday(passage, at)
    else weekday(passage, at)
    else day_number(passage, at)
    else vague_time(passage, at)
    else tensed_verb(passage, at)
}

// A time that opens its sentence, or a new statement in it, as in "we rest, but tomorrow". Returns
// the position after it, and after any part of the day that goes with it.
pub fn opening_time(passage: Passage, at: Size) -> Size? {
  var first = at
  while openers.has(passage.previous(first)) { first -= 1 }
  word = passage.tokens[first].word
  is_opening = passage.has_joint(first, :stop)
    or word == "but"
    or (passage.has_joint(first, :pause)
      and (word is "and" | "so" or passage.gap_before(first).has(';')))
  if not is_opening { return none }
  spot = try spot_at(passage, at)
  if not spot.says.tells_when() and vague_time(passage, at) is none { return none }
  passage.then(spot.end, parts_of_day) else spot.end
}

fn named_day(passage: Passage, at: Size) -> Spot? {
  wordings = [
    ("the day before yesterday", -2),
    ("yesterday", -1),
    ("today", 0),
    ("tomorrow", 1),
    ("the day after tomorrow", 2),
  ]

  for (wording, gap) in wordings {
    end = passage.after(at, [wording]) else continue

    // "Today" needs no link of its own, and "the stars of tomorrow" aren't on the itinerary.
    needs_visit = gap == 0 or (passage.previous(at) == "of" and passage.next(end) != "s")
    return Spot { ..suited_to_sentence(passage, at, end, gap), needs_visit }
  }

  none
}

// Looks at the words on either side, to see whether "in two days" could take this day's place.
fn suited_to_sentence(passage: Passage, first: Size, end: Size, gap: Int) -> Spot {
  near = Spot(first, end, :near_day(gap))
  follows_preposition = passage.previous(first) is "until" | "till" | "for" | "of" | "from" | "by"
    | "before" | "after" | "since" | "to"
  tail_end = passage.then(end, parts_of_day) else end
  if passage.next(tail_end) == "s" { return Spot { ..near, end: tail_end + 1 } }

  // A weekday reads well whether or not it's the subject, where "in two days offers" doesn't.
  is_subject = passage.previous(first) is "" | "and" | "but" | "as" | "because"
    and passage.next(tail_end) != ""
    and may_follow_day(passage.next(tail_end), passage.tokens[tail_end].is_capitalized)
  if follows_preposition or is_subject { return Spot { ..near, end: tail_end } }
  if tail_end > end or passage.previous(first) is "early" | "late" | "earlier" | "later" {
    return Spot { ..near, end: tail_end, grammar: :adverb }
  }

  Spot(first, end, :days_away(gap))
}

// It's only yesterday's in "last night's", or when its own verb is in the past tense.
fn last_night(passage: Passage, at: Size) -> Spot? {
  end = try passage.after(at, ["last night"])
  if is_ranked(passage, at) { return none }
  is_yesterdays = passage.next(end) == "s" or tenses.is_last_night_past(passage, at, end)
  if is_yesterdays { suited_to_sentence(passage, at, at + 1, -1) } else { none }
}

// Whether the words beside "last night" make it the last of several, whatever the tense.
fn is_ranked(passage: Passage, at: Size) -> Bool {
  has_owner = passage.previous(at) is "our" | "your" | "their" | "his" | "her" | "the" | "this"
    | "a" | "one" | "very" | "s"
  is_next_to_last = passage.has_joint(at, :hyphen)
    or (at >= 2 and passage.after(at - 2, ["second to", "next to"]) is not none)
  is_nth_and_last =
    passage.previous(at) == "and" and numbers.read_ordinal(passage.previous(at - 1)) is not none
  has_owner or is_next_to_last or is_nth_and_last or passage.next(at + 2) == "of"
}

fn counted_days(passage: Passage, at: Size) -> Spot? {
  if count_at(passage, at) is some(count)
      and passage.then(at + 1, ["days ago", "nights ago"]) is some(end) {
    return Spot(at, end, :days_away(-count))
  }

  if passage.tokens[at].word != "in" or passage.next(at + 1) == "" { return none }
  count = try count_at(passage, at + 1)
  if passage.then(at + 2, ["days time"]) is some(end) { return Spot(at, end, :days_away(count)) }
  end = try passage.then(at + 2, ["days"])
  if tenses.is_how_long_it_took(passage, at) { return none }
  Spot { ..Spot(at, end, :days_away(count)), needs_visit: passage.previous(at) != "" }
}

// Half of "twenty-one", "2-3" or "two or three" isn't a count.
pub fn count_at(passage: Passage, at: Size) -> Int? {
  if passage.has_joint(at, :hyphen) or passage.previous(at) == "or" { return none }
  count = try numbers.read_cardinal((try passage.tokens.get(at)).word)
  if count > 0 { count } else { none }
}

pub fn dated_weekday(passage: Passage, at: Size) -> Spot? {
  day = try Weekday.from_name(passage.tokens[at].word)
  (date, end) = try dates.date_at(passage, at + 1)
  Spot(at, end, :dated(day, date))
}

fn weekday(passage: Passage, at: Size) -> Spot? {
  day = try Weekday.from_name(passage.tokens[at].word)

  // A museum that's "closed on Monday" is closed whichever day we come.
  if at >= 2 and passage.after(at - 2, ["closed on", "open on", "shut on"]) is not none {
    return none
  }

  after = passage.then(at + 1, parts_of_day) else at + 1
  noun = if passage.next(after) == "s" { after + 1 } else { after }
  if passage.then(noun, weekly_events) is some(end) {
    return Spot { ..Spot(at, at + 1, :fixed_weekday(day)), end }
  }

  if passage.previous(at) is "every" | "each" or feast_names.has(passage.previous(at)) {
    return Spot(at, at + 1, :fixed_weekday(day))
  }

  Spot(at, at + 1, :weekday(day))
}

fn day_number(passage: Passage, at: Size) -> Spot? {
  is_label = passage.tokens[at].is_capitalized
    or passage.previous(at) is "on" | "of" | "until" | "from" | "by"
  if passage.tokens[at].word != "day" or not is_label or passage.next(at + 1) == "" { return none }
  if passage.has_joint(at + 2, :hyphen) { return none }
  Spot(at, at + 2, :day_number(try count_at(passage, at + 1)))
}

fn vague_time(passage: Passage, at: Size) -> Spot? {
  word = passage.tokens[at].word
  if word is not "earlier" | "later" { return none }
  noun = try passage.then(try passage.then(at + 1, ["in", "on"]), ["the", "our", "your", "this"])
  end = try passage.then(noun, words_for_tour)
  looking(if word == "earlier" { :back } else { :ahead }, at, end)
}

fn tensed_verb(passage: Passage, at: Size) -> Spot? {
  if verbs.having_seen_at(passage, at) is some(end) { return looking(:back, at, end) }
  if passage.after(at, ["revisit", "revisiting"]) is some(end) { return looking(:back, at, end) }
  looking(:ahead, at, try verbs.will_see_at(passage, at))
}

pub fn looking(side: Side, first: Size, end: Size) -> Spot {
  Spot { ..Spot(first, end, :some_time), side, needs_visit: true }
}
