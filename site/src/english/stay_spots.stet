// Wordings about days, nights and towns: "our third day", "three nights", "we return to".
import ../rules/meaning { DayScope, Rank, Saying, Scope }
import ../rules/prose { Grammar }
import ./numbers
import ./passage { Passage }
import ./places { Places }
import ./spots { Spot }
import ./time_spots { count_at, words_for_tour }

const the_hotel: List<Text> = ["our hotel", "your hotel", "the hotel", "this hotel"]

const ways_back: List<Text> = [
  "return to", "head back to", "drive back to", "travel back to", "come back to", "go back to",
  "arrive back in", "arrive back at", "returning to", "heading back to",
]

const ways_in: List<Text> = [
  "arrive in", "arrive at", "reach", "arriving in", "arriving at", "reaching",
]

const ways_out: List<Text> = [
  "leave", "leaving", "depart from", "depart", "departing from", "departing", "set off from",
  "set out from", "breakfast in", "wake up in", "wake in",
]

const ways_to_spend: List<Text> = [
  "where we spend", "where we will spend", "where we ll spend", "where you spend",
  "where you will spend", "where you ll spend",
]

const words_for_part: List<Text> = [
  "first", "last", "final", "next", "further", "another", "of", "on", "remaining", "other", "extra",
  "additional", "following",
]

// "Our first day in Wales" isn't the tour's first, and nor is "our first day trip".
const words_that_narrow: List<Text> = [
  "in", "at", "of", "on", "here", "there", "aboard", "ashore", "abroad", "among", "around", "near",
  "back", "off", "out", "trip", "tour", "excursion",
]

pub fn spot_at(passage: Passage, places: Places, at: Size) -> Spot? {
  ranked_night(passage, places, at)
    else ranked_day(passage, places, at)
    else next_nights(passage, places, at)
    else counted_nights(passage, places, at)
    else hyphenated_length(passage, places, at)
    else reaching(passage, places, at)
    else leaving(passage, places, at)
}

fn ranked_night(passage: Passage, places: Places, at: Size) -> Spot? {
  opener = passage.tokens[at].word
  if opener is not "our" | "your" | "the" | "a" | "one" { return none }
  (rank, words_end) = try rank_at(passage, passage.then(at + 1, ["very"]) else at + 1)
  (scope, end) = scope_at(passage, places, words_end) else {
    // "The first night" may be a play's, and "our last night in Wales" isn't the tour's last.
    if passage.next(words_end) is "in" | "at" | "of" | "on" { return none }
    if rank is :nth_of(_, _) {
      (Scope.same_town, words_end)
    } else if opener == "the" {
      return none
    } else {
      (Scope.whole_tour, words_end)
    }
  }

  spot = Spot { ..Spot(at, words_end, :night(scope, rank)), end }
  if opener is "a" | "one" {
    Spot { ..spot, grammar: :possessive }
  } else {
    Spot { ..spot, words_first: at + 1 }
  }
}

// Reads "second night", "final evening" or "first of two nights".
fn rank_at(passage: Passage, at: Size) -> (Rank, Size)? {
  word = passage.next(at)
  if numbers.read_ordinal(word) is some(number)
      and passage.then(at + 1, ["of our", "of your", "of"]) is some(next) {
    total = try count_at(passage, next)
    return (Rank.nth_of(number, total), try passage.then(next + 1, ["nights"]))
  }

  end = try passage.then(at + 1, ["night", "evening"])
  (try read_rank(word), end)
}

fn read_rank(word: Str) -> Rank? {
  match word {
    "last" | "final" => Rank.last
    "only" => Rank.only
    else => Rank.nth(try numbers.read_ordinal(word))
  }
}

// Reads "our third day", "the last day of the tour" or "our first full day in Bath".
fn ranked_day(passage: Passage, places: Places, at: Size) -> Spot? {
  opener = passage.tokens[at].word
  if opener is not "our" | "your" | "the" { return none }
  word = passage.then(at + 1, ["very"]) else at + 1
  rank = try read_rank(passage.next(word))
  words_end = try passage.then(word + 1, ["day", "full day"])
  is_full = passage.next(word + 1) == "full"
  of_tour = if is_full { DayScope.full_days } else { DayScope.all_days }
  (scope, end) = match scope_at(passage, places, words_end) {
    some((:whole_tour, end)) => (of_tour, end)
    some((:town(name), end)) if is_full => (DayScope.full_days_in(name), end)
    else => {
      is_narrowed =
        words_that_narrow.has(passage.next(words_end)) or passage.has_joint(words_end, :hyphen)
      if is_narrowed or opener == "the" { return none }
      (of_tour, words_end)
    }
  }

  Spot { ..Spot(at, words_end, :ranked_day(scope, rank)), words_first: at + 1, end }
}

// Reads "in Bath", "at the Swan", "here" or "of the tour".
fn scope_at(passage: Passage, places: Places, at: Size) -> (Scope, Size)? {
  if passage.next(at) == "here" { return (Scope.same_town, at + 1) }
  place = try passage.then(at, ["in", "at", "on", "of"])
  if places.hotel_at(passage, place) is some((name, end)) { return (Scope.hotel(name), end) }
  if places.town_at(passage, place) is some((name, end)) { return (Scope.town(name), end) }
  if passage.then(place, the_hotel) is some(end) { return (Scope.same_hotel, end) }
  noun = try passage.then(place, ["the", "our", "your", "this"])
  (Scope.whole_tour, try passage.then(noun, words_for_tour))
}

// Reads "the next three nights", with or without a place.
fn next_nights(passage: Passage, places: Places, at: Size) -> Spot? {
  number = try passage.after(at, ["the next"])
  if passage.next(number) == "" or passage.has_joint(number + 1, :hyphen) { return none }
  count = try count_at(passage, number)
  words_end = try passage.then(number + 1, ["nights"])
  (scope, end) = scope_at(passage, places, words_end) else {
    // "The next two nights in Wales" may be in two towns.
    if passage.next(words_end) is "in" | "at" | "of" | "on" { return none }
    (where_spent(passage, places, at) else Scope.same_town, words_end)
  }

  if scope == :whole_tour { return none }
  Spot { ..Spot(at, words_end, :nights_left(scope, count)), end }
}

fn counted_nights(passage: Passage, places: Places, at: Size) -> Spot? {
  count = try count_at(passage, at)
  if passage.has_joint(at + 1, :hyphen) { return none }
  words_end = try passage.then(at + 1, ["nights", "night"])

  // "The first two nights" may be only a part of the stay, and so may "two nights of the tour".
  is_some_of = passage.next(words_end) == "of" and passage.previous(at) is not "all" | "the"
  if is_some_of or words_for_part.has(passage.previous(at)) { return none }

  if scope_at(passage, places, words_end) is some((scope, end)) {
    return Spot { ..Spot(at, words_end, length_of(scope, count)), end }
  }

  if is_away_from_home(passage, at, words_end) {
    return Spot { ..Spot(at, words_end, :tour_nights(count)), end: words_end + 1 }
  }

  if passage.next(words_end) is "in" | "on" | "only" { return none }
  scope = if passage.previous(at) is "for" | "stay" {
    Scope.same_hotel
  } else {
    try where_spent(passage, places, at)
  }

  Spot(at, words_end, :stay_length(scope, count))
}

// "Conwy is two nights away" is a wait, and "two nights away from Bath" is a side trip.
fn is_away_from_home(passage: Passage, first: Size, end: Size) -> Bool {
  passage.next(end) == "away"
    and passage.previous(first) is not "is" | "s" | "only" | "just" | "still" | "now"
    and (passage.next(end + 1) is not "from" | "in" | "at"
      or passage.then(end + 1, ["from home"]) is not none)
}

// If "where we spend" leads up to a position, it's of the hotel or town that's named just before
// it, or else of that night's town.
fn where_spent(passage: Passage, places: Places, at: Size) -> Scope? {
  opening = try passage.start_of(at, ways_to_spend)
  if opening >= 2 and passage.after(opening - 2, the_hotel) is not none { return Scope.same_hotel }
  for first in 0..opening {
    if places.hotel_at(passage, first) is some((name, end)) and end == opening {
      return Scope.hotel(name)
    }

    if places.town_at(passage, first) is some((name, end)) and end == opening {
      return Scope.town(name)
    }
  }

  Scope.same_town
}

fn length_of(scope: Scope, nights: Int) -> Saying {
  if scope == :whole_tour { :tour_nights(nights) } else { :stay_length(scope, nights) }
}

// Reads "a two-night stay" or "eight-day tour".
fn hyphenated_length(passage: Passage, places: Places, at: Size) -> Spot? {
  has_article = passage.tokens[at].word is "a" | "an" and passage.next(at + 1) != ""
  number = if has_article { at + 1 } else { at }
  count = try count_at(passage, number)
  if not passage.has_joint(number + 1, :hyphen) { return none }
  (unit, noun) = (passage.next(number + 1), number + 2)

  // "A two-day trip" is as likely to be a part of the tour, or someone else's.
  is_ours = passage.is_led_by(number, ["our", "your", "this"])
  if passage.next(noun) is "trip" | "journey" and not is_ours { return none }
  (says, end) = if passage.then(noun, words_for_tour) is some(end) and unit is "day" | "night" {
    (if unit == "day" { Saying.tour_days(count) } else { Saying.tour_nights(count) }, end)
  } else if unit == "night" and passage.next(noun) == "stay" {
    (scope, end) = scope_at(passage, places, noun + 1) else (Scope.same_hotel, noun + 1)
    (length_of(scope, count), end)
  } else {
    return none
  }

  grammar = if has_article { Grammar.compound_with_article } else { Grammar.compound }
  Spot { ..Spot(at, noun, says), end, grammar }
}

fn reaching(passage: Passage, places: Places, at: Size) -> Spot? {
  // In "our return to Bath" it's a noun, which "arrive in" couldn't replace.
  if passage.previous(at) is "our" | "your" | "the" | "a" | "their" | "his" | "her" | "of"
      | "within" {
    return none
  }

  back = passage.after(at, ways_back)
  words_end = try (back else passage.after(at, ways_in))
  grammar = if passage.tokens[at].word.ends_with("ing") {
    Grammar.participle
  } else {
    Grammar.plain
  }

  if places.town_at(passage, words_end) is some((town, end)) {
    return Spot { ..Spot(at, words_end, :reaching_town(town, back is not none)), end, grammar }
  }

  if passage.then(words_end, the_hotel) is some(end) {
    return Spot { ..Spot(at, words_end, :reaching_hotel(back is not none)), end, grammar }
  }

  // Going back to a sight is a look back at the first visit.
  time_spots.looking(:back, at, try back)
}

fn leaving(passage: Passage, places: Places, at: Size) -> Spot? {
  (town, end) = try places.town_at(passage, try passage.after(at, ways_out))
  Spot(at, end, :leaving(town))
}
