// A weekday's own verb says which day it means. These are written on day 3, a Wednesday, of a tour
// that has a Monday at each end, and what a guest would read is checked against the route.
import ./english/linking { link_tour }
import ./helpers/changes { Moves, reshuffled, written }
import ./helpers/inputs { pick }
import ./helpers/reading { marked_up, position }
import ./helpers/tours { eight_days }
import ./rules/calendar { weekday_at }
import ./rules/listing
import ./rules/names { Name }
import ./rules/tour { Tour }

// Each is in the past tense and then in the present.
const verbs: List<(Text, Text)> = [
  ("saw", "see"),
  ("stopped at", "stop at"),
  ("left", "leave"),
  ("drove to", "drive to"),
  ("went to", "go to"),
  ("sped past", "speed past"),
  ("proceeded to", "proceed to"),
  ("agreed on", "need"),
  ("were at", "are at"),
  ("had tea at", "have booked tea at"),
  ("didn’t miss", "don’t miss"),
  ("all finally reached", "will finally reach"),
  ("very much liked", "quite like"),
  ("then found", "then find"),
]

// VERB is the weekday's own, whatever other verbs there are.
const sentences: List<Text> = [
  "We VERB Avebury on Monday.",
  "On Monday you VERB Avebury.",
  "On Monday, we VERB Avebury.",
  "On Monday morning, after tea and cake, we VERB Avebury.",
  "On Monday after a long drive we VERB Avebury.",
  "We VERB Avebury, in the rain, on Monday.",
  "We VERB the hills at 9.30 on Monday.",
  "We VERB the green hills and Avebury on Monday.",
  "We VERB Avebury and the green hills on Monday.",
  "Think of Avebury, which we VERB on Monday.",
  "We hope you VERB Avebury on Monday.",
  "You will recall that on Monday we VERB Avebury.",
  "We rest now, but on Monday we VERB Avebury.",
  "We rested, and on Monday we VERB Avebury.",
  "Dinner is included\nOn Monday we VERB Avebury.",
  "We rested\nOn Monday we VERB Avebury.",
  "On Monday, as we promised, we VERB Avebury.",
  "On Monday, as you know, we VERB Avebury.",
  "On Monday, having seen the hills, we VERB Avebury.",
  "On Monday we VERB Avebury near the inn we loved.",
  "We VERB Avebury on Monday, and we loved the inn.",
  "We VERB Avebury on Monday and hope to go again.",
]

type Listing = first | later | never_listed

// Writes a text, and lists Avebury on a day.
fn written_with_sight(text: Str, day: Int, order: Listing) -> Tour {
  var tour = eight_days()
  if order == :first { listing.set_visits(edit tour, day, [Name("Avebury")]) }
  tour = written(3, text, tour: tour)
  if order == :later { listing.set_visits(edit tour, day, [Name("Avebury")]) }
  link_tour(edit tour)
  tour
}

// The text with the weekday that a day now has, or else flagged if that's on the wrong side.
fn truth(tour: Tour, text: Str, day: Int, is_past: Bool) -> Text {
  at = tour.position_of(day) else return text.replace("Monday", "[Monday!]")
  gap = if is_past { position(tour, 3) - at } else { at - position(tour, 3) }
  text.replace("Monday", if 0 < gap < 7 { weekday_at(tour.departs, at).label } else { "[Monday!]" })
}

fn shown(tour: Tour) -> Text { marked_up(tour, 3).replace(" [reread Avebury]", "") }

test "a weekday gives the day that its verb's tense points to, or is flagged with no new words" (
  verb: u8,
  order: Listing,
  moves: Moves,
  days_later: u8,
) {
  (sentence, is_past) = (sentences[each(0..sentences.size)], each(true, false))
  (past, present) = pick(verbs, verb)
  (text, day) = if is_past {
    (sentence.replace("VERB", past), 1)
  } else {
    (sentence.replace("VERB", present), 8)
  }

  tour = reshuffled(written_with_sight(text, day, order), 3, moves, days_later: days_later)
  expect shown(tour) == truth(tour, text, day, is_past)
}

test "a verb that's left out is the one before, and another statement's verb isn't" (moves: Moves) {
  (text, is_past) = each(
    ("We packed and left on Monday.", true),
    ("We packed, then slowly drove west on Monday.", true),
    ("We saw the hills and the old ruined abbey on Monday.", true),
    ("We saw the hills bathed in light on Monday.", true),
    ("We left as the sun rose on Monday.", true),
    ("On Monday, when we left, the sun shone.", true),
    ("On Monday, bags packed, we left.", true),
    ("We stayed at the inn, which is old, on Monday.", true),
    ("We packed and set off on Monday.", true),
    ("We had tea and scones on Monday.", true),
    ("Having seen the hills on Monday, we rest.", true),
    ("We loved the inn and return on Monday.", false),
    ("We loved the inn and sleep in Wales on Monday.", false),
    ("We loved the inn and Monday promises more.", false),
    ("The coat you packed should help on Monday.", false),
    ("We loved the inn, and the ferry sails on Monday.", false),
    ("We booked early, so dinner on Monday is free.", false),
    ("We booked early; dinner on Monday.", false),
    ("The inn we enjoyed is ours again on Monday.", false),
    ("On Monday we return to the inn we enjoyed.", false),
    ("Monday was wet, we know.", true),
    ("We booked a table for Monday.", false),
    ("The inn we loved serves dinner on Monday.", false),
    ("The friends we met join us on Monday.", false),
    ("On Monday, as we promised, the coach takes us home.", false),
    ("The spa leaves you refreshed on Monday.", false),
    ("We stroll the lanes and walled gardens on Monday.", false),
    ("We are greeted with tea on Monday.", false),
    ("Before Monday’s long drive we rested.", false),
  )

  tour = reshuffled(written(3, text, tour: eight_days()), 3, moves)
  expect shown(tour) == truth(tour, text, if is_past { 1 } else { 8 }, is_past)
}

test "each weekday of a sentence has its own verb" {
  (text, marked) = each(
    (
      "We left on Monday and reach Wales on Friday.",
      "We left on [Monday!] and reach Wales on Friday.",
    ),
    (
      "We left on Monday and the ferry sails on Friday.",
      "We left on [Monday!] and the ferry sails on Friday.",
    ),
    ("We sail on Friday, but we left on Monday.", "We sail on Friday, but we left on [Monday!]."),
    ("On Tuesday and Monday we walked.", "On Monday and [Monday!] we walked."),
    (
      "We left Wales on Tuesday and the hills on Monday.",
      "We left Wales on Monday and the hills on [Monday!].",
    ),
  )

  expect shown(reshuffled(written(3, text, tour: eight_days()), 3, [(0, 3)])) == marked
}

test "the past tense about a day that's still to come is flagged, however the day is given" {
  time = each("Friday", "day 5", "Friday 14 May")
  expect shown(written(3, "We stopped for tea on {time}.")) == "We stopped for tea on [{time}!]."
}

test "a day's own weekday follows that day, though its verb is in the past tense" (moves: Moves) {
  text = each("On Wednesday we stopped for tea.", "We left early on Wednesday.")
  tour = reshuffled(written(3, text), 3, moves, days_later: 1)
  expect shown(tour) == text.replace("Wednesday", weekday_at(tour.departs, position(tour, 3)).label)
}
