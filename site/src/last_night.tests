// "Last night" is only yesterday's if it's possessive, or its own verb is in the past tense. These
// are written on day 3, and what a guest would read is checked against the route.
import ./helpers/changes { Moves, reshuffled, written }
import ./helpers/inputs { pick, split_at_brackets }
import ./helpers/reading { marked_up, position }
import ./rules/calendar { weekday_at }

const openings: List<Text> = [
  "",
  "Dinner and ",
  "Farewell dinner, ",
  "On our third and ",
  "We enjoy a well-earned ",
  "We drive back for ",
  "Enjoy a long relaxed ",
  "The much anticipated ",
  "Guided walk and ",
  "Farewell dinner followed by ",
  "We arrived on time, and now it’s dinner and ",
  "We saw the hills, then dinner and ",
  "We packed early and enjoy a calm ",
  "The inn, which was built for kings, hosts ",
  "The inn we loved is ours for ",
]

const endings: List<Text> = [
  "",
  " in Bath",
  " at leisure",
  " spent in Bath",
  " in Bath is free",
  ", we dine by the river",
  ", bags packed, we dine out",
  " we dine at the inn we loved",
  " in the town we loved",
  " in the old walled town",
  " in Bath, where Jane Austen lived",
  " in Bath, which was founded by the Romans",
  " in Bath with dinner included",
  " in Bath, dinner provided",
  " in Bath, a city the Romans built",
  " in Bath followed by a show",
  " in Bath; we loved it",
  " in Bath, and we loved it",
]

test "with no past tense of its own, last night is never rewritten, and is watched" (
  opening: u8,
  moves: Moves,
  days_later: u8,
) {
  (before, after) = (pick(openings, opening), endings[each(0..endings.size)])
  words = if before == "" { "Last night" } else { "last night" }
  tour = reshuffled(written(3, "{before}{words}{after}."), 3, moves, days_later: days_later)
  is_same_route = tour.days.map(day => day.id) == [1, 2, 3, 4, 5]
  expect marked_up(tour, 3)
    == "{before}{words}{after}.{if is_same_route { "" } else { " [reread {words}]" }}"
}

test "the last of several nights isn't yesterday's, even in the past tense" {
  text = each(
    "On our third and last night we dined out.",
    "We spent our second and last night in Wales.",
    "We loved the last night of the Proms.",
    "Our last night in Wales was wet.",
  )

  expect marked_up(reshuffled(written(3, text), 3, [(0, 1)]), 3) == "{text} [reread last night]"
}

// The words in brackets are rewritten. Each has the word that comes before its weekday, if any.
const looks_back: List<(Text, Text)> = [
  ("[Last] night we dined by the river.", "On "),
  ("[Last] night, after a long drive, you slept well.", "On "),
  ("[Last] night after a long drive we ate well.", "On "),
  ("[Last] night in Bath we met the mayor.", "On "),
  ("[Last] night at the inn we met the mayor.", "On "),
  ("[Last] night at the inn we dined by the river.", "On "),
  ("[Last] night the chef served lamb.", "On "),
  ("[Last] night in Bath the band played.", "On "),
  ("[Last] night was wet.", ""),
  ("[Last] night brought rain.", ""),
  ("[Last] night’s rain is gone.", ""),
  ("It’s a reminder of [last] night’s show.", ""),
  ("It rained [last] night.", "on "),
  ("Rain fell [last] night, so we take the coach.", "on "),
  ("The choir in the square sang [last] night.", "on "),
  ("Our guide told us of it [last] night.", "on "),
  ("We enjoyed dinner and a show [last] night.", "on "),
  ("We return to the inn where we dined [last] night.", "on "),
  ("We hope you slept well [last] night.", "on "),
]

test "otherwise it gives the night before, or is flagged" (moves: Moves, days_later: u8) {
  (sentence, on) = looks_back[each(0..looks_back.size)]
  (before, word, after) = split_at_brackets(sentence)
  tour = reshuffled(written(3, "{before}{word}{after}"), 3, moves, days_later: days_later)
  shown = marked_up(tour, 3)
  if tour.position_of(2) is some(at) and at < position(tour, 3) {
    weekday = weekday_at(tour.departs, at).label
    expect shown == "{before}{if at + 1 == position(tour, 3) { word } else { on + weekday }}{after}"
  } else {
    expect shown.starts_with("{before}[{word} night") and shown.contains("!]")
  }
}
