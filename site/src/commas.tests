// A time that opens its sentence follows the same thing, with or without a comma after it.
import ./helpers/changes { Moves, reshuffled, written }
import ./helpers/inputs { pick }
import ./helpers/reading { marked_up, meanings }

const times: List<Text> = [
  "Tomorrow", "Yesterday", "Today", "Tomorrow morning", "Early tomorrow", "And tomorrow",
  "The day after tomorrow", "In two days", "In three days’ time", "Two days ago", "Last night",
  "On Tuesday", "On Wednesday evening", "Next Thursday", "By Friday", "On day 4",
  "This Tuesday", "On Thursday the 13th", "On Thursday 13 May", "On Tuesday, May 11th, 2027",
  "Later in the tour", "Earlier in our trip",
  "We rest. Tomorrow", "We rest, but tomorrow",
]

const statements: List<Text> = [
  "we visit Conwy Castle",
  "we saw Conwy Castle",
  "we stopped at the cathedral",
  "we will see the baths",
  "we see the castle and the cathedral",
  "the castle and the garden await us",
  "we reach Conwy",
  "we leave Bath for our only night in Conwy",
  "we rest",
  "we stopped for tea",
  "we saw the hills",
  "we return to the inn we enjoyed",
  "after lunch, we visit Conwy Castle",
  "having seen the hills, we rest",
  "and not before, we see Stonehenge",
]

test "a comma after an opening time changes no link, flag or rewrite" (
  statement: u8,
  day: u8,
  moves: Moves,
  days_later: u8,
) {
  (time, rest) = (times[each(0..times.size)], pick(statements, statement))
  id = Int(day) % 5 + 1
  plain = reshuffled(written(id, "{time} {rest}."), id, moves, days_later: days_later)
  paused = reshuffled(written(id, "{time}, {rest}."), id, moves, days_later: days_later)
  expect meanings(paused, id) == meanings(plain, id)
  expect marked_up(paused, id).replace(",", "") == marked_up(plain, id).replace(",", "")
}

test "whatever stands between an opening time and its verb, it's flagged if its sight is elsewhere" {
  (day, between) =
    (each(1, 2, 4), each(",", ", however,", ", after breakfast,", " at dawn,", ", as promised,"))
  shown = marked_up(written(day, "Tomorrow{between} we visit Conwy Castle."), day)
  expect shown.starts_with("[Tomorrow") == (day != 2)
}

test "a comma still parts any other time from a sight that comes after it" {
  text = each(
    "We rest tomorrow, Wells Cathedral comes later.",
    "Unlike yesterday, we see Wells Cathedral.",
    "After yesterday’s climb, we think of Wells Cathedral.",
    "Tomorrow we rest, and we think of Wells Cathedral.",
    "Tomorrow is free, we think, unlike Wells Cathedral.",
  )

  expect meanings(written(2, text), 2).map(meaning => meaning.about is :day(_)) == [true]
}
