import ../helpers/inputs { split_at_brackets }
import ../helpers/tours { five_days }

// The sights that are in the castle's list, for the time that's in brackets.
fn with_castle(bracketed: Str) -> List<Text> {
  tour = five_days()
  (before, time, after) = split_at_brackets(bracketed)
  setting = Setting(tour, 1, "{before}{time}{after}")
  first = setting.passage.words_before(before.size)
  end = setting.passage.words_before(before.size + time.size)
  listed_with(setting, first, end, Name("Conwy Castle"), tour.days[2]).map(name => name.text)
}

const lists: List<Text> = [
  "FIRST and SECOND",
  "both FIRST and SECOND",
  "FIRST, SECOND",
  "FIRST, and SECOND",
  "FIRST & SECOND",
  "FIRST and then SECOND",
  "FIRST, SECOND and Llandudno",
  "the green hills, FIRST, a slate mine, two old mills, Llandudno and SECOND",
  "FIRST, the smallest house in Britain, and SECOND",
  "FIRST (built long ago) and SECOND",
  "FIRST, far younger than Stonehenge, and SECOND",
  "FIRST, which is younger than Stonehenge, and SECOND",
  "FIRST in the morning and SECOND in the afternoon",
]

test "a list is read in either order, wherever its time stands" {
  (castle, garden) = each(("Conwy Castle", "Bodnant Garden"), ("the castle", "the garden"))
  (first, second) = each((castle, garden), (garden, castle))
  list = lists[each(0..lists.size)].replace("FIRST", first).replace("SECOND", second)
  for sentence in [
    "[Tomorrow] we see LIST.",
    "We rest. On [Wednesday], we see LIST with a guide. Stonehenge is done.",
    "We see LIST [in two days].",
    "We saw LIST on [Wednesday, May 12th].",
    "[Yesterday] we saw LIST, and then we dined.",
  ] {
    text = sentence.replace("LIST", list)
    expect (text, with_castle(text)) == (text, [Text("Bodnant Garden")])
  }
}

test "a list may be its sentence's subject, and its sights may be described" {
  text = each(
    "Conwy Castle and Bodnant Garden are ours [tomorrow].",
    "[Tomorrow] the castle and the garden await us.",
    "Unlike Stonehenge, the castle and the garden are ours [tomorrow].",
    "It's like the garden and the castle, which we saw [yesterday].",
    "It's like the castle and the garden we saw [yesterday].",
    "[Tomorrow] we see a castle and Bodnant Garden.",
    "[Tomorrow] we see mighty Conwy Castle and the world-famous Bodnant Garden together.",
    "[Tomorrow] we see the walls of Conwy Castle and the long terraces of Bodnant Garden.",
    "[Tomorrow] we see the castle and Bodnant Garden’s terraces.",
    "[Tomorrow] we see the castle and the garden, and Stonehenge is forgotten.",
    "[Tomorrow] we see the castle and the garden, and on Thursday the cathedral.",
  )

  expect with_castle(text) == ["Bodnant Garden"]
}

test "a sight that's only named beside the list isn't in it" {
  text = each(
    "[Tomorrow] we see Conwy Castle, far younger than Stonehenge.",
    "[Tomorrow] we see Conwy Castle, far younger than Stonehenge and the baths.",
    "[Tomorrow] we see Conwy Castle, which is younger than the baths and Stonehenge.",
    "[Tomorrow] we see Conwy Castle, the equal of Stonehenge.",
    "[Tomorrow] we see Conwy Castle, a rival to Avebury and Stonehenge.",
    "[Tomorrow] we see Conwy Castle and remember Avebury and Stonehenge.",
    "[Tomorrow] we see Conwy Castle and the coach passes Stonehenge.",
    "[Tomorrow] we see Conwy Castle, and the Roman Baths are forgotten.",
    "[Tomorrow] we see Conwy Castle or Wells Cathedral.",
    "[Tomorrow] we see Conwy Castle; Wells Cathedral, and Stonehenge, can wait.",
    "[Tomorrow] we see Conwy Castle and a cathedral.",
    "[Tomorrow] we see Conwy Castle and Ashton Windmill.",
    "[Tomorrow] we see Conwy Castle after Stonehenge and the baths.",
    "[Tomorrow] we see Conwy Castle, and the cathedral on Thursday.",
    "[Tomorrow] we see Conwy Castle, and the cathedral the day after.",
    "[Tomorrow] we see Conwy Castle. Stonehenge and the baths are done.",
    "Today we see the baths and the castle [tomorrow].",
    "We see the castle [tomorrow] and the cathedral after that.",
    "Unlike Stonehenge, Conwy Castle is ours [tomorrow].",
    "After Stonehenge and the baths, [tomorrow] we see the castle.",
    "Having seen Stonehenge, Conwy Castle, our next stop, will seem new [tomorrow].",
    "We saw Avebury, Stonehenge, and Conwy Castle is ours [tomorrow].",
  )

  expect with_castle(text).is_empty()
}

test "what we saw ends at a town or a remark, where a time's list reads on" {
  (between, is_seen) = each(("the green hills", true), ("Llandudno", false), ("far off", false))
  list = "Conwy Castle, {between}, and Bodnant Garden."
  seen = seen_after(Setting(five_days(), 3, "We saw {list}"), 0).map(mention => mention.name.text)
  expect seen.has("Bodnant Garden") == is_seen
  expect with_castle("[Tomorrow] we see {list}") == ["Bodnant Garden"]
}

test "a described sight is only in a time's list by its full name" {
  expect with_castle("[Tomorrow] we see the castle and the lovely garden.").is_empty()
  expect with_castle("[Tomorrow] we see the castle and the lovely Bodnant Garden.")
    == ["Bodnant Garden"]
}
