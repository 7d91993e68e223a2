// A rewrite has to leave a sentence that can be printed.
import ./helpers/changes { written }
import ./helpers/reading { shown }

// Writes a text on a day of the test tour, moves that day, and gives what it shows there.
fn shown_when_moved(text: Str, day: Size, to: Size) -> Text {
  var tour = written(day, text)
  tour.move(day, :route, to - 1)
  shown(tour, day)
}

test "a sentence that began with a digit still begins with a capital" {
  expect shown_when_moved("3 days ago we saw Stonehenge.", 4, 2) == "Yesterday we saw Stonehenge."
}

test "a day that does something is still a day" {
  expect shown_when_moved("Tomorrow offers a free afternoon.", 2, 1)
    == "Wednesday offers a free afternoon."
}

test "a rewrite has a capital just when it opens a sentence" {
  (before, is_opening) = each(
    ("", true),
    ("We rest. ", true),
    ("Look up!\n", true),
    ("Why? “", true),
    ("We rest, as ", false),
    ("We rest; ", false),
  )
  time =
    each("3 days ago", "3 nights ago", if is_opening { "Three days ago" } else { "three days ago" })
  text = shown_when_moved("{before}{time} we saw Stonehenge.", 4, each(2, 3, 5))
  first = text[before.size]
  expect first.is_digit() or (first is 'A'..='Z') == is_opening
}

test "a day is given its weekday if it's the verb's subject, and a count if it's not" {
  before = each("", "We rest, for ", "We rest and ")
  verb = each("offers", "promises", "holds", "has", "should bring", "may bring", "can bring")
  expect shown_when_moved("{before}tomorrow {verb} more.", 2, 1) == "{before}Wednesday {verb} more."
  rest = each("we sail", "as usual we sail", "this all ends", "its gates swing", "Wales awaits")
  expect shown_when_moved("Tomorrow {rest}.", 2, 1) == "In two days {rest}."
}
