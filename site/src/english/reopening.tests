import ../helpers/changes { written }
import ../helpers/inputs { strung_together }
import ../helpers/tours { five_days }
import ../rules/calendar { Weekday }
import ../rules/proofread { proofread }

// Saves the test tour with this prose on day 1, and opens it again.
fn reopened(prose: [Piece], delay: Int = 0) -> Tour {
  var tour = five_days()
  tour.update(Day { ..tour.days[0], prose })
  tour.departs = tour.departs.plus_days(delay) else panic("that's within the year")
  read_tour(json.encode(tour)) else panic("it was saved just now")
}

fn todays(words: Str, weekday: Weekday) -> Piece {
  meaning = Meaning { about: :this_day, side: :same_day, says: :weekday(weekday) }
  :phrase(Phrase { lead: "", words, tail: "", grammar: :plain, meaning })
}

test "a weekday that had gone stale stays with its day, though another now has its date" {
  spans = proofread(reopened([todays("Monday", :monday), :words(" 10 May")], delay: -1))[0].spans
  expect spans.map(span => (span.piece.text(), span.status))
    == [(Text("Monday 10 May"), proofread.Status.flagged(:wrong_date))]
}

test "a date that an earlier release cut off at a line break is taken in, with its break" {
  spans = proofread(reopened([todays("Monday", :monday), :words(" \n10 May")], delay: 1))[0].spans
  expect spans.map(span => (span.piece.text(), span.status))
    == [(Text("Monday \n10 May"), proofread.Status.flagged(:wrong_date))]
}

test "a weekday that was unlinked stays unlinked" {
  prose: List<Piece> = [:unlinked("Monday"), :words(" 10 May")]
  expect reopened(prose).days[0].prose == prose
}

const fragments: List<Text> = [
  "Monday ", "Wednesday, ", "12 May", "the 10th", " 2027", " ", ". ", "we saw the castle ", "for ",
  "two nights", "one night", "’s ", "' ", "‘", "in Bath ", "the next ", "our last day ",
  "Stonehenge ",
]

type Picks = List<u8> where it.size <= 40

test "a tour from this release opens just as it was saved" (picks: Picks, delay: u8) {
  text = strung_together(fragments, picks)
  var tour = written(1, text)
  tour.departs = tour.departs.plus_days(Int(delay) % 15 - 7) else panic("that's within the year")
  link_tour(edit tour)
  expect read_tour(json.encode(tour)) == tour
}

test "a spare day that had no watches is read as it's opened, and not as it's put back" {
  var saved = five_days()
  saved.set_prose(2, [:words("Conwy Castle took ten days, unlike Stonehenge and Wells Cathedral.")])
  for id in [3, 4] { saved.move(id, :spare, 0) }
  var tour = read_tour(json.encode(saved)) else panic("it was saved just now")
  tour.move(3, :route, 2)
  link_tour(edit tour)
  expect proofread(tour)[2].due.map(watch => watch.words) == ["ten days", "Stonehenge"]
}
