// Ordinary brochure prose that only resembles a phrase. It must come through any reshuffle as it
// was written.
import ./english/linking { link_tour }
import ./rules/fixtures { five_days }
import ./rules/proofread { proofread }
import ./rules/prose { text_of }

// Writes a text on day 2, which has that id, and gives what's shown there after some changes.
fn shown_after(text: Str, moves: [(u8, u8)], days_later: Int) -> Text {
  var tour = five_days()
  tour.set_prose(1, [:words(text)])
  link_tour(edit tour)
  tour.departs = tour.departs.plus_days(days_later) else panic("that's within the year")
  for (day, position) in moves {
    tour.move(Int(day) % 5 + 1, :route, Int(position) % 5)
    link_tour(edit tour)
  }

  text_of(proofread(tour)[tour.position_of(2) else panic("it's never set aside")].pieces())
}

test "a promise, a side trip and a feast day keep their words" {
  text = each(
    "Dinner is included on two nights of the tour.",
    "We take a one-day trip to Wells.",
    "We have a memorable last night in Bath.",
    "The fair began on Shrove Tuesday.",
  )

  expect shown_after(text, [(1, 2)], 1) == text
}
