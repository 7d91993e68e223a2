// A rewrite has to leave a sentence that can be printed.
import ./english/linking { link_tour }
import ./rules/fixtures { five_days }
import ./rules/proofread { proofread }
import ./rules/prose { text_of }

// Writes a text on a day of the test tour, moves that day, and gives what it shows there.
fn shown(text: Str, written_on: Size, moved_to: Size) -> Text {
  var tour = five_days()
  tour.set_prose(written_on - 1, [:words(text)])
  link_tour(edit tour)
  tour.move(written_on, :route, moved_to - 1)
  text_of(proofread(tour)[moved_to - 1].pieces())
}

test "a sentence that began with a digit still begins with a capital" {
  expect shown("3 days ago we saw Stonehenge.", 4, 2) == "Yesterday we saw Stonehenge."
}

test "a day that does something is still a day" {
  expect shown("Tomorrow offers a free afternoon.", 2, 1) == "Wednesday offers a free afternoon."
}
