import ../helpers/tours { five_days }
import ./calendar { WrittenDate }
import ./meaning { Side }
import ./prose { Phrase }

// Day 2 of the test tour says "Tuesday 18 May", and then the tour is put off for a week.
fn is_flagged_on_its_own_date(side: Side) -> Bool {
  var tour = five_days()
  meaning = Meaning {
    about: :unknown,
    side,
    says: :dated(:tuesday, WrittenDate { day: 18, month: 5 }),
  }

  tour.set_prose(1, [
    :phrase(Phrase { lead: "", words: "Tuesday 18 May", tail: "", grammar: :plain, meaning }),
  ])
  tour.departs = tour.departs.plus_days(7) else panic("that's within the year")
  tie_stray_dates(edit tour)
  proofread(tour)[1].spans[0].status is :flagged(_)
}

test "a stray date follows its own day once that has it, unless it looks back" {
  expect not is_flagged_on_its_own_date(:ahead)
  expect is_flagged_on_its_own_date(:back)
}
