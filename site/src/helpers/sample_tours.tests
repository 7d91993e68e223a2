// The sample, for tests that need a longer tour than the test tour. Its days have the ids 1 to 8,
// in order, and its spare day has the id 9.
import ../english/linking { link_day }
import ../rules/calendar { Departure }
import ../rules/proofread { Proof, proofread }
import ../rules/tour { Day, Tour }
import ../sample { sample_tour }
import ./changes { Move }

pub const untouched_sample = sample_tour()

// The counts that its prose can come to have, by their number.
pub const count_words: List<Text> = [
  "", "one", "two", "three", "four", "five", "six", "seven", "eight",
]

// A rougher change than `Moves`. Each move has a Bool that sets its day aside instead, which can
// happen to any day, and nothing is linked along the way.
pub type Shuffle = List<(Move, Bool)> where it.size <= 12

pub fn shuffled(
  shuffle: [(Move, Bool)],
  days_later: u8,
  take tour: Tour = untouched_sample,
) -> Tour {
  tour.departs = tour.departs.plus_days(days_later) else panic("that's within the year")
  for ((day, to), is_set_aside) in shuffle {
    tour.move(Int(day) % 9 + 1, if is_set_aside { :spare } else { :route }, Int(to) % 9)
  }

  tour
}

// The sample, with a text in place of one day's own.
pub fn sample_with(today: Size, text: Str, departs: Departure = untouched_sample.departs) -> Tour {
  var tour = copy untouched_sample
  tour.departs = departs
  tour.update(Day { ..tour.days[today], prose: link_day(tour, today, [:words(text)]) })
  tour
}

// It's none if the day that began at `today` has been set aside.
pub fn proof_if_on_route(tour: Tour, today: Size) -> Proof? {
  proofread(tour).first_where(proof => proof.day.id == untouched_sample.days[today].id)
}
