// The tours that tests start from. The test tour leaves London on Monday 10 May 2027, and its days
// have the ids 1 to 5.
import time
import ../rules/names { Name }
import ../rules/tour { Day, Tour }

pub fn day(visits: [Str], ends_in: Str, hotel: Str) -> Day {
  Day {
    id: 0,
    visits: visits.map(visit => Name(visit)),
    ends_in: Name(ends_in),
    hotel: Name(hotel),
  }
}

pub fn five_days() -> Tour {
  var tour = Tour("Test", "London", time.Date { year: 2027, month: 5, day: 10 })
  _ = tour.add(0, day(["Stonehenge"], "Bath", "The Swan"))
  _ = tour.add(1, day(["Roman Baths"], "Bath", "The Swan"))
  _ = tour.add(2, day(["Conwy Castle", "Bodnant Garden"], "Conwy", "Quay Hotel"))
  _ = tour.add(3, day(["Wells Cathedral"], "Bath", "The Crescent"))
  _ = tour.add(4, day([], "London", ""))
  tour
}

// The test tour, with a Monday at each end. It sees Stonehenge on the first and Kew on the last.
pub fn eight_days() -> Tour {
  var tour = five_days()
  for _ in 0..2 { _ = tour.add(5, Day { id: 0 }) }
  _ = tour.add(7, Day { id: 0, visits: [Name("Kew")] })
  tour
}
