import time
import ./tour { Day }

fn round_trip() -> Tour {
  var tour = Tour("Test", "London", time.Date { year: 2027, month: 5, day: 10 })
  _ = tour.add(0, Day {
    id: 0,
    starts_in: Name("London"),
    ends_in: Name("Bath"),
    hotel: Name("The Swan"),
  })

  _ = tour.add(1, Day {
    id: 0,
    starts_in: Name("bath"),
    ends_in: Name("Wells"),
    hotel: Name("The Crown"),
  })

  _ = tour.add(2, Day { id: 0, starts_in: Name(""), ends_in: Name("London") })
  tour
}

fn all_snags(tour: Tour) -> List<List<Snag>> {
  List.filled_by(tour.days.size, position => snags(tour, position))
}

test "days that join up have no snags" { expect all_snags(round_trip()) == [[], [], []] }

test "swapped days both start in the wrong town, and a day that can start anywhere doesn't" {
  var tour = round_trip()
  tour.move(2, :route, 0)
  expect all_snags(tour) == [[:wrong_morning], [:wrong_morning], []]
}

test "the journey home can't come before the last hotel" {
  var tour = round_trip()
  tour.move(3, :route, 1)
  expect all_snags(tour) == [[], [:no_hotel], [:wrong_morning, :no_way_home]]
}
