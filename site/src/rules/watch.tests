import ../helpers/tours { five_days }
import ./tour { Shelf }

fn read_on(days: [Day], today: Size, sights: [Str]) -> Watch {
  names = sights.map(sight => Name(sight))
  Watch {
    words: "",
    end: 0,
    sights: names,
    last_read: reading_now(days, today, days[today], names),
  }
}

test "a count is due while the days, their order, or a night's town or hotel differ" {
  var tour = five_days()
  (count, second) = (read_on(tour.days, 0, []), copy tour.days[1])
  match each(0..5) {
    0 => tour.move(2, :spare, 0)
    1 => tour.move(2, :route, 2)
    2 => tour.update(Day { ..second, ends_in: Name("Wells") })
    3 => tour.update(Day { ..second, hotel: Name("") })
    else => tour.move(5, :spare, 0)
  }

  expect is_due(tour.days, 0, count)
  expect not is_due(tour.days, 0, Watch { ..count, is_dismissed: true })
  tour.update(second)
  tour.move(2, :route, 1)
  tour.move(5, :route, 4)
  expect not is_due(tour.days, 0, count)
}

test "a count isn't due for a new title, visit or starting town, or a hotel's capitals" {
  var tour = five_days()
  count = read_on(tour.days, 0, [])
  tour.update(Day { id: 2, title: "New", ends_in: Name("bath"), hotel: Name("THE SWAN") })
  expect not is_due(tour.days, 0, count)
}

test "a sight that's visited twice is today's before it's behind, and behind before it's ahead" {
  var tour = five_days()
  tour.update(Day { ..tour.days[3], visits: [Name("Roman Baths")] })
  expect List.filled_by(5, today => standing_of(tour.days, today, [Name("Roman Baths")]))
    == [:ahead, :today, :behind, :today, :behind]
  expect standing_of(tour.days, 2, [Name("Wells Cathedral")]) == :off_route
}

test "a sight is due when its standing changes, and not when it only moves" {
  var tour = five_days()
  castle = read_on(tour.days, 4, ["Conwy Castle"])
  tour.move(3, :route, 0)
  expect not is_due(tour.days, 4, castle)
  tour.move(3, each(Shelf.route, :spare), 4)
  expect is_due(tour.days, 3, castle)
}
