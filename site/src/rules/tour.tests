import time
import ../helpers/tours { five_days }

fn three_days() -> Tour {
  var tour = Tour("Test", "London", time.Date { year: 2027, month: 5, day: 10 })
  for position, title in ["A", "B", "C"] { _ = tour.add(position, Day { id: 0, title }) }
  tour
}

fn titles(days: [Day]) -> Text { days.map(day => day.title).join("") }

test "a day lands where it's put, and the others keep their order" {
  var tour = three_days()
  tour.move(1, :route, 2)
  expect titles(tour.days) == "BCA"
  tour.move(3, :route, 0)
  expect titles(tour.days) == "CBA"
}

test "a day that's set aside can come back with its id" {
  var tour = three_days()
  tour.move(2, :spare, 9)
  expect (titles(tour.days), titles(tour.spare)) == ("AC", "B")
  expect tour.position_of(2) is none and tour.day(2)?.title == "B"
  tour.move(2, :route, 0)
  expect tour.position_of(2) == 0 and tour.spare.is_empty()
}

test "only a spare day can be deleted, and its id isn't used again" {
  var tour = three_days()
  tour.delete(3)
  expect titles(tour.days) == "ABC"
  tour.move(3, :spare, 0)
  tour.delete(3)
  expect tour.day(3) is none
  expect tour.add(0, Day { id: 3 }) == 4
}

test "an update changes one day, in its place" {
  var tour = three_days()
  tour.update(Day { id: 2, title: "X" })
  tour.update(Day { id: 9, title: "Y" })
  expect titles(tour.days) == "AXC"
}

test "a sight that's taken off its day, or deleted with it, is remembered once" {
  var tour = five_days()
  for visits in [[Name("Conwy Castle")][..], [Name("bodnant garden")], []] {
    tour.update(Day { ..tour.days[2], visits })
  }

  tour.move(1, :spare, 0)
  tour.delete(1)
  expect tour.former_sights.map(sight => sight.text)
    == ["Bodnant Garden", "Conwy Castle", "Stonehenge"]
}
