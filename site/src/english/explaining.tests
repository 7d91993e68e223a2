import ../helpers/changes { written }
import ../helpers/reading { position }
import ../rules/names { Name }
import ../rules/proofread { proofread }

// Writes a text on a day of the test tour, changes the tour, and gives the reason for each flag.
fn reasons(day: Size, text: Str, change: fn(edit Tour)) -> List<Text> {
  var tour = written(day, text)
  change(edit tour)
  today = position(tour, day)
  proofread(tour)[today].spans.filter_map(span => {
    (:phrase(phrase), :flagged(problem)) = (span.piece, span.status) else return none
    flag(tour, today, phrase.meaning, problem)
  })
}

test "a day that's gone is named until it's deleted" {
  expect reasons(2, "It rained yesterday.", tour => tour.move(1, :spare, 0))
    == ["“Untitled day” is no longer on the route."]
  expect reasons(2, "It rained yesterday.", tour => {
    tour.move(1, :spare, 0)
    tour.delete(1)
  }) == ["The day that this was about has been deleted."]
}

test "a night that isn't there says why" {
  expect reasons(2, "After our first night we rest.", tour => tour.move(2, :route, 0))
    == ["There’s no day before this one."]
  expect reasons(5, "We return to our hotel.", _ => {}) == ["This day has no overnight stop."]
  expect reasons(1, "We have two nights at the Swan.", tour => tour.update(Day {
    ..tour.days[0],
    hotel: Name("The Crown"),
  })) == ["This day has no night at The Swan."]
}

test "a visit that's now today's is neither behind nor ahead" {
  expect reasons(4, "We saw the castle yesterday.", tour => {
    tour.move(3, :spare, 0)
    tour.update(Day { ..tour.days[2], visits: [Name("Conwy Castle")] })
  }) == ["Conwy Castle is on this very day, but this looks back at it."]
}

// Writes a text on day 4 of the test tour, changes the tour, and says why it's to be reread.
fn changes(text: Str, change: fn(edit Tour)) -> List<Text> {
  var tour = written(4, text)
  change(edit tour)
  today = position(tour, 4)
  proofread(tour)[today].due.map(watch => reread(tour, today, watch))
}

test "a count's note says how the route has changed" {
  (step, change) = each(
    (0, "the days have changed order"),
    (1, "“Untitled day” has changed its town for the night"),
    (2, "“Untitled day” has changed its hotel"),
    (3, "2 days have left the route"),
    (4, "“New” has joined the route, and a day that was deleted has left the route"),
  )

  expect changes("It took ten days.", tour => match step {
    0 => tour.move(1, :route, 1)
    1 => tour.update(Day { ..tour.days[1], ends_in: Name("Wells") })
    2 => tour.update(Day { ..tour.days[1], hotel: Name("") })
    3 => for id in 1..=2 { tour.move(id, :spare, 0) }
    else => {
      _ = tour.add(0, Day { id: 0, title: "New" })
      tour.move(1, :spare, 0)
      tour.delete(1)
    }
  }) == ["Since you last read this, {change}."]
}

test "a sight's note says where it is now" {
  expect changes("Think of Wells Cathedral.", tour => {
    tour.update(Day { ..tour.days[3], visits: [] })
    tour.update(Day { ..tour.days[1], visits: [Name("Wells Cathedral")] })
  }) == ["Wells Cathedral is now behind us, on day 2."]

  expect changes("Think of Stonehenge.", tour => tour.update(Day {
    ..tour.days[3],
    visits: [Name("Stonehenge")],
  })) == ["Stonehenge is now on this very day."]
}
