import time
import ../helpers/tours { day, five_days }

fn castle_yesterday() -> Meaning {
  Meaning { about: :visit(3, Name("Conwy Castle")), side: :back, says: :days_away(-1) }
}

fn today(says: Saying) -> Meaning { Meaning { about: :this_day, side: :same_day, says } }

test "a look back follows its visit, until that lies ahead or is dropped" {
  var tour = five_days()
  expect judge(tour, 3, castle_yesterday()) == :agrees
  tour.move(3, :route, 0)
  expect judge(tour, 3, castle_yesterday()) == :rewrite(:days_away(-3))
  tour.move(3, :route, 3)
  expect judge(tour, 2, castle_yesterday()) == :flag(:other_side(:ahead))
  tour.move(3, :spare, 0)
  expect judge(tour, 2, castle_yesterday()) == :flag(:missing)
}

test "a visit that's given to another day takes its phrases with it" {
  var tour = five_days()
  tour.move(3, :spare, 0)
  tour.update(Day { ..tour.days[0], visits: [Name("conwy castle")] })
  expect judge(tour, 2, castle_yesterday()) == :rewrite(:days_away(-2))
}

test "a weekday follows the departure, unless it's the day of a market" {
  var tour = five_days()
  tour.departs = time.Date { year: 2027, month: 5, day: 15 }
  expect judge(tour, 2, today(:weekday(:wednesday))) == :rewrite(:weekday(:monday))
  expect judge(tour, 2, today(:fixed_weekday(:wednesday))) == :flag(:wrong_weekday)
}

test "a weekday that slips by exactly a week is flagged" {
  var tour = five_days()
  friday = Meaning { about: :day(5), side: :ahead, says: :weekday(:friday) }
  expect judge(tour, 3, friday) == :agrees
  for _ in 0..7 { _ = tour.add(4, day([], "Bath", "The Swan")) }
  expect judge(tour, 3, friday) == :flag(:too_far)
}

test "nights in a town are counted over both stays, and a stay's length isn't" {
  tour = five_days()
  bath = meaning.Scope.town(Name("Bath"))
  expect judge(tour, 1, today(:night(bath, :last))) == :rewrite(:night(bath, :nth(2)))
  expect judge(tour, 3, today(:night(bath, :nth(3)))) == :agrees
  expect judge(tour, 2, today(:night(bath, :last))) == :flag(:no_such_night)
  expect judge(tour, 2, today(:night(:same_town, :nth(2)))) == :rewrite(:night(:same_town, :only))
  expect judge(tour, 0, today(:stay_length(bath, 3))) == :rewrite(:stay_length(bath, 2))
}

test "the nights that are left run to the end of this stay in the town, at any hotel" {
  var tour = five_days()
  two = today(:nights_left(:same_town, 2))
  expect judge(tour, 0, two) == :agrees
  expect judge(tour, 1, two) == :rewrite(:nights_left(:same_town, 1))
  expect judge(tour, 4, two) == :flag(:no_such_night)
  tour.move(3, :spare, 0)
  expect judge(tour, 0, two) == :rewrite(:nights_left(:same_town, 3))
}

test "a full day isn't the tour's first or last, and one in a town wakes and sleeps there" {
  var tour = five_days()
  (first, in_bath) = (meaning.Rank.nth(1), meaning.DayScope.full_days_in(Name("Bath")))
  expect judge(tour, 4, today(:ranked_day(:all_days, first)))
    == :rewrite(:ranked_day(:all_days, :nth(5)))
  expect judge(tour, 3, today(:ranked_day(:full_days, :last))) == :agrees
  expect judge(tour, each(0, 4), today(:ranked_day(:full_days, first))) == :flag(:not_a_full_day)
  expect judge(tour, each(0, 2, 3, 4), today(:ranked_day(in_bath, first))) == :flag(:not_a_full_day)
  _ = tour.add(4, day([], "Bath", "The Crescent"))
  expect judge(tour, 4, today(:ranked_day(in_bath, first)))
    == :rewrite(:ranked_day(in_bath, :nth(2)))
}

test "we only return to where we've been" {
  tour = five_days()
  bath = Name("Bath")
  expect judge(tour, 0, today(:reaching_town(bath, true))) == :rewrite(:reaching_town(bath, false))
  expect judge(tour, 3, today(:reaching_town(bath, true))) == :agrees
  expect judge(tour, 2, today(:reaching_town(bath, true))) == :flag(:town_not_reached)
  expect judge(tour, 4, today(:reaching_town(Name("London"), true))) == :agrees
  expect judge(tour, 3, today(:reaching_hotel(true))) == :rewrite(:reaching_hotel(false))
  expect judge(tour, 3, today(:leaving(bath))) == :flag(:wakes_elsewhere)
}
