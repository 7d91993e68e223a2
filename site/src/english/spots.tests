import ../helpers/tours { five_days }
import ../rules/calendar { WrittenDate }
import ../rules/meaning { Scope }
import ../rules/names { Name }

// Each phrase that's found, and what it says.
fn spotted(text: Str) -> List<(Text, Saying)> {
  passage = Passage(text)
  find_spots(passage, Places(five_days()))
    .map(spot => (Text(passage.quote(spot.first, spot.end)), spot.says))
}

fn reads(text: Str, phrase: Str, says: Saying) -> Bool { spotted(text) == [(Text(phrase), says)] }

fn bath() -> Scope { :town(Name("Bath")) }

test "days are counted back and ahead" {
  expect reads("It rained yesterday.", "yesterday", :days_away(-1))
  expect reads("The day after tomorrow we sail", "The day after tomorrow", :days_away(2))
  expect reads("As 3 days ago", "3 days ago", :days_away(-3))
  expect reads("We sail in two days’ time", "in two days’ time", :days_away(2))
  expect reads("More on day four", "day four", :day_number(4))
}

test "a day that's used as a noun can't become a count" {
  expect reads("After yesterday’s climb", "yesterday’s", :near_day(-1))
  expect reads("Rest until tomorrow", "tomorrow", :near_day(1))
  expect reads("Tomorrow is free", "Tomorrow", :near_day(1))
  expect reads("We sail tomorrow morning", "tomorrow morning", :near_day(1))
  expect reads("We dined well last night", "last night", :near_day(-1))
}

test "a market keeps its weekday, and a morning doesn't" {
  expect reads("On Friday morning", "Friday", :weekday(:friday))
  expect reads("The Saturday morning market", "Saturday morning market", :fixed_weekday(:saturday))
  expect reads("On Good Friday", "Friday", :fixed_weekday(:friday))
}

test "nights are ranked and counted" {
  expect reads("It’s our last night in Bath.", "our last night in Bath", :night(bath(), :last))
  expect reads("Our second night is quiet", "Our second night", :night(:whole_tour, :nth(2)))
  expect reads("A final evening here", "A final evening here", :night(:same_town, :last))
  expect reads(
    "For the first of two nights",
    "the first of two nights",
    :night(:same_town, :nth_of(1, 2)),
  )
  expect reads("We have three nights in Bath", "three nights in Bath", :stay_length(bath(), 3))
  expect reads("Check in for 2 nights", "2 nights", :stay_length(:same_hotel, 2))
  expect reads(
    "A two-night stay at the Swan",
    "A two-night stay at the Swan",
    :stay_length(:hotel(Name("The Swan")), 2),
  )
  expect reads("This five-day tour", "five-day tour", :tour_days(5))
}

test "the nights that we spend are a stay, and nights away are the tour's" {
  (place, scope) = each(
    ("Bath,", bath()),
    ("the Swan", Scope.hotel(Name("The Swan"))),
    ("our hotel,", Scope.same_hotel),
    ("Bath, a spa", Scope.same_town),
  )

  expect reads("On to {place} where we spend two nights", "two nights", :stay_length(scope, 2))
  expect reads("Home after seven nights away.", "seven nights away", :tour_nights(7))
  expect reads("Pack for 7 nights away from home", "7 nights away", :tour_nights(7))
}

test "the next nights are in this town, unless they say where" {
  expect reads("For the next 3 nights.", "the next 3 nights", :nights_left(:same_town, 3))
  expect reads(
    "The next two nights in Bath",
    "The next two nights in Bath",
    :nights_left(bath(), 2),
  )
  expect reads(
    "On to Bath, where we spend the next two nights",
    "the next two nights",
    :nights_left(bath(), 2),
  )
}

test "days and full days are ranked" {
  expect reads("Our third day is free", "Our third day", :ranked_day(:all_days, :nth(3)))
  expect reads(
    "The final day of our tour",
    "The final day of our tour",
    :ranked_day(:all_days, :last),
  )
  expect reads("Your very last full day", "Your very last full day", :ranked_day(:full_days, :last))
  expect reads(
    "Our 2nd full day in Bath is free",
    "Our 2nd full day in Bath",
    :ranked_day(:full_days_in(Name("Bath")), :nth(2)),
  )
}

test "towns are reached and left" {
  expect reads("We return to Bath", "return to Bath", :reaching_town(Name("Bath"), true))
  expect reads(
    "Arriving in Conwy, we rest",
    "Arriving in Conwy",
    :reaching_town(Name("Conwy"), false),
  )
  expect reads("We head back to our hotel", "head back to our hotel", :reaching_hotel(true))
  expect reads("We leave London early", "leave London", :leaving(Name("London")))
}

test "lookalikes are left alone" {
  text = each(
    "The first night of the Proms",
    "Our last night in Wales",
    "The next two nights in Wales",
    "The next two nights of the tour",
    "The first two nights in Bath",
    "We stop for the night",
    "Our second day in Bath",
    "Our last full day in Wales",
    "Our last day here",
    "Our first day trip",
    "The third day of the siege",
    "He rose on the third day",
    "For twenty-one nights",
    "Conwy is only two nights away",
    "After two nights away from Bath",
    "Wales, where we spend two nights in tents",
    "Bath, where the king spent two nights",
    "One night in 1643",
    "Closed on Mondays",
    "On our return to Bath",
    "Within reach of Bath",
    "We leave Conwy Castle",
    "A day 3 miles long",
    "By day 2-hour walks are best",
    "The first night was a triumph",
  )

  expect spotted(text).is_empty()
}

fn monday(day: Int, month: Int? = none, year: Int? = none) -> Saying {
  :dated(:monday, WrittenDate { day, month, year })
}

test "a weekday takes in the date that's straight after it" {
  expect reads("On Monday the 1st we sail", "Monday the 1st", monday(1))
  expect reads("Monday, the 22nd, is free", "Monday, the 22nd", monday(22))
  expect reads("From Monday 3rd to the end", "Monday 3rd", monday(3))
  expect reads("MONDAY THE 10TH MAY", "MONDAY THE 10TH MAY", monday(10, month: 5))
  expect reads("Closed on Monday 31 June", "Monday 31 June", monday(31, month: 6))
  expect reads("The Monday 6 Sept market", "Monday 6 Sept", monday(6, month: 9))
  expect reads("Monday, Sept. 6, 2027", "Monday, Sept. 6, 2027", monday(6, month: 9, year: 2027))
  expect reads("Monday, Aug. 9, 2027", "Monday, Aug. 9, 2027", monday(9, month: 8, year: 2027))
  expect reads("Monday 10 May, £1299 each", "Monday 10 May", monday(10, month: 5))
  expect reads("Monday 10 May. 2027 is busy", "Monday 10 May", monday(10, month: 5))
}

test "a number after a weekday isn't always a date, and a date alone isn't linked" {
  text = each(
    "On Monday 10 coaches leave",
    "On Monday the first stop is lunch",
    "On Monday the 12th-century keep is lit",
    "On Monday, the 2nd day out",
    "Monday may be wet",
    "We rest on Monday. 10 May is busy",
    "Monday, May 2027",
    "Monday the",
    "Monday Aug. ",
  )

  expect reads(text, "Monday", :weekday(:monday))
  expect spotted("We sail on 10 May 2027").is_empty()
}
