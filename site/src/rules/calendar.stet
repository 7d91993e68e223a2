// The dates and weekdays of a tour, which all follow from its departure.
import time

// A date field passes through years such as 0020 while one is being typed, which this keeps out.
pub type Departure = time.Date where 2000 <= it.year <= 2999

pub table Weekday | label: Str {
  monday          | "Monday"
  tuesday         | "Tuesday"
  wednesday       | "Wednesday"
  thursday        | "Thursday"
  friday          | "Friday"
  saturday        | "Saturday"
  sunday          | "Sunday"
}

const months: List<Text> = [
  "January", "February", "March", "April", "May", "June", "July", "August", "September", "October",
  "November", "December",
]

// Reads a word in lower case, such as "august" or "aug".
pub fn month_named(word: Str) -> Int? {
  if word == "sept" { return 9 }
  names = months.map(name => name.lower_ascii())
  (try names.find_where(name => word == name or word == name.first_bytes(3))) + 1
}

// As much of a date as the writer gave. It needn't exist, as "31 June" doesn't.
pub data WrittenDate { day: Int, month: Int? = none, year: Int? = none }

pub fn falls_on(departs: Departure, position: Size, written: WrittenDate) -> Bool {
  date = departs.plus_days(position) else return false
  written.day == date.day
    and (written.month else date.month) == date.month
    and (written.year else date.year) == date.year
}

// The day of departure is at position 0.
pub fn weekday_at(departs: Departure, position: Size) -> Weekday {
  claim if departs.plus_days(position) is some(date) { Int(result) + 1 == date.weekday() }

  Weekday.all[(departs.weekday() - 1 + position) % 7]
}

pub fn date_at(departs: Departure, position: Size) -> time.Date {
  departs.plus_days(position) else panic("no tour lasts seven thousand years")
}

// Gives a date such as "Monday 10 May".
pub fn long_date(departs: Departure, position: Size) -> Text {
  date = date_at(departs, position)
  "{weekday_at(departs, position).label} {date.day} {months[date.month - 1]}"
}

// Gives a date such as "Mon 10 May".
pub fn short_date(departs: Departure, position: Size) -> Text {
  date = date_at(departs, position)
  weekday = weekday_at(departs, position).label
  "{weekday.first_bytes(3)} {date.day} {months[date.month - 1].first_bytes(3)}"
}

// Gives a date such as "Mon 10 May 2027".
pub fn short_date_with_year(departs: Departure, position: Size) -> Text {
  "{short_date(departs, position)} {date_at(departs, position).year}"
}

test "dates run on over the end of a month, a leap day and the end of a year" {
  expect long_date(time.Date { year: 2027, month: 5, day: 10 }, 0) == "Monday 10 May"
  expect long_date(time.Date { year: 2028, month: 2, day: 27 }, 3) == "Wednesday 1 March"
  expect short_date(time.Date { year: 2027, month: 12, day: 30 }, 3) == "Sun 2 Jan"
}
