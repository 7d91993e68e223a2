// A weekday and its date are never rewritten, however the sample is shuffled.
import time
import ./helpers/inputs { pick }
import ./helpers/sample_tours {
  Shuffle, proof_if_on_route, sample_with, shuffled, untouched_sample,
}
import ./rules/calendar { Weekday, date_at }

// Every way to write a weekday with its date, for a day of the month that ends in "th".
fn date_forms(date: time.Date) -> List<Text> {
  (weekday, day) = (Weekday.all[date.weekday() - 1].label, date.day)
  var forms: List<Text> = ["{weekday} the {day}th"]
  name = time.month_names[date.month - 1]
  for month in [name, name.first_bytes(3)] {
    for middle in [
      "{day} {month}",
      "{day}th {month}",
      "the {day}th of {month}",
      "{month} {day}",
      "{month} {day}th",
    ] {
      for comma in ["", ","] {
        for year in ["", " {date.year}"] { forms.push("{weekday}{comma} {middle}{year}") }
      }
    }
  }

  forms
}

// The first two are the same date. The rest keep some parts of it, or are near enough for a shuffle
// to make up the difference.
const departures: List<Text> = [
  "2027-08-09", "2027-08-09", "2027-08-08", "2027-08-10", "2027-08-16", "2027-09-09", "2032-08-09",
  "2028-10-09",
]

fn departure(number: u8) -> time.Date {
  time.Date.parse(pick(departures, number)) else panic("those are all dates")
}

test "a weekday with a date reads as typed, and is flagged just when its day has another" (
  shuffle: Shuffle,
  days: (u8, u8),
  form: u8,
  season: u8,
  names_visit: Bool,
) {
  (today, meant) = (Int(days.0) % 8, Int(days.1) % 8)
  typed = pick(date_forms(date_at(departure(0), meant)), form)
  sight = if names_visit { untouched_sample.days[meant].visits[0].text } else { "the sights" }
  text = "We see {sight} on {typed} with a guide."
  var tour = shuffled(shuffle, 0, tour: sample_with(today, text, departs: departure(0)))
  tour.departs = departure(season)
  proof = proof_if_on_route(tour, today) else return
  expect proof.pieces().map(piece => piece.text())
    == ["We see {sight} on ", typed, " with a guide."]

  // A look back is flagged once its day is no longer behind us, whatever the date.
  is_true = tour.position_of(untouched_sample.days[meant].id) is some(position)
    and pick(date_forms(date_at(tour.departs, position)), form) == typed
    and (meant >= today or position < proof.position)
  expect (proof.spans[1].status is :flagged(_)) == not is_true
}
