import time
import ../helpers/tours { day, five_days }

// Each night is a town and a hotel. The tour departs on Thursday 30 December 2027.
fn tour_of(nights: [(Text, Text)]) -> Tour {
  var tour = Tour("", "London", time.Date { year: 2027, month: 12, day: 30 })
  for (town, hotel) in nights { _ = tour.add(tour.days.size, day([], town, hotel)) }
  tour
}

test "the hotel list has the title, a line for each hotel on the route, and the sum" {
  var tour = five_days()
  tour.move(3, :spare, 0)
  expect hotel_list(tour) == """
    Test
    The Swan, Bath: Mon 10 May 2027 to Wed 12 May 2027, 2 nights
    The Crescent, Bath: Wed 12 May 2027 to Thu 13 May 2027, 1 night
    3 nights in all

    """
}

test "a hotel that we come back to has a line for each stay, spelled as on its first night" {
  between = each("The Swan", "")
  tour = tour_of([("Ynys Môn", "Tŷ Gwyn "), ("Bath", between), ("ynys mon", "TY GWYN")])
  expect hotel_list(tour).lines().filter(line => line.contains("Tŷ")) == [
    "Tŷ Gwyn, Ynys Môn: Thu 30 Dec 2027 to Fri 31 Dec 2027, 1 night",
    "Tŷ Gwyn, Ynys Môn: Sat 1 Jan 2028 to Sun 2 Jan 2028, 1 night",
  ]
}

test "a town of nothing but spaces is left out, with its comma" {
  expect hotel_list(tour_of([(each("", " \u{a0}"), "The Swan")])).lines()
    == ["Untitled tour", "The Swan: Thu 30 Dec 2027 to Fri 31 Dec 2027, 1 night", "1 night in all"]
}

// Two spellings of one name have the same `same`.
table Hotel  | text: Str   | same: Int {
  swan       | "The Swan"  | 1
  swan_again | "the swán"  | 1
  crown      | "The Crown" | 2
  no_hotel   | ""          | 0
}

table Town   | text: Str | same: Int {
  bath       | "Bath"    | 1
  bath_again | "BATH"    | 1
  wells      | "Wells"   | 2
  no_town    | ""        | 0
}

const dates: List<Text> = [
  "Thu 30 Dec 2027", "Fri 31 Dec 2027", "Sat 1 Jan 2028", "Sun 2 Jan 2028", "Mon 3 Jan 2028",
  "Tue 4 Jan 2028", "Wed 5 Jan 2028", "Thu 6 Jan 2028", "Fri 7 Jan 2028",
]

type Nights = List<(Town, Hotel)> where it.size <= 8

// Where we should sleep on each night, if anywhere.
fn beds_needed(nights: Nights) -> List<Text?> {
  nights.map(((town, hotel)) => {
    if hotel == :no_hotel { return none }
    first = nights.first_where(other => other.0.same == town.same and other.1.same == hotel.same)
    (first_town, first_hotel) = first else panic("there's this night, at least")
    if town == :no_town { "{first_hotel.text}" } else { "{first_hotel.text}, {first_town.text}" }
  })
}

fn counted(nights: Int) -> Text {
  if nights == 1 { "1 night" } else { "{nights} nights" }
}

test "booking the lines as they're written gives each night its own hotel, once" (nights: Nights) {
  lines = hotel_list(tour_of(nights.map(((town, hotel)) => (Text(town.text), Text(hotel.text)))))
    .lines()
    .map(line => Text(line))
  var beds = List<Text?>.filled(nights.size, none), booked_until = 0
  for line in lines[1..lines.size - 1] {
    (place, some(rest)) = line.cut_text(": ") else panic("a line starts with its hotel")
    (from, some(more)) = rest.cut_text(" to ") else panic("then come its dates")
    (to, count) = more.cut_text(", ")
    check_in = dates.find_where(date => date == from) else panic("that's not in the tour")
    check_out = dates.find_where(date => date == to) else panic("that's not in the tour")
    expect booked_until <= check_in < check_out and count == counted(check_out - check_in)

    // Nobody checks out only to check in again.
    expect check_in == 0 or beds[check_in - 1] != place
    for night in check_in..check_out { beds[night] = Text(place) }
    booked_until = check_out
  }

  expect beds == beds_needed(nights)
  expect lines.last() == "{counted(beds.count(bed => bed is not none))} in all"
}
