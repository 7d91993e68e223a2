// The hotel list, which is worked out from the days and so can't drift away from them.
import ./names { Name }
import ./tour { Day }
import ./truth

// One booking: some nights in a row at one hotel, from the day at position `first`.
pub data Stay { key first: Size, nights: Size }

// Two towns may each have a Castle Hotel, so the town counts too.
pub fn same_hotel(first: Day, second: Day) -> Bool {
  first.hotel.matches(second.hotel) and first.ends_in.matches(second.ends_in)
}

pub fn overnight_stops(days: [Day]) -> Int { days.count(day => day.is_overnight()) }

pub fn nights_booked(stays: [Stay]) -> Int { stays.sum(stay => stay.nights) }

spec fn covers(stay: Stay, position: Int) -> Bool {
  stay.first <= position < stay.first + stay.nights
}

// Whether the party sleeps at one hotel, in one town, on both of these days.
spec fn share_a_hotel(day: Day, other: Day) -> Bool { truth.counts(day, :same_hotel, other) }

spec fn is_one_hotel(days: [Day], stay: Stay) -> Bool {
  spec end = stay.first + stay.nights
  stay.first < end <= days.size
    and every position in stay.first..end { share_a_hotel(days[position], days[stay.first]) }
}

pub fn stays(days: [Day]) -> List<Stay> {
  // Nights counted across all hotels equal the tour's overnight stops.
  claim nights_booked(result) == overnight_stops(days)

  // Nobody is left without a bed, no night is booked twice, and none is booked after going home.
  claim every position, day in days {
    result.count(stay => covers(stay, position)) == if day.is_overnight() { 1 } else { 0 }
  }

  // Each night is booked at its own day's hotel.
  claim every stay in result { is_one_hotel(days, stay) }

  // Nights in a row at one hotel are one booking, so nobody checks out only to check in again.
  claim every position in 1..days.size {
    if share_a_hotel(days[position - 1], days[position]) {
      any stay in result { covers(stay, position - 1) and covers(stay, position) }
    }
  }

  // The bookings are in the order of the route.
  claim every at in 1..result.size { result[at - 1].first < result[at].first }

  var found = List<Stay>()
  for position, day in days {
    // The proof is slow without these.
    invariant every stay in found { stay.first + stay.nights <= position }
    invariant position == 0
      or not days[position - 1].is_overnight()
      or (found.last() is some(latest) and latest.first + latest.nights == position)
    invariant every done in 1..position {
      if share_a_hotel(days[done - 1], days[done]) {
        any stay in found { covers(stay, done - 1) and covers(stay, done) }
      }
    }

    invariant every done in 0..position {
      found.count(stay => covers(stay, done)) == if days[done].is_overnight() { 1 } else { 0 }
    }

    if not day.is_overnight() { continue }
    if found.last() is some(last)
        and last.first + last.nights == position
        and same_hotel(day, days[last.first]) {
      found[found.size - 1].nights += 1
    } else {
      found.push(Stay { first: position, nights: 1 })
    }
  }

  found
}

// The position of the route's first night at a stay's hotel, which may be in an earlier stay.
pub fn first_night_at(days: [Day], stay: Stay) -> Size {
  require stay.first < days.size and days[stay.first].is_overnight()
  claim result <= stay.first and share_a_hotel(days[result], days[stay.first])
  claim every earlier in 0..result { not share_a_hotel(days[earlier], days[stay.first]) }

  days[..stay.first].find_where(day => same_hotel(day, days[stay.first])) else stay.first
}

fn night(town: Str, hotel: Str) -> Day { Day { id: 0, ends_in: Name(town), hotel: Name(hotel) } }

test "nights in a row at one hotel are one stay" {
  days = [
    night("Bath", "The Swan"),
    night("bath", "the swan "),
    night("Wells", "The Swan"),
    night("Wells", ""),
    night("Wells", "The Swan"),
    night("Wells", "The Crown"),
  ]

  expect stays(days).map(stay => (stay.first, stay.nights)) == [(0, 2), (2, 1), (4, 1), (5, 1)]
  expect overnight_stops(days) == 5
  expect stays([]).is_empty()
}
