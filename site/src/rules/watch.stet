// Words that the page doesn't understand, and only watches so as to say when to reread them. A
// watch lies beside its day's prose and is no part of it, so it can't change the text.
import ./names { Name }
import ./prose { Piece }
import ./tour { Day }

pub data Watch {
  words: Text,
  // The byte of the day's saved text at which the words end.
  end: Int,
  // It's empty for a count. Two days may spell one sight differently, as with "The Circus".
  sights: List<Name> = [],
  last_read: Reading,
  // A name that a link answers for keeps its watch, since the link may be taken away.
  is_answered: Bool = false,
  // The writer said that it's not about the tour.
  is_dismissed: Bool = false,
}

// What the words watch, as it was when they were read. A sight that's on the route is neither
// behind nor ahead of a day that's set aside, so it has no standing there.
pub type Reading = route(List<Stop>) | standing(Standing?)

pub data Stop { day_id: Int, town: Name, hotel: Name }

pub type Standing = today | behind | ahead | off_route

spec fn is_route(stops: [Stop], days: [Day]) -> Bool {
  stops.size == days.size and every at, stop in stops {
    stop.day_id == days[at].id
      and stop.town.matches(days[at].ends_in)
      and stop.hotel.matches(days[at].hotel)
  }
}

spec fn is_standing(days: [Day], today: Size, sights: [Name], standing: Standing) -> Bool {
  spec is_today = is_visited(days, sights, today, today + 1)
  spec is_behind = is_visited(days, sights, 0, today)
  spec is_ahead = is_visited(days, sights, today + 1, days.size)
  match standing {
    :today => is_today
    :behind => is_behind and not is_today
    :ahead => is_ahead and not is_today and not is_behind
    :off_route => not is_visited(days, sights, 0, days.size)
  }
}

spec fn is_visited(days: [Day], sights: [Name], first: Int, end: Int) -> Bool {
  any at, day in days {
    first <= at < end and any sight in sights { day.has_visit(sight) }
  }
}

// Whether words on the day at `today` are watched, and what they watch differs from when they were
// last read. This never runs. It's the standard that `is_due` is proved against.
pub spec fn needs_rereading(days: [Day], today: Size, watch: Watch) -> Bool {
  not watch.is_answered and not watch.is_dismissed and match watch.last_read {
    :route(stops) => not is_route(stops, days)
    :standing(seen) => not (seen is some(then) and is_standing(days, today, watch.sights, then))
  }
}

pub fn is_due(days: [Day], today: Size, watch: Watch) -> Bool {
  require today < days.size
  claim result == needs_rereading(days, today, watch)

  if watch.is_answered or watch.is_dismissed { return false }
  match watch.last_read {
    :route(stops) => stops.size != days.size or first_change(stops, days) is not none
    :standing(seen) => seen != standing_of(days, today, watch.sights)
  }
}

// The first position at which the route has another day, town or hotel than it had.
pub fn first_change(stops: [Stop], days: [Day]) -> Size? {
  for at in 0..min(stops.size, days.size) {
    (stop, day) = (stops[at], days[at])
    if stop.day_id != day.id or not stop.town.matches(day.ends_in) { return at }
    if not stop.hotel.matches(day.hotel) { return at }
  }

  none
}

pub fn standing_of(days: [Day], today: Size, sights: [Name]) -> Standing {
  require today < days.size
  claim every standing: Standing {
    (result == standing) == is_standing(days, today, sights, standing)
  }

  if visits_any(days[today], sights) { return :today }
  first = days.find_where(day => visits_any(day, sights)) else return :off_route
  if first < today { :behind } else { :ahead }
}

pub fn visits_any(day: Day, sights: [Name]) -> Bool { sights.any(sight => day.has_visit(sight)) }

// What's read now, on `day`, which is at `position` unless it's set aside. `sights` are a watch's.
pub fn reading_now(days: [Day], position: Size?, day: Day, sights: [Name]) -> Reading {
  claim if position is some(today) {
    every watch: Watch {
      if watch.sights == sights and watch.last_read == result {
        not needs_rereading(days, today, watch)
      }
    }
  }

  if sights.is_empty() {
    return :route(days.map(it => Stop { day_id: it.id, town: it.ends_in, hotel: it.hotel }))
  }

  if position is some(today) { return :standing(standing_of(days, today, sights)) }
  if visits_any(day, sights) { return :standing(Standing.today) }
  if days.any(it => visits_any(it, sights)) {
    :standing(none)
  } else {
    :standing(Standing.off_route)
  }
}

// Where the watches lie once some of their day's phrases have new words, piece for piece.
pub fn moved_along(watches: [Watch], before: [Piece], after: [Piece]) -> List<Watch> {
  require before.size == after.size
  claim only_moves(watches, result)

  watches.map(watch => Watch { ..watch, end: watch.end + growth_until(watch.end, before, after) })
}

fn growth_until(byte: Int, before: [Piece], after: [Piece]) -> Int {
  require before.size == after.size

  var start = 0, growth = 0
  for at, piece in before {
    if start >= byte { break }
    size = piece.text().size
    start += size
    growth += after[at].text().size - size
  }

  growth
}

// Whether they're the same watches, with the same readings, wherever they lie now.
pub spec fn only_moves(before: [Watch], after: [Watch]) -> Bool {
  after.size == before.size
    and every at, watch in after { watch == Watch { ..before[at], end: watch.end } }
}
