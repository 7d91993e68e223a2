// Checks that each day joins on to the one before it.
import ./names { Name }
import ./tour { Tour }

pub type Snag =
  | wrong_morning  // The day was written to start in one town, and the party wakes in another.
  | no_hotel       // The tour goes on tomorrow, and there's nowhere to sleep.
  | no_way_home    // The tour's last day ends with a night at a hotel.

// Where the party really is on a morning, whatever that day was written for.
pub fn wakes_in(tour: Tour, position: Size) -> Name {
  require position < tour.days.size

  if position == 0 { tour.origin } else { tour.days[position - 1].ends_in }
}

pub fn snags(tour: Tour, position: Size) -> List<Snag> {
  require position < tour.days.size

  // A morning that names a town is flagged just when the day before didn't end there.
  spec starts_in = tour.days[position].starts_in
  spec left_in = if position > 0 { tour.days[position - 1].ends_in } else { tour.origin }
  claim result.has(:wrong_morning) == (not starts_in.is_blank() and not starts_in.matches(left_in))

  // Without a flag, there's a bed for every night between two days, and for no other.
  claim (result.has(:no_hotel) or result.has(:no_way_home))
    == (tour.days[position].is_overnight() != (position + 1 < tour.days.size))

  day = tour.days[position]
  is_last = position == tour.days.size - 1
  var found = List<Snag>()
  if not day.starts_in.is_blank() and not day.starts_in.matches(wakes_in(tour, position)) {
    found.push(:wrong_morning)
  }

  if not is_last and not day.is_overnight() { found.push(:no_hotel) }
  if is_last and day.is_overnight() { found.push(:no_way_home) }
  found
}
