// Counts the days of the tour, its full days, or those in one town.
import ./meaning { DayScope, Rank }
import ./nights { nearest_rank }
import ./route { wakes_in }
import ./tour { Tour }
import ./truth

fn is_within(tour: Tour, position: Size, scope: DayScope) -> Bool {
  require position < tour.days.size
  claim result == truth.counts_day(tour, position, scope)

  day = tour.days[position]
  match scope {
    :all_days => true
    :full_days => 0 < position < tour.days.size - 1
    :full_days_in(town) =>
      wakes_in(tour, position).matches(town) and day.is_overnight() and day.ends_in.matches(town)
  }
}

// Returns the true rank of a day that's closest in style to `written`, which is `written` itself if
// that's still true. It's none if the day isn't in the scope at all.
pub fn rank_of(tour: Tour, position: Size, scope: DayScope, written: Rank) -> Rank? {
  require position < tour.days.size
  claim (result is none) == not truth.counts_day(tour, position, scope)
  claim if result is some(rank) { truth.has_day_rank(tour, position, scope, rank) }
  claim if truth.has_day_rank(tour, position, scope, written) { result == written }

  if not is_within(tour, position, scope) { return none }
  number = count_within(tour, 0, position, scope) + 1
  nearest_rank(written, number, number + count_within(tour, position + 1, tour.days.size, scope))
}

fn count_within(tour: Tour, first: Size, end: Size, scope: DayScope) -> Int {
  require first <= end <= tour.days.size
  claim result == range_list(first, end).count(day => truth.counts_day(tour, day, scope))

  var count = 0
  for position in first..end {
    if is_within(tour, position, scope) { count += 1 }
  }

  count
}
