// Counts the nights in a town, at a hotel or on the whole tour.
import ./hotels { same_hotel }
import ./meaning { Rank, Scope }
import ./tour { Day }
import ./truth

// Whether the night of `day` is in a scope. The scopes with no name go by `subject`.
pub fn is_within(day: Day, scope: Scope, subject: Day) -> Bool {
  claim result == truth.counts(day, scope, subject)

  if not day.is_overnight() { return false }
  match scope {
    :whole_tour => true
    :town(name) => day.ends_in.matches(name)
    :hotel(name) => day.hotel.matches(name) and day.ends_in.matches(subject.ends_in)
    :same_town => day.ends_in.matches(subject.ends_in)
    :same_hotel => same_hotel(day, subject)
  }
}

// Returns the true rank of a night that's closest in style to `written`, which is `written` itself
// if that's still true. It's none if the night isn't in the scope at all.
pub fn rank_of(days: [Day], position: Size, scope: Scope, written: Rank) -> Rank? {
  require position < days.size
  claim (result is none) == not truth.counts(days[position], scope, days[position])
  claim if result is some(rank) { truth.has_rank(days, position, scope, rank) }
  claim if truth.has_rank(days, position, scope, written) { result == written }
  claim if result is some(:nth_of(_, _)) { written is :nth_of(_, _) }

  subject = days[position]
  if not is_within(subject, scope, subject) { return none }
  number = days[..position].count(day => is_within(day, scope, subject)) + 1
  total = number + days[position + 1..].count(day => is_within(day, scope, subject))
  nearest_rank(written, number, total)
}

// The rank of the one that's `number` out of `total`, in the style of `written`.
pub fn nearest_rank(written: Rank, number: Int, total: Int) -> Rank {
  match written {
    :nth(said) if said == number => written
    :nth_of(said, of) if said == number and of == total => written
    :last if number == total => written
    _ if total == 1 => Rank.only
    :nth_of(_, _) => Rank.nth_of(number, total)
    :only if number == total => Rank.last
    else => Rank.nth(number)
  }
}

// The length of the unbroken stay that includes a night, or none if that night isn't in the scope.
pub fn stay_length(days: [Day], position: Size, scope: Scope) -> Int? {
  require position < days.size
  claim (result is none) == not truth.counts(days[position], scope, days[position])
  claim every nights: Int {
    (result == nights) == any first in 0..=position {
      truth.is_whole_stay(days, position, scope, first, first + nights)
    }
  }

  subject = days[position]
  if not is_within(subject, scope, subject) { return none }
  var first = position, end = position + 1
  while first > 0 and is_within(days[first - 1], scope, subject) { first -= 1 }
  while end < days.size and is_within(days[end], scope, subject) { end += 1 }
  end - first
}

// Counts a night and the rest of its unbroken stay, or gives none if that night isn't in the scope.
pub fn nights_left(days: [Day], position: Size, scope: Scope) -> Int? {
  require position < days.size
  claim (result is none) == not truth.counts(days[position], scope, days[position])
  claim every nights: Int {
    (result == nights) == truth.is_rest_of_stay(days, position, scope, position + nights)
  }

  subject = days[position]
  if not is_within(subject, scope, subject) { return none }
  var end = position + 1
  while end < days.size and is_within(days[end], scope, subject) { end += 1 }
  end - position
}
