// What it takes for a phrase to be true. These definitions never run. They're the standard that
// judge.stet is proved against, so they're kept apart from it and as plain as they can be.
import ./calendar { weekday_at }
import ./meaning { DayScope, Rank, Saying, Scope, Side }
import ./tour { Day, Tour }

// Whether a phrase on the day at `today` is true of the day at `position`.
pub spec fn is_true(tour: Tour, today: Size, position: Size, side: Side, says: Saying) -> Bool {
  // A date names the same day from anywhere on the route, so only a look back can be misplaced.
  spec suits_side = is_on_side(today, position, side) or (says is :dated(_, _) and side != :back)
  position < tour.days.size and suits_side and match says {
    :days_away(gap) | :near_day(gap) => position == today + gap
    // A weekday's name can only pick out a day that's less than a week away.
    :weekday(name) => weekday_at(tour.departs, position) == name and -7 < position - today < 7
    :fixed_weekday(name) => weekday_at(tour.departs, position) == name
    :dated(name, written) => tour.departs.plus_days(position) is some(date)
      and Int(name) + 1 == date.weekday()
      and written.day == date.day
      and (written.month is none or written.month == date.month)
      and (written.year is none or written.year == date.year)
    :day_number(number) => number == position + 1
    :some_time => true
    :night(scope, rank) => has_rank(tour.days, position, scope, rank)
    :ranked_day(scope, rank) => has_day_rank(tour, position, scope, rank)
    :stay_length(scope, nights) => any first in 0..=position {
      is_whole_stay(tour.days, position, scope, first, first + nights)
    }
    :nights_left(scope, nights) => is_rest_of_stay(tour.days, position, scope, position + nights)
    :tour_nights(nights) => nights == tour.days.count(day => not day.hotel.is_blank())
    :tour_days(days) => days == tour.days.size
    :reaching_town(town, is_return) => {
      spec was_there = tour.origin.matches(town)
        or tour.days[..position].any(day => day.ends_in.matches(town) or day.has_visit(town))
      spec day = tour.days[position]
      (day.ends_in.matches(town) or day.has_visit(town)) and is_return == was_there
    }
    :reaching_hotel(is_return) => {
      spec day = tour.days[position]
      not day.hotel.is_blank()
        and is_return == tour.days[..position].any(other => counts(other, :same_hotel, day))
    }
    :leaving(town) =>
      town.matches(if position == 0 { tour.origin } else { tour.days[position - 1].ends_in })
  }
}

pub spec fn is_on_side(today: Size, position: Size, side: Side) -> Bool {
  match side {
    :back => position < today
    :same_day => position == today
    :ahead => position > today
  }
}

// Whether the night of `day` is one of those that a phrase about `subject` counts.
pub spec fn counts(day: Day, scope: Scope, subject: Day) -> Bool {
  not day.hotel.is_blank() and match scope {
    :whole_tour => true
    :town(name) => day.ends_in.matches(name)
    :hotel(name) => day.hotel.matches(name) and day.ends_in.matches(subject.ends_in)
    :same_town => day.ends_in.matches(subject.ends_in)
    :same_hotel => day.hotel.matches(subject.hotel) and day.ends_in.matches(subject.ends_in)
  }
}

pub spec fn has_rank(days: [Day], position: Size, scope: Scope, rank: Rank) -> Bool {
  require position < days.size

  spec subject = days[position]
  spec earlier = days[..position].count(day => counts(day, scope, subject))
  spec later = days[position + 1..].count(day => counts(day, scope, subject))
  counts(subject, scope, subject) and is_ranked(rank, earlier, later)
}

// Whether the day at `position` is one of those that a phrase counts.
pub spec fn counts_day(tour: Tour, position: Int, scope: DayScope) -> Bool {
  0 <= position < tour.days.size and match scope {
    :all_days => true
    :full_days => position != 0 and position != tour.days.size - 1
    :full_days_in(town) => not tour.days[position].hotel.is_blank()
      and tour.days[position].ends_in.matches(town)
      and town.matches(if position == 0 { tour.origin } else { tour.days[position - 1].ends_in })
  }
}

pub spec fn has_day_rank(tour: Tour, position: Size, scope: DayScope, rank: Rank) -> Bool {
  spec earlier = range_list(0, position).count(day => counts_day(tour, day, scope))
  spec later = range_list(position + 1, tour.days.size).count(day => counts_day(tour, day, scope))
  counts_day(tour, position, scope) and is_ranked(rank, earlier, later)
}

// Whether a night or a day has this rank, when so many others come before and after it.
pub spec fn is_ranked(rank: Rank, earlier: Int, later: Int) -> Bool {
  match rank {
    :nth(number) => earlier == number - 1
    :nth_of(number, total) => earlier == number - 1 and later == total - number
    :last => later == 0
    :only => earlier == 0 and later == 0
  }
}

// Whether the days from `first` up to `end` include `position`, and are one unbroken stay that
// can't be made any longer.
pub spec fn is_whole_stay(days: [Day], position: Size, scope: Scope, first: Int, end: Int) -> Bool {
  0 <= first <= position < end <= days.size
    and (every other in first..end { counts(days[other], scope, days[position]) })
    and (first == 0 or not counts(days[first - 1], scope, days[position]))
    and (end == days.size or not counts(days[end], scope, days[position]))
}

// Whether the nights from `position` up to `end` are all in one stay, which goes on no further.
pub spec fn is_rest_of_stay(days: [Day], position: Size, scope: Scope, end: Int) -> Bool {
  position < end <= days.size
    and (every other in position..end { counts(days[other], scope, days[position]) })
    and (end == days.size or not counts(days[end], scope, days[position]))
}

// Whether new words answer the same question as the old ones.
pub spec fn is_restatement(before: Saying, after: Saying) -> Bool {
  match before {
    :days_away(_) => after is :days_away(_)
    :near_day(_) | :weekday(_) => after is :weekday(_)
    :day_number(_) => after is :day_number(_)
    :night(scope, _) => after is :night(same, _) and same == scope
    :ranked_day(scope, _) => after is :ranked_day(same, _) and same == scope
    :stay_length(scope, _) => after is :stay_length(same, _) and same == scope
    :nights_left(scope, _) => after is :nights_left(same, _) and same == scope
    :tour_nights(_) => after is :tour_nights(_)
    :tour_days(_) => after is :tour_days(_)
    :reaching_town(town, _) => after is :reaching_town(same, _) and same == town
    :reaching_hotel(_) => after is :reaching_hotel(_)
    :fixed_weekday(_) | :dated(_, _) | :some_time | :leaving(_) => false
  }
}
