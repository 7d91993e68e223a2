// Decides whether a phrase still agrees with the tour, can be rewritten, or needs its writer.
import ./calendar { falls_on, weekday_at }
import ./days
import ./meaning { Meaning, Saying, Side, Target, side_of }
import ./names { Name }
import ./nights
import ./prose { Phrase }
import ./route { wakes_in }
import ./tour { Day, Tour }
import ./truth { is_on_side, is_true }
import ./warnings { is_to_come }

pub type Verdict = agrees | rewrite(Saying) | flag(Problem)

pub type Problem =
  | missing           // What it's about isn't on the route.
  | other_side(Side)  // What it's about is now on this side, so the sentence's tense is wrong.
  | too_far           // It's a week or more away, where a weekday's name would mislead.
  | wrong_weekday
  | wrong_date
  | no_such_night
  | not_a_full_day
  | town_not_reached
  | wakes_elsewhere
  | not_visited(sight: Name)   // It's in the list that a time is given for, and not on that day.
  | never_true(offer: Phrase)  // New words would mend it, but only the writer may put them in.

// Finds the day that a phrase on the day at `today` is about.
pub fn locate(tour: Tour, today: Size, target: Target) -> Size? {
  require today < tour.days.size
  claim if result is some(position) { position < tour.days.size }
  claim match target {
    :this_day => result == today
    :day_before => if today == 0 { result is none } else { result == today - 1 }
    :day(id) => if result is some(position) {
      tour.days[position].id == id
    } else {
      tour.days.all(day => day.id != id)
    }
    :visit(_, name) => if result is some(position) {
      tour.days[position].has_visit(name)
    } else {
      tour.days.all(day => not day.has_visit(name))
    }
    :unknown => result is none
  }

  // A sight can be visited twice, and a phrase stays with the visit that it was written about.
  claim if target is :visit(id, name)
      and tour.days.any(day => day.id == id and day.has_visit(name)) {
    result is some(position) and tour.days[position].id == id
  }

  match target {
    :this_day => today
    :day_before => if today == 0 { none } else { today - 1 }
    :day(id) => tour.position_of(id)
    :visit(id, name) => tour.days.find_where(day => day.id == id and day.has_visit(name))
      else tour.days.find_where(day => day.has_visit(name))
    :unknown => none
  }
}

// Whether a phrase on the day at `today` agrees with the current order of days.
pub spec fn holds(tour: Tour, today: Size, meaning: Meaning) -> Bool {
  today < tour.days.size
    and locate(tour, today, meaning.about) is some(position)
    and is_true(tour, today, position, meaning.side, meaning.says)
}

pub fn judge(tour: Tour, today: Size, meaning: Meaning) -> Verdict {
  require today < tour.days.size

  // A phrase is left as it is just when it's true, and a rewrite is always true.
  claim (result is :agrees) == holds(tour, today, meaning)
  claim if result is :rewrite(says) { holds(tour, today, Meaning { ..meaning, says }) }

  // A rewrite can't get to the truth by saying less, or by changing the town.
  claim if result is :rewrite(says) { truth.is_restatement(meaning.says, says) }

  // A look back at something that now lies ahead is always left for the writer.
  claim if meaning.side == :back
      and locate(tour, today, meaning.about) is some(position)
      and position > today {
    result == :flag(:other_side(:ahead))
  }

  // Nobody reads that they've seen a sight that no earlier day has taken them to.
  claim if meaning.side == :back and meaning.about is :visit(_, name) and result is not :flag(_) {
    tour.days[..today].any(day => day.has_visit(name))
  }

  claim if meaning.side == :back and is_to_come(tour.days, today, meaning.about) {
    result is :flag(_)
  }

  // A weekday with a date keeps the writer's words.
  claim if meaning.says is :dated(_, _) { result is not :rewrite(_) }

  // The writer isn't troubled with a phrase that only needs new words.
  claim if locate(tour, today, meaning.about) is some(position)
      and is_on_side(today, position, meaning.side)
      and needs_only_words(tour, today, position, meaning.says) {
    result is not :flag(_)
  }

  position = locate(tour, today, meaning.about) else return :flag(:missing)
  side = side_of(today, position)
  has_tense = meaning.says is not :dated(_, _) or meaning.side == :back
  if has_tense and side != meaning.side { return :flag(:other_side(side)) }
  says = restate(tour, today, position, meaning.says) catch problem { return :flag(problem) }
  if says == meaning.says { :agrees } else { :rewrite(says) }
}

// Whether the day that a phrase is about visits every other sight that the phrase answers for.
pub spec fn visits_list(tour: Tour, today: Size, phrase: Phrase) -> Bool {
  if today < tour.days.size and locate(tour, today, phrase.meaning.about) is some(position) {
    every sight in phrase.listed_with { tour.days[position].has_visit(sight) }
  }
}

pub spec fn phrase_holds(tour: Tour, today: Size, phrase: Phrase) -> Bool {
  holds(tour, today, phrase.meaning) and visits_list(tour, today, phrase)
}

pub fn judge_phrase(tour: Tour, today: Size, phrase: Phrase) -> Verdict {
  require today < tour.days.size
  claim if visits_list(tour, today, phrase) {
    result == judge(tour, today, phrase.meaning)
  } else {
    result is :flag(_)
  }

  verdict = judge(tour, today, phrase.meaning)
  if phrase.listed_with.is_empty() or verdict is :flag(:other_side(_)) { return verdict }
  position = locate(tour, today, phrase.meaning.about) else return verdict
  left_out = phrase.listed_with.first_where(sight => not tour.days[position].has_visit(sight))
  if left_out is some(sight) { :flag(:not_visited(sight)) } else { verdict }
}

spec fn needs_only_words(tour: Tour, today: Size, position: Size, says: Saying) -> Bool {
  require position < tour.days.size

  spec day = tour.days[position]
  match says {
    :days_away(_) | :day_number(_) | :some_time | :tour_nights(_) | :tour_days(_) => true
    :near_day(_) | :weekday(_) => -7 < position - today < 7
    :night(scope, _) | :stay_length(scope, _) | :nights_left(scope, _) =>
      truth.counts(day, scope, day)
    :ranked_day(scope, _) => truth.counts_day(tour, position, scope)
    :reaching_town(town, _) => day.ends_in.matches(town) or day.has_visit(town)
    :reaching_hotel(_) => not day.hotel.is_blank()
    :fixed_weekday(_) | :dated(_, _) | :leaving(_) => false
  }
}

// Returns what the phrase should say now, or fails with the Problem that new words can't mend.
fn restate(tour: Tour, today: Size, position: Size, says: Saying) -> Saying {
  require position < tour.days.size

  gap = position - today
  day = tour.days[position]
  weekday = weekday_at(tour.departs, position)
  match says {
    :days_away(_) => :days_away(gap)
    :near_day(said) if said == gap => says
    :near_day(_) | :weekday(_) => if gap.abs() < 7 {
      :weekday(weekday)
    } else {
      fail Problem.too_far
    }
    :fixed_weekday(said) => if said == weekday { says } else { fail Problem.wrong_weekday }
    :dated(said, date) => if said == weekday and falls_on(tour.departs, position, date) {
      says
    } else {
      fail Problem.wrong_date
    }
    :day_number(_) => :day_number(position + 1)
    :some_time => says
    :night(scope, rank) => :night(
      scope,
      nights.rank_of(tour.days, position, scope, rank) else fail Problem.no_such_night,
    )
    :ranked_day(scope, rank) =>
      :ranked_day(scope, days.rank_of(tour, position, scope, rank) else fail Problem.not_a_full_day)
    :stay_length(scope, _) => :stay_length(
      scope,
      nights.stay_length(tour.days, position, scope) else fail Problem.no_such_night,
    )
    :nights_left(scope, _) => :nights_left(
      scope,
      nights.nights_left(tour.days, position, scope) else fail Problem.no_such_night,
    )
    :tour_nights(_) => :tour_nights(tour.days.count(other => other.is_overnight()))
    :tour_days(_) => :tour_days(tour.days.size)
    :reaching_town(town, _) => {
      if not calls_at(day, town) { fail Problem.town_not_reached }
      :reaching_town(
        town,
        tour.origin.matches(town) or tour.days[..position].any(other => calls_at(other, town)),
      )
    }
    :reaching_hotel(_) => {
      if not day.is_overnight() { fail Problem.no_such_night }
      :reaching_hotel(tour.days[..position].any(other => nights.is_within(other, :same_hotel, day)))
    }
    :leaving(town) => if town.matches(wakes_in(tour, position)) {
      says
    } else {
      fail Problem.wakes_elsewhere
    }
  }
}

pub fn calls_at(day: Day, town: Name) -> Bool { day.ends_in.matches(town) or day.has_visit(town) }
