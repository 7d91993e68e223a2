// The other things that a phrase could be about, for when the first guess was wrong.
import ./judge { judge }
import ./meaning { Meaning, Saying, Side, Target, side_of }
import ./tour { Day, Tour }

pub data Choice { position: Size, meaning: Meaning }

// Only offers what the phrase could be true of, so a look back is never pointed at a later day.
pub fn choices(tour: Tour, today: Size, written: Meaning) -> List<Choice> {
  require today < tour.days.size
  claim every choice in result {
    choice.meaning.says == written.says and judge(tour, today, choice.meaning) is not :flag(_)
  }

  // The words are still in the past tense, so no run of choices can turn a look back around.
  claim every choice in result { (choice.meaning.side == :back) == (written.side == :back) }

  var found = List<Choice>()
  for position, day in tour.days {
    side = side_for(written, side_of(today, position))
    for about in targets(day, position == today, written.says) {
      meaning = Meaning { ..written, about, side }
      if judge(tour, today, meaning) is not :flag(_) { found.push(Choice { position, meaning }) }
    }
  }

  found
}

// A weekday or a night in the present tense suits today as well as any day to come.
fn side_for(written: Meaning, side_now: Side) -> Side {
  has_own_side = written.says is :days_away(_) | :near_day(_) | :some_time
  if has_own_side or written.side == :back { return written.side }
  if side_now == :back { Side.ahead } else { side_now }
}

fn targets(day: Day, is_today: Bool, says: Saying) -> List<Target> {
  whole_day = if is_today { Target.this_day } else { Target.day(day.id) }
  match says {
    :days_away(_)
      | :near_day(_)
      | :weekday(_)
      | :fixed_weekday(_)
      | :dated(_, _)
      | :day_number(_)
      | :some_time => [whole_day] + day.visits.map(name => Target.visit(day.id, name))
    :tour_days(_) | :tour_nights(_) => []
    else => [whole_day]
  }
}
