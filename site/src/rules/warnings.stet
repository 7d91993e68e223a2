// A warning is a look back at something that the party hasn't come to yet. proofread.stet flags
// every one, and each edit that changes links proves that it loses none. These definitions never
// run, and don't go by the judge.
import ./meaning { Target }
import ./prose { Piece, is_marked }
import ./tour { Day, Tour, differs_in_prose_or_watches_alone }

// A sight may be visited twice. Then it's the visit that the phrase was written about that counts.
pub spec fn is_to_come(days: [Day], today: Size, target: Target) -> Bool {
  match target {
    :day(id) => any at, day in days { at >= today and day.id == id }
    :visit(id, name) => (every at, day in days { at >= today or not day.has_visit(name) })
      or any at, day in days { at >= today and day.id == id and day.has_visit(name) }
    :this_day | :day_before | :unknown => false
  }
}

pub spec fn looks_back_at(piece: Piece, target: Target) -> Bool {
  is_marked(piece)
    and piece is :phrase(phrase)
    and phrase.meaning.side == :back
    and phrase.meaning.about == target
}

pub spec fn has_look_back(prose: [Piece], target: Target) -> Bool {
  any piece in prose { looks_back_at(piece, target) }
}

pub spec fn has_warning(tour: Tour, today: Size, target: Target) -> Bool {
  today < tour.days.size
    and has_look_back(tour.days[today].prose, target)
    and is_to_come(tour.days, today, target)
}

// Whether each day on the route still has every warning that it had, wherever it is now.
pub spec fn keeps_warnings(before: Tour, after: Tour) -> Bool {
  every today, day in before.days {
    every target: Target {
      if has_warning(before, today, target) {
        any at, same in after.days { same.id == day.id and has_warning(after, at, target) }
      }
    }
  }
}

// Whether new prose for the day at `today` has every warning that's there now.
pub spec fn can_replace(tour: Tour, today: Size, prose: [Piece]) -> Bool {
  every target: Target {
    if has_warning(tour, today, target) { has_look_back(prose, target) }
  }
}

// Watches have no warnings, so they may change too.
pub proof fn replacing_prose_keeps_warnings(before: Tour, after: Tour) {
  require differs_in_prose_or_watches_alone(after, before)
  require every today, day in after.days { can_replace(before, today, day.prose) }
  claim keeps_warnings(before, after)
}
