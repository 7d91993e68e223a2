// What a phrase's menu can do: point it elsewhere, hold its weekday, unlink it or link it again.
import ../english/linking { link_day }
import ./meaning { Meaning, Saying }
import ./prose { Phrase, Piece, spelled, spelling }
import ./retargeting { Choice, choices }
import ./tour { Tour, differs_in_prose_alone }
import ./warnings { is_to_come, keeps_warnings, replacing_prose_keeps_warnings }

// Points the phrase at `at` to something else. A choice that isn't on offer changes nothing.
pub fn relink(edit tour: Tour, today: Size, at: Size, choice: Choice) {
  require today < tour.days.size and at < tour.days[today].prose.size
  claim changes_one_link(old tour, tour, today, at)
  claim if (old tour).days[today].prose[at] is :phrase(written)
      and choices(old tour, today, written.meaning).has(choice) {
    tour.days[today].prose[at]
      == :phrase(Phrase { ..written, meaning: choice.meaning, basis: :picked })
  }

  // A look back only loses its flag by being pointed at something that's behind us.
  claim if (old tour).days[today].prose[at] is :phrase(written) and written.meaning.side == :back {
    tour.days[today].prose[at] is :phrase(linked)
      and linked.meaning.side == :back
      and (linked == written or not is_to_come(tour.days, today, linked.meaning.about))
  }

  :phrase(written) = tour.days[today].prose[at] else return
  if not choices(tour, today, written.meaning).has(choice) { return }
  replace_piece(edit tour, today, at, :phrase(Phrase {
    ..written,
    meaning: choice.meaning,
    basis: :picked,
  }))
}

// Holds a weekday still, or lets one that's held change.
pub fn toggle_fixed_weekday(edit tour: Tour, today: Size, at: Size) {
  require today < tour.days.size and at < tour.days[today].prose.size
  claim changes_one_link(old tour, tour, today, at) and keeps_warnings(old tour, tour)

  :phrase(written) = tour.days[today].prose[at] else return
  says = match written.meaning.says {
    :weekday(day) => Saying.fixed_weekday(day)
    :fixed_weekday(day) => Saying.weekday(day)
    else => return
  }

  meaning = Meaning { ..written.meaning, says }
  replace_piece(edit tour, today, at, :phrase(Phrase { ..written, meaning }))
}

pub fn unlink(edit tour: Tour, today: Size, at: Size) {
  require today < tour.days.size and at < tour.days[today].prose.size
  claim changes_one_link(old tour, tour, today, at) and tour.days[today].prose[at] is :unlinked(_)

  replace_piece(edit tour, today, at, :unlinked(tour.days[today].prose[at].text()))
}

// Gives words that were unlinked back to the linker.
pub fn link_again(edit tour: Tour, today: Size, at: Size) {
  require today < tour.days.size and at < tour.days[today].prose.size
  claim differs_in_prose_alone(tour, old tour) and keeps_warnings(old tour, tour)
  claim every position, day in tour.days {
    spelled(day.prose) == spelled((old tour).days[position].prose)
  }

  var prose = copy tour.days[today].prose
  :unlinked(text) = copy prose[at] else return
  prose[at] = :words(text)
  tour.set_prose(today, link_day(tour, today, prose))
  proof replacing_prose_keeps_warnings(old tour, tour)
}

fn replace_piece(edit tour: Tour, today: Size, at: Size, take piece: Piece) {
  var prose = copy tour.days[today].prose
  prose[at] = piece
  tour.set_prose(today, prose)
}

// Whether only one piece of one day has changed, and it's spelled as it was.
spec fn changes_one_link(before: Tour, after: Tour, today: Size, at: Size) -> Bool {
  differs_in_prose_alone(after, before) and every position, day in before.days {
    spec prose = after.days[position].prose
    prose.size == day.prose.size and every index, piece in day.prose {
      if position == today and index == at {
        spelling(prose[index]) == spelling(piece)
      } else {
        prose[index] == piece
      }
    }
  }
}
