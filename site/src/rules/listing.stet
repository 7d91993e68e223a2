// Listing a day's sights, which may give a time that's already written something to follow.
import ../english/linking { guessed }
import ./judge { judge }
import ./meaning { Meaning }
import ./names { Name }
import ./prose { Phrase, Piece, spelled, text_of }
import ./tour { Day, Tour, differs_in_prose_alone }
import ./warnings { can_replace, keeps_warnings, replacing_prose_keeps_warnings }

pub fn set_visits(edit tour: Tour, id: Int, visits: [Name]) {
  day = tour.day(id) else return
  all_days = tour.days + tour.spare
  new_sights = visits.filter(name => not all_days.any(other => other.has_visit(name)))
  tour.update(Day { ..day, visits })
  follow_new_sights(edit tour, new_sights)
}

// A time that was written before its sight was listed could only be linked to a day. If it would be
// linked to one of these sights now, it follows that from here on. It may never have been true of
// the sight, whatever it was of the day.
fn follow_new_sights(edit tour: Tour, sights: [Name]) {
  claim differs_in_prose_alone(tour, old tour) and keeps_warnings(old tour, tour)
  claim every today, day in tour.days {
    spelled(day.prose) == spelled((old tour).days[today].prose)
  }

  for today in 0..tour.days.size { tour.set_prose(today, following(tour, today, sights)) }
  proof replacing_prose_keeps_warnings(old tour, tour)
}

fn following(tour: Tour, today: Size, sights: [Name]) -> List<Piece> {
  require today < tour.days.size
  claim spelled(result) == spelled(tour.days[today].prose) and can_replace(tour, today, result)

  saved = tour.days[today].prose
  fresh = guessed(tour, today, text_of(saved))
  var prose = List<Piece>()
  for at, piece in saved {
    invariant spelled(prose) == spelled(saved[..at])

    if piece is :phrase(written)
        and is_loose(tour, today, written.meaning)
        and fresh.phrase_at(text_of(prose).size)?.meaning.about is some(about)
        and about is :visit(_, name)
        and sights.any(sight => sight.matches(name)) {
      meaning = Meaning { ..written.meaning, about }
      prose.push(:phrase(Phrase { ..written, meaning, basis: :guessed, has_been_true: false }))
    } else {
      prose.push(piece)
    }
  }

  prose
}

// Whether a link is to no sight yet. One that's flagged for its day is left for the writer.
fn is_loose(tour: Tour, today: Size, meaning: Meaning) -> Bool {
  require today < tour.days.size

  meaning.about == :unknown
    or (meaning.about is :day(_) and judge(tour, today, meaning) is not :flag(_))
}
