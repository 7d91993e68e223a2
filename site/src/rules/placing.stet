// Chooses where on the route a new day or a spare one goes, and ties to a day the phrases that had
// none.
import ./judge { judge }
import ./meaning { Meaning }
import ./proofread { proofread }
import ./prose { Phrase, Piece }
import ./retargeting
import ./tour { Day, Tour, differs_in_prose_alone }
import ./warnings { keeps_warnings, replacing_prose_keeps_warnings }

// The position that leaves the fewest flags, and among those the fewest rewrites.
pub fn best_position(tour: Tour, id: Int) -> Size {
  List
      .filled_by(tour.days.size + 1, position => position)
      .min_by(position => upset(copy tour, id, position))
    else panic("there's always at least one position")
}

fn upset(take tour: Tour, id: Int, position: Size) -> (Int, Int) {
  tour.move(id, :route, position)
  proofs = proofread(tour)
  (proofs.sum(proof => proof.flag_count()), proofs.sum(proof => proof.rewrite_count()))
}

// Adds a blank day that starts where the one before it ends, and returns its id. If the tour
// already gets home, the new day is an extra night before the journey there.
pub fn add_blank_day(edit tour: Tour) -> Int {
  claim keeps_warnings(old tour, tour)

  // A new day only goes before one that's written if it's an extra night on the way to a named
  // home.
  spec end = (old tour).days.size
  claim tour.days.size == end + 1
  claim tour.days[end].id == result
    or (end > 0
      and tour.days[end - 1].id == result
      and tour.days[end - 1].is_overnight()
      and not tour.origin.is_blank()
      and tour.days[end].ends_in.matches(tour.origin))

  size = tour.days.size
  gets_home = size > 1
    and tour.days[size - 2].is_overnight()
    and not tour.origin.is_blank()
    and not tour.days[size - 1].is_overnight()
    and tour.days[size - 1].ends_in.matches(tour.origin)
  town = copy (if gets_home {
    tour.days[size - 2].ends_in
  } else {
    tour.days.last()?.ends_in else tour.origin
  })

  blank = Day { id: 0, starts_in: town, ends_in: town }
  id = if gets_home {
    tour.add(size - 1, Day { ..blank, hotel: tour.days[size - 2].hotel })
  } else {
    tour.add(size, blank)
  }

  // Days are usually written in order, so "tomorrow" is often typed before there is one.
  tie_loose_phrases(edit tour, :new_day(id))
  id
}

// A date may be typed before the departure is set. It follows the first day that comes to have it.
pub fn tie_stray_dates(edit tour: Tour) {
  claim only_ties(old tour, tour) and keeps_warnings(old tour, tour)

  tie_loose_phrases(edit tour, :day_with_its_date)
}

// What a phrase that's about nothing may be tied to.
type Tie = new_day(id: Int) | day_with_its_date

fn tie_loose_phrases(edit tour: Tour, tie: Tie) {
  claim only_ties(old tour, tour) and keeps_warnings(old tour, tour)

  for today in 0..tour.days.size {
    var prose = copy tour.days[today].prose
    for edit piece in prose {
      if edit piece is :phrase(phrase) and phrase.meaning.about is :unknown {
        phrase.meaning = tied_meaning(tour, today, phrase.meaning, tie) else continue
      }
    }

    tour.set_prose(today, prose)
  }

  proof replacing_prose_keeps_warnings(old tour, tour)
}

// It's none if the phrase wouldn't be true once it was tied.
fn tied_meaning(tour: Tour, today: Size, loose: Meaning, tie: Tie) -> Meaning? {
  match tie {
    :new_day(id) => {
      tied = Meaning { ..loose, about: :day(id) }
      if judge(tour, today, tied) is :agrees { tied } else { none }
    }
    :day_with_its_date => {
      if not loose.is_stray_date() { return none }
      retargeting.choices(tour, today, loose).first()?.meaning
    }
  }
}

// Whether the only change is that phrases which were about nothing may now be about something.
spec fn only_ties(before: Tour, after: Tour) -> Bool {
  differs_in_prose_alone(after, before)
    and every today, day in before.days { is_prose_tied(day.prose, after.days[today].prose) }
}

spec fn is_prose_tied(before: [Piece], after: [Piece]) -> Bool {
  after.size == before.size and every at, piece in before { is_tied(piece, after[at]) }
}

// A phrase that's tied keeps its words and what they say, and a look back is still a look back.
spec fn is_tied(before: Piece, after: Piece) -> Bool {
  after == before
    or (before is :phrase(loose)
      and after is :phrase(tied)
      and loose.meaning.about == :unknown
      and tied == Phrase { ..loose, meaning: tied.meaning }
      and tied.meaning.says == loose.meaning.says
      and (tied.meaning.side == :back) == (loose.meaning.side == :back))
}
