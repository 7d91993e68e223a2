// Opens a saved tour. It may be from a release whose phrases took in less of the text than they do
// now, and those are widened. A tour from this release comes back unchanged.
import json
import ../rules/judge { judge }
import ../rules/meaning { Meaning }
import ../rules/prose { Phrase, Piece }
import ../rules/tour { Day, Tour }
import ./marked { Marked }
import ./passage { Passage }
import ./possessives
import ./spots { Spot }
import ./subjects { Setting }
import ./time_spots

pub fn read_tour(saved: Str) -> Tour? {
  var tour = try json.try_decode<Tour>(saved)
  for day in tour.days + tour.spare { tour.update(Day { ..day, prose: widened(tour, day) }) }
  tour
}

// The first mark to be added in a place keeps it.
fn widened(tour: Tour, day: Day) -> List<Piece> {
  saved = Marked.of(day.prose)
  passage = Passage(saved.text)
  var marked = Marked(saved.text)
  for mark in saved.marks {
    if mark.piece is :unlinked(_) { marked.add(mark.start, mark.piece) }
  }

  for at, token in passage.tokens {
    spot = time_spots.dated_weekday(passage, at) else continue
    link = saved.phrase_at(token.start)?.meaning
    if link?.says == spot.says { continue }
    meaning = dated_meaning(tour, tour.position_of(day.id), passage, spot, link)
    words = passage.quote(spot.first, spot.end)
    marked.add(token.start, :phrase(Phrase { lead: "", words, tail: "", grammar: :plain, meaning }))
  }

  for mark in saved.marks {
    :phrase(phrase) = mark.piece else continue
    marked.add(mark.start, :phrase(possessives.with_ending(passage, mark.start, phrase)))
  }

  marked.pieces()
}

// `link` is the one that the weekday had by itself, and `position` is none for a spare day.
fn dated_meaning(
  tour: Tour,
  position: Size?,
  passage: Passage,
  spot: Spot,
  link: Meaning?,
) -> Meaning {
  kept = link.map(meaning => Meaning { ..meaning, says: spot.says })
    else Meaning { about: :unknown, side: :ahead, says: spot.says }
  today = position else return kept
  guess = Setting(tour, today, passage.text).timed_meaning(spot) else return kept
  if kept.about == :unknown { return guess }

  // "Monday" may have been taken for a nearer day than "Monday 17 May". But if it has gone stale,
  // the tour has moved since, and another day only has the date by chance.
  was_misread = link is some(meaning)
    and judge(tour, today, meaning) is :agrees
    and judge(tour, today, kept) is not :agrees
    and judge(tour, today, guess) is :agrees
  if was_misread { guess } else { kept }
}
