// Opens a saved tour. It may be from a release whose phrases took in less of the text than they do
// now, and those are widened. Then it's linked, as it is after any step, since it may have been
// saved in the middle of typing. Words that had no watches then count as read now.
import json
import ../rules/judge { judge }
import ../rules/meaning { Meaning, Target }
import ../rules/prose { Phrase, Piece, spelled, text_of }
import ../rules/tour { Day, Tour, has_same_cover, is_same_plan }
import ../rules/warnings { has_look_back, is_to_come, keeps_warnings, looks_back_at }
import ./linking { link_tour }
import ./marked { Marked }
import ./passage { Passage }
import ./possessives
import ./setting { Setting }
import ./spots { Spot }
import ./subjects
import ./time_spots
import ./watching

pub fn read_tour(saved: Str) -> Tour? {
  claim if json.try_decode<Tour>(saved) returns some(stored) {
    result is some(opened) and reads_as_saved(stored, opened) and keeps_warnings(stored, opened)
  }

  stored = try json.try_decode<Tour>(saved)
  var tour = updated(stored)
  watch_spare_days(edit tour)
  link_tour(edit tour)
  tour
}

// Whether it has the same days in the same places, with the same text.
spec fn reads_as_saved(stored: Tour, opened: Tour) -> Bool {
  has_same_cover(opened, stored)
    and read_alike(stored.days, opened.days)
    and read_alike(stored.spare, opened.spare)
}

spec fn read_alike(stored: [Day], opened: [Day]) -> Bool {
  opened.size == stored.size and every at, day in opened {
    is_same_plan(day, stored[at]) and spelled(day.prose) == spelled(stored[at].prose)
  }
}

fn updated(stored: Tour) -> Tour {
  claim reads_as_saved(stored, result) and keeps_warnings(stored, result)

  // A spare day may come back anywhere, so it keeps all of its look backs.
  claim every at, day in stored.spare {
    keeps_look_backs(stored, none, day.prose, result.spare[at].prose)
  }

  var tour = copy stored
  for today, day in stored.days { tour.set_prose(today, widened(stored, today, day.prose)) }
  for at, day in stored.spare { tour.set_spare_prose(at, widened(stored, none, day.prose)) }
  tour
}

// Linking only sees to the days on the route. If a spare day's words waited until it was put back,
// that would count as reading them.
fn watch_spare_days(edit tour: Tour) {
  claim tour.days == (old tour).days and has_same_cover(tour, old tour)
  claim read_alike((old tour).spare, tour.spare)

  for at, day in copy tour.spare {
    if day.is_watched { continue }
    setting = Setting(tour, 0, text_of(day.prose)).with_former_sights()
    tour.set_spare_watches(at, watching.read_afresh(setting, none, day))
  }
}

// Whether a look back at this could be flagged for coming too soon. `position` is none for a spare
// day.
spec fn is_at_stake(tour: Tour, position: Size?, target: Target) -> Bool {
  if position is some(today) { is_to_come(tour.days, today, target) } else { target != :unknown }
}

spec fn keeps_look_backs(tour: Tour, position: Size?, before: [Piece], after: [Piece]) -> Bool {
  every target: Target {
    if is_at_stake(tour, position, target) and has_look_back(before, target) {
      has_look_back(after, target)
    }
  }
}

spec fn marks_look_backs(tour: Tour, position: Size?, before: [Piece], after: Marked) -> Bool {
  every target: Target {
    if is_at_stake(tour, position, target) and has_look_back(before, target) {
      any mark in after.marks { looks_back_at(mark.piece, target) }
    }
  }
}

fn widened(tour: Tour, position: Size?, prose: [Piece]) -> List<Piece> {
  claim spelled(result) == spelled(prose) and keeps_look_backs(tour, position, prose, result)

  var marked = Marked.of(prose)
  passage = Passage(marked.text)
  for at, token in passage.tokens {
    invariant marked.text == spelled(prose) and marks_look_backs(tour, position, prose, marked)

    spot = time_spots.dated_weekday(passage, at) else continue
    link = marked.phrase_at(token.start)?.meaning
    if link?.says == spot.says { continue }
    meaning = dated_meaning(tour, position, passage, spot, link)
    words = passage.quote(spot.first, spot.end)
    marked.replace(token.start, Phrase { lead: "", words, tail: "", grammar: :plain, meaning })
  }

  for start in marked.marks.map(mark => mark.start) {
    invariant marked.text == spelled(prose) and marks_look_backs(tour, position, prose, marked)

    phrase = marked.phrase_at(start) else continue
    marked.replace(start, possessives.with_ending(passage, start, phrase))
  }

  marked.pieces()
}

// `link` is the one that the weekday had by itself, and `position` is none for a spare day.
fn dated_meaning(
  tour: Tour,
  position: Size?,
  passage: Passage,
  spot: Spot,
  link: Meaning?,
) -> Meaning {
  claim if link is some(saved)
      and saved.side == :back
      and is_at_stake(tour, position, saved.about) {
    result.about == saved.about and result.side == :back
  }

  kept = link.map(meaning => Meaning { ..meaning, says: spot.says })
    else Meaning { about: :unknown, side: :ahead, says: spot.says }
  today = position else return kept
  guess = subjects.timed_meaning(Setting(tour, today, passage.text), spot) else return kept
  if kept.about == :unknown { return guess }

  // "Monday" may have been taken for a nearer day than "Monday 17 May". But if it has gone stale,
  // the tour has moved since, and another day only has the date by chance.
  was_misread = link is some(meaning)
    and judge(tour, today, meaning) is :agrees
    and judge(tour, today, kept) is not :agrees
    and judge(tour, today, guess) is :agrees
  if was_misread { guess } else { kept }
}
