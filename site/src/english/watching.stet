// Keeps a day's watches in step with its links and the tour's sights. None of this is reading,
// but for the name of a sight that its own day is the first to list.
import ../rules/tour { Day }
import ../rules/watch { Standing, Watch, reading_now, visits_any }
import ./marked { Marked }
import ./setting { Setting }
import ./watch_spots { find_watch_spots }

// The watches that a day would have if all of it were read now. `setting` has the day's text and
// the tour's former sights, and `position` is none for a spare day.
pub fn read_afresh(setting: Setting, position: Size?, day: Day) -> List<Watch> {
  passage = setting.passage
  find_watch_spots(setting, Marked.of(day.prose), day).map(spot => Watch {
    words: passage.quote(spot.first, spot.end),
    end: passage.tokens[spot.end - 1].end,
    sights: spot.sights,
    last_read: reading_now(setting.tour.days, position, day, spot.sights),
    is_answered: spot.is_answered,
  })
}

// The day's watches as they're found now, each with the reading that it had.
pub fn renewed(setting: Setting, position: Size?, day: Day) -> List<Watch> {
  claim if day.is_watched { keeps_readings(day.watches, result) }

  // A name that's new to the page is read as today's if this day lists it, and never otherwise.
  claim every later in result {
    spec is_new = not day.watches.any(earlier => are_same_words(earlier, later))
    if day.is_watched and is_new and not later.sights.is_empty() {
      spec is_listed_here = any sight in later.sights { day.has_visit(sight) }
      later.last_read == :standing(if is_listed_here { Standing.today } else { Standing.off_route })
    }
  }

  fresh = read_afresh(setting, position, day)
  if not day.is_watched { return fresh }
  fresh.map(
    found => if day.watches.first_where(known => are_same_words(known, found)) is some(known) {
      with_reading_of(found, known)
    } else if found.sights.is_empty() {
      found
    } else {
      // This name had no watch, so no day had ever listed it. Listing it here is reading it.
      // Otherwise it was off the route when it was read.
      seen = if visits_any(day, found.sights) { Standing.today } else { Standing.off_route }
      Watch { ..found, last_read: :standing(seen) }
    }
  )
}

// A count may take in more or fewer words, as links come and go beside it.
pub fn are_same_words(known: Watch, found: Watch) -> Bool {
  known.end == found.end
    and known.sights.is_empty() == found.sights.is_empty()
    and (found.sights.is_empty() or known.words == found.words)
}

pub fn with_reading_of(found: Watch, known: Watch) -> Watch {
  Watch { ..found, last_read: known.last_read, is_dismissed: known.is_dismissed }
}

// Whether words that were watched before, and still are, haven't been read or dismissed since.
pub spec fn keeps_readings(before: [Watch], after: [Watch]) -> Bool {
  every later in after {
    if before.first_where(earlier => are_same_words(earlier, later)) is some(earlier) {
      later.last_read == earlier.last_read and later.is_dismissed == earlier.is_dismissed
    } else {
      not later.is_dismissed
    }
  }
}
