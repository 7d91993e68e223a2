// What the writer can do to links and watches without typing: accept rewrites or an offer, list a
// sight, use a phrase's menu, or answer a note about words to reread.
import ../english/linking { guessed, link_day }
import ./judge { judge }
import ./meaning { Meaning, Saying, Target }
import ./names { Name }
import ./proofread { proofread }
import ./prose { Phrase, Piece, spelled, spelling, text_of }
import ./retargeting { Choice, choices }
import ./tour { Day, Tour, differs_in_prose_alone, differs_in_prose_or_watches_alone }
import ./warnings { can_replace, is_to_come, keeps_warnings, replacing_prose_keeps_warnings }
import ./watch { Watch, needs_rereading, only_moves, reading_now }

// Makes the rewritten words the writer's own, on one day or on all of them.
pub fn accept_rewrites(edit tour: Tour, id: Int?) {
  claim differs_in_prose_or_watches_alone(tour, old tour) and keeps_warnings(old tour, tour)
  claim reads_nothing(old tour, tour)

  // What's saved is just what was shown, and no other day is touched.
  claim if proofread(old tour) returns proofs {
    every today, proof in proofs {
      tour.days[today].prose
        == if id is none or id == proof.day.id {
          proof.spans.map(span => span.piece)
        } else {
          proof.day.prose
        }
    }
  }

  for today, proof in proofread(tour) {
    if id is none or id == proof.day.id { tour.rewrite_prose(today, proof.pieces()) }
  }

  proof replacing_prose_keeps_warnings(old tour, tour)
}

// Puts in the words that are offered for the phrase at `at`, which has never been true.
pub fn accept_offer(edit tour: Tour, today: Size, at: Size) {
  require today < tour.days.size and at < tour.days[today].prose.size
  claim differs_in_prose_or_watches_alone(tour, old tour) and keeps_warnings(old tour, tour)
  claim reads_nothing(old tour, tour)

  // What's saved is just what was offered, and no other words are touched.
  claim if proofread(old tour) returns proofs {
    every position, day in (old tour).days {
      tour.days[position].prose
        == if position == today and proofs[today].spans[at].status is :flagged(:never_true(offer)) {
          day.prose.with_item_at(at, :phrase(offer))
        } else {
          day.prose
        }
    }
  }

  :flagged(:never_true(offer)) = proofread(tour)[today].spans[at].status else return
  var prose = copy tour.days[today].prose
  prose[at] = :phrase(offer)
  tour.rewrite_prose(today, prose)
}

// Whether every watch is still there, and was last read when it was before.
spec fn reads_nothing(before: Tour, after: Tour) -> Bool {
  after.days.size == before.days.size
    and every today, day in before.days { only_moves(day.watches, after.days[today].watches) }
}

// "Still true": the writer has read these words against the route as it is.
pub fn mark_read(edit tour: Tour, today: Size, watch: Watch) {
  require today < tour.days.size
  claim settles_one_watch(old tour, tour, today, watch)
  claim every at, later in tour.days[today].watches {
    later == Watch { ..(old tour).days[today].watches[at], last_read: later.last_read }
  }

  last_read = reading_now(tour.days, today, tour.days[today], watch.sights)
  replace_watch(edit tour, today, watch, Watch { ..watch, last_read })
}

// "Not about the tour": these words are never due again.
pub fn dismiss(edit tour: Tour, today: Size, watch: Watch) {
  require today < tour.days.size
  claim settles_one_watch(old tour, tour, today, watch)
  claim every at, earlier in (old tour).days[today].watches {
    if earlier == watch { tour.days[today].watches[at].is_dismissed }
  }

  replace_watch(edit tour, today, watch, Watch { ..watch, is_dismissed: true })
}

fn replace_watch(edit tour: Tour, today: Size, before: Watch, after: Watch) {
  tour.set_watches(today, tour.days[today].watches.map(it => if it == before { after } else { it }))
}

// Whether one watch is no longer due, and no other has changed, nor any prose.
spec fn settles_one_watch(before: Tour, after: Tour, today: Size, watch: Watch) -> Bool {
  differs_in_prose_or_watches_alone(after, before) and every position, day in before.days {
    spec watches = after.days[position].watches
    after.days[position].prose == day.prose
      and watches.size == day.watches.size
      and every at, earlier in day.watches {
        if position == today and earlier == watch {
          not needs_rereading(after.days, today, watches[at])
        } else {
          watches[at] == earlier
        }
      }
  }
}

pub fn set_visits(edit tour: Tour, id: Int, visits: [Name]) {
  day = tour.day(id) else return
  all_days = tour.days + tour.spare
  new_sights = visits.filter(name => not all_days.any(other => other.has_visit(name)))
  tour.update(Day { ..day, visits })
  follow_new_sights(edit tour, new_sights)
}

// A time that was written before its sight was listed could only be linked to a day. If it would be
// linked to one of these sights now, it follows that from here on. It may never have been true of
// the sight, whatever it was of the day.
fn follow_new_sights(edit tour: Tour, sights: [Name]) {
  claim differs_in_prose_alone(tour, old tour) and keeps_warnings(old tour, tour)
  claim every today, day in tour.days {
    spelled(day.prose) == spelled((old tour).days[today].prose)
  }

  for today in 0..tour.days.size { tour.set_prose(today, following(tour, today, sights)) }
  proof replacing_prose_keeps_warnings(old tour, tour)
}

fn following(tour: Tour, today: Size, sights: [Name]) -> List<Piece> {
  require today < tour.days.size
  claim spelled(result) == spelled(tour.days[today].prose) and can_replace(tour, today, result)

  saved = tour.days[today].prose
  fresh = guessed(tour, today, text_of(saved))
  var prose = List<Piece>()
  for at, piece in saved {
    invariant spelled(prose) == spelled(saved[..at])

    if piece is :phrase(written)
        and is_loose(tour, today, written.meaning)
        and fresh.phrase_at(text_of(prose).size)?.meaning.about is some(about)
        and about is :visit(_, name)
        and sights.any(sight => sight.matches(name)) {
      meaning = Meaning { ..written.meaning, about }
      prose.push(:phrase(Phrase { ..written, meaning, basis: :guessed, has_been_true: false }))
    } else {
      prose.push(piece)
    }
  }

  prose
}

// Whether a link is to no sight yet. One that's flagged for its day is left for the writer.
fn is_loose(tour: Tour, today: Size, meaning: Meaning) -> Bool {
  require today < tour.days.size

  meaning.about == :unknown
    or (meaning.about is :day(_) and judge(tour, today, meaning) is not :flag(_))
}

// Points the phrase at `at` to something else. A choice that isn't on offer changes nothing.
pub fn relink(edit tour: Tour, today: Size, at: Size, choice: Choice) {
  require today < tour.days.size and at < tour.days[today].prose.size
  claim changes_one_link(old tour, tour, today, at)
  claim if (old tour).days[today].prose[at] is :phrase(written)
      and choices(old tour, today, written.meaning).has(choice) {
    tour.days[today].prose[at]
      == :phrase(Phrase { ..written, meaning: choice.meaning, basis: :picked })
  }

  // A look back only loses its flag by being pointed at something that's behind us.
  claim if (old tour).days[today].prose[at] is :phrase(written) and written.meaning.side == :back {
    tour.days[today].prose[at] is :phrase(linked)
      and linked.meaning.side == :back
      and (linked == written or not is_to_come(tour.days, today, linked.meaning.about))
  }

  :phrase(written) = tour.days[today].prose[at] else return
  if not choices(tour, today, written.meaning).has(choice) { return }
  replace_piece(edit tour, today, at, :phrase(Phrase {
    ..written,
    meaning: choice.meaning,
    basis: :picked,
  }))
}

// Holds a weekday still, or lets one that's held change.
pub fn toggle_fixed_weekday(edit tour: Tour, today: Size, at: Size) {
  require today < tour.days.size and at < tour.days[today].prose.size
  claim changes_one_link(old tour, tour, today, at) and keeps_warnings(old tour, tour)

  :phrase(written) = tour.days[today].prose[at] else return
  says = match written.meaning.says {
    :weekday(day) => Saying.fixed_weekday(day)
    :fixed_weekday(day) => Saying.weekday(day)
    else => return
  }

  meaning = Meaning { ..written.meaning, says }
  replace_piece(edit tour, today, at, :phrase(Phrase { ..written, meaning }))
}

pub fn unlink(edit tour: Tour, today: Size, at: Size) {
  require today < tour.days.size and at < tour.days[today].prose.size
  claim changes_one_link(old tour, tour, today, at) and tour.days[today].prose[at] is :unlinked(_)

  replace_piece(edit tour, today, at, :unlinked(tour.days[today].prose[at].text()))
}

// Gives words that were unlinked back to the linker.
pub fn link_again(edit tour: Tour, today: Size, at: Size) {
  require today < tour.days.size and at < tour.days[today].prose.size
  claim differs_in_prose_alone(tour, old tour) and keeps_warnings(old tour, tour)
  claim every position, day in tour.days {
    spelled(day.prose) == spelled((old tour).days[position].prose)
  }

  var prose = copy tour.days[today].prose
  :unlinked(text) = copy prose[at] else return
  prose[at] = :words(text)
  tour.set_prose(today, link_day(tour, today, prose))
  proof replacing_prose_keeps_warnings(old tour, tour)
}

fn replace_piece(edit tour: Tour, today: Size, at: Size, take piece: Piece) {
  var prose = copy tour.days[today].prose
  prose[at] = piece
  tour.set_prose(today, prose)
}

// Whether only one piece of one day has changed, and it's spelled as it was.
spec fn changes_one_link(before: Tour, after: Tour, today: Size, at: Size) -> Bool {
  differs_in_prose_alone(after, before) and every position, day in before.days {
    spec prose = after.days[position].prose
    prose.size == day.prose.size and every index, piece in day.prose {
      if position == today and index == at {
        spelling(prose[index]) == spelling(piece)
      } else {
        prose[index] == piece
      }
    }
  }
}
