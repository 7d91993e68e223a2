// Accepting new words, whether they're a rewrite or an offer.
import ./proofread { proofread }
import ./tour { Tour, differs_in_prose_or_watches_alone }
import ./warnings { keeps_warnings, replacing_prose_keeps_warnings }
import ./watch { only_moves }

// Makes the rewritten words the writer's own, on one day or on all of them.
pub fn accept_rewrites(edit tour: Tour, id: Int?) {
  claim differs_in_prose_or_watches_alone(tour, old tour) and keeps_warnings(old tour, tour)
  claim reads_nothing(old tour, tour)

  // What's saved is just what was shown, and no other day is touched.
  claim if proofread(old tour) returns proofs {
    every today, proof in proofs {
      tour.days[today].prose
        == if id is none or id == proof.day.id {
          proof.spans.map(span => span.piece)
        } else {
          proof.day.prose
        }
    }
  }

  for today, proof in proofread(tour) {
    if id is none or id == proof.day.id { tour.rewrite_prose(today, proof.pieces()) }
  }

  proof replacing_prose_keeps_warnings(old tour, tour)
}

// Puts in the words that are offered for the phrase at `at`, which has never been true.
pub fn accept_offer(edit tour: Tour, today: Size, at: Size) {
  require today < tour.days.size and at < tour.days[today].prose.size
  claim differs_in_prose_or_watches_alone(tour, old tour) and keeps_warnings(old tour, tour)
  claim reads_nothing(old tour, tour)

  // What's saved is just what was offered, and no other words are touched.
  claim if proofread(old tour) returns proofs {
    every position, day in (old tour).days {
      tour.days[position].prose
        == if position == today and proofs[today].spans[at].status is :flagged(:never_true(offer)) {
          day.prose.with_item_at(at, :phrase(offer))
        } else {
          day.prose
        }
    }
  }

  :flagged(:never_true(offer)) = proofread(tour)[today].spans[at].status else return
  var prose = copy tour.days[today].prose
  prose[at] = :phrase(offer)
  tour.rewrite_prose(today, prose)
}

// Whether every watch is still there, and was last read when it was before.
spec fn reads_nothing(before: Tour, after: Tour) -> Bool {
  after.days.size == before.days.size
    and every today, day in before.days { only_moves(day.watches, after.days[today].watches) }
}
