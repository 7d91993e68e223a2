// Turns a day's saved prose into what the brochure shows today. The saved prose isn't changed, so
// putting the days back in their old order brings back the writer's own words.
import ../english/phrasebook { reads_as }
import ../english/pinning { pinned_pieces }
import ../english/wording
import ./judge { Problem, judge_phrase, phrase_holds }
import ./meaning { Meaning, Target }
import ./prose { Phrase, Piece, spelling, text_of }
import ./route { Snag, snags }
import ./tour { Day, Tour }
import ./truth
import ./warnings { has_warning, looks_back_at }
import ./watch { Watch, is_due, moved_along, needs_rereading }

pub type Status = as_written | rewritten(was: Text) | flagged(Problem)

pub data Span { piece: Piece, status: Status }

// A printer's proof of a day: how it reads in its present place.
pub data Proof { position: Size, day: Day, spans: List<Span>, snags: List<Snag>, due: List<Watch> }

pub fn Proof.flag_count(self) -> Int {
  // The page only says that there's nothing to check if there isn't.
  claim result >= 0
  claim (result == 0)
    == (@snags.is_empty() and every span in @spans { span.status is not :flagged(_) })

  @snags.size + @spans.count(span => span.status is :flagged(_))
}

// Whether the page may say "Nothing to check".
pub fn is_clear(proofs: [Proof]) -> Bool {
  claim result == every proof in proofs { proof.flag_count() == 0 and proof.due.is_empty() }

  proofs.all(proof => proof.flag_count() == 0 and proof.due.is_empty())
}

pub fn Proof.rewrite_count(self) -> Int { @spans.count(span => span.status is :rewritten(_)) }

pub fn Proof.pieces(self) -> List<Piece> { @spans.map(span => span.piece) }

// A stretch of a span's text, which is due to be reread or not.
pub data Run { text: Text, is_due: Bool }

// The span at `at`, cut where words to reread begin and end.
pub fn Proof.runs(self, at: Size) -> List<Run> {
  require at < @spans.size and at < @day.prose.size
  claim result.flat_map(run => run.text.bytes) == spelling(@spans[at].piece)

  text = @spans[at].piece.text()
  if @due.is_empty() or @spans[at].piece is not :words(_) { return [Run { text, is_due: false }] }
  offset = text_of(@day.prose[..at]).size
  var runs = List<Run>(), done: Size = 0
  for watch in @due {
    end = watch.end - offset
    if end <= done or end > text.size { continue }
    start = max(end - watch.words.size, done)
    runs.push(Run { text: text[done..start], is_due: false })
    runs.push(Run { text: text[start..end], is_due: true })
    done = end
  }

  runs.push(Run { text: text[done..], is_due: false })
  runs
}

// The day's watches, as they lie in the text that's shown.
pub fn Proof.watches(self) -> List<Watch> { moved_along(@day.watches, @day.prose, @pieces()) }

// Every linked phrase agrees with the current order of days, or is flagged in the writer's own
// words. Only words that have been true are rewritten. Nothing else is touched.
spec fn is_faithful(tour: Tour, today: Size, saved: Piece, span: Span) -> Bool {
  match (saved, span.piece, span.status) {
    (:phrase(written), _, :flagged(problem)) => span.piece == saved
      and not phrase_holds(tour, today, written)
      and if problem is :never_true(offer) {
        not written.has_been_true and mends(tour, today, written, offer)
      }
    (:phrase(written), :phrase(shown), :rewritten(was)) =>
      written.has_been_true and mends(tour, today, written, shown) and was == spelling(saved)
    (:phrase(written), _, :as_written) => span.piece == saved and phrase_holds(tour, today, written)
    else => saved is not :phrase(_) and span == Span { piece: saved, status: :as_written }
  }
}

// New words say what's now true, and keep the phrase's subject and the words around it.
spec fn mends(tour: Tour, today: Size, written: Phrase, mended: Phrase) -> Bool {
  phrase_holds(tour, today, mended)
    and reads_as(mended.words, mended.meaning.says)
    and truth.is_restatement(written.meaning.says, mended.meaning.says)
    and mended == Phrase {
      ..written,
      words: mended.words,
      meaning: Meaning { ..written.meaning, says: mended.meaning.says },
      has_been_true: true,
    }
}

// A pinned phrase is never given or offered a new weekday. Any other that new words would mend gets
// them, or an offer of them.
spec fn keeps_pins(tour: Tour, today: Size, at: Size, span: Span) -> Bool {
  require today < tour.days.size and at < tour.days[today].prose.size

  spec prose = tour.days[today].prose
  match (prose[at], span.piece, span.status) {
    (_, :phrase(mended), :rewritten(_)) | (_, _, :flagged(:never_true(mended))) =>
      not pinned_pieces(prose).has(at) or mended.meaning.says is not :weekday(_)
    (:phrase(written), _, :flagged(_)) =>
      pinned_pieces(prose).has(at) or judge_phrase(tour, today, written) is :flag(_)
    else => true
  }
}

spec fn are_due(tour: Tour, today: Size, due: [Watch]) -> Bool {
  today < tour.days.size and every watch: Watch {
    due.has(watch)
      == (tour.days[today].watches.has(watch) and needs_rereading(tour.days, today, watch))
  }
}

pub fn proofread(tour: Tour) -> List<Proof> {
  claim result.size == tour.days.size
  claim every today, proof in result {
    proof.position == today
      and proof.day == tour.days[today]
      and proof.snags == snags(tour, today)
      and proof.spans.size == proof.day.prose.size
      and every at, span in proof.spans {
        is_faithful(tour, today, proof.day.prose[at], span) and keeps_pins(tour, today, at, span)
      }
  }

  // Watched words are due just when what they watch differs from when they were last read.
  claim every today, proof in result { are_due(tour, today, proof.due) }

  List.filled_by(tour.days.size, today => Proof {
    position: today,
    day: tour.days[today],
    spans: read_prose(tour, today),
    snags: snags(tour, today),
    due: due_watches(tour, today),
  })
}

// The writer is shown every look back at something that's still to come, in their own words.
pub proof fn warnings_are_flagged(tour: Tour, today: Size, target: Target) {
  require has_warning(tour, today, target)
  claim if proofread(tour) returns proofs {
    every at, piece in tour.days[today].prose {
      spec span = proofs[today].spans[at]
      if looks_back_at(piece, target) { span.piece == piece and span.status is :flagged(_) }
    }
  }
}

// The writer is never told that there's nothing to check while any watched words need rereading.
pub proof fn rereading_is_never_hidden(tour: Tour, today: Size, watch: Watch) {
  require today < tour.days.size and tour.days[today].watches.has(watch)
  require needs_rereading(tour.days, today, watch)
  claim if proofread(tour) returns proofs { proofs[today].due.has(watch) and not is_clear(proofs) }
}

fn due_watches(tour: Tour, today: Size) -> List<Watch> {
  require today < tour.days.size
  claim are_due(tour, today, result)

  tour.days[today].watches.filter(watch => is_due(tour.days, today, watch))
}

fn read_prose(tour: Tour, today: Size) -> List<Span> {
  require today < tour.days.size

  prose = tour.days[today].prose
  spans = List.filled_by(
    prose.size,
    at => read_piece(tour, today, prose[at], prose[..at], prose[at + 1..]),
  )

  // Every day is proofread at every key, so its sentences are only read if a weekday is at stake.
  if not spans.any(has_new_weekday) { return spans }
  pinned = pinned_pieces(prose)
  List.filled_by(spans.size, at => if has_new_weekday(spans[at]) and pinned.has(at) {
    Span { piece: prose[at], status: :flagged(:wrong_weekday) }
  } else {
    spans[at]
  })
}

fn has_new_weekday(span: Span) -> Bool {
  match (span.piece, span.status) {
    (:phrase(mended), :rewritten(_)) | (_, :flagged(:never_true(mended))) =>
      mended.meaning.says is :weekday(_)
    else => false
  }
}

fn read_piece(tour: Tour, today: Size, piece: Piece, before: [Piece], after: [Piece]) -> Span {
  require today < tour.days.size
  claim is_faithful(tour, today, piece, result)

  :phrase(phrase) = piece else return Span { piece, status: :as_written }
  match judge_phrase(tour, today, phrase) {
    :agrees => Span { piece, status: :as_written }
    :flag(problem) => Span { piece, status: :flagged(problem) }
    :rewrite(says) => {
      words = wording.words_for(says, phrase, text_of(before), text_of(after))
      meaning = Meaning { ..phrase.meaning, says }
      mended = Phrase { ..phrase, words, meaning, has_been_true: true }
      if not phrase.has_been_true { return Span { piece, status: :flagged(:never_true(mended)) } }
      Span { piece: :phrase(mended), status: :rewritten(phrase.text()) }
    }
  }
}
