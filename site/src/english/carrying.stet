// What becomes of a link when the words around it are edited. It's kept, flag and all, unless the
// edits have changed how its phrase reads, or have taken out the sight that it follows.
import ../rules/meaning { Meaning, Target }
import ../rules/prose { Phrase, Piece, spelling }
import ../rules/tour { Tour }
import ./linking { guessed }
import ./marked { Mark, Marked }
import ./naming { Context, Fate }
import ./passage { unwrapped }
import ./places { Places }
import ./setting { Setting }
import ./spots { Spot }
import ./subjects

// A day's text before or after the edits, with the links that it would get from scratch.
pub data Version { setting: Setting, guesses: Marked }

pub fn Version.new(tour: Tour, today: Size, text: Str, places: Places) -> Version {
  Version {
    setting: Setting(tour, today, text, places: places).with_former_sights(),
    guesses: guessed(tour, today, text, places: places),
  }
}

// A mark whose words are now at `start`, where they're spelled as `piece` is.
pub data Moved { mark: Mark, start: Size, piece: Piece }

pub fn Moved.new(mark: Mark, start: Size) -> Moved { Moved { mark, start, piece: mark.piece } }

// The piece to keep in a mark's new place. It's none if the words there are to be linked afresh.
pub fn carried(moved: Moved, before: Version, after: Version) -> Piece? {
  claim if result is some(kept) {
    spelling(kept) == spelling(moved.piece)
      and (kept is :phrase(_)) == (moved.piece is :phrase(_))
      and (kept is :phrase(_) or kept == moved.piece)
  }

  // A link that reads the same stays as it is, if its sight does or the writer picked it.
  claim if still_reads(moved, before, after) returns true {
    if moved.piece is :phrase(link) and link.basis != :picked {
      if fate(moved, link.meaning.about, before, after) returns :stays { result == moved.piece }
    } else {
      result == moved.piece
    }
  }

  // A look back stays with a sight that's only been renamed.
  claim if moved.piece is :phrase(link)
      and link.basis != :picked
      and link.meaning.side == :back
      and fate(moved, link.meaning.about, before, after) returns :renamed(_) {
    result is some(:phrase(kept)) and kept.meaning == link.meaning
  }

  reads_on = still_reads(moved, before, after)
  :phrase(link) = moved.piece else return if reads_on { moved.piece } else { none }
  if link.basis == :picked {
    return if reads_on {
      moved.piece
    } else {
      :phrase(try still_picked(moved, link, before, after))
    }
  }

  match fate(moved, link.meaning.about, before, after) {
    :stays => if reads_on { moved.piece } else { none }
    :renamed(name) if link.meaning.side == :back =>
      :phrase(Phrase { ..link, basis: :renamed(name) })
    else => {
      // A weekday that was held or set free stays so, whatever it follows now.
      [fresh] = moved.later(after) else return none
      if not reads_on or not is_overruled(moved.earlier(before), moved.piece) { return none }
      meaning = Meaning { ..fresh.meaning, says: link.meaning.says }
      :phrase(Phrase { ..link, meaning, basis: :guessed, has_been_true: false })
    }
  }
}

fn fate(moved: Moved, about: Target, before: Version, after: Version) -> Fate {
  (:visit(_, sight), :phrase(link)) = (about, moved.piece) else return :stays
  naming.fate_of(
    sight,
    link.basis,
    Context(before.setting, moved.mark.start),
    Context(after.setting, moved.start),
  )
}

// A link that the writer picked outlasts its sentence's sight, unless it looked ahead and its
// words now look back.
fn still_picked(moved: Moved, link: Phrase, before: Version, after: Version) -> Phrase? {
  claim if result is some(kept) {
    kept == Phrase {
      ..link,
      grammar: kept.grammar,
      meaning: Meaning { ..link.meaning, says: kept.meaning.says },
    }
  }

  earlier = moved.earlier(before)
  sights = [link.meaning.about] + earlier.map(guess => guess.meaning.about)
  if sights.all(about => fate(moved, about, before, after) == :stays) { return none }
  match moved.later(after) {
    // "In two days" and "we saw" are only ever guessed beside a sight.
    [] if link.meaning.says is :days_away(_) | :some_time and not moved.splits_word(after) => link
    [fresh] => {
      passage = after.setting.passage
      (first, end) = (passage.words_before(moved.start), passage.words_before(moved.end()))
      (says, grammar) = (fresh.meaning.says, fresh.grammar)
      side = subjects.side_meant(after.setting, Spot(first, end, says))
      if side == :back and link.meaning.side != :back { return none }
      if earlier is [guess] and guess.text() == fresh.text() and guess.meaning.says == says {
        return link
      }

      // In "tomorrow is free", the same word can no longer become a count of days.
      if fresh.text() != unwrapped(link.text()) { return none }
      Phrase { ..link, grammar, meaning: Meaning { ..link.meaning, says } }
    }
    else => none
  }
}

// Whether a mark's words are guessed to mean the same now as they were in their old place. Where
// the writer overruled the guess, it's enough that they aren't part of a longer phrase now.
fn still_reads(moved: Moved, before: Version, after: Version) -> Bool {
  // "The night" is never guessed, so no guess would tell that it had become "the nightingale".
  if moved.piece is :phrase(phrase)
      and phrase.meaning.says is :nights_left(_, 1)
      and moved.splits_word(after) {
    return false
  }

  (earlier, later) = (moved.earlier(before), moved.later(after))
  reads_the_same(earlier, later)
    or (is_overruled(earlier, moved.piece)
      and later.all(phrase => unwrapped(moved.piece.text()).contains(phrase.text())))
}

fn Moved.end(self) -> Size { @start + @piece.text().size }

fn Moved.splits_word(self, after: Version) -> Bool {
  end = @end()
  after.setting.passage.tokens.any(
    word => word.start < @start < word.end or word.start < end < word.end
  )
}

// What was guessed in its old place, and what's guessed in its new one.
fn Moved.earlier(self, before: Version) -> List<Phrase> {
  phrases_between(before.guesses, @mark.start, @mark.end)
}

fn Moved.later(self, after: Version) -> List<Phrase> {
  phrases_between(after.guesses, @start, @end())
}

// Whether the writer unlinked a phrase, or held or freed its weekday.
fn is_overruled(guesses: [Phrase], piece: Piece) -> Bool {
  :phrase(chosen) = piece else return true
  guesses is [guess]
    and (guess.meaning.says is :fixed_weekday(_)) != (chosen.meaning.says is :fixed_weekday(_))
}

// Each is given as it would be on one line.
fn phrases_between(marked: Marked, start: Size, end: Size) -> List<Phrase> {
  marked.marks.filter_map(mark => {
    :phrase(phrase) = mark.piece else return none
    if mark.end <= start or end <= mark.start { return none }
    (lead, words, tail) = (unwrapped(phrase.lead), unwrapped(phrase.words), unwrapped(phrase.tail))
    Phrase { ..phrase, lead, words, tail }
  })
}

// A comma in "we see, at last, the castle" may leave no visit to guess, but doesn't change which is
// meant.
fn reads_the_same(before: [Phrase], after: [Phrase]) -> Bool {
  claim if before == after { result }

  if before is [earlier]
      and after is [later]
      and earlier.meaning.about is :visit(_, _)
      and later.meaning.about is not :visit(_, _) {
    return earlier
      == Phrase { ..later, meaning: Meaning { ..later.meaning, about: earlier.meaning.about } }
  }

  before == after
}
