// What becomes of a link when the words around it are edited. It's kept, flag and all, while its
// phrase reads the same and its sight stays in the sentence. Otherwise the words are linked afresh,
// with three exceptions for a sight that's typed out, as in README.md's "Rewording in place":
//
//   a look back whose sight has only been renamed      kept_guess
//   a weekday that the writer held or set free         still_held_or_freed
//   a link that the writer picked                      kept_pick
import ../rules/meaning { Meaning, Target }
import ../rules/prose { Phrase, Piece, spelling }
import ../rules/tour { Tour }
import ./linking { guessed }
import ./marked { Mark, Marked }
import ./naming { Context, Fate }
import ./passage { unwrapped }
import ./places { Places }
import ./setting { Setting }
import ./spots { Spot }
import ./subjects

// A day's text before or after the edits, with the links that it would get from scratch.
pub data Version { setting: Setting, guesses: Marked }

pub fn Version.new(tour: Tour, today: Size, text: Str, places: Places) -> Version {
  Version {
    setting: Setting(tour, today, text, places: places).with_former_sights(),
    guesses: guessed(tour, today, text, places: places),
  }
}

// A mark whose words are now at `start`, where they're spelled as `piece` is.
pub data Moved { mark: Mark, start: Size, piece: Piece }

pub fn Moved.new(mark: Mark, start: Size) -> Moved { Moved { mark, start, piece: mark.piece } }

// The piece to keep in a mark's new place. It's none if the words there are to be linked afresh.
pub fn carried(moved: Moved, before: Version, after: Version) -> Piece? {
  claim if result is some(kept) {
    spelling(kept) == spelling(moved.piece)
      and (kept is :phrase(_)) == (moved.piece is :phrase(_))
      and (kept is :phrase(_) or kept == moved.piece)
  }

  // A link that reads the same stays as it is, if its sight does or the writer picked it.
  claim if still_reads(moved, before, after) returns true {
    if moved.piece is :phrase(link) and link.basis != :picked {
      if fate(moved, link.meaning.about, before, after) returns :stays { result == moved.piece }
    } else {
      result == moved.piece
    }
  }

  // A look back stays with a sight that's only been renamed.
  claim if moved.piece is :phrase(link)
      and link.basis != :picked
      and link.meaning.side == :back
      and fate(moved, link.meaning.about, before, after) returns :renamed(_) {
    result is some(:phrase(kept)) and kept.meaning == link.meaning
  }

  :phrase(link) = moved.piece else {
    return if still_reads(moved, before, after) { moved.piece } else { none }
  }

  kept = if link.basis == :picked {
    kept_pick(moved, link, before, after)
  } else {
    kept_guess(moved, link, before, after)
  }

  :phrase(try kept)
}

fn kept_guess(moved: Moved, link: Phrase, before: Version, after: Version) -> Phrase? {
  match fate(moved, link.meaning.about, before, after) {
    :stays => if still_reads(moved, before, after) { link } else { none }
    :renamed(name) if link.meaning.side == :back => Phrase { ..link, basis: :renamed(name) }
    :renamed(_) | :taken_out => still_held_or_freed(moved, link, before, after)
  }
}

// A weekday that was held or set free stays so, though it follows whatever is guessed for it now.
fn still_held_or_freed(moved: Moved, link: Phrase, before: Version, after: Version) -> Phrase? {
  [fresh] = moved.later(after) else return none
  if not is_overruled(moved.earlier(before), moved.piece) { return none }
  if not still_reads(moved, before, after) { return none }
  meaning = Meaning { ..fresh.meaning, says: link.meaning.says }
  Phrase { ..link, meaning, basis: :guessed, has_been_true: false }
}

// A link that the writer picked outlasts its sentence's sight, unless it looked ahead and its words
// now look back.
fn kept_pick(moved: Moved, link: Phrase, before: Version, after: Version) -> Phrase? {
  claim if result is some(kept) {
    kept == Phrase {
      ..link,
      grammar: kept.grammar,
      meaning: Meaning { ..link.meaning, says: kept.meaning.says },
    }
  }

  if still_reads(moved, before, after) { return link }
  (earlier, later) = (moved.earlier(before), moved.later(after))
  sights = [link.meaning.about] + earlier.map(guess => guess.meaning.about)
  if sights.all(about => fate(moved, about, before, after) == :stays) { return none }

  // "In two days" and "we saw" are only ever guessed beside a sight.
  needs_sight = link.meaning.says is :days_away(_) | :some_time
  if later.is_empty() and needs_sight and not moved.splits_word(after) { return link }

  [fresh] = later else return none
  if link.meaning.side != :back and moved.looks_back(fresh, after) { return none }
  suited_to_new_sentence(link, earlier, fresh)
}

// `earlier` and `fresh` are what's guessed for a link's words before and after the edits. In
// "tomorrow is free", the same word can no longer become a count of days.
fn suited_to_new_sentence(link: Phrase, earlier: [Phrase], fresh: Phrase) -> Phrase? {
  (says, grammar) = (fresh.meaning.says, fresh.grammar)
  if earlier is [guess] and guess.text() == fresh.text() and guess.meaning.says == says {
    return link
  }

  if fresh.text() != unwrapped(link.text()) { return none }
  Phrase { ..link, grammar, meaning: Meaning { ..link.meaning, says } }
}

fn fate(moved: Moved, about: Target, before: Version, after: Version) -> Fate {
  (:visit(_, sight), :phrase(link)) = (about, moved.piece) else return :stays
  naming.fate_of(
    sight,
    link.basis,
    Context(before.setting, moved.mark.start),
    Context(after.setting, moved.start),
  )
}

// Whether a mark's words are guessed to mean the same now as they were in their old place. Where
// the writer overruled the guess, it's enough that they aren't part of a longer phrase now.
fn still_reads(moved: Moved, before: Version, after: Version) -> Bool {
  // "The night" is never guessed, so no guess would tell that it had become "the nightingale".
  if moved.piece is :phrase(phrase)
      and phrase.meaning.says is :nights_left(_, 1)
      and moved.splits_word(after) {
    return false
  }

  (earlier, later) = (moved.earlier(before), moved.later(after))
  reads_the_same(earlier, later)
    or (is_overruled(earlier, moved.piece)
      and later.all(phrase => unwrapped(moved.piece.text()).contains(phrase.text())))
}

fn Moved.end(self) -> Size { @start + @piece.text().size }

// Whether its words look back in their new place, where `fresh` is guessed for them.
fn Moved.looks_back(self, fresh: Phrase, after: Version) -> Bool {
  passage = after.setting.passage
  (first, end) = (passage.words_before(@start), passage.words_before(@end()))
  subjects.side_meant(after.setting, Spot(first, end, fresh.meaning.says)) == :back
}

fn Moved.splits_word(self, after: Version) -> Bool {
  end = @end()
  after.setting.passage.tokens.any(
    word => word.start < @start < word.end or word.start < end < word.end
  )
}

// What was guessed in its old place, and what's guessed in its new one.
fn Moved.earlier(self, before: Version) -> List<Phrase> {
  phrases_between(before.guesses, @mark.start, @mark.end)
}

fn Moved.later(self, after: Version) -> List<Phrase> {
  phrases_between(after.guesses, @start, @end())
}

// Whether the writer unlinked a phrase, or held or freed its weekday.
fn is_overruled(guesses: [Phrase], piece: Piece) -> Bool {
  :phrase(chosen) = piece else return true
  guesses is [guess]
    and (guess.meaning.says is :fixed_weekday(_)) != (chosen.meaning.says is :fixed_weekday(_))
}

// Each is given as it would be on one line.
fn phrases_between(marked: Marked, start: Size, end: Size) -> List<Phrase> {
  marked.marks.filter_map(mark => {
    :phrase(phrase) = mark.piece else return none
    if mark.end <= start or end <= mark.start { return none }
    (lead, words, tail) = (unwrapped(phrase.lead), unwrapped(phrase.words), unwrapped(phrase.tail))
    Phrase { ..phrase, lead, words, tail }
  })
}

// A comma in "we see, at last, the castle" may leave no visit to guess, but doesn't change which is
// meant.
fn reads_the_same(before: [Phrase], after: [Phrase]) -> Bool {
  claim if before == after { result }

  if before is [earlier]
      and after is [later]
      and earlier.meaning.about is :visit(_, _)
      and later.meaning.about is not :visit(_, _) {
    return earlier
      == Phrase { ..later, meaning: Meaning { ..later.meaning, about: earlier.meaning.about } }
  }

  before == after
}
