// A day's prose while it's being typed. The links that it began with are carried along through the
// edits, and the rest are guessed afresh at every key, since half a sentence is a poor guide.
import ../rules/meaning { Meaning }
import ../rules/prose { Phrase, Piece, has_link, is_marked, spelled }
import ../rules/tour { Tour }
import ./linking { guessed, link_day }
import ./marked { Mark, Marked, is_at }
import ./passage { Passage, unwrapped }

pub type Draft {
  original: Marked,
  pub readonly text: Text,
  // Where each of the original's marks starts now, or none if its words have been typed over.
  starts: List<Size?>,
}
  claim are_in_place(@original.marks, @starts, @text)

// Whether each mark that has a start is on its own words, in order, and clear of the others.
spec fn are_in_place(marks: [Mark], starts: [Size?], text: [u8]) -> Bool {
  starts.size == marks.size and every later in 0..marks.size {
    if starts[later] is some(start) {
      is_at(text, start, marks[later].piece) and every earlier in 0..later {
        if starts[earlier] is some(other) { other + length(marks[earlier]) <= start }
      }
    }
  }
}

spec fn length(mark: Mark) -> Int { mark.end - mark.start }

pub fn Draft.new(pieces: [Piece]) -> Draft {
  claim result.text == spelled(pieces)
  claim every piece in pieces {
    if is_marked(piece) { result.original.has(piece) }
  }

  claim every index, mark in result.original.marks { result.starts[index] == mark.start }

  original = Marked.of(pieces)
  Draft { original, text: original.text, starts: original.marks.map(mark => some(mark.start)) }
}

// A mark stays if all the text up to its end is the same, or all the text from its start. When one
// of two like passages is deleted, both may fit the one that's left, and then the first has it.
spec fn Draft.is_carried(self, index: Int, text: [u8], starts: [Size?]) -> Bool {
  require 0 <= index < starts.size <= @starts.size

  some(start) = @starts[index] else return true
  spec rest = @text.bytes[start..]
  spec is_taken = any earlier in 0..index {
    starts[earlier] is some(other)
      and other + length(@original.marks[earlier]) > text.size - rest.size
  }

  if text.starts_with(@text.bytes[..start + length(@original.marks[index])]) {
    return starts[index] == start
  }

  if text.ends_with(rest) and not is_taken { starts[index] is not none } else { true }
}

pub fn Draft.retype(edit self, text: Str) {
  claim @text == text and @original == old @original
  claim every index in 0..@starts.size { (old self).is_carried(index, text, @starts) }

  same_start = shared_start(@text.bytes, text.bytes)
  same_end = shared_end(@text.bytes, text.bytes)
  var starts = List<Size?>(), taken_until: Size = 0
  for index, mark in @original.marks {
    invariant are_in_place(@original.marks[..index], starts, text)
    invariant every done in 0..index {
      if starts[done] is some(other) { other + length(@original.marks[done]) <= taken_until }
    }

    invariant taken_until == 0 or any done in 0..index {
      starts[done] is some(other) and other + length(@original.marks[done]) == taken_until
    }

    invariant every later in index..@starts.size {
      if @starts[later] is some(other) and other <= same_start { taken_until <= other }
    }

    var now: Size? = none
    if @starts[index] is some(start) {
      from_end = @text.size - start
      if start + (mark.end - mark.start) <= same_start {
        now = start
      } else if from_end <= same_end and taken_until <= text.size - from_end {
        now = text.size - from_end
      }
    }

    if now is some(start) { taken_until = start + (mark.end - mark.start) }
    starts.push(now)
  }

  @starts = starts
  @text = text
}

pub fn shared_start(first: [u8], second: [u8]) -> Size {
  claim result <= min(first.size, second.size) and first[..result] == second[..result]
  claim result == min(first.size, second.size) or first[result] != second[result]

  var size: Size = 0
  while size < min(first.size, second.size) and first[size] == second[size] { size += 1 }
  size
}

pub fn shared_end(first: [u8], second: [u8]) -> Size {
  claim result <= min(first.size, second.size)
    and first[first.size - result..] == second[second.size - result..]
  claim result == min(first.size, second.size)
    or first[first.size - result - 1] != second[second.size - result - 1]

  var size: Size = 0
  while size < min(first.size, second.size)
      and first[first.size - size - 1] == second[second.size - size - 1] {
    size += 1
  }

  size
}

// The prose to save. An old link is kept, flag and all, unless the edits have changed how its
// phrase reads. That's found by guessing the links from scratch, before the edits and after them.
pub fn Draft.pieces(self, tour: Tour, today: Size) -> List<Piece> {
  claim spelled(result) == @text
  claim if guessed(tour, today, @original.text) returns before
      and guessed(tour, today, @text) returns after {
    every index, mark in @original.marks {
      if @starts[index] is some(start)
          and still_reads(mark, before, start, mark.piece, after) returns true {
        has_link(result, mark.piece)
      }
    }
  }

  (before, after) = (guessed(tour, today, @original.text), guessed(tour, today, @text))
  var kept = Marked(@text)
  for index, mark in @original.marks {
    invariant every done in 0..index {
      if @starts[done] is some(at)
          and still_reads(
            @original.marks[done],
            before,
            at,
            @original.marks[done].piece,
            after,
          ) returns true {
        kept.has(@original.marks[done].piece)
      }
    }

    invariant every other in kept.marks {
      any done in 0..index {
        @starts[done] == other.start and other.piece == @original.marks[done].piece
      }
    }

    start = @starts[index] else continue
    if still_reads(mark, before, start, mark.piece, after) { kept.add(start, mark.piece) }
  }

  // These come second, so that a deleted sentence can't take the place of one like it.
  spec in_place = kept
  (old_passage, passage) = (Passage(@original.text), Passage(@text))
  for index, mark in @original.marks {
    invariant kept.extends(in_place)

    if @starts[index] is not none { continue }
    (start, piece) = found_again(mark, old_passage, passage) else continue
    if still_reads(mark, before, start, piece, after) { kept.add(start, piece) }
  }

  carried = kept.pieces()
  prove every mark in in_place.marks { carried.has(mark.piece) }
  link_day(tour, today, carried)
}

// Whether a mark's words are guessed to mean the same at `start` as they were in their old place.
// Where the writer overruled the guess, it's enough that they aren't part of a longer phrase now.
fn still_reads(mark: Mark, before: Marked, start: Size, piece: Piece, after: Marked) -> Bool {
  end = start + piece.text().size

  // "The night" is never guessed, so no guess would tell that it had become "the nightingale".
  if mark.piece is :phrase(phrase)
      and phrase.meaning.says is :nights_left(_, 1)
      and Passage(after.text).tokens
        .any(word => word.start < start < word.end or word.start < end < word.end) {
    return false
  }

  earlier = phrases_between(before, mark.start, mark.end)
  later = phrases_between(after, start, end)
  reads_the_same(earlier, later)
    or (is_overruled(earlier, mark.piece)
      and later.all(phrase => unwrapped(piece.text()).contains(phrase.text())))
}

// Whether the writer unlinked a phrase, or held or freed its weekday.
fn is_overruled(guesses: [Phrase], piece: Piece) -> Bool {
  :phrase(chosen) = piece else return true
  guesses is [guess]
    and (guess.meaning.says is :fixed_weekday(_)) != (chosen.meaning.says is :fixed_weekday(_))
}

// A sentence keeps its links if it's cut and pasted back, or deleted and brought back, or if its
// lines are broken elsewhere. Returns where the mark starts now, and its piece as it's spelled
// there.
fn found_again(mark: Mark, before: Passage, after: Passage) -> (Size, Piece)? {
  claim if result is some((_, piece)) { piece is not :words(_) }

  word = before.words_before(mark.start)
  if before.tokens.get(word)?.start != mark.start { return none }
  first = before.sentence_bounds(word).0
  end = before.sentence_bounds(before.words_before(mark.end) - 1).1
  shift = (try find_words(before, first, end, after)) - first

  start = shifted(mark.start, before, shift, after)
  text = after.text[start..shifted(mark.end, before, shift, after)]
  :phrase(phrase) = mark.piece else return (start, :unlinked(text))
  from = shifted(mark.start + phrase.lead.size, before, shift, after) - start
  until = shifted(mark.end - phrase.tail.size, before, shift, after) - start
  (
    start,
    :phrase(Phrase { ..phrase, lead: text[..from], words: text[from..until], tail: text[until..] }),
  )
}

// Where `after` has the words of `before` from `first` up to `end`, wherever its lines break.
fn find_words(before: Passage, first: Size, end: Size, after: Passage) -> Size? {
  for at in 0..=after.tokens.size - (end - first) {
    var size: Size = 0
    while first + size < end and after.tokens[at + size].word == before.tokens[first + size].word {
      size += 1
    }

    if first + size == end
        and unwrapped(after.quote(at, at + size)) == unwrapped(before.quote(first, end)) {
      return at
    }
  }

  none
}

// Where a byte in or just after a word is, once that word has moved along by so many others.
fn shifted(byte: Size, before: Passage, shift: Int, after: Passage) -> Size {
  word = before.words_before(byte + 1) - 1
  after.tokens[word + shift].start + (byte - before.tokens[word].start)
}

// Each is given as it would be on one line.
fn phrases_between(marked: Marked, start: Size, end: Size) -> List<Phrase> {
  marked.marks.filter_map(mark => {
    :phrase(phrase) = mark.piece else return none
    if mark.end <= start or end <= mark.start { return none }
    (lead, words, tail) = (unwrapped(phrase.lead), unwrapped(phrase.words), unwrapped(phrase.tail))
    Phrase { ..phrase, lead, words, tail }
  })
}

// Calling the castle "the fortress" leaves no visit to guess, but doesn't change which is meant.
fn reads_the_same(before: [Phrase], after: [Phrase]) -> Bool {
  claim if before == after { result }

  if before is [earlier]
      and after is [later]
      and earlier.meaning.about is :visit(_, _)
      and later.meaning.about is not :visit(_, _) {
    return earlier
      == Phrase { ..later, meaning: Meaning { ..later.meaning, about: earlier.meaning.about } }
  }

  before == after
}
