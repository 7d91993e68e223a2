// A day's prose while it's being typed. The links that it began with are carried along through the
// edits, and the rest are guessed afresh at every key, since half a sentence is a poor guide.
import ../rules/prose { Phrase, Piece, has_link, is_marked, spelled, spelling }
import ../rules/tour { Tour }
import ./carrying { Moved, Version, carried }
import ./linking { link_day }
import ./marked { Mark, Marked, is_at }
import ./passage { Passage, unwrapped }
import ./places { Places }

pub type Draft {
  original: Marked,
  pub readonly text: Text,
  // Where each of the original's marks starts now, or none if its words have been typed over.
  starts: List<Size?>,
}
  claim are_in_place(@original.marks, @starts, @text)

// Whether each mark that has a start is on its own words, in order, and clear of the others.
spec fn are_in_place(marks: [Mark], starts: [Size?], text: [u8]) -> Bool {
  starts.size == marks.size and every later in 0..marks.size {
    if starts[later] is some(start) {
      is_at(text, start, marks[later].piece) and every earlier in 0..later {
        if starts[earlier] is some(other) { other + length(marks[earlier]) <= start }
      }
    }
  }
}

spec fn length(mark: Mark) -> Int { mark.end - mark.start }

pub fn Draft.new(pieces: [Piece]) -> Draft {
  claim result.text == spelled(pieces)
  claim every piece in pieces {
    if is_marked(piece) { result.original.has(piece) }
  }

  claim every index, mark in result.original.marks { result.starts[index] == mark.start }

  original = Marked.of(pieces)
  Draft { original, text: original.text, starts: original.marks.map(mark => some(mark.start)) }
}

// A mark stays if all the text up to its end is the same, or all the text from its start. When one
// of two like passages is deleted, both may fit the one that's left, and then the first has it.
spec fn Draft.is_carried(self, index: Int, text: [u8], starts: [Size?]) -> Bool {
  require 0 <= index < starts.size <= @starts.size

  some(start) = @starts[index] else return true
  spec rest = @text.bytes[start..]
  spec is_taken = any earlier in 0..index {
    starts[earlier] is some(other)
      and other + length(@original.marks[earlier]) > text.size - rest.size
  }

  if text.starts_with(@text.bytes[..start + length(@original.marks[index])]) {
    return starts[index] == start
  }

  if text.ends_with(rest) and not is_taken { starts[index] is not none } else { true }
}

pub fn Draft.retype(edit self, text: Str) {
  claim @text == text and @original == old @original
  claim every index in 0..@starts.size { (old self).is_carried(index, text, @starts) }

  same_start = shared_start(@text.bytes, text.bytes)
  same_end = shared_end(@text.bytes, text.bytes)
  var starts = List<Size?>(), taken_until: Size = 0
  for index, mark in @original.marks {
    invariant are_in_place(@original.marks[..index], starts, text)
    invariant every done in 0..index {
      if starts[done] is some(other) { other + length(@original.marks[done]) <= taken_until }
    }

    invariant taken_until == 0 or any done in 0..index {
      starts[done] is some(other) and other + length(@original.marks[done]) == taken_until
    }

    invariant every later in index..@starts.size {
      if @starts[later] is some(other) and other <= same_start { taken_until <= other }
    }

    var now: Size? = none
    if @starts[index] is some(start) {
      from_end = @text.size - start
      if start + (mark.end - mark.start) <= same_start {
        now = start
      } else if from_end <= same_end and taken_until <= text.size - from_end {
        now = text.size - from_end
      }
    }

    if now is some(start) { taken_until = start + (mark.end - mark.start) }
    starts.push(now)
  }

  @starts = starts
  @text = text
}

pub fn shared_start(first: [u8], second: [u8]) -> Size {
  claim result <= min(first.size, second.size) and first[..result] == second[..result]
  claim result == min(first.size, second.size) or first[result] != second[result]

  var size: Size = 0
  while size < min(first.size, second.size) and first[size] == second[size] { size += 1 }
  size
}

pub fn shared_end(first: [u8], second: [u8]) -> Size {
  claim result <= min(first.size, second.size)
    and first[first.size - result..] == second[second.size - result..]
  claim result == min(first.size, second.size)
    or first[first.size - result - 1] != second[second.size - result - 1]

  var size: Size = 0
  while size < min(first.size, second.size)
      and first[first.size - size - 1] == second[second.size - size - 1] {
    size += 1
  }

  size
}

// The prose to save, with the old links that carrying.stet keeps, and new ones for the rest.
pub fn Draft.pieces(self, tour: Tour, today: Size) -> List<Piece> {
  claim spelled(result) == @text
  claim if Places(tour) returns places
      and Version(tour, today, @original.text, places) returns before
      and Version(tour, today, @text, places) returns after {
    every index, mark in @original.marks {
      if @starts[index] is some(start)
          and carried(Moved(mark, start), before, after) returns some(piece) {
        has_link(result, piece)
      }
    }
  }

  places = Places(tour)
  (before, after) =
    (Version(tour, today, @original.text, places), Version(tour, today, @text, places))
  var kept = Marked(@text)
  for index, mark in @original.marks {
    invariant every done in 0..index {
      if @starts[done] is some(at)
          and carried(Moved(@original.marks[done], at), before, after) returns some(piece) {
        kept.has(piece)
      }
    }

    invariant every other in kept.marks {
      any done in 0..index {
        @starts[done] == other.start
          and spelling(other.piece) == spelling(@original.marks[done].piece)
      }
    }

    start = @starts[index] else continue
    kept.add(start, carried(Moved(mark, start), before, after) else continue)
  }

  // These come second, so that a deleted sentence can't take the place of one like it.
  spec in_place = kept
  for index, mark in @original.marks {
    invariant kept.extends(in_place)

    if @starts[index] is not none { continue }
    moved = found_again(mark, before.setting.passage, after.setting.passage) else continue
    kept.add(moved.start, carried(moved, before, after) else continue)
  }

  pieces = kept.pieces()
  prove every mark in in_place.marks { pieces.has(mark.piece) }
  link_day(tour, today, pieces, places: places)
}

// A sentence keeps its links if it's cut and pasted back, or deleted and brought back, or if its
// lines are broken elsewhere. Only the mark's own stretch has to be the same.
fn found_again(mark: Mark, before: Passage, after: Passage) -> Moved? {
  claim if result is some(moved) { moved.piece is not :words(_) }

  word = before.words_before(mark.start)
  if before.tokens.get(word)?.start != mark.start { return none }
  first = before.stretch_around(word).0
  end = before.stretch_around(before.words_before(mark.end) - 1).1
  shift = (try find_words(before, first, end, after)) - first

  start = shifted(mark.start, before, shift, after)
  text = after.text[start..shifted(mark.end, before, shift, after)]
  :phrase(phrase) = mark.piece else return Moved { mark, start, piece: :unlinked(text) }
  from = shifted(mark.start + phrase.lead.size, before, shift, after) - start
  until = shifted(mark.end - phrase.tail.size, before, shift, after) - start
  (lead, words, tail) = (text[..from], text[from..until], text[until..])
  Moved { mark, start, piece: :phrase(Phrase { ..phrase, lead, words, tail }) }
}

// Where `after` has the words of `before` from `first` up to `end`, wherever its lines break.
fn find_words(before: Passage, first: Size, end: Size, after: Passage) -> Size? {
  for at in 0..=after.tokens.size - (end - first) {
    var size: Size = 0
    while first + size < end and after.tokens[at + size].word == before.tokens[first + size].word {
      size += 1
    }

    if first + size == end
        and unwrapped(after.quote(at, at + size)) == unwrapped(before.quote(first, end)) {
      return at
    }
  }

  none
}

// Where a byte in or just after a word is, once that word has moved along by so many others.
fn shifted(byte: Size, before: Passage, shift: Int, after: Passage) -> Size {
  word = before.words_before(byte + 1) - 1
  after.tokens[word + shift].start + (byte - before.tokens[word].start)
}
