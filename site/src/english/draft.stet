// A day's prose while it's being typed. The links that it began with are carried along through the
// edits, and the rest are guessed afresh at every key, since half a sentence is a poor guide.
import ../rules/meaning { Meaning }
import ../rules/prose { Phrase, Piece }
import ../rules/tour { Tour }
import ./linking { link_day }
import ./marked { Mark, Marked }

pub type Draft {
  original: Marked,
  pub readonly text: Text,
  // Where each of the original's marks starts now, or none if its words have been typed over.
  starts: List<Size?>,
}

pub fn Draft.new(pieces: [Piece]) -> Draft {
  original = Marked.of(pieces)
  Draft { original, text: original.text, starts: original.marks.map(mark => some(mark.start)) }
}

// A mark stays if all the text up to its end is the same, or all the text from its start.
pub fn Draft.retype(edit self, text: Str) {
  same_start = shared_start(@text.bytes, text.bytes)
  same_end = shared_start(@text.bytes.reversed(), text.bytes.reversed())
  for index, mark in @original.marks {
    start = @starts[index] else continue
    from_end = @text.size - start
    if start + (mark.end - mark.start) <= same_start { continue }
    @starts[index] = if from_end <= same_end { text.size - from_end } else { none }
  }

  @text = text
}

fn shared_start(first: [u8], second: [u8]) -> Size {
  var size: Size = 0
  while size < min(first.size, second.size) and first[size] == second[size] { size += 1 }
  size
}

// The prose to save. An old link is kept, flag and all, unless the edits have changed how its
// phrase reads. That's found by guessing the links from scratch, before the edits and after them.
pub fn Draft.pieces(self, tour: Tour, today: Size) -> List<Piece> {
  before = Marked.of(link_day(tour, today, [:words(@original.text)]))
  after = Marked.of(link_day(tour, today, [:words(@text)]))
  var kept = Marked(@text)
  for index, mark in @original.marks {
    start = @starts[index] else @find_sentence_of(mark) else continue
    guessed_now = phrases_between(after, start, start + mark.end - mark.start)
    if reads_the_same(phrases_between(before, mark.start, mark.end), guessed_now) {
      kept.add(start, mark.piece)
    }
  }

  link_day(tour, today, kept.pieces())
}

// A sentence that was cut and pasted back, or deleted and brought back, keeps its links.
fn Draft.find_sentence_of(self, mark: Mark) -> Size? {
  bytes = @original.text.bytes
  var first = bytes[..mark.start].find_last_where(ends_sentence).map(at => at + 1) else 0
  while first < mark.start and bytes[first] == ' ' { first += 1 }
  end = bytes[mark.end..].find_where(ends_sentence).map(at => mark.end + at) else bytes.size
  (try @text.bytes.find_bytes(bytes[first..end])) + (mark.start - first)
}

fn ends_sentence(byte: u8) -> Bool { byte is '.' | '!' | '?' | '\n' }

fn phrases_between(marked: Marked, start: Size, end: Size) -> List<Phrase> {
  marked.marks.filter_map(mark => {
    :phrase(phrase) = mark.piece else return none
    if mark.start < end and start < mark.end { phrase } else { none }
  })
}

// Calling the castle "the fortress" leaves no visit to guess, but doesn't change which is meant.
fn reads_the_same(before: [Phrase], after: [Phrase]) -> Bool {
  if before is [earlier]
      and after is [later]
      and earlier.meaning.about is :visit(_, _)
      and later.meaning.about is not :visit(_, _) {
    return earlier
      == Phrase { ..later, meaning: Meaning { ..later.meaning, about: earlier.meaning.about } }
  }

  before == after
}
