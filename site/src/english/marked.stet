// Prose as one text with marks on it, which is the handier form while links are being added.
import ../rules/meaning { Meaning }
import ../rules/prose { Phrase, Piece, is_marked, spelled, spelling, text_of }

// The piece covers the bytes from `start` up to `end`.
pub data Mark { start: Size, end: Size, piece: Piece }

pub type Marked { pub readonly text: Text, pub readonly marks: List<Mark> }
  // No mark can change what the writer typed.
  claim every mark in @marks {
    is_at(@text, mark.start, mark.piece) and mark.end == mark.start + spelling(mark.piece).size
  }
  claim every mark in @marks { mark.piece is not :words(_) }
  // The marks are in order, and don't overlap.
  claim every later in 0..@marks.size {
    every earlier in 0..later { @marks[earlier].end <= @marks[later].start }
  }

// Whether the text from `start` on begins with the piece's own.
pub spec fn is_at(text: [u8], start: Int, piece: Piece) -> Bool {
  spec end = start + spelling(piece).size
  0 <= start < end <= text.size and text[start..end] == spelling(piece)
}

pub spec fn Marked.has(self, piece: Piece) -> Bool {
  any mark in @marks { mark.piece == piece }
}

// Whether it has the same text as an earlier one, and all of its marks.
pub spec fn Marked.extends(self, earlier: Marked) -> Bool {
  @text == earlier.text and every mark in earlier.marks { @marks.has(mark) }
}

pub spec fn Marked.is_free(self, start: Int, end: Int) -> Bool {
  every mark in @marks { mark.end <= start or end <= mark.start }
}

pub fn Marked.new(text: Str) -> Marked { Marked { text, marks: [] } }

pub fn Marked.of(pieces: [Piece]) -> Marked {
  claim result.text == spelled(pieces)
  claim every piece in pieces {
    if is_marked(piece) { result.has(piece) }
  }

  claim every mark in result.marks { pieces.has(mark.piece) }

  var marked = Marked(text_of(pieces)), start: Size = 0
  for at, piece in pieces {
    invariant marked.text == spelled(pieces) and start == spelled(pieces[..at]).size
    invariant every mark in marked.marks { mark.end <= start }

    if piece is not :words(_) { marked.add(start, piece) }
    start += piece.text().size
  }

  marked
}

// Does nothing if the place is taken, or if the text there isn't the piece's own.
pub fn Marked.add(edit self, start: Size, take piece: Piece) {
  proved require piece is not :words(_)
  claim @extends(old self)
  claim every mark in @marks {
    (old @marks).has(mark) or (mark.start == start and mark.piece == piece)
  }

  claim if is_at(@text, start, piece) and old @is_free(start, start + spelling(piece).size) {
    @has(piece)
  }

  end = start + piece.text().size
  if not @fits(start, piece) { return }
  if @marks.any(mark => mark.start < end and start < mark.end) { return }
  @marks.insert(@marks.count(mark => mark.start < start), Mark { start, end, piece })
}

// Like `add`, but it can take the place of the phrase that covers `start`, and of no other mark.
pub fn Marked.replace(edit self, start: Size, take phrase: Phrase) {
  claim @text == old @text
  claim every mark in old @marks {
    @marks.has(mark)
      or (mark.piece is :phrase(replaced)
        and old @phrase_at(start) == replaced
        and @has(:phrase(phrase)))
  }

  piece = Piece.phrase(phrase)
  index = @marks.find_where(mark => mark.start <= start < mark.end) else return @add(start, piece)
  end = start + piece.text().size
  runs_into_next = @marks.get(index + 1) is some(next) and next.start < end
  if @marks[index].piece is :phrase(_) and @fits(start, piece) and not runs_into_next {
    @marks[index] = Mark { start, end, piece }
  }
}

fn Marked.fits(self, start: Size, piece: Piece) -> Bool {
  claim result == is_at(@text, start, piece)

  end = start + piece.text().size
  start < end <= @text.size and @text.bytes[start..end] == piece.text().bytes
}

// The phrase that covers a byte of the text.
pub fn Marked.phrase_at(self, byte: Size) -> Phrase? {
  mark = try @marks.first_where(mark => mark.start <= byte < mark.end)
  if mark.piece is :phrase(phrase) { phrase } else { none }
}

pub fn Marked.pieces(self) -> List<Piece> {
  claim spelled(result) == @text
  claim every mark in @marks { result.has(mark.piece) }
  claim every piece in result { piece is :words(_) or @has(piece) }

  var pieces = List<Piece>(), at: Size = 0
  for index, mark in @marks {
    invariant at == if index == 0 { 0 } else { @marks[index - 1].end }
    invariant spelled(pieces) == @text.bytes[..at]

    if at < mark.start { pieces.push(:words(@text[at..mark.start])) }
    pieces.push(mark.piece)
    at = mark.end
  }

  if at < @text.size { pieces.push(:words(@text[at..])) }
  pieces
}

test "marks that overlap or don't match the text are refused" {
  var marked = Marked("one two three")
  marked.add(8, :unlinked("three"))
  marked.add(0, :unlinked("one"))
  marked.add(4, :unlinked("two three"))
  marked.add(4, :unlinked("six"))
  expect marked.pieces() == [:unlinked("one"), :words(" two "), :unlinked("three")]
  expect Marked.of(marked.pieces()) == marked
}

test "a phrase is widened in its place, but never over another mark" {
  meaning = Meaning { about: :this_day, side: :same_day, says: :some_time }
  one = Phrase { lead: "", words: "one", tail: "", grammar: :plain, meaning }
  var marked = Marked.of([:phrase(one), :words(" two "), :unlinked("three")])
  marked.replace(0, Phrase { ..one, tail: " two" })
  marked.replace(0, Phrase { ..one, tail: " two three" })
  marked.replace(8, Phrase { ..one, words: "three" })
  expect marked.pieces()
    == [:phrase(Phrase { ..one, tail: " two" }), :words(" "), :unlinked("three")]
}
