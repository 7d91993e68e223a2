// Prose as one text with marks on it, which is the handier form while links are being added.
import ../rules/prose { Phrase, Piece, text_of }

// The piece covers the bytes from `start` up to `end`.
pub data Mark { start: Size, end: Size, piece: Piece }

// The marks are in order, and don't overlap.
pub type Marked { pub readonly text: Text, pub readonly marks: List<Mark> }

pub fn Marked.new(text: Str) -> Marked { Marked { text, marks: [] } }

pub fn Marked.of(pieces: [Piece]) -> Marked {
  var marked = Marked(text_of(pieces)), start: Size = 0
  for piece in pieces {
    if piece is not :words(_) { marked.add(start, piece) }
    start += piece.text().size
  }

  marked
}

// Does nothing if the place is taken, or if the text there isn't the piece's own. So no mark can
// change what the writer typed.
pub fn Marked.add(edit self, start: Size, take piece: Piece) {
  end = start + piece.text().size
  if end == start or end > @text.size or @text.bytes[start..end] != piece.text().bytes { return }
  if @marks.any(mark => mark.start < end and start < mark.end) { return }
  @marks.insert(@marks.count(mark => mark.start < start), Mark { start, end, piece })
}

// The phrase that covers a byte of the text.
pub fn Marked.phrase_at(self, byte: Size) -> Phrase? {
  mark = try @marks.first_where(mark => mark.start <= byte < mark.end)
  if mark.piece is :phrase(phrase) { phrase } else { none }
}

pub fn Marked.pieces(self) -> List<Piece> {
  var pieces = List<Piece>(), at: Size = 0
  for mark in @marks {
    if at < mark.start { pieces.push(:words(@text[at..mark.start])) }
    pieces.push(mark.piece)
    at = mark.end
  }

  if at < @text.size { pieces.push(:words(@text[at..])) }
  pieces
}

test "marks that overlap or don't match the text are refused" {
  var marked = Marked("one two three")
  marked.add(8, :unlinked("three"))
  marked.add(0, :unlinked("one"))
  marked.add(4, :unlinked("two three"))
  marked.add(4, :unlinked("six"))
  expect marked.pieces() == [:unlinked("one"), :words(" two "), :unlinked("three")]
  expect Marked.of(marked.pieces()) == marked
}
