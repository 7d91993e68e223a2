// Steps that the tests of whole sentences share. They're written on a day of the test tour, whose
// id is its number.
import ./english/linking { link_tour }
import ./english/typing { Typing }
import ./rules/fixtures { five_days }
import ./rules/meaning { Meaning }
import ./rules/proofread { Proof, proofread }
import ./rules/prose { text_of }
import ./rules/tour { Tour }

// Each is a day and where it goes, which may be off the route.
pub type Moves = List<(u8, u8)> where it.size <= 4

pub fn written(day: Size, text: Str, take tour: Tour = five_days()) -> Tour {
  tour.set_prose(position(tour, day), [:words(text)])
  link_tour(edit tour)
  tour
}

// Turns a day's text into each of the edits, as typing in place does.
pub fn retyped(take tour: Tour, day: Size, edits: [Text]) -> Tour {
  var typing = Typing(proof_of(tour, day))
  for text in edits { typing.retype(text) }
  tour.update(typing.day(tour, position(tour, day)))
  link_tour(edit tour)
  tour
}

// The edits that put words in at a byte of the text, a key at a time.
pub fn keys(text: Str, at: Size, words: Str) -> List<Text> {
  List.filled_by(words.size, count => "{text[..at]}{words.first_bytes(count + 1)}{text[at..]}")
}

// The day that's written on is never set aside.
pub fn reshuffled(take tour: Tour, day: Size, moves: [(u8, u8)], days_later: u8 = 0) -> Tour {
  size = tour.days.size + tour.spare.size
  tour.departs = tour.departs.plus_days(days_later % 8) else panic("that's within the year")
  for (moved, to) in moves {
    (id, place) = (Int(moved) % size + 1, Int(to) % (size + 1))
    tour.move(id, if place == size and id != day { :spare } else { :route }, place)
    link_tour(edit tour)
  }

  tour
}

pub fn position(tour: Tour, day: Size) -> Size {
  tour.position_of(day) else panic("it's on the route")
}

pub fn proof_of(tour: Tour, day: Size) -> Proof { proofread(tour)[position(tour, day)] }

pub fn shown(tour: Tour, day: Size) -> Text { text_of(proof_of(tour, day).pieces()) }

pub fn meanings(tour: Tour, day: Size) -> List<Meaning> {
  proof_of(tour, day)
    .pieces()
    .filter_map(piece => if piece is :phrase(it) { it.meaning } else { none })
}

// A day's text, with what's flagged or offered, and then the words that are due to be reread.
pub fn marked_up(tour: Tour, day: Size) -> Text {
  proof = proof_of(tour, day)
  spans = proof.spans.map(span => match span.status {
    :flagged(:never_true(offer)) => "[{span.piece.text()} → {offer.text()}?]"
    :flagged(_) => "[{span.piece.text()}!]"
    else => span.piece.text()
  })

  spans.join("") + proof.due.map(watch => " [reread {watch.words}]").join("")
}
