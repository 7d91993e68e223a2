// Changes to a tour, which link it afterward as the page does. `day` is an id, which in the test
// tour is also the number that the day starts with.
import ../english/linking { link_tour }
import ../english/typing { Typing }
import ../rules/tour { Tour }
import ./reading { position, proof_of }
import ./tours { five_days }

// A day and the position that it goes to. Both count from 0, and wrap around the tour's size.
pub type Move = (u8, u8)
pub type Moves = List<Move> where it.size <= 4

pub fn written(day: Size, text: Str, take tour: Tour = five_days()) -> Tour {
  tour.set_prose(position(tour, day), [:words(text)])
  link_tour(edit tour)
  tour
}

// Turns a day's text into each of the edits, as typing in place does.
pub fn retyped(take tour: Tour, day: Size, edits: [Text]) -> Tour {
  var typing = Typing(proof_of(tour, day))
  for text in edits { typing.retype(text) }
  tour.update(typing.day(tour, position(tour, day)))
  link_tour(edit tour)
  tour
}

// The edits that put words in at a byte of the text, a key at a time.
pub fn keys(text: Str, at: Size, words: Str) -> List<Text> {
  List.filled_by(words.size, count => "{text[..at]}{words.first_bytes(count + 1)}{text[at..]}")
}

// A position just past the end sets a day aside, unless it's `day`, which always stays on the
// route.
pub fn reshuffled(take tour: Tour, day: Size, moves: [Move], days_later: u8 = 0) -> Tour {
  size = tour.days.size + tour.spare.size
  tour.departs = tour.departs.plus_days(days_later % 8) else panic("that's within the year")
  for (moved, to) in moves {
    (id, place) = (Int(moved) % size + 1, Int(to) % (size + 1))
    tour.move(id, if place == size and id != day { :spare } else { :route }, place)
    link_tour(edit tour)
  }

  tour
}
