// Shuffles the sample at random, and checks the words that a reader would see. The proofs stop at
// what a phrase means, and these tests go the rest of the way.
import ./english/passage { Passage }
import ./english/places { Places }
import ./english/spots { find_spots }
import ./rules/proofread { proofread }
import ./rules/prose { text_of }

data Move { day: u8, position: u8, is_dropped: Bool }

type Moves = List<Move> where it.size <= 12

const sample = sample_tour()

fn shuffled(moves: [Move], delay: u8) -> Tour {
  var tour = copy sample
  tour.departs = tour.departs.plus_days(delay) else panic("that's within the year")
  for move in moves {
    tour.move(
      Int(move.day) % 9 + 1,
      if move.is_dropped { :spare } else { :route },
      Int(move.position) % 9,
    )
  }

  tour
}

test "every phrase reads back as saying what it means" (moves: Moves, delay: u8) {
  tour = shuffled(moves, delay)
  places = Places(tour)
  for proof in proofread(tour) {
    meant = proof.pieces()
      .filter_map(piece => if piece is :phrase(phrase) { phrase.meaning.says } else { none })
    read = find_spots(Passage(text_of(proof.pieces())), places).map(spot => spot.says)
    expect read.filter(says => says != :some_time) == meant
  }
}

const counts: List<Text> = ["", "one", "two", "three", "four", "five", "six", "seven", "eight"]

test "the castle that we saw is where the words say, or else they're flagged" (moves: Moves) {
  tour = shuffled(moves, 0)
  today = tour.days.find_where(day => day.title == "Steam through the mountains") else return
  castle = tour.days.find_where(day => day.title == "Towers and terraces")
  proof = proofread(tour)[today]
  span = proof.spans[1]
  if castle is some(seen_on) and seen_on < today {
    expect span.status is not :flagged(_)
    expect span.piece.text()
      == if today - seen_on == 1 { "yesterday" } else { "{counts[today - seen_on]} days ago" }
  } else {
    expect span.status is :flagged(_) and span.piece.text() == "yesterday"
  }
}
