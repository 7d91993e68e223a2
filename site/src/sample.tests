// Shuffles the sample at random, and checks the words that a reader would see. The proofs stop at
// what a phrase means, and these tests go the rest of the way.
import ./english/passage { Passage }
import ./english/places { Places }
import ./english/spots { find_spots }
import ./helpers/sample_tours { Shuffle, count_words, shuffled, untouched_sample }
import ./rules/proofread { proofread }
import ./rules/prose { text_of }

test "every phrase reads back as saying what it means" (shuffle: Shuffle, days_later: u8) {
  tour = shuffled(shuffle, days_later)
  places = Places(tour)
  for proof in proofread(tour) {
    meant = proof.pieces()
      .filter_map(piece => if piece is :phrase(phrase) { phrase.meaning.says } else { none })
    read = find_spots(Passage(text_of(proof.pieces())), places).map(spot => spot.says)
    expect read.filter(says => says != :some_time) == meant
  }
}

test "there's nothing to reread, however the days are moved or set aside" (shuffle: Shuffle) {
  var tour = copy untouched_sample
  for move in shuffle {
    tour = shuffled([move], 0, tour: tour)
    link_tour(edit tour)
    expect proofread(tour).all(proof => proof.due.is_empty())
  }
}

test "the castle that we saw is where the words say, or else they're flagged" (shuffle: Shuffle) {
  tour = shuffled(shuffle, 0)
  today = tour.days.find_where(day => day.title == "Steam through the mountains") else return
  castle = tour.days.find_where(day => day.title == "Towers and terraces")
  proof = proofread(tour)[today]
  span = proof.spans[1]
  if castle is some(seen_on) and seen_on < today {
    expect span.status is not :flagged(_)
    expect span.piece.text()
      == if today - seen_on == 1 { "yesterday" } else { "{count_words[today - seen_on]} days ago" }
  } else {
    expect span.status is :flagged(_) and span.piece.text() == "yesterday"
  }
}
