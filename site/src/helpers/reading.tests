// What a day shows. `day` is its id.
import ../rules/meaning { Meaning }
import ../rules/proofread { Proof, proofread }
import ../rules/prose { text_of }
import ../rules/tour { Tour }

pub fn position(tour: Tour, day: Size) -> Size {
  tour.position_of(day) else panic("it's on the route")
}

pub fn proof_of(tour: Tour, day: Size) -> Proof { proofread(tour)[position(tour, day)] }

pub fn shown(tour: Tour, day: Size) -> Text { text_of(proof_of(tour, day).pieces()) }

// The words that are due to be reread, on any day.
pub fn due_words(tour: Tour) -> List<Text> {
  proofread(tour).flat_map(proof => proof.due.map(watch => watch.words))
}

pub fn meanings(tour: Tour, day: Size) -> List<Meaning> {
  proof_of(tour, day)
    .pieces()
    .filter_map(piece => if piece is :phrase(it) { it.meaning } else { none })
}

// A day's text, with what's flagged or offered, and then the words that are due to be reread.
pub fn marked_up(tour: Tour, day: Size) -> Text {
  proof = proof_of(tour, day)
  spans = proof.spans.map(span => match span.status {
    :flagged(:never_true(offer)) => "[{span.piece.text()} → {offer.text()}?]"
    :flagged(_) => "[{span.piece.text()}!]"
    else => span.piece.text()
  })

  spans.join("") + proof.due.map(watch => " [reread {watch.words}]").join("")
}

// How a day would read if the writer took every offer in its margin.
pub fn text_with_offers(proof: Proof) -> Text {
  proof.spans
    .map(span => if span.status is :flagged(:never_true(offer)) {
      offer.text()
    } else {
      span.piece.text()
    })
    .join("")
}
