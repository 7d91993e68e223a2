// What a link has to remember of the tour as it is now, since the next change may hide it.
import ../rules/judge { holds, judge }
import ../rules/prose { Phrase, Piece, is_same_link, spelled }
import ../rules/tour { Tour }

pub fn noted(tour: Tour, today: Size, prose: [Piece]) -> List<Piece> {
  claim spelled(result) == spelled(prose) and result.size == prose.size
  claim every at, piece in prose {
    is_same_link(piece, result[at]) and remembers_truth(tour, today, piece, result[at])
  }

  var pieces = List<Piece>()
  for piece in prose {
    if piece is :phrase(phrase) {
      has_been_true = phrase.has_been_true or judge(tour, today, phrase.meaning) is :agrees
      pieces.push(:phrase(Phrase { ..phrase, has_been_true }))
    } else {
      pieces.push(piece)
    }
  }

  pieces
}

// Words count as having been true just when they did before, or are true now.
pub spec fn remembers_truth(tour: Tour, today: Size, before: Piece, after: Piece) -> Bool {
  (:phrase(earlier), :phrase(later)) = (before, after) else return true
  later.has_been_true == (earlier.has_been_true or holds(tour, today, later.meaning))
}
