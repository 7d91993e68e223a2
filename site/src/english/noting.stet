// What a link has to know of the tour and its sentence as they are now: which other sights its time
// answers for, and whether it has been true.
import ../rules/judge { judge_phrase, locate, phrase_holds }
import ../rules/names { Name }
import ../rules/prose { Phrase, Piece, is_same_link, spelled }
import ../rules/tour { Tour }
import ./lists
import ./setting { Setting }

// `setting` has the text of `prose`, in which the lists are read.
pub fn noted(tour: Tour, today: Size, prose: [Piece], setting: Setting) -> List<Piece> {
  claim spelled(result) == spelled(prose) and result.size == prose.size
  claim every at, piece in prose { is_same_link(piece, result[at]) }

  // Words count as having been true just when they did before, or are true now.
  claim every at, piece in prose {
    if piece is :phrase(before) and result[at] is :phrase(after) {
      after.has_been_true == (before.has_been_true or phrase_holds(tour, today, after))
    }
  }

  var pieces = List<Piece>(), start: Size = 0
  for piece in prose {
    if piece is :phrase(saved) {
      phrase = Phrase { ..saved, listed_with: sights_listed(setting, start, saved) }
      is_true = judge_phrase(tour, today, phrase) is :agrees
      pieces.push(:phrase(Phrase { ..phrase, has_been_true: saved.has_been_true or is_true }))
    } else {
      pieces.push(piece)
    }

    start += piece.text().size
  }

  pieces
}

// For the phrase that starts at this byte of the text.
fn sights_listed(setting: Setting, start: Size, phrase: Phrase) -> List<Name> {
  (tour, meaning) = (setting.tour, phrase.meaning)
  :visit(_, sight) = meaning.about else return []
  if not meaning.says.tells_when() and meaning.says is not :fixed_weekday(_) { return [] }
  day = tour.days[locate(tour, setting.today, meaning.about) else return []]
  passage = setting.passage
  (first, end) = (passage.words_before(start), passage.words_before(start + phrase.text().size))
  if first == end { [] } else { lists.listed_with(setting, first, end, sight, day) }
}
