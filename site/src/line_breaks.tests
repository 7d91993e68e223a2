// A sentence gets the same flags and new words wherever its lines happen to break.
import ./english/linking { link_tour }
import ./helpers/changes { Moves, reshuffled, retyped, written }
import ./helpers/inputs { pick }
import ./helpers/reading { marked_up, position, proof_of }
import ./rules/accepting
import ./rules/meaning { Meaning }
import ./rules/prose { Piece, text_of }
import ./rules/relinking

// Between them, these have every kind of phrase, and every kind of punctuation that a check reads.
const sentences: List<Text> = [
  "We are in Wells for the Wednesday market.",
  "On Wednesday we see a market town.",
  "The hall is open from 9 a.m. to 5 p.m. Wednesday to Friday.",
  "On Wednesday Dr. Johnson’s house and the C. S. Lewis room are shut.",
  "We sail on Wednesday, the 12th of May 2027.",
  "We sail on Monday, Aug. 9, 2027, or on Thursday morning, 13 / 5.",
  "We rest until tomorrow, 13 May, and sail tomorrow morning.",
  "Yesterday we saw St. David’s and the Roman Baths.",
  "Tomorrow we see the honey-coloured cathedral, the green hills and Bodnant Garden.",
  "Remember Stonehenge? We saw it 2 days ago, on day 1.",
  "Having seen Conwy Castle, we return to our hotel for our only night in Conwy.",
  "We check in for one night’s dinner, or for three nights' board.",
  "They say ‘stay for two nights' and we do.",
  "In two days’ time we arrive in London, on the last day of our five-day tour.",
  "We leave Bath for Conwy, where we spend the next two nights.",
  "Our first of two nights here is calm, unlike the twenty-one nights in Bath.",
  "Last night we dined well. The next day is free, like the siege’s last ten days.",
]

const gaps: List<Text> = [" ", " ", "\n", " \n", "\n  ", " \t\r\n\u{a0}"]

type Picks = List<u8> where 1 <= it.size <= 6

// Breaks lines at some of the spaces, and after some of the hyphens.
fn wrapped(text: Str, picks: [u8]) -> Text {
  var result = "", count = 0
  for character in text.chars {
    if character is not ' ' { result.push_char(character) }
    if character is not ' ' | '-' { continue }
    gap = pick(gaps, picks[count % picks.size])
    if character == ' ' or gap != " " { result.add(gap) }
    count += 1
  }

  result
}

fn on_one_line(text: Str) -> Text {
  text.replace("\u{a0}", " ").words().list().join(" ").replace("- ", "-")
}

test "wrapped prose is flagged, rewritten and watched just as it is on one line" (
  picks: Picks,
  day: u8,
  moves: Moves,
  days_later: u8,
) {
  (text, id) = (sentences[each(0..sentences.size)], Int(day) % 5 + 1)
  tour = written(id, wrapped(text, picks))
  expect text_of(proof_of(tour, id).pieces()) == wrapped(text, picks)
  expect on_one_line(marked_up(reshuffled(tour, id, moves, days_later: days_later), id))
    == marked_up(reshuffled(written(id, text), id, moves, days_later: days_later), id)
}

test "breaking a day's lines elsewhere changes none of its links" (
  breaks: (Picks, Picks),
  day: u8,
  moves: Moves,
  is_unlinked: Bool,
) {
  (text, id) = (sentences[each(0..sentences.size)], Int(day) % 5 + 1)
  var tour = reshuffled(written(id, wrapped(text, breaks.0)), id, moves)
  accepting.accept_rewrites(edit tour, none)
  if is_unlinked
      and proof_of(tour, id).pieces().find_where(piece => piece is :phrase(_)) is some(at) {
    relinking.unlink(edit tour, position(tour, id), at)
    link_tour(edit tour)
  }

  before = proof_of(tour, id).pieces()
  typed = wrapped(on_one_line(text_of(before)), breaks.1)
  after = proof_of(retyped(tour, id, [typed]), id).pieces()
  expect text_of(after) == typed
  expect after.map(link_of) == before.map(link_of)
}

fn link_of(piece: Piece) -> (Text, Meaning?, Bool) {
  :phrase(phrase) = piece else return (on_one_line(piece.text()), none, piece is :unlinked(_))
  (on_one_line(phrase.text()), phrase.meaning, phrase.has_been_true)
}

test "a blank line ends a sentence, as a full stop does" (moves: Moves, days_later: u8) {
  blank = each("\n\n", " \n \t\n ", "\r\n\r\n", "\n\n\n")
  text = each(
    "We rest on Wednesday_the market is next door",
    "We sail on Wednesday_12 May is busy",
    "We rest tomorrow_Stonehenge is old",
    "It’s our last_Night falls",
  )

  (split, stopped) = (written(3, text.replace("_", blank)), written(3, text.replace("_", "! ")))
  expect marked_up(reshuffled(split, 3, moves, days_later: days_later), 3).replace(blank, "! ")
    == marked_up(reshuffled(stopped, 3, moves, days_later: days_later), 3)
}
