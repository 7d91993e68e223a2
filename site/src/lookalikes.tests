// Ordinary brochure prose that only resembles a phrase. It must come through any reshuffle as it
// was written, and with no offer of other words.
import ./helpers/changes { Move, Moves, reshuffled, written }
import ./helpers/reading { proof_of, text_with_offers }

// Writes a text on day 2, and gives what's shown or offered there after some changes.
fn shown_after(text: Str, moves: [Move], days_later: u8) -> Text {
  text_with_offers(proof_of(reshuffled(written(2, text), 2, moves, days_later: days_later), 2))
}

test "a promise, a side trip and a feast day keep their words" {
  text = each(
    "Dinner is included on two nights of the tour.",
    "We take a one-day trip to Wells.",
    "We have a memorable last night in Bath.",
    "The fair began on Shrove Tuesday.",
  )

  expect shown_after(text, [(1, 2)], 1) == text
}

// Each is a sentence with a gap, and the words that could go there.
const families: List<(Text, List<Text>)> = [
  ("Dinner is included _ of the tour.", ["on two nights", "for 3 nights", "on one night"]),
  ("Dinner is included on _ in Bath.", ["one night", "3 nights"]),
  ("Ask about the _ three nights in Bath.", ["remaining", "other", "extra", "following"]),
  ("We hear of _ to Wells.", ["a one-day trip", "a one-day tour", "the king’s three-day journey"]),
  ("There’s _ to Skye.", ["a two-night trip", "an optional two-day trip"]),
  (
    "It’s our _ night in Bath.",
    ["second-last", "second to last", "next-to-last", "memorable last"],
  ),
  ("We have _ last night.", ["a memorable", "an easy", "a long lazy"]),
  (
    "Conwy Castle _ in two days.",
    ["was built", "is said to have been built", "surrendered", "fell"],
  ),
  ("It beats the play _.", ["last night"]),
  ("It’s the grand _ of the festival.", ["last night"]),
  (
    "The fair began on _.",
    [
      "Shrove Tuesday", "Ash Wednesday", "Maundy Thursday", "Good Friday", "Holy Saturday",
      "Whit Monday", "Mothering Sunday", "Remembrance Sunday", "Black Friday",
    ],
  ),
]

test "no order of days or departure changes a lookalike" (moves: Moves, days_later: u8) {
  for (sentence, fillings) in families {
    for words in fillings {
      text = sentence.replace("_", words)
      expect shown_after(text, moves, days_later) == text
    }
  }
}

test "the phrases that they resemble still get new words" {
  (text, shown) = each(
    ("We dine on all three nights of the tour.", "We dine on all four nights of the tour."),
    ("Enjoy our epic six-day journey.", "Enjoy our epic five-day journey."),
    ("We dined at our hotel last night in Bath.", "We dined at our hotel on Monday night in Bath."),
    ("Wells Cathedral awaits in two days.", "Wells Cathedral awaits tomorrow."),
    ("We saw a play last night.", "We saw a play on Monday night."),
    ("It beats last night’s play.", "It beats Monday night’s play."),
  )

  expect shown_after(text, [(1, 2)], 0) == shown
}

test "how long a siege took isn't changed by passing through an order that it happens to fit" {
  text = "Conwy Castle was taken in two days."
  expect shown_after(text, [(2, 3), (2, 2)], 0) == text
}
