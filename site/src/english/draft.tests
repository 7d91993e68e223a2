import ../helpers/inputs { pick }
import ../helpers/tours { five_days }
import ../rules/accepting
import ../rules/judge { judge }
import ../rules/prose { text_of }
import ../rules/relinking

// Writes a text on day 4, moves that day before the castle's, and then types each of the edits.
// Gives the phrases that are left, with a "!" after those that are flagged.
fn after_edits(written: Str, edits: [Str]) -> List<Text> {
  var tour = five_days()
  var draft = Draft(link_day(tour, 3, [:words(written)]))
  tour.move(4, :route, 2)
  for text in edits { draft.retype(text) }
  draft.pieces(tour, 2).filter_map(piece => {
    :phrase(phrase) = piece else return none
    if judge(tour, 2, phrase.meaning) is :flag(_) { "{phrase.text()}!" } else { phrase.text() }
  })
}

test "a flag survives edits on both sides of it" {
  edits = [
    "Oh, it rained yesterday.",
    "Oh, it rained yesterday, a lot.",
    "Oh, it poured yesterday, a lot.",
  ]
  expect after_edits("It rained yesterday.", edits) == ["yesterday!"]
}

test "a flag survives typing that begins as its phrase does" {
  expect after_edits("Yesterday was wet.", ["YYesterday was wet.", "Yes, Yesterday was wet."])
    == ["Yesterday!"]
}

test "a flag survives a cut and a paste" {
  edits = ["We rest.", "We rest. It rained yesterday."]
  expect after_edits("It rained yesterday. We rest.", edits) == ["yesterday!"]
}

test "a flag survives a new name for its visit, but not a different visit" {
  written = "The castle we saw yesterday."
  expect after_edits(written, ["The fortress we saw yesterday."]) == ["yesterday!"]
  expect after_edits(written, ["The baths we saw yesterday."]) == ["yesterday"]
}

test "rewording clears a flag" {
  expect after_edits("The castle we saw yesterday.", ["The castle we see tomorrow."])
    == ["tomorrow"]
  expect after_edits("On Wednesday we saw the castle.", []) == ["Wednesday!"]
  expect after_edits("On Wednesday we saw the castle.", ["On Wednesday we see the castle."])
    == ["Wednesday"]
}

test "a phrase that's typed on from its end is read again" {
  expect after_edits("Our fourth night", ["Our fourth night in Bath"])
    == ["Our fourth night in Bath"]
  expect after_edits("On Thursday", ["On Thursdays"]).is_empty()
}

test "no edits can make the saved prose differ from what was typed" (edits: List<(u8, u8, Text)>) {
  tour = five_days()
  var text = "Môn: the castle we saw yesterday. Tomorrow, tomorrow, we return to London."
  var draft = Draft(link_day(tour, 3, [:words(text)]))
  for (from, length, typed) in edits {
    start = text.first_bytes(from).size
    end = text.first_bytes(start + length % 16).size
    text = "{text[..start]}{typed}{text[end..]}"
    draft.retype(text)
  }

  expect text_of(draft.pieces(tour, 3)) == text
}

test "a deleted sentence doesn't hand its link to another that has the same words" {
  tour = five_days()
  rain = link_day(tour, 1, [:words("It rained yesterday.")])
  flagged_rain = link_day(tour, 3, [:words("It rained yesterday.")])
  var draft = Draft([Piece.words("Oh! ")] + rain + [Piece.words(" We rest. ")] + flagged_rain)
  draft.retype("We rest. It rained yesterday.")
  expect draft.pieces(tour, 1)[1] == flagged_rain[1]
}

test "a flag survives the naming of another visit, which does fit its time" {
  written = "The castle we saw yesterday"
  expect after_edits(written, ["{written} is older than the baths."]) == ["yesterday!"]
  expect after_edits(written, ["The castle is older than the baths we saw yesterday."])
    == ["yesterday"]
}

type Choice = unlink | hold_or_free

const insertions: List<Text> = [
  " to Conwy Castle", " we saw", " was", " past the baths", ",", " new",
]

type Insertions = List<(u8, Bool)> where it.size <= 4

test "what the writer chose for a weekday outlasts any typing around it" (typed: Insertions) {
  (choice, words) = (each(Choice.unlink, :hold_or_free), each("Tuesday", "Tuesday concert"))
  var tour = five_days(), before = "The boat", after = " is fun."
  tour.set_prose(0, link_day(tour, 0, [:words("{before} on {words}{after}")]))
  match choice {
    :unlink => relinking.unlink(edit tour, 0, 1)
    :hold_or_free => relinking.toggle_fixed_weekday(edit tour, 0, 1)
  }

  var draft = Draft(tour.days[0].prose)
  for (number, is_before) in typed {
    insertion = pick(insertions, number)
    if is_before { before += insertion } else { after = insertion + after }
    draft.retype("{before} on {words}{after}")
  }

  expect draft.pieces(tour, 0).has(tour.days[0].prose[1])
}

test "“the night” keeps its link through typing, until it's part of another word" {
  var tour = five_days()
  tour.set_prose(0, link_day(tour, 0, [:words("We stay the next two nights")]))
  tour.move(2, :spare, 0)
  accepting.accept_rewrites(edit tour, none)
  (text, is_linked) = each(
    ("We stay the night, and rest.", true),
    ("We stay the nightingale", false),
    ("We stay bathe night", false),
  )

  var draft = Draft(tour.days[0].prose)
  draft.retype(text)
  expect draft.pieces(tour, 0).has(tour.days[0].prose[1]) == is_linked
}
