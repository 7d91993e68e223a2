// What becomes of a time when its sentence is reworded in place. These are written on day 2 or 4,
// on either side of the castle's day, and reworded after any reshuffle.
import ./english/linking { link_tour }
import ./helpers/changes { Move, Moves, reshuffled, retyped, written }
import ./helpers/inputs { pick, strung_together }
import ./helpers/reading { marked_up, meanings, position, proof_of, shown }
import ./helpers/tours { five_days }
import ./rules/listing
import ./rules/meaning { Meaning, Target }
import ./rules/names { Name }
import ./rules/prose { text_of }
import ./rules/relinking
import ./rules/retargeting { Choice, choices }
import ./rules/tour { Tour }

// Each has its day, its words about the castle, and a sentence with a gap for them.
const plans: List<(Size, Text, Text)> = [
  (2, "we see Conwy Castle", "Tomorrow _."),
  (2, "the castle unlocks its gates", "We rest. On Wednesday _ and we dine."),
  (2, "we see the castle", "On day 3 _ and arrive in Conwy."),
  (2, "we see the castle", "Remember Stonehenge? Well, _ tomorrow morning."),
  (4, "we saw the castle", "Yesterday _."),
  (4, "we stopped at Conwy Castle", "As you know, _ on Wednesday 12 May."),
  (4, "we saw it", "Remember the castle? Yesterday _."),
]

const rewordings: List<Text> = [
  "we rest",
  "we rested",
  "we cross the Mendips",
  "we made a sand castle",
  "we walked to Stonehenge",
  "we saw the baths",
  "we saw the hills and had tea",
]

// The castle may also have been taken off its day.
fn changed(take tour: Tour, day: Size, moves: [Move], is_unlisted: Bool) -> Tour {
  if is_unlisted { listing.set_visits(edit tour, 3, [Name("Bodnant Garden")]) }
  link_tour(edit tour)
  reshuffled(tour, day, moves)
}

// Deletes the words and then types others, a key at a time.
fn reworded(tour: Tour, day: Size, words: Str, typed: Str) -> Tour {
  text = shown(tour, day)
  edits = List.filled_by(typed.size + 1, size => text.replace(words, typed.first_bytes(size)))
  retyped(tour, day, edits)
}

fn time_of(tour: Tour, day: Size) -> Meaning {
  meanings(tour, day).first_where(meaning => meaning.says.tells_when()) else panic("it has a time")
}

fn castle() -> Target { :visit(3, Name("Conwy Castle")) }

test "a sentence that loses its sight is linked as if it were written afresh" (
  moves: Moves,
  is_unlisted: Bool,
) {
  (day, words, sentence) = plans[each(0..plans.size)]
  tour = written(day, sentence.replace("_", words))
  expect time_of(tour, day).about == castle()
  edited = reworded(
    changed(tour, day, moves, is_unlisted),
    day,
    words,
    rewordings[each(0..rewordings.size)],
  )
  expect meanings(edited, day) == meanings(written(day, shown(edited, day), tour: edited), day)
}

test "a link that was picked stays, whatever takes its sight's place" (moves: Moves, choice: u8) {
  (day, words, sentence) = plans[each(0..plans.size)]
  var tour = written(day, sentence.replace("_", words))
  at = proof_of(tour, day).pieces().find_where(piece => piece is :phrase(_))
    else panic("it has one")
  offered = choices(tour, position(tour, day), time_of(tour, day))
  relinking.relink(edit tour, position(tour, day), at, pick(offered, choice))
  tour = changed(tour, day, moves, false)
  typed = if day == 2 {
    each("we rest", "we see the cathedral")
  } else {
    each("we rested", "we saw the baths")
  }

  expect time_of(reworded(tour, day, words, typed), day) == time_of(tour, day)
}

test "a look ahead that was picked is flagged once it's reworded to look back" {
  var tour = written(2, "On Wednesday we see the castle.")
  relinking.relink(edit tour, 1, 1, Choice { position: 2, meaning: time_of(tour, 2) })
  expect marked_up(reworded(tour, 2, "see the castle", "are free"), 2)
    == "On Wednesday we are free."
  expect marked_up(reworded(tour, 2, "see the castle", "rested"), 2) == "On [Wednesday!] we rested."
}

test "a link that was picked takes new words that suit its new sentence" {
  var tour = written(2, "Tomorrow we see the castle.")
  relinking.relink(edit tour, 1, 0, Choice { position: 2, meaning: time_of(tour, 2) })
  tour = reworded(tour, 2, "we see the castle", "brings a surprise")
  listing.set_visits(edit tour, 3, [])
  listing.set_visits(edit tour, 5, [Name("Conwy Castle")])
  expect marked_up(tour, 2) == "Friday brings a surprise."
}

const looks_back: List<Text> = [
  "Yesterday we saw _.",
  "We stopped at _ on Wednesday, in the rain.",
  "Unlike the baths, _ we saw yesterday has no roof.",
  "Remember _? We saw it yesterday.",
  "Having seen _, we rest.",
]

test "a look back stays with its sight through new names, until the last is typed out" (
  moves: Moves,
  is_unlisted: Bool,
) {
  (sentence, name) = (looks_back[each(0..looks_back.size)], each("the castle", "Conwy Castle"))
  var tour = changed(written(4, sentence.replace("_", name)), 4, moves, is_unlisted)
  followed = meanings(tour, 4).filter(meaning => meaning.about == castle())
  expect not followed.is_empty()
  names: List<Text> = [name, "the fortress", "Edward’s grim, grey\nkeep", "that pile"]
  for at in 1..names.size {
    tour = reworded(tour, 4, names[at - 1], names[at])
    expect meanings(tour, 4).filter(meaning => meaning.about == castle()) == followed
  }

  tour = reworded(tour, 4, "that pile", "")
  expect not meanings(tour, 4).any(meaning => meaning.about == castle())
}

test "a new name doesn't keep a look ahead with its sight" (moves: Moves) {
  tour = changed(written(2, "Tomorrow we see the castle."), 2, moves, false)
  expect time_of(reworded(tour, 2, "castle", "fortress"), 2).about != castle()
}

test "a time keeps its sight while its own words still name it" (moves: Moves) {
  tour = changed(written(2, "Tomorrow we see the castle."), 2, moves, false)
  typed = each(
    "see the old castle",
    "see, at last, the castle",
    "set off at 9.30 for the castle",
    "rise early and see the castle",
  )
  expect time_of(reworded(tour, 2, "see the castle", typed), 2).about == castle()
}

test "a time lets go of a sight that's given another time, or another sentence" {
  tour = changed(written(2, "Tomorrow we see the castle."), 2, [(2, 5)], false)
  typed = each("rest, and on Friday we see", "rest. One day we see")
  expect time_of(reworded(tour, 2, "see", typed), 2).about == :day(4)
}

test "a weekday that's held stays held when it lets go of its sight" {
  var tour = written(2, "On Wednesday we see the castle.")
  relinking.toggle_fixed_weekday(edit tour, 1, 1)
  expect meanings(reworded(tour, 2, "see the castle", "sail"), 2)
    == [Meaning { about: :day(3), side: :ahead, says: :fixed_weekday(:wednesday) }]
}

test "a sight with a stop in its name is typed out, or renamed, like any other" {
  var tour = five_days()
  listing.set_visits(edit tour, 3, [Name("Westward Ho! Beach")])
  tour = written(
    4,
    each("Yesterday we saw Westward Ho! Beach.", "Westward Ho! Beach we saw yesterday."),
    tour: tour,
  )
  expect time_of(reworded(tour, 4, "Westward Ho! Beach", "the sands"), 4) == time_of(tour, 4)
  expect time_of(reworded(tour, 4, "Westward Ho! Beach", ""), 4).about == :day(3)
}

const fragments: List<Text> = [
  "we saw ", "the castle ", "Westward Ho! Beach ", "yesterday ", "on Monday ", "last night ", "it ",
  ", ", ". ", "\n", "and ", "we ", "left ", "the ", "old ", "is ", "9.30 ", "nights’ ", "for two ",
  "-", "you ", "then ",
]

type Picks = List<u8> where it.size <= 12

test "no rewording saves other words than were typed" (parts: (Picks, Picks, Picks, Picks)) {
  [before, words, typed, after] = [parts.0, parts.1, parts.2, parts.3].map(
    picks => strung_together(fragments, picks)
  ) else panic("there are four")
  var tour = five_days()
  listing.set_visits(edit tour, 2, [Name("Westward Ho! Beach")])
  tour = retyped(written(4, "{before}{words}{after}", tour: tour), 4, ["{before}{typed}{after}"])
  expect text_of(tour.days[3].prose) == "{before}{typed}{after}"
}
