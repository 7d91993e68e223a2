import ../rules/fixtures { five_days }
import ../rules/proofread { proofread }
import ../rules/revising
import ./draft { Draft }
import ./linking { link_tour }

// Writes a text on day 1, and drops the last day, so that every count in it is due.
fn stale(text: Str) -> Tour {
  var tour = five_days()
  tour.set_prose(0, [:words(text)])
  link_tour(edit tour)
  tour.move(5, :spare, 0)
  link_tour(edit tour)
  tour
}

// Day 1's text is replaced by each of the edits in turn, as it is at each key.
fn typed(take tour: Tour, edits: [Text]) -> Tour {
  proof = proofread(tour)[0]
  var draft = Draft(proof.pieces()), watches = WatchDraft(text_of(proof.pieces()), proof.watches())
  for text in edits {
    draft.retype(text)
    watches.retype(text)
  }

  prose = draft.pieces(tour, 0)
  tour.update(Day { ..tour.days[0], prose, watches: watches.watches(tour, 0, prose) })
  link_tour(edit tour)
  tour
}

fn due(tour: Tour) -> List<Text> { proofread(tour)[0].due.map(watch => watch.words) }

// The edits that put words in at a byte of the text, a key at a time.
fn keys(text: Str, at: Size, words: Str) -> List<Text> {
  List.filled_by(words.size, count => "{text[..at]}{words.first_bytes(count + 1)}{text[at..]}")
}

const first = "The siege took ten days."
const second = "The next day Dr. Foster came at 9.30 sharp."
const both = "{first} {second}"

test "a new sentence that's typed before, between or after doesn't read the others" {
  sentence = each("The end.", "The siege took a toll!", "Three days went by.", "“Why?”", "oh.")
  (at, words) = each(
    (0, "{sentence} "),
    (first.size, " {sentence}"),
    (first.size + 1, "{sentence}\n"),
    (both.size, " {sentence}"),
  )

  expect due(typed(stale(both), keys(both, at, words))) == ["ten days", "next day"]
}

test "a key anywhere in a sentence reads that one alone" {
  at = each(0..both.size)
  if at == first.size { return }
  expect due(typed(stale(both), keys(both, at, "x")))
    == [if at < first.size { "next day" } else { "ten days" }]
}

test "a sentence is read by a key that's taken back, or by being added to" {
  expect due(typed(stale(both), [both.replace("siege", "sieges"), both])) == ["next day"]
  expect due(typed(stale("It took ten days"), [
    each("It took ten days.", "It took ten days or so"),
  ])).is_empty()
}

test "a sentence isn't read when its neighbor is deleted, or when it's cut and pasted" {
  backspaces = List.filled_by(first.size + 1, count => first[..first.size - count] + second)
  expect due(typed(stale(both), backspaces)) == ["next day"]
  expect due(typed(stale(both), [second, "{second} {first}"])) == ["next day", "ten days"]
  expect due(typed(stale(both), ["Oh! {both} Well."])) == ["ten days", "next day"]
}

test "a sentence that's typed out again is read" {
  expect due(typed(stale(both), [Text(first)] + keys(first, first.size, " {second}")))
    == ["ten days"]
}

test "typing takes in a day's rewrites without reading the words after them" {
  tour =
    stale("Our four-night tour is a five-day tour. We rest for two nights. {first} See Stonehenge.")
  shown = text_of(proofread(tour)[0].pieces())
  expect shown.starts_with("Our four-night tour is a four-day tour")
  expect due(typed(tour, ["{shown} Oh."])) == ["ten days"]
}

test "of two like sentences, the one that's left is due if either was" {
  var tour = stale("{first} {first}")
  revising.mark_read(edit tour, 0, proofread(tour)[0].due[each(0, 1)])
  expect due(typed(tour, [first])) == ["ten days"]
}

test "dismissed words stay so through typing in their sentence, until they're typed over" {
  var tour = stale(first)
  revising.dismiss(edit tour, 0, proofread(tour)[0].due[0])
  (text, left) = each<(Text, List<Text>)>(
    ("The long siege took ten days.", []),
    ("The siege took only ten days, sadly.", []),
    ("The siege took ten days, or nine nights.", ["nine nights"]),
    ("The siege took nine days.", ["nine days"]),
  )

  tour = typed(tour, [text])
  tour.move(4, :spare, 0)
  expect due(tour) == left
}

test "no edits leave a watch off its words" (edits: List<(u8, u8, Text)>) {
  var text = "Môn: ten days at Conwy Castle. Our five-day tour… the next day, Stonehenge!"
  tour = stale(text)
  var texts = List<Text>()
  for (from, length, words) in edits {
    start = text.first_bytes(from % 80).size
    text = "{text[..start]}{words}{text[text.first_bytes(start + length % 16).size..]}"
    texts.push(text)
  }

  day = typed(tour, texts).days[0]
  for watch in day.watches {
    expect text_of(day.prose)[..watch.end].ends_with(watch.words)
  }
}
