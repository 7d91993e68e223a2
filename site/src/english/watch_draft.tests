import ../helpers/changes { keys, reshuffled, retyped, written }
import ../helpers/reading { due_words, shown }
import ../rules/proofread { proofread }
import ../rules/rereading

// Writes a text on day 1, and drops the last day, so that every count in it is due.
fn stale(text: Str) -> Tour { reshuffled(written(1, text), 1, [(4, 5)]) }

const first = "The siege took ten days."
const second = "The next day Dr. Foster came at 9.30 sharp."
const both = "{first} {second}"

test "a new sentence that's typed before, between or after doesn't read the others" {
  sentence = each("The end.", "The siege took a toll!", "Three days went by.", "“Why?”", "oh.")
  (at, words) = each(
    (0, "{sentence} "),
    (first.size, " {sentence}"),
    (first.size + 1, "{sentence}\n"),
    (both.size, " {sentence}"),
  )

  expect due_words(retyped(stale(both), 1, keys(both, at, words))) == ["ten days", "next day"]
}

test "a key anywhere in a sentence reads that one alone" {
  at = each(0..both.size)
  if at == first.size { return }
  expect due_words(retyped(stale(both), 1, keys(both, at, "x")))
    == [if at < first.size { "next day" } else { "ten days" }]
}

test "a sentence is read by a key that's taken back, or by being added to" {
  expect due_words(retyped(stale(both), 1, [both.replace("siege", "sieges"), both])) == ["next day"]
  expect due_words(retyped(stale("It took ten days"), 1, [
    each("It took ten days.", "It took ten days or so"),
  ])).is_empty()
}

test "a sentence isn't read when its neighbor is deleted, or when it's cut and pasted" {
  backspaces = List.filled_by(first.size + 1, count => first[..first.size - count] + second)
  expect due_words(retyped(stale(both), 1, backspaces)) == ["next day"]
  expect due_words(retyped(stale(both), 1, [second, "{second} {first}"]))
    == ["next day", "ten days"]
  expect due_words(retyped(stale(both), 1, ["Oh! {both} Well."])) == ["ten days", "next day"]
}

test "a sentence that's typed out again is read" {
  expect due_words(retyped(stale(both), 1, [Text(first)] + keys(first, first.size, " {second}")))
    == ["ten days"]
}

test "typing takes in a day's rewrites without reading the words after them" {
  tour =
    stale("Our four-night tour is a five-day tour. We rest for two nights. {first} See Stonehenge.")
  text = shown(tour, 1)
  expect text.starts_with("Our four-night tour is a four-day tour")
  expect due_words(retyped(tour, 1, ["{text} Oh."])) == ["ten days"]
}

test "of two like sentences, the one that's left is due if either was" {
  var tour = stale("{first} {first}")
  rereading.mark_read(edit tour, 0, proofread(tour)[0].due[each(0, 1)])
  expect due_words(retyped(tour, 1, [first])) == ["ten days"]
}

test "dismissed words stay so through typing in their sentence, until they're typed over" {
  var tour = stale(first)
  rereading.dismiss(edit tour, 0, proofread(tour)[0].due[0])
  (text, left) = each<(Text, List<Text>)>(
    ("The long siege took ten days.", []),
    ("The siege took only ten days, sadly.", []),
    ("The siege took ten days, or nine nights.", ["nine nights"]),
    ("The siege took nine days.", ["nine days"]),
  )

  tour = retyped(tour, 1, [text])
  tour.move(4, :spare, 0)
  expect due_words(tour) == left
}

test "no edits leave a watch off its words" (edits: List<(u8, u8, Text)>) {
  var text = "Môn: ten days at Conwy Castle. Our five-day tour… the next day, Stonehenge!"
  tour = stale(text)
  var texts = List<Text>()
  for (from, length, words) in edits {
    start = text.first_bytes(from % 80).size
    text = "{text[..start]}{words}{text[text.first_bytes(start + length % 16).size..]}"
    texts.push(text)
  }

  day = retyped(tour, 1, texts).days[0]
  for watch in day.watches {
    expect text_of(day.prose)[..watch.end].ends_with(watch.words)
  }
}
