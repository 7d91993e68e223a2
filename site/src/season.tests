// A season's worth of edits of every kind, in any order. After each, the words that a guest would
// read are checked against the route, without going by any link or by the judge.
import json
import time
import ./english/linking { link_tour }
import ./english/reopening { read_tour }
import ./helpers/changes { retyped, written }
import ./helpers/inputs { pick }
import ./helpers/reading { position, proof_of, shown }
import ./rules/accepting
import ./rules/calendar { Weekday }
import ./rules/placing
import ./rules/relinking
import ./rules/retargeting
import ./rules/tour { Tour }

type Step =
  | move(day: u8, position: u8)
  | set_aside(day: u8)
  | depart_later(days: u8)
  | add_day
  | accept
  | type_around(text: u8)
  | relink(choice: u8)
  | reopen

type Steps = List<Step> where it.size <= 10

// These are written on the day with this id, which comes straight after the castle's.
const writer = 4

const looks_back: List<Text> = [
  "The castle we saw yesterday was grand.",
  "Yesterday morning we visited Conwy Castle.",
  "We saw the castle on Wednesday.",
  "On day 3 we saw Conwy Castle.",
  "We saw Conwy Castle on Wednesday 12 May.",
  "Having seen the castle, we rest.",
]

// Each takes the place of the text, which is TEXT. CLAUSE is the text without its last full stop.
const retypings: List<Text> = [
  "We rest. TEXT",
  "TEXT We rest.",
  "Oh! TEXT So there.",
  "CLAUSE, unlike Stonehenge.",
  "CLAUSE near the baths.",
  "TEXT",
]

fn take_step(edit tour: Tour, step: Step) {
  match step {
    :move(day, to) => tour.move(Int(day) % 6 + 1, :route, Int(to) % 8)
    :set_aside(day) => tour.move(pick([1, 2, 3, 5], day), :spare, 0)
    :depart_later(days) =>
      tour.departs = tour.departs.plus_days(Int(days) % 9 - 4) else panic("that's within the year")
    :add_day => _ = placing.add_blank_day(edit tour)
    :accept => accepting.accept_rewrites(edit tour, none)
    :type_around(text) => type_around(edit tour, pick(retypings, text))
    :relink(choice) => relink(edit tour, choice)
    :reopen => {
      opened = read_tour(json.encode(tour)) else panic("it was saved just now")
      expect opened == tour
    }
  }

  placing.tie_stray_dates(edit tour)
  link_tour(edit tour)
}

fn type_around(edit tour: Tour, retyping: Str) {
  text = shown(tour, writer)
  clause = text.strip_suffix(".") else text
  tour = retyped(tour, writer, [retyping.replace("TEXT", text).replace("CLAUSE", clause)])
}

// Only a flagged phrase is relinked, as it would be by a writer who wants to be rid of the flag.
fn relink(edit tour: Tour, choice: u8) {
  today = position(tour, writer)
  at = proof_of(tour, writer).spans.find_where(span => span.status is :flagged(_)) else return
  :phrase(phrase) = copy tour.days[today].prose[at] else panic("only a phrase is flagged")

  // To point the verb itself elsewhere is to say that some other sight is meant.
  if phrase.meaning.says == :some_time { return }
  offered = retargeting.choices(tour, today, phrase.meaning)
  if offered.is_empty() { return }
  relinking.relink(edit tour, today, at, pick(offered, choice))
}

fn castle_day(tour: Tour) -> Size? {
  tour.days.find_where(day => day.visits.any(visit => visit.text == "Conwy Castle"))
}

fn is_flagged(tour: Tour) -> Bool {
  proof_of(tour, writer).spans.any(span => span.status is :flagged(_))
}

fn has_seen_castle(tour: Tour) -> Bool {
  castle_day(tour) is some(seen_on) and seen_on < position(tour, writer)
}

test "while the castle is still to come, no edit takes the flag off a look back at it" (
  steps: Steps,
) {
  var tour = written(writer, looks_back[each(0..looks_back.size)])
  tour.move(3, :route, 3)
  for step in steps {
    take_step(edit tour, step)
    if has_seen_castle(tour) { return }
    expect is_flagged(tour)
  }
}

const counts: List<Text> = [
  "two", "three", "four", "five", "six", "seven", "eight", "nine", "ten", "eleven", "twelve",
  "thirteen", "fourteen",
]

const weekdays: List<Text> = [
  "monday", "tuesday", "wednesday", "thursday", "friday", "saturday", "sunday",
]

// What the look back at `form` has to have in it, to be true of the route as it is.
fn true_words(tour: Tour, form: Size, seen_on: Size) -> List<Text> {
  gap = position(tour, writer) - seen_on
  date = tour.departs.plus_days(seen_on) else panic("that's within the year")
  weekday = weekdays[date.weekday() - 1]
  match form {
    0 => [if gap == 1 { "saw yesterday" } else { "saw {counts[gap - 2]} days ago" }]
    1 if gap == 1 => ["yesterday morning", "on {weekday} morning"]
    1 | 2 => if gap < 7 { ["on {weekday}"] } else { [] }
    3 => ["on day {seen_on + 1} "]
    4 => ["on {weekday} {date.day} {time.month_names[date.month - 1].lower_ascii()}"]
    else => ["having seen"]
  }
}

test "whatever is done to the tour, a look back with no flag gives the castle's real day" (
  steps: Steps,
) {
  form = each(0..looks_back.size)
  var tour = written(writer, looks_back[form])
  for step in steps {
    // After a relink, the time is about whatever the writer chose.
    if step is :relink(_) { continue }
    take_step(edit tour, step)
    if is_flagged(tour) { continue }
    expect has_seen_castle(tour)
    text = shown(tour, writer)
    seen_on = castle_day(tour) else panic("it's been seen")
    expect true_words(tour, form, seen_on).any(words => text.lower_ascii().contains(words))
  }
}

// Each has a gap for a count or a weekday, which `true_filling` works out from the route.
const statements: List<Text> = [
  "We begin our _-day tour.",
  "We settle in for _.",
  "It is _.",
  "We saw Stonehenge on day _.",
]

fn nights(count: Int) -> Text {
  if count == 1 { "1 night" } else { "{count} nights" }
}

// It's none if no words would make the statement true.
fn true_filling(tour: Tour, form: Size) -> Text? {
  today = position(tour, writer)
  is_elsewhere = tour.days.map(day => day.hotel.text != "The Crescent")
  match form {
    0 => "{tour.days.size}"
    1 => nights(
      (is_elsewhere[today..].find(true) else tour.days.size - today)
        + (is_elsewhere[..today].reversed().find(true) else today)
    )
    2 => Weekday.all[(try tour.departs.plus_days(today)).weekday() - 1].label
    else => "{(try tour.days[..today].find_where(day => day.id == 1)) + 1}"
  }
}

test "words stay as typed and flagged until they've been true, and are then kept true" (
  steps: Steps,
  number: u8,
) {
  (form, count) = (each(0..statements.size), Int(number) % 3 + 1)
  typed = [Text("{count + 4}"), nights(count), Weekday.all[count + 2].label, "{count}"][form]
  var tour = written(writer, statements[form].replace("_", typed)), has_been_true = false
  for step in [Step.accept] + steps {
    // A relink or a new clause may change what the statement is about.
    if step is :relink(_)
        or (step is :type_around(text) and pick(retypings, text).contains("CLAUSE")) {
      continue
    }

    take_step(edit tour, step)
    truth = true_filling(tour, form)
    if truth == typed { has_been_true = true }
    text = shown(tour, writer)
    expect is_flagged(tour) == (not has_been_true or truth is none)
    if not has_been_true {
      expect text.contains(statements[form].replace("_", typed))
    } else if truth is some(words) {
      expect text.contains(statements[form].replace("_", words))
    }
  }
}
