import ../helpers/changes { written }
import ../helpers/reading { due_words }
import ../rules/accepting
import ../rules/listing
import ../rules/names { Name }
import ../rules/proofread { proofread }
import ../rules/prose { text_of }
import ../rules/relinking
import ../rules/rereading
import ../rules/tour { Tour }
import ./linking { link_tour }

// What is watched in a text on day 4, which comes after the castle and the garden.
fn watched(text: Str) -> List<Text> {
  written(4, text).days[3].watches.filter(watch => not watch.is_answered).map(watch => watch.words)
}

fn due_once_linked(take tour: Tour) -> List<Text> {
  link_tour(edit tour)
  due_words(tour)
}

test "a count is a part of the day, with a number or the like in the two words before it" {
  unit = each("day", "Nights", "morning", "AFTERNOONS", "evening")
  count = each(
    "ten",
    "forty",
    "1000",
    "third",
    "22nd",
    "last",
    "final",
    "next",
    "previous",
    "following",
    "only",
  )
  between = each(" ", " long ", "-", ", long ")
  expect watched("Their {count}{between}{unit} went by.") == ["{count}{between}{unit}"]
}

test "a count ends with its sentence, and isn't watched in a phrase" {
  text = each(
    "We have ten long, lazy days.",
    "We leave at ten. Morning is best.",
    "The coach has the day off.",
    "One daylight saving",
    "It's our third night in Bath, on day 4 of our five-day tour.",
    "We stay for one night’s evening meal.",
  )

  expect watched(text).is_empty()
}

test "a count takes in the words that lead up to it, but not a link" {
  expect watched("It's our last night in Wales, for the last two days.")
    == ["last night", "last two days"]
  expect watched("Only Thursday morning is free.") == ["morning"]
}

test "a sight's full name is watched, unless a link answers for it" {
  expect watched("Conwy Castle and the roman baths beat the garden.")
    == ["Conwy Castle", "roman baths"]
  expect watched("Yesterday we saw Conwy Castle and Bodnant Garden.").is_empty()
  expect watched("Remember Conwy Castle? We saw it yesterday.").is_empty()
  expect watched("We saw Conwy Castle yesterday. Conwy Castle is big.") == ["Conwy Castle"]
  expect watched("Tomorrow we miss nothing, unlike Stonehenge.") == ["Stonehenge"]
}

test "a time that's flagged for a dropped sight still answers for its whole list" {
  var tour = written(2, "Tomorrow we see Conwy Castle and Bodnant Garden.")
  tour.move(3, :spare, 0)
  expect due_once_linked(tour).is_empty()
}

test "a name is still watched once no day lists it, and under another spelling" {
  var tour = written(4, "Think of the Roman Baths.")
  listing.set_visits(edit tour, 2, [])
  expect due_once_linked(tour) == ["Roman Baths"]
  listing.set_visits(edit tour, 1, [Name("The Roman Baths")])
  expect due_once_linked(tour).is_empty()
}

test "a name that was written before any day listed it was off the route when it was read" {
  var tour = written(4, "Think of Ashton Windmill.")
  listing.set_visits(edit tour, 2, [Name("Ashton Windmill")])
  expect due_once_linked(tour) == ["Ashton Windmill"]
  tour.move(2, :spare, 0)
  expect due_once_linked(tour).is_empty()
}

test "a sight that no day has ever listed is read in the text of the day that lists it" {
  var tour =
    written(4, "Think of Ashton Windmill. It took ten days. Stonehenge beats ashton windmill.")
  tour.move(1, :spare, 0)
  listing.set_visits(edit tour, 4, [Name("The Ashton Windmill")])
  link_tour(edit tour)
  expect due_once_linked(tour) == ["ten days", "Stonehenge"]
  listing.set_visits(edit tour, 4, [])
  expect due_once_linked(tour) == ["Ashton Windmill", "ten days", "Stonehenge", "ashton windmill"]
}

type Fate = still_listed | taken_off | set_aside | deleted

test "listing a sight isn't reading if any day has ever listed it, however it's spelled" {
  var tour = written(4, "Think of the Roman Baths.")
  fate = each(Fate.still_listed, Fate.taken_off, Fate.set_aside, Fate.deleted)
  if fate == :taken_off { listing.set_visits(edit tour, 2, []) }
  if fate is :set_aside | :deleted { tour.move(2, :spare, 0) }
  if fate == :deleted { tour.delete(2) }
  link_tour(edit tour)
  today = tour.position_of(4) else panic("it stays on the route")
  rereading.mark_read(edit tour, today, tour.days[today].watches[0])
  expect due_once_linked(tour).is_empty()
  listing.set_visits(edit tour, 4, [Name(each("Roman Baths", "róman-baths", "The Roman Baths"))])
  expect due_once_linked(tour) == ["Roman Baths"]
}

test "a day that was set aside when a sight was first listed hasn't read its name" {
  var tour = written(4, "Think of Ashton Windmill.")
  tour.move(4, :spare, 0)
  listing.set_visits(edit tour, 2, [Name("Ashton Windmill")])
  link_tour(edit tour)
  tour.move(4, :route, 3)
  link_tour(edit tour)
  listing.set_visits(edit tour, 4, [Name("Ashton Windmill")])
  expect due_once_linked(tour) == ["Ashton Windmill"]
}

test "a name that loses its link goes by when it was read, and unlinked words aren't watched" {
  var tour = written(4, "Tomorrow we end our five-day tour. Friday is for Stonehenge.")
  tour.move(1, :route, 4)
  expect due_once_linked(tour).is_empty()
  for at in [2, 4] { relinking.unlink(edit tour, 2, at) }
  expect due_once_linked(tour) == ["Stonehenge"]
}

// The test tour without Stonehenge's day, where one phrase is rewritten and the other has an offer.
fn stale() -> Tour {
  var tour =
    written(4, "Our four-night tour has ten days. Our 1st day is near Stonehenge. Nine nights.")
  tour.move(1, :spare, 0)
  link_tour(edit tour)
  tour
}

test "accepting a rewrite or an offer isn't reading, though it moves the watched words" {
  var tour = stale()
  expect due_once_linked(tour) == ["ten days", "Stonehenge", "Nine nights"]
  accepting.accept_offer(edit tour, 2, 3)
  expect due_once_linked(tour) == ["ten days", "Stonehenge", "Nine nights"]
  link_tour(edit tour)
  accepting.accept_rewrites(edit tour, none)
  expect text_of(tour.days[2].prose)
    == "Our three-night tour has ten days. Our third day is near Stonehenge. Nine nights."
  expect due_once_linked(tour) == ["ten days", "Stonehenge", "Nine nights"]
  tour.move(1, :route, 0)
  expect due_once_linked(tour).is_empty()
}

test "words that are still true are due again on the old route, and dismissed ones never are" {
  var tour = stale()
  [ten_days, stonehenge, _] = proofread(tour)[2].due else panic("all three are due")
  rereading.mark_read(edit tour, 2, ten_days)
  rereading.dismiss(edit tour, 2, stonehenge)
  expect due_once_linked(tour) == ["Nine nights"]
  tour.move(1, :route, 0)
  expect due_once_linked(tour) == ["ten days"]
  tour.move(1, :route, 4)
  expect due_once_linked(tour) == ["ten days", "Nine nights"]
}
