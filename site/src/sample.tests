// Shuffles the sample at random, and checks the words that a reader would see. The proofs stop at
// what a phrase means, and these tests go the rest of the way.
import ./english/linking { link_day }
import ./english/passage { Passage }
import ./english/places { Places }
import ./english/spots { find_spots }
import ./helpers/inputs { pick }
import ./helpers/reading { text_with_offers }
import ./rules/accepting { accept_rewrites }
import ./rules/calendar { Departure, Weekday, date_at }
import ./rules/proofread { Proof, proofread }
import ./rules/prose { text_of }

data Move { day: u8, position: u8, is_dropped: Bool }

type Moves = List<Move> where it.size <= 12

const sample = sample_tour()

fn shuffled(moves: [Move], delay: u8, take tour: Tour = sample) -> Tour {
  tour.departs = tour.departs.plus_days(delay) else panic("that's within the year")
  for move in moves {
    tour.move(
      Int(move.day) % 9 + 1,
      if move.is_dropped { :spare } else { :route },
      Int(move.position) % 9,
    )
  }

  tour
}

test "every phrase reads back as saying what it means" (moves: Moves, delay: u8) {
  tour = shuffled(moves, delay)
  places = Places(tour)
  for proof in proofread(tour) {
    meant = proof.pieces()
      .filter_map(piece => if piece is :phrase(phrase) { phrase.meaning.says } else { none })
    read = find_spots(Passage(text_of(proof.pieces())), places).map(spot => spot.says)
    expect read.filter(says => says != :some_time) == meant
  }
}

test "there's nothing to reread, however the days are moved or set aside" (moves: Moves) {
  var tour = copy sample
  for move in moves {
    tour = shuffled([move], 0, tour: tour)
    link_tour(edit tour)
    expect proofread(tour).all(proof => proof.due.is_empty())
  }
}

const counts: List<Text> = ["", "one", "two", "three", "four", "five", "six", "seven", "eight"]

test "the castle that we saw is where the words say, or else they're flagged" (moves: Moves) {
  tour = shuffled(moves, 0)
  today = tour.days.find_where(day => day.title == "Steam through the mountains") else return
  castle = tour.days.find_where(day => day.title == "Towers and terraces")
  proof = proofread(tour)[today]
  span = proof.spans[1]
  if castle is some(seen_on) and seen_on < today {
    expect span.status is not :flagged(_)
    expect span.piece.text()
      == if today - seen_on == 1 { "yesterday" } else { "{counts[today - seen_on]} days ago" }
  } else {
    expect span.status is :flagged(_) and span.piece.text() == "yesterday"
  }
}

// The sample, with a text in place of one day's own.
fn with_text(today: Size, text: Str, departs: Departure = sample.departs) -> Tour {
  var tour = copy sample
  tour.departs = departs
  tour.update(Day { ..tour.days[today], prose: link_day(tour, today, [:words(text)]) })
  tour
}

// It's none if the day that began at `today` has been set aside.
fn proof_of(tour: Tour, today: Size) -> Proof? {
  proofread(tour).first_where(proof => proof.day.id == sample.days[today].id)
}

const market_words: List<Text> = [
  "market", "markets", "open", "opens", "opening", "closed", "closes", "shut", "Market", "OPEN",
]

const sentences_with_weekday: List<Text> = [
  "DAY is WORD day in Wells.",
  "We rest. Cheddar Gorge is WORD from DAY to Saturday! We dine.",
  "On DAY, after we leave Bath, we find that the stalls (and the inn) are WORD",
  "In this market town the WORD hall is best on DAY’s tour.",
  "We saw the cathedral on DAY; it was WORD.",
  "The hall is WORD at 9.30 on DAY.",
  "The hall is WORD from 9 a.m. to 5 P.M. DAY to Friday.",
  "The hall is WORD 9 a.m.–5 p.m., DAY to Friday.",
  "Some days are WORD days, e.g. DAY.",
  "On DAY Dr. Johnson’s house and the C. S. Lewis room are WORD.",
]

test "a weekday in a sentence about markets reads as typed, and is flagged where another is stale" (
  moves: Moves,
  delay: u8,
  day: u8,
  weekday: Weekday,
  word: u8,
) {
  today = Int(day) % 8
  sentence =
    sentences_with_weekday[each(0..sentences_with_weekday.size)].replace("DAY", weekday.label)
  (fact, plan) =
    (sentence.replace("WORD", pick(market_words, word)), sentence.replace("WORD", "busy"))
  shown = proof_of(shuffled(moves, delay, tour: with_text(today, fact)), today) else return
  other =
    proof_of(shuffled(moves, delay, tour: with_text(today, plan)), today) else panic("it's there")
  expect text_of(shown.pieces()) == fact and text_with_offers(shown) == fact
  expect shown.spans.map(span => span.status is :flagged(_))
    == other.spans.map(span => span.status != :as_written)
}

const dates_alone: List<Text> = [
  "10 May",
  "10th May",
  "the 10th of May",
  "May 10",
  "May the 10th",
  "1 Sept",
  "Aug. 31",
  "3 JUNE 2027",
  "10–12 May",
  "10\u{a0}may",
  "10/5",
  "5/10/2027",
  "10 / 5",
]

const sentences_with_date: List<Text> = [
  "We join the coach on DAY morning, DATE.",
  "We rest. DAY (DATE) is free! We dine.",
  "From DATE, the DAY of the fair, we rest.",
  "On DAY, after we leave Bath, we hear that the inn (and its garden) may be sold on DATE",
  "We saw the cathedral on DAY; it was built on DATE.",
  "On DATE at 9.30 a.m. Dr. Johnson meets us, and on DAY we see Conwy Castle.",
]

test "a weekday in a sentence with a date reads as typed, and is flagged where another is stale" (
  moves: Moves,
  delay: u8,
  day: u8,
  date: u8,
) {
  today = Int(day) % 8
  weekday = Weekday.all[today % 7].label
  sentence = sentences_with_date[each(0..sentences_with_date.size)].replace("DAY", weekday)
  (fact, plan) =
    (sentence.replace("DATE", pick(dates_alone, date)), sentence.replace("DATE", "time"))
  shown = proof_of(shuffled(moves, delay, tour: with_text(today, fact)), today) else return
  other =
    proof_of(shuffled(moves, delay, tour: with_text(today, plan)), today) else panic("it's there")
  expect text_of(shown.pieces()) == fact and text_with_offers(shown) == fact
  expect shown.spans.map(span => span.status is :flagged(_))
    == other.spans.map(span => span.status != :as_written)
}

// Every way to write a weekday with its date, for a day of the month that ends in "th".
fn date_forms(date: time.Date) -> List<Text> {
  (weekday, day) = (Weekday.all[date.weekday() - 1].label, date.day)
  var forms: List<Text> = ["{weekday} the {day}th"]
  name = time.month_names[date.month - 1]
  for month in [name, name.first_bytes(3)] {
    for middle in [
      "{day} {month}",
      "{day}th {month}",
      "the {day}th of {month}",
      "{month} {day}",
      "{month} {day}th",
    ] {
      for comma in ["", ","] {
        for year in ["", " {date.year}"] { forms.push("{weekday}{comma} {middle}{year}") }
      }
    }
  }

  forms
}

// The first two are the same date. The rest keep some parts of it, or are near enough for a shuffle
// to make up the difference.
const departures: List<Text> = [
  "2027-08-09", "2027-08-09", "2027-08-08", "2027-08-10", "2027-08-16", "2027-09-09", "2032-08-09",
  "2028-10-09",
]

fn departure(number: u8) -> time.Date {
  time.Date.parse(pick(departures, number)) else panic("those are all dates")
}

test "a weekday with a date reads as typed, and is flagged just when its day has another" (
  moves: Moves,
  days: (u8, u8),
  form: u8,
  season: u8,
  names_visit: Bool,
) {
  (today, meant) = (Int(days.0) % 8, Int(days.1) % 8)
  typed = pick(date_forms(date_at(departure(0), meant)), form)
  sight = if names_visit { sample.days[meant].visits[0].text } else { "the sights" }
  text = "We see {sight} on {typed} with a guide."
  var tour = shuffled(moves, 0, tour: with_text(today, text, departs: departure(0)))
  tour.departs = departure(season)
  proof = proof_of(tour, today) else return
  expect proof.pieces().map(piece => piece.text())
    == ["We see {sight} on ", typed, " with a guide."]

  // A look back is flagged once its day is no longer behind us, whatever the date.
  is_true = tour.position_of(sample.days[meant].id) is some(position)
    and pick(date_forms(date_at(tour.departs, position)), form) == typed
    and (meant >= today or position < proof.position)
  expect (proof.spans[1].status is :flagged(_)) == not is_true
}

// Sentences for day 4, as they read when the stay in Conwy has this many nights.
fn possessives(nights: Int) -> List<Text> {
  count = counts[nights]
  owning = if nights == 1 { "one night's" } else { "{count} nights'" }
  plain = if nights == 1 { "one night" } else { "{count} nights" }
  ranked = if nights == 1 { "only night's" } else { "first of {owning}" }
  [
    "We check in for {owning} dinner, bed and breakfast.",
    "WE CHECK IN FOR {owning.upper_ascii()} DINNER.",
    "We have {owning} in Conwy.",
    "It's the owners' inn for {owning} board, and it's ours.",
    "Our {ranked} stay is calm.",
    "In {owning.replace("night", "day")} drive we reach Chester Amphitheatre.",
    "Our '60s inn is ours for {owning} “full board”.",
    // A quotation may have a possessive in it, but the mark that closes one isn't an apostrophe.
    "‘Stay for {owning} board,' they say.",
    "They say ‘stay for {plain}' and we do.",
  ]
}

test "a possessive reads as if it had been typed for the stay as it is now" {
  (written_for, nights) = (each(1..=3), each(1..=3))
  (at, apostrophe) = (each(0..possessives(1).size), each("'", "’"))
  var tour = with_conwy_nights(sample, written_for)
  typed = possessives(written_for)[at].replace("'", apostrophe)

  // The first of these has no count to rewrite, and the others aren't linked.
  if ["Our only night", "In one day", "We have one"].any(start => typed.starts_with(start)) {
    return
  }

  tour.update(Day { ..tour.days[3], prose: link_day(tour, 3, [:words(typed)]) })
  shown = proofread(with_conwy_nights(tour, nights))[3]
  expect text_of(shown.pieces()) == possessives(nights)[at].replace("'", apostrophe)
}

// Days 5 and 6 are the second and third nights in Conwy.
fn with_conwy_nights(take tour: Tour, nights: Int) -> Tour {
  for id in 5..=6 {
    tour.move(id, if id - 3 <= nights { :route } else { :spare }, id - 1)
  }

  tour
}

// Each is true on the day with this id, and counts the nights in Conwy.
const nights_in_conwy: List<(Int, Text)> = [
  (4, "Tonight is our first of three nights."),
  (4, "It's the first of our 3 nights, so we rest."),
  (4, "Your first evening is free."),
  (4, "We have our first night here."),
  (4, "It's our first of three nights in Conwy."),
  (4, "It's our first of three nights at our hotel."),
  (4, "It's our first of three nights there."),
  (4, "It's our first of three nights, here by the sea."),
  (6, "We have one last evening."),
  (6, "OUR THIRD OF THREE NIGHTS IS FREE."),
]

type Stays = List<u8> where it.size <= 4

// As the stay grows and shrinks, with each rewrite accepted, no guest should take it for the
// tour's.
test "a night that's once been called a stay's only one goes on saying where" (stays: Stays) {
  (id, typed) = nights_in_conwy[each(0..nights_in_conwy.size)]
  var tour = with_text(id - 1, typed), has_been_only = false
  for stay in stays {
    others = [4, 5, 6].filter(other => other != id)
    for other in others { tour.move(other, :spare, 0) }
    for other in others[..Int(stay) % 3] { tour.move(other, :route, 3 + Int(stay) / 3 % 2) }
    accept_rewrites(edit tour, none)
    text = text_of(tour.day(id)?.prose else panic("it's never deleted")).lower_ascii()
    places =
      ["here", "in conwy", "at our hotel"].sum(place => text.split_text(place).list().size - 1)
    expect (text, places <= 1) == (text, true)
    if text.contains("only") { has_been_only = true }
    if has_been_only { expect (text, places) == (text, 1) }
  }
}
