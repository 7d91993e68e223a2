// Random runs of edits of every kind. After each, the words that are due are compared with a plain
// model, which keeps a copy of the route from when each was last read and goes by no watch.
import json
import ./english/linking { link_tour }
import ./english/plain_text
import ./english/reopening { read_tour }
import ./helpers/changes { keys, retyped, written }
import ./helpers/inputs { pick }
import ./helpers/reading { shown }
import ./rules/accepting
import ./rules/listing
import ./rules/names { Name }
import ./rules/placing
import ./rules/proofread { is_clear, proofread }
import ./rules/rereading
import ./rules/tour { Day, Tour }

type Step =
  | move(day: u8, position: u8)
  | set_aside(day: u8)
  | add_day
  | depart_later
  | change_hotel(day: u8)
  | change_town(day: u8)
  | toggle_visit(day: u8, sight: u8)
  | accept
  | take_offer
  | type_in(sentence: u8)
  | type_before(sentence: u8)
  | still_true(words: u8)
  | dismiss(words: u8)
  | reopen

type Steps = List<Step> where it.size <= 16

// The text is on the day with this id. Its phrases are rewritten or offered new words, which moves
// the watched words.
const writer = 4

const text = "Oh, our five-day tour! Sieges took ten days, and nine nights. Sum: a 99-night tour. Think of Conwy Castle. Well, Wells Cathedral is old. Pity about Ashton Windmill."

// `sentence` is how the words' sentence begins.
data Watched { words: Text, sentence: Text, is_sight: Bool }

const watched: List<Watched> = [
  Watched { words: "ten days", sentence: "Sieges", is_sight: false },
  Watched { words: "nine nights", sentence: "Sieges", is_sight: false },
  Watched { words: "Conwy Castle", sentence: "Think", is_sight: true },
  Watched { words: "Wells Cathedral", sentence: "Well,", is_sight: true },
  Watched { words: "Ashton Windmill", sentence: "Pity", is_sight: true },
]

// What some words watch, written out.
fn state_of(tour: Tour, today: Size, it: Watched) -> Text {
  if not it.is_sight {
    return tour.days.map(day => "{day.id} {day.ends_in.text} {day.hotel.text}").join("\n")
  }

  visits = tour.days.map(day => day.visits.any(visit => visit.text == it.words))
  if visits[today] { return "today's" }
  if visits[..today].has(true) { return "behind" }
  if visits.has(true) { "ahead" } else { "off the route" }
}

// `last_read` has each of the watched words that hasn't been dismissed. No day lists the windmill
// at first.
data Session { tour: Tour, last_read: Map<Text, Text>, ever_listed: Set<Text> }

fn Session.read(edit self, today: Size, it: Watched) {
  if @last_read.has(it.words) { @last_read[it.words] = state_of(@tour, today, it) }
}

fn Session.change_route(edit self, step: Step) {
  match step {
    :move(day, position) => @tour.move(Int(day) % 6 + 1, :route, Int(position) % 7)
    :set_aside(day) => @tour.move(Int(day) % 6 + 1, :spare, 0)
    :add_day => _ = placing.add_blank_day(edit @tour)
    :depart_later => @tour.departs = @tour.departs.plus_days(1) else panic("that's within the year")
    :change_hotel(id) => {
      day = @tour.day(Int(id) % 5 + 1) else panic("it's never deleted")
      @tour.update(Day { ..day, hotel: Name(if day.hotel.is_blank() { "The Swan" } else { "" }) })
    }
    :change_town(id) => {
      day = @tour.day(Int(id) % 5 + 1) else panic("it's never deleted")
      @tour.update(Day {
        ..day,
        ends_in: Name(if day.ends_in.text == "Bath" { "Ely" } else { "Bath" }),
      })
    }
    :toggle_visit(id, number) => {
      day = copy (@tour.day(Int(id) % 5 + 1) else panic("it's never deleted"))
      it = pick(watched[2..], number)
      sight = Name(it.words)
      listing.set_visits(
        edit @tour,
        day.id,
        if day.has_visit(sight) { [] } else { day.visits + [sight] },
      )
      if day.id == writer and not @ever_listed.has(it.words) { @last_read[it.words] = "today's" }
      _ = @ever_listed.add(it.words)
    }
    :accept => accepting.accept_rewrites(edit @tour, none)
    :reopen => @tour = read_tour(json.encode(@tour)) else panic("it was saved just now")
    else => {}
  }
}

fn Session.change_text(edit self, today: Size, step: Step) {
  proof = proofread(@tour)[today]
  match step {
    :take_offer => if proof.spans.find_where(span => span.status is :flagged(_)) is some(at) {
      accepting.accept_offer(edit @tour, today, at)
    }
    :type_in(number) => {
      opening = pick(watched, number).sentence
      @type_at(opening, opening.size, " so")
      for it in watched.filter(it => it.sentence == opening) { @read(today, it) }
    }
    :type_before(number) => @type_at(pick(watched, number).sentence, 0, "We rest. ")
    :still_true(number) => {
      it = pick(watched, number)
      rereading.mark_read(
        edit @tour,
        today,
        proof.due.first_where(due => due.words == it.words) else return,
      )
      @read(today, it)
    }
    :dismiss(number) => {
      it = pick(watched, number)
      rereading.dismiss(
        edit @tour,
        today,
        proof.due.first_where(due => due.words == it.words) else return,
      )
      _ = @last_read.swap_remove(it.words)
    }
    else => {}
  }
}

// Types a key at a time, this many bytes into a sentence.
fn Session.type_at(edit self, opening: Str, offset: Size, words: Str) {
  before = shown(@tour, writer)
  at = (before.bytes.find_bytes(opening) else panic("no sentence is deleted")) + offset
  @tour = retyped(@tour, writer, keys(before, at, words))
}

test "words are due just when what they watch differs from when they were last read" (
  steps: Steps,
) {
  tour = written(writer, text)
  var session = Session {
    tour,
    last_read: Map.of(watched, it => (it.words, state_of(tour, writer - 1, it))),
    ever_listed: Set.of(tour.days.flat_map(day => day.visits.map(visit => visit.text))),
  }

  for step in steps {
    session.change_route(step)
    if session.tour.position_of(writer) is some(today) { session.change_text(today, step) }
    link_tour(edit session.tour)

    today = session.tour.position_of(writer) else continue
    expected = watched
      .filter(
        it => session.last_read.get(it.words) is some(then)
          and then != state_of(session.tour, today, it)
      )
      .map(it => it.words)
    proofs = proofread(session.tour)
    expect proofs[today].due.map(watch => watch.words) == expected
    expect expected.is_empty() or not is_clear(proofs)

    copied = plain_text.brochure(session.tour)
    expect watched.map(it => it.words).filter(words => copied.contains("{words} [REREAD]"))
      == expected
  }
}
