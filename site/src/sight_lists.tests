// Sights are moved from day to day, dropped and listed again, around a sentence that lists some of
// them. What's expected comes from the route alone, and not from any link.
import json
import ./english/linking { link_tour }
import ./english/reopening { read_tour }
import ./helpers/changes { retyped, written }
import ./helpers/reading { position, shown }
import ./helpers/tours { five_days }
import ./rules/accepting
import ./rules/listing
import ./rules/names { Name }
import ./rules/proofread { proofread }
import ./rules/tour { Tour }

type Sight = castle | garden | mill | stones

table name_of(sight: Sight) -> Str {
  :castle => "Conwy Castle"
  :garden => "Bodnant Garden"
  :mill   => "Trefriw Mill"
  :stones => "Stonehenge"
}

type Step =
  | give(Sight, day: u8)
  | drop(Sight)
  | move(day: u8, position: u8)
  | accept
  | type_around
  | reopen

type Steps = List<Step> where it.size <= 8

// Each is true on the day with this id, once day 3 has the castle, the garden and the mill.
const sentences: List<(Int, Text)> = [
  (2, "Tomorrow we see Conwy Castle, Bodnant Garden and Trefriw Mill."),
  (2, "We see the mill, the green hills, the garden, and the castle tomorrow."),
  (1, "Conwy Castle and Bodnant Garden and Trefriw Mill await us in two days."),
  (2, "Unlike Stonehenge, the castle, the garden and the mill are ours on day 3."),
  (4, "Yesterday we saw the garden, the mill and Conwy Castle, far younger than Stonehenge."),
  (5, "We saw Trefriw Mill, Conwy Castle and Bodnant Garden two days ago."),
]

// Takes a sight off every day but the one with this id, if there is one.
fn give(edit tour: Tour, sight: Sight, id: Int?) {
  for day in copy tour.days {
    others = day.visits.filter(visit => visit.text != name_of(sight))
    listing.set_visits(
      edit tour,
      day.id,
      if day.id == id { others + [Name(name_of(sight))] } else { others },
    )
    link_tour(edit tour)
  }
}

fn take_step(edit tour: Tour, writer: Int, step: Step) {
  match step {
    :give(sight, day) => give(edit tour, sight, Int(day) % 2 + 3)
    :drop(sight) => give(edit tour, sight, none)
    :move(day, to) => tour.move(Int(day) % 5 + 1, :route, Int(to) % 5)
    :accept => accepting.accept_rewrites(edit tour, none)
    :type_around => tour = retyped(tour, writer, ["We rest. {shown(tour, writer)}"])
    :reopen => tour = read_tour(json.encode(tour)) else panic("it was saved just now")
  }

  link_tour(edit tour)
}

test "a list is flagged just when its sights aren't all on one day, on the side that it says" (
  steps: Steps,
) {
  (writer, text) = sentences[each(0..sentences.size)]
  var tour = five_days()
  give(edit tour, :mill, 3)
  tour = written(writer, text, tour: tour)
  for step in steps {
    take_step(edit tour, writer, step)
    today = position(tour, writer)
    together = tour.days.find_where(
      day => [Sight.castle, :garden, :mill].all(sight => day.has_visit(Name(name_of(sight))))
    )
    is_true = together is some(at) and (if writer < 3 { at > today } else { at < today })

    // In a sentence that looks back, Stonehenge's name is a look back of its own.
    spans = proofread(tour)[today].spans.filter(span => span.piece.text() != "Stonehenge")
    expect spans.any(span => span.status is :flagged(_)) == not is_true
  }
}
