// The tour that a first visit opens with. Its prose is plain text, linked as a writer's would be.
import time
import ./english/linking { link_tour }
import ./rules/names { Name }
import ./rules/tour { Day, Tour }

pub fn sample_tour() -> Tour {
  var tour = Tour("Castles & Crescents", "London", time.Date { year: 2027, month: 5, day: 10 })
  for day in route() { _ = tour.add(tour.days.size, day) }
  link_tour(edit tour)

  // The spare day is linked in the place that it was written for, and then set aside.
  id = tour.add(3, cotswolds())
  var with_spare = copy tour
  link_tour(edit with_spare)
  tour.update(with_spare.days[3])
  tour.move(id, :spare, 0)
  tour
}

fn day(title: Str, from: Str, visits: [Str], to: Str, hotel: Str, sentences: [Str]) -> Day {
  Day {
    id: 0,
    title,
    starts_in: Name(from),
    visits: visits.map(visit => Name(visit)),
    ends_in: Name(to),
    hotel: Name(hotel),
    prose: [:words(sentences.join(" "))],
  }
}

fn route() -> List<Day> {
  [
    day("West to the stones", "London", ["Stonehenge"], "Bath", "The Pulteney Lodge", [
      "We leave London on Monday morning and cross Salisbury Plain to Stonehenge.",
      "By teatime we arrive in Bath, where we settle in for three nights.",
      "Tomorrow we go below street level at the Roman Baths.",
    ]),
    day("Bath on foot", "Bath", ["Roman Baths", "The Circus"], "Bath", "The Pulteney Lodge", [
      "The coach has the day off.",
      "We begin at the Roman Baths, where the spring still runs hot, and stroll up to the Circus.",
      "Its ring of houses is said to echo Stonehenge, which we saw yesterday.",
      "Our second night in Bath is free for the theatre.",
    ]),
    day(
      "Over the Mendips",
      "Bath",
      ["Wells Cathedral", "Cheddar Gorge"],
      "Bath",
      "The Pulteney Lodge",
      [
        "We are in Wells in time for the Wednesday market and the scissor arches of Wells Cathedral.",
        "After winding through Cheddar Gorge we return to Bath.",
        "Dinner is by the river on our last night in Bath, and tomorrow we cross into Wales.",
      ],
    ),
    day("The Wye and the Marches", "Bath", ["Tintern Abbey"], "Conwy", "The Harbour Arms", [
      "We leave Bath and follow the Wye to Tintern Abbey, as tall as the cathedral we saw yesterday but open to the sky.",
      "A long, green afternoon takes us north, and we arrive in Conwy for a three-night stay.",
    ]),
    day(
      "Towers and terraces",
      "Conwy",
      ["Conwy Castle", "Bodnant Garden"],
      "Conwy",
      "The Harbour Arms",
      [
        "We spend Friday morning on the battlements of Conwy Castle, and the afternoon among the terraces of Bodnant Garden.",
        "Take a good look at the mountains, because tomorrow the railway carries us through them.",
      ],
    ),
    day(
      "Steam through the mountains",
      "Conwy",
      ["Ffestiniog Railway"],
      "Conwy",
      "The Harbour Arms",
      [
        "The little engines of the Ffestiniog Railway haul us from the sea to the slate quarries.",
        "Across the bay stands Harlech, the work of the same mason as the castle we saw yesterday.",
        "We return to our hotel for our last night in Conwy.",
      ],
    ),
    day("Chester and Ludlow", "Conwy", ["Chester Amphitheatre"], "Ludlow", "The Mortimer Inn", [
      "After breakfast in Conwy we stop at Chester Amphitheatre, a rougher sort of Roman pleasure than the baths we saw five days ago.",
      "We arrive in Ludlow for a farewell dinner on the last night of our tour.",
    ]),
    day("Home by way of Oxford", "Ludlow", ["Bodleian Library"], "London", "", [
      "We leave Ludlow for a last look at honey-coloured stone in the Bodleian Library.",
      "We return to London on Monday evening, at the end of our eight-day tour.",
    ]),
  ]
}

fn cotswolds() -> Day {
  day("Cotswold lanes", "Bath", ["Lacock Abbey", "Castle Combe"], "Bath", "The Pulteney Lodge", [
    "A slow Thursday among the villages, with the cloisters of Lacock Abbey and tea at Castle Combe.",
    "We return to Bath for our fourth night here.",
  ])
}
