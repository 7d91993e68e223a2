import ../helpers/tours { five_days }
import ./names { Name }

test "a phrase is rewritten, then flagged, and then comes back as it was written" {
  var tour = five_days()
  yesterday = Phrase {
    lead: "",
    words: "the day before",
    tail: "",
    grammar: :plain,
    meaning: Meaning { about: :visit(3, Name("Conwy Castle")), side: :back, says: :days_away(-1) },
  }

  tour.update(Day { ..tour.days[3], prose: [:words("We saw it "), :phrase(yesterday)] })

  tour.move(3, :route, 1)
  expect prose.text_of(proofread(tour)[3].pieces()) == "We saw it two days ago"
  expect proofread(tour)[3].spans[1].status == :rewritten("the day before")

  tour.move(3, :route, 3)
  expect prose.text_of(proofread(tour)[2].pieces()) == "We saw it the day before"
  expect proofread(tour).map(proof => proof.flag_count()) == [0, 0, 1, 0, 0]

  tour.move(3, :route, 2)
  expect proofread(tour).all(proof => proof.flag_count() + proof.rewrite_count() == 0)
}
