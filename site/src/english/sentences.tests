import ../helpers/tours { five_days }
import ../rules/names { Name }
import ../rules/tour { Day }
import ./setting { Setting }

fn words(passage: Passage, bounds: (Size, Size)) -> Text { passage.quote(bounds.0, bounds.1) }

test "a sentence runs past a stop that ends a stretch" {
  (stretch, rest) = each(("We leave at 9", ".30 sharp"), ("We meet Dr", ". Johnson"))
  passage = Passage("{stretch}{rest}. We rest.")
  expect words(passage, passage.stretch_around(0)) == stretch
  expect words(passage, sentence_around(passage, 0)) == stretch + rest
}

test "a sentence with whole names runs past a stop in an hour, and past one in a sight's name" {
  var tour = five_days()
  tour.update(Day { ..tour.days[0], visits: [Name("Westward Ho! Beach")] })
  passage = Setting(tour, 0, "At 9.30 we see Westward Ho! Beach. We rest.").passage
  expect words(passage, sentence_around(passage, 0)) == "At 9.30 we see Westward Ho"
  expect words(passage, sentence_with_whole_names(passage, 0))
    == "At 9.30 we see Westward Ho! Beach"
}
