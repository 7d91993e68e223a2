import ../rules/meaning { Meaning }
import ../rules/names { Name }
import ../rules/prose { Grammar }

fn replacing(words: Str, says: Saying, grammar: Grammar = :plain) -> Text {
  meaning = Meaning { about: :this_day, side: :same_day, says }
  words_for(says, Phrase { lead: "", words, tail: "", grammar, meaning }, "We say ", " to you.")
}

expect replacing("yesterday", :days_away(-3)) == "three days ago"
expect replacing("Tomorrow", :days_away(2)) == "In two days"
expect replacing("TOMORROW", :days_away(2)) == "IN TWO DAYS"
expect replacing("in 3 days", :days_away(4)) == "in 4 days"
expect replacing("Two days ago", :days_away(-1)) == "Yesterday"
expect replacing("in two days", :days_away(1)) == "tomorrow"
expect replacing("yesterday", :weekday(:monday), grammar: :adverb) == "on Monday"
expect replacing("Friday", :weekday(:monday)) == "Monday"
expect replacing("Day 3", :day_number(12)) == "Day 12"
expect replacing("last night", :night(:whole_tour, :nth(3))) == "third night"
expect replacing("first night", :night(:whole_tour, :only)) == "only night"
expect replacing("only night", :night(:whole_tour, :last)) == "last night"

expect replacing("first of two nights", :night(:same_town, :nth_of(2, 3)))
  == "second of three nights"

expect replacing("two nights", :stay_length(:same_town, 1)) == "one night"
expect replacing("3 nights’", :tour_nights(1)) == "1 night’s"
expect replacing("The next two nights", :nights_left(:same_town, 1)) == "The night"
expect replacing("the next 2 nights’", :nights_left(:same_town, 1)) == "the night’s"
expect replacing("THE NIGHT'S", :nights_left(:same_town, 2)) == "THE NEXT TWO NIGHTS'"
expect replacing("in one day's", :days_away(2)) == "in two days'"
expect replacing("in two days’ time", :days_away(1)) == "tomorrow"
expect replacing("two-night", :stay_length(:same_town, 3), grammar: :compound) == "three-night"
expect replacing("A seven-day", :tour_days(8), grammar: :compound_with_article) == "An eight-day"
expect replacing("return to", :reaching_town(Name("Bath"), false)) == "arrive in"
expect replacing("Arriving at", :reaching_hotel(true), grammar: :participle) == "Returning to"

expect replacing("a final evening", :night(:same_town, :nth(2)), grammar: :possessive)
  == "our second evening"

expect replacing("first of two nights", :night(:same_town, :only)) == "only night here"
expect replacing("ONLY NIGHT HERE", :night(:same_town, :nth(1))) == "FIRST NIGHT HERE"
