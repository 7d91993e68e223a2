// The phrasebook is only about a phrase's own words. These tests put every kind of rewrite back in
// its sentence, and read that afresh.
import ../helpers/inputs { pick, split_at_brackets }
import ../helpers/tours { five_days }
import ../rules/meaning { Meaning }
import ../rules/prose { Phrase }
import ./linking { link_day }
import ./passage { Passage }
import ./places { Places }
import ./spots { find_spots }
import ./wording { words_for }

const tour = five_days()
const known = Places(tour)

// Each has one phrase that can be rewritten, which is in brackets.
const sentences: List<Text> = [
  "It rained [yesterday].",
  "[The day before yesterday] it rained.",
  "It rained [two days ago].",
  "It rained [3 nights ago].",
  "[Tomorrow] we sail.",
  "We sail [the day after tomorrow].",
  "We sail [in two days’ time].",
  "[In 2 days] we sail.",
  "We dined well [last night].",
  "After [yesterday’s] climb we rest.",
  "We rest until [tomorrow].",
  "[Tomorrow] is free.",
  "[Tomorrow morning] we sail.",
  "We sail early [tomorrow].",
  "We sail on [Friday].",
  "[Friday]’s sailing is calm.",
  "We sail on [day four].",
  "[Day 4] is free.",
  "It’s [our last night in Bath].",
  "[Your very first evening here] is free.",
  "It’s [the 2nd night of our tour].",
  "[A final night at the Swan], at last.",
  "We have [one last evening in Conwy].",
  "[Our third night] is free.",
  "It’s [the first of two nights in Bath].",
  "It’s [our second of 3 nights at our hotel].",
  "[Our third day] is free.",
  "[Our final day]’s drive is short.",
  "It’s [the last full day of the tour].",
  "It’s [your first full day in Bath].",
  "We have [three nights in Bath].",
  "We stay [one night].",
  "It’s our base for [the next three nights].",
  "[The next 2 nights in Bath], at last.",
  "We pay for [the next two nights’] board.",
  "It’s the town where we spend [three nights].",
  "We are home after [seven nights away].",
  "We pay for [2 nights’] board.",
  "We pay for [one night's] board.",
  "[A two-night stay at the Swan], at last.",
  "We enjoy our [2-night stay].",
  "It’s [an eight-day tour].",
  "This [7-night holiday] is calm.",
  "We dine on all [seven nights of the tour].",
  "We [return to Bath].",
  "We [head back to our hotel].",
  "We [reach Conwy].",
  "[Arriving in Bath], we rest.",
  "[Heading back to the hotel], we rest.",
  "We [arrive back at your hotel].",
  "We [arrive at our hotel].",
]

// Either side of each change in how a number is spelled, or in the article that it takes.
const counts: List<Int> = [1, 2, 3, 7, 8, 11, 12, 18, 20, 21, 22, 23, 79, 80, 89, 90, 111]

// All that the judge could ask a phrase to say.
fn restatements(says: Saying) -> List<Saying> {
  match says {
    :days_away(gap) => counts.map(count => Saying.days_away(if gap < 0 { -count } else { count }))
    :near_day(_) | :weekday(_) => Weekday.all.map(day => Saying.weekday(day))
    :day_number(_) => counts.map(count => Saying.day_number(count))
    :night(scope, written) => ranks(written).map(rank => Saying.night(scope, rank))
    :ranked_day(scope, written) => ranks(written).map(rank => Saying.ranked_day(scope, rank))
    :stay_length(scope, _) => counts.map(count => Saying.stay_length(scope, count))
    // A typed "the night" isn't linked, so that one is read back in wording.tests.
    :nights_left(scope, _) => counts[1..].map(count => Saying.nights_left(scope, count))
    :tour_nights(_) => counts.map(count => Saying.tour_nights(count))
    :tour_days(_) => counts.map(count => Saying.tour_days(count))
    :reaching_town(town, _) => [:reaching_town(town, true), :reaching_town(town, false)]
    :reaching_hotel(_) => [:reaching_hotel(true), :reaching_hotel(false)]
    :fixed_weekday(_) | :dated(_, _) | :some_time | :leaving(_) => []
  }
}

fn ranks(written: Rank) -> List<Rank> {
  plain = counts.map(count => Rank.nth(count)) + [Rank.last, :only]
  if written is :nth_of(_, _) {
    plain + [Rank.nth_of(1, 2), :nth_of(3, 3), :nth_of(20, 21)]
  } else {
    plain
  }
}

data Sentence { before: Text, phrase: Phrase, after: Text }

fn linked(bracketed: Str) -> Sentence {
  (before, words, after) = split_at_brackets(bracketed)
  phrases = link_day(tour, 2, [:words("{before}{words}{after}")])
    .filter_map(piece => if piece is :phrase(phrase) { phrase } else { none })
  expect phrases.map(phrase => phrase.text()) == [words]
  Sentence { before, phrase: phrases[0], after }
}

fn Sentence.saying(self, says: Saying) -> Sentence {
  meaning = Meaning { ..@phrase.meaning, says }
  Sentence {
    ..self,
    phrase: Phrase { ..@phrase, words: words_for(says, @phrase, @before, @after), meaning },
  }
}

fn Sentence.text(self) -> Text { "{@before}{@phrase.text()}{@after}" }

fn read(text: Str) -> List<Saying> { find_spots(Passage(text), known).map(spot => spot.says) }

test "every rewrite reads back as what it was meant to say, and keeps its capitals" {
  typed = sentences[each(0..sentences.size)]
  is_shouted = each(false, true)
  sentence = linked(if is_shouted { typed.upper_ascii() } else { typed })
  for says in restatements(sentence.phrase.meaning.says) {
    text = sentence.saying(says).text()
    expect (text, read(text)) == (text, [says])
    expect (text == text.upper_ascii()) == is_shouted
    expect text[0] is 'A'..='Z' | '1'..='9'
  }
}

test "so does the rewrite of a rewrite that was accepted" (picks: (u8, u8)) {
  var sentence = linked(sentences[each(0..sentences.size)])
  for number in [picks.0, picks.1] {
    choices = restatements(sentence.phrase.meaning.says)
    sentence = sentence.saying(pick(choices, number))
  }

  expect (sentence.text(), read(sentence.text()))
    == (sentence.text(), [sentence.phrase.meaning.says])
}
