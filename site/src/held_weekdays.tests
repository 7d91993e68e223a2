// A market or a date in its sentence holds a weekday still, however the sample is shuffled.
import ./helpers/inputs { pick }
import ./helpers/reading { text_with_offers }
import ./helpers/sample_tours { Shuffle, proof_if_on_route, sample_with, shuffled }
import ./rules/calendar { Weekday }
import ./rules/prose { text_of }

// `fact` keeps its words, and is flagged just where `plan` is rewritten or flagged. That's the same
// sentence with nothing to hold its weekdays.
fn expect_held(today: Size, fact: Str, plan: Str, shuffle: Shuffle, days_later: u8) {
  held = proof_if_on_route(shuffled(shuffle, days_later, tour: sample_with(today, fact)), today)
    else return
  free = proof_if_on_route(shuffled(shuffle, days_later, tour: sample_with(today, plan)), today)
    else panic("it's there")
  expect text_of(held.pieces()) == fact and text_with_offers(held) == fact
  expect held.spans.map(span => span.status is :flagged(_))
    == free.spans.map(span => span.status != :as_written)
}

const market_words: List<Text> = [
  "market", "markets", "open", "opens", "opening", "closed", "closes", "shut", "Market", "OPEN",
]

const sentences_with_weekday: List<Text> = [
  "DAY is WORD day in Wells.",
  "We rest. Cheddar Gorge is WORD from DAY to Saturday! We dine.",
  "On DAY, after we leave Bath, we find that the stalls (and the inn) are WORD",
  "In this market town the WORD hall is best on DAY’s tour.",
  "We saw the cathedral on DAY; it was WORD.",
  "The hall is WORD at 9.30 on DAY.",
  "The hall is WORD from 9 a.m. to 5 P.M. DAY to Friday.",
  "The hall is WORD 9 a.m.–5 p.m., DAY to Friday.",
  "Some days are WORD days, e.g. DAY.",
  "On DAY Dr. Johnson’s house and the C. S. Lewis room are WORD.",
]

test "a weekday in a sentence about markets reads as typed, and is flagged where another is stale" (
  shuffle: Shuffle,
  days_later: u8,
  day: u8,
  weekday: Weekday,
  word: u8,
) {
  today = Int(day) % 8
  sentence =
    sentences_with_weekday[each(0..sentences_with_weekday.size)].replace("DAY", weekday.label)
  fact = sentence.replace("WORD", pick(market_words, word))
  expect_held(today, fact, sentence.replace("WORD", "busy"), shuffle, days_later)
}

const dates_alone: List<Text> = [
  "10 May",
  "10th May",
  "the 10th of May",
  "May 10",
  "May the 10th",
  "1 Sept",
  "Aug. 31",
  "3 JUNE 2027",
  "10–12 May",
  "10\u{a0}may",
  "10/5",
  "5/10/2027",
  "10 / 5",
]

const sentences_with_date: List<Text> = [
  "We join the coach on DAY morning, DATE.",
  "We rest. DAY (DATE) is free! We dine.",
  "From DATE, the DAY of the fair, we rest.",
  "On DAY, after we leave Bath, we hear that the inn (and its garden) may be sold on DATE",
  "We saw the cathedral on DAY; it was built on DATE.",
  "On DATE at 9.30 a.m. Dr. Johnson meets us, and on DAY we see Conwy Castle.",
]

test "a weekday in a sentence with a date reads as typed, and is flagged where another is stale" (
  shuffle: Shuffle,
  days_later: u8,
  day: u8,
  date: u8,
) {
  today = Int(day) % 8
  weekday = Weekday.all[today % 7].label
  sentence = sentences_with_date[each(0..sentences_with_date.size)].replace("DAY", weekday)
  fact = sentence.replace("DATE", pick(dates_alone, date))
  expect_held(today, fact, sentence.replace("DATE", "time"), shuffle, days_later)
}
