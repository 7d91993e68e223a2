import ../helpers/tours { five_days }
import ./linking { link_day }

fn pinned(text: Str) -> List<Text> {
  prose = link_day(five_days(), 2, [:words(text)])
  pinned_pieces(prose).map(at => prose[at].text())
}

test "only the weekdays in the sentence itself are pinned" {
  expect pinned("On Monday we rest. It’s shut Tuesday to Thursday! Friday is free.")
    == ["Tuesday", "Thursday"]
  expect pinned("The shops are open\nWednesday is free") == ["Wednesday"]
  expect pinned("The shops are open\n\nWednesday is free").is_empty()
  expect pinned("It’s open until 5 p.m. On Wednesday we rest.").is_empty()
  expect pinned("“We are closed.” Wednesday is free.").is_empty()
}

test "a market town isn't a market, and nor is a part of a word" {
  expect pinned("On Wednesday we see a market town, market-town inns and market towns.").is_empty()
  expect pinned("On Wednesday the shuttle reopens at Newmarket.").is_empty()
  expect pinned("On Wednesday we see the market, town and river.") == ["Wednesday"]
}

test "a day that's counted from today can still become a weekday" {
  expect pinned("Tomorrow morning we see the market.").is_empty()
}

test "a day that has a date after it can't become a weekday" {
  expect pinned("We rest until tomorrow, 13 May, and sail tomorrow morning.") == ["tomorrow"]
}

test "a date pins the weekdays of its own sentence, and no day that's counted from today" {
  expect pinned("On Monday we rest. Tuesday, or else Thursday, is 11 May. Friday is free.")
    == ["Tuesday", "Thursday"]
  expect pinned("We sail on 13 Aug. (Thursday).") == ["Thursday"]
  expect pinned("On 13 May at 9 a.m. Dr. Johnson has his Thursday tea.") == ["Thursday"]
  expect pinned("We sail on 13 May. Thursday is free.").is_empty()
  expect pinned("Tomorrow morning we hear of 10 May 1940.").is_empty()
}

test "a month or a number by itself isn't a date" {
  rest = each(
    "in May 2027",
    "in May, 10 of us",
    "with 40 May queens",
    "at 9.30",
    "by the A5/A55",
    "the tenth of May",
  )
  expect pinned("On Wednesday we sail {rest}.").is_empty()
}
