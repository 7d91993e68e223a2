import ../rules/fixtures { five_days }
import ./linking { link_day }

fn pinned(text: Str) -> List<Text> {
  prose = link_day(five_days(), 2, [:words(text)])
  pinned_pieces(prose).map(at => prose[at].text())
}

test "only the weekdays in the sentence itself are pinned" {
  expect pinned("On Monday we rest. It’s shut Tuesday to Thursday! Friday is free.")
    == ["Tuesday", "Thursday"]
  expect pinned("The shops are open\nWednesday is free").is_empty()
  expect pinned("It’s open until 5 p.m. On Wednesday we rest.").is_empty()
  expect pinned("“We are closed.” Wednesday is free.").is_empty()
}

test "a market town isn't a market, and nor is a part of a word" {
  expect pinned("On Wednesday we see a market town, market-town inns and market towns.").is_empty()
  expect pinned("On Wednesday the shuttle reopens at Newmarket.").is_empty()
  expect pinned("On Wednesday we see the market, town and river.") == ["Wednesday"]
}

test "a day that's counted from today can still become a weekday" {
  expect pinned("Tomorrow morning we see the market.").is_empty()
}

test "a day that has a date after it can't become a weekday" {
  expect pinned("We rest until tomorrow, 13 May, and sail tomorrow morning.") == ["tomorrow"]
}
