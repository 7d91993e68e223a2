import test_tabs { css, open_tab }

with test_tabs

test "the sample tour opens with its dates, and with every phrase linked and true" {
  tab = open_tab("/")
  expect tab.texts(css("h1")) == ["Castles & Crescents"]
  expect tab.texts(css(".dates")) == ["8 days, 7 nights · Monday 10 May to Monday 17 May 2027"]
  expect tab.texts(css("#day-4 .date")) == ["Thursday 13 May"]
  expect tab.texts(css("#day-4 .facts li")) == ["Bath → Conwy", "Tintern Abbey", "The Harbour Arms"]
  expect tab.texts(css(".prose .phrase")) == [
    "leave London", "Monday", "arrive in Bath", "three nights", "Tomorrow",
    "yesterday", "Our second night in Bath",
    "Wednesday market", "return to Bath", "our last night in Bath", "tomorrow",
    "leave Bath", "yesterday", "arrive in Conwy", "a three-night stay",
    "Friday", "tomorrow",
    "yesterday", "return to our hotel", "our last night in Conwy",
    "breakfast in Conwy", "five days ago", "arrive in Ludlow", "the last night of our tour",
    "leave Ludlow", "return to London", "Monday", "eight-day tour",
  ]
  expect tab.count(css(".prose .rewritten")) == 0 and tab.count(css(".prose .flagged")) == 0
}
