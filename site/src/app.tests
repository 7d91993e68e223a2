import test_tabs { css, open_tab }
import ./helpers/page_steps { from_tour_menu, move, reasons, standing, type_over }

with test_tabs

test "the sample tour opens with its dates, and with every phrase linked and true" {
  tab = open_tab("/")
  expect tab.texts(css("h1")) == ["Castles & Crescents"]
  expect tab.texts(css(".dates")) == ["8 days, 7 nights · Monday 10 May to Monday 17 May 2027"]
  expect tab.texts(css("#day-4 .date")) == ["Thursday 13 May"]
  expect tab.texts(css("#day-4 .facts li")) == ["Bath → Conwy", "Tintern Abbey", "The Harbour Arms"]
  expect tab.texts(css(".prose .phrase")) == [
    "leave London", "Monday", "arrive in Bath", "three nights", "Tomorrow",
    "yesterday", "Our second night in Bath",
    "Wednesday market", "return to Bath", "our last night in Bath", "tomorrow",
    "leave Bath", "yesterday", "arrive in Conwy", "a three-night stay",
    "Friday", "tomorrow",
    "yesterday", "return to our hotel", "our last night in Conwy",
    "breakfast in Conwy", "five days ago", "arrive in Ludlow", "the last night of our tour",
    "leave Ludlow", "return to London", "Monday", "eight-day tour",
  ]
  expect tab.count(css(".prose .rewritten")) == 0 and tab.count(css(".prose .flagged")) == 0
}

test "the guide's experiment does what it says, and is only offered for the untouched sample" {
  tab = open_tab("/")
  tab.click("Try it: swap days 2 and 3")
  expect tab.texts(css(".day h2"))[1..3] == ["Over the Mendips", "Bath on foot"]
  expect not tab.is_visible("Try it: swap days 2 and 3")
}

test "the README's example goes as it's shown" {
  set_time_limit(120s)
  tab = open_tab("/")
  expect standing(tab) == ["Nothing to check"]
  move(tab, "Steam through the mountains", -1)
  expect standing(tab) == ["2 to check", "2 rewritten"]
  expect tab.texts(css(".note li"))
    == ["our last night in Conwy → our second night in Conwy", "Friday → Saturday"]
  expect reasons(tab, 6) == ["Conwy Castle now lies ahead, on day 6, but this looks back at it."]

  tab.click("Reword “yesterday” on day 5")
  type_over(tab, "saw yesterday", "see tomorrow")
  tab.click("Reword “tomorrow” on day 6")
  type_over(tab, "tomorrow the railway carries", "yesterday the railway carried")
  expect standing(tab) == ["Nothing to check"]

  from_tour_menu(tab, "Copy as text")
  copied = tab.copied() else panic("nothing was copied")
  expect copied.contains("the castle we see tomorrow. We return to our hotel for our second night")
  expect copied.contains("We spend Saturday morning") and not copied.contains("[")
}

test "the page fits a phone, even with flags showing and a day open" {
  tab = open_tab("/")
  tab.resize(360, 740)
  tab.click("Set aside West to the stones")
  tab.click("Edit day 1")
  expect not tab.overflows_horizontally(css("html"))
}

test "random use never breaks the page" {
  set_time_limit(120s)
  open_tab("/").run_random_steps(80)
}
