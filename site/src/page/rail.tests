import test_tabs { css, open_tab, wait }
import ../helpers/page_steps { flagged, move, phrases, prose, rewritten, standing, titles }

with test_tabs

test "swapping two days rewrites the phrases that they made stale" {
  tab = open_tab("/")
  move(tab, "Over the Mendips", -1)
  expect titles(tab)[..3] == ["West to the stones", "Over the Mendips", "Bath on foot"]
  expect rewritten(tab) == [
    "In two days", "our second night in Bath", "in two days", "two days ago",
    "Our third night in Bath", "two days ago", "four days ago",
  ]
  expect flagged(tab) == ["Wednesday market"]
  expect tab.texts(css(".route small"))[1] == "Tue 11 May · Bath"
  expect tab.texts(css(".rail .flags")) == ["1"]
  expect tab.texts(css(".rail .rewrites")) == ["1", "2", "2", "1", "1"]

  move(tab, "Over the Mendips", 1)
  expect rewritten(tab).is_empty() and flagged(tab).is_empty()
}

test "a look back at a visit that now lies ahead keeps its words, and is flagged" {
  tab = open_tab("/")
  move(tab, "Steam through the mountains", -1)
  expect prose(tab, 6).contains("the castle we saw yesterday.")
  expect flagged(tab) == ["yesterday", "tomorrow"]
  expect rewritten(tab) == ["our second night in Conwy", "Saturday"]
}

test "we don't return to a town that we haven't been to" {
  tab = open_tab("/")
  move(tab, "Over the Mendips", -2)
  expect phrases(tab, 3)
    == ["Wednesday market", "arrive in Bath", "our first night in Bath", "in three days"]
  expect phrases(tab, 1)[2] == "return to Bath"
}

test "a dropped day shortens the stay and the tour, and goes back to its own place" {
  tab = open_tab("/")
  tab.click("Set aside Bath on foot")
  expect rewritten(tab) == ["two nights", "Thursday", "Sunday", "seven-day tour"]
  expect flagged(tab) == ["Tomorrow", "Wednesday market", "five days ago"]
  expect tab.texts(css(".dates")) == ["7 days, 6 nights · Monday 10 May to Sunday 16 May 2027"]

  tab.click("Put back Bath on foot")
  expect titles(tab)[1] == "Bath on foot"
  expect rewritten(tab).is_empty() and flagged(tab).is_empty()
}

test "a spare day joins the stay that it was written for" {
  tab = open_tab("/")
  tab.click("Put back Cotswold lanes")
  expect titles(tab)[3] == "Cotswold lanes"
  expect rewritten(tab) == [
    "four nights", "our third night in Bath", "in two days", "two days ago", "Saturday",
    "six days ago", "Tuesday", "nine-day tour",
  ]
  expect flagged(tab).is_empty()
}

test "the rail shows what a move would do, and Escape calls it off" {
  tab = open_tab("/")
  tab.focus("Move Over the Mendips")
  tab.press("space")
  tab.press("up")
  expect tab.texts(css(".rail .flags")) == ["1"] and flagged(tab).is_empty()
  tab.press("escape")
  expect tab.count(css(".rail .flags")) == 0 and titles(tab)[2] == "Over the Mendips"
}

test "a new departure renames the weekdays, but not the day of a market" {
  tab = open_tab("/")
  tab.type("Departs", "2027-12-30")
  tab.press("tab")
  expect rewritten(tab) == ["Thursday", "Monday", "Thursday"]
  expect flagged(tab) == ["Wednesday market"]
  expect tab.texts(css("#day-3 .date")) == ["Saturday 1 January"]

  tab.click("Depart a day later")
  expect tab.value("Departs") == "2027-12-31"
  tab.click("Depart a day earlier")
  expect tab.texts(css(".dates"))
    == ["8 days, 7 nights · Thursday 30 December to Thursday 6 January 2028"]
}

test "a date that's blank or half typed leaves the tour alone" {
  tab = open_tab("/")
  tab.type("Departs", each("", "0020-05-10"))
  tab.focus("Depart a day later")
  expect tab.value("Departs") == "2027-05-10" and rewritten(tab).is_empty()
}

test "a day can be dragged by its title with the mouse" {
  tab = open_tab("/")
  tab.point_at(css(".stops"), 150.0, 296.0)
  tab.pointer_down()
  for y in [280.0, 235.0] {
    tab.point_at(css(".stops"), 150.0, y)
    wait(500ms)
  }

  tab.pointer_up()
  expect titles(tab)[4..6] == ["Steam through the mountains", "Towers and terraces"]
}

test "days are numbered by their place, and keep their town's color" {
  tab = open_tab("/")
  move(tab, "Chester and Ludlow", -6)
  expect tab.texts(css(".route .number")) == ["1", "2", "3", "4", "5", "6", "7", "8"]
  expect tab.texts(css("#day-7 header b")) == ["Day 1"]
  expect tab.texts(css(".route .town-3 .title")) == ["Chester and Ludlow"]
  expect tab.texts(css(".route .town-1 .number")) == ["2", "3", "4"]
  expect tab.texts(css(".day.town-2 header b")) == ["Day 5", "Day 6", "Day 7"]
}

test "a day can be dragged aside, and a spare one onto the route" {
  tab = open_tab("/")
  tab.resize(1280, 900)
  tab.drag("Move Bath on foot", "Move Cotswold lanes")
  expect tab.texts(css(".spare .title")).sorted() == ["Bath on foot", "Cotswold lanes"]
  tab.drag("Move Cotswold lanes", "Move Over the Mendips")
  expect tab.texts(css(".spare .title")) == ["Bath on foot"]
  expect titles(tab).size == 8 and titles(tab).has("Cotswold lanes")
}

test "a spare day that's deleted comes back with Undo, and can then be put back" {
  tab = open_tab("/")
  tab.click("Delete Cotswold lanes")
  expect tab.is_visible("Deleted “Cotswold lanes”. Undo will bring it back.")
  tab.click("Undo")
  tab.click("Put back Cotswold lanes")
  expect titles(tab)[3] == "Cotswold lanes"
  expect standing(tab) == ["Nothing to check", "8 rewritten"] and tab.is_disabled("Redo")
}
