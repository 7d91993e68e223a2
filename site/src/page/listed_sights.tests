// A time answers for every sight in the list that it's given for.
import test_tabs { BrowserTab, open_tab }
import ./steps { flagged, list_visit, move, paste_in, prose, reasons, standing }

with test_tabs

fn remove_visit(tab: BrowserTab, day: Int, sight: Str) {
  tab.click("Edit day {day}")
  tab.click("Remove: {sight}")
  tab.click("Done")
}

test "a time is flagged while a sight in its list is gone or elsewhere, looking ahead or back" {
  set_time_limit(120s)
  tab = open_tab("/")
  paste_in(tab, 4, "Tomorrow we see Conwy Castle and Bodnant Garden.")
  paste_in(tab, 7, "Two days ago we saw Conwy Castle and Bodnant Garden.")
  expect standing(tab) == ["Nothing to check"]

  remove_visit(tab, 5, "Bodnant Garden")
  gone = "Bodnant Garden is no longer on the route."
  expect reasons(tab, 4) == [gone] and reasons(tab, 7) == [gone, gone]

  list_visit(tab, 6, "Bodnant Garden")
  elsewhere = "Bodnant Garden is on day 6, but Conwy Castle is on day 5."
  expect reasons(tab, 4) == [elsewhere] and reasons(tab, 7) == [elsewhere]
  expect flagged(tab) == ["Tomorrow", "Two days ago"]

  remove_visit(tab, 6, "Bodnant Garden")
  list_visit(tab, 5, "Bodnant Garden")
  expect standing(tab) == ["Nothing to check"]
}

test "a list that moves together is rewritten, and a sight outside it doesn't count" {
  tab = open_tab("/")
  text = "Tomorrow we see Conwy Castle and Bodnant Garden. "
    + "Tomorrow we see Conwy Castle, far younger than Stonehenge."
  paste_in(tab, 4, text)
  expect reasons(tab, 4).is_empty()
  move(tab, "Towers and terraces", 1)
  expect prose(tab, 4) == text.replace("Tomorrow", "In two days") and reasons(tab, 4).is_empty()
}
