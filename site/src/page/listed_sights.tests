// A time answers for every sight in the list that it's given for.
import test_tabs { css, open_tab }
import ../helpers/page_steps {
  first_release_tour, flagged, list_visit, move, move_visit, paste_in, prose, reasons, remove_visit,
  standing,
}

with test_tabs

test "a time is flagged while a sight in its list is gone or elsewhere, looking ahead or back" {
  set_time_limit(120s)
  tab = open_tab("/")
  paste_in(tab, 4, "Tomorrow we see Conwy Castle and Bodnant Garden.")
  paste_in(tab, 7, "Two days ago we saw Conwy Castle and Bodnant Garden.")
  expect standing(tab) == ["Nothing to check"]

  remove_visit(tab, 5, "Bodnant Garden")
  gone = "Bodnant Garden is no longer on the route."
  expect reasons(tab, 4) == [gone] and reasons(tab, 7) == [gone, gone]

  list_visit(tab, 6, "Bodnant Garden")
  elsewhere = "Bodnant Garden is on day 6, but Conwy Castle is on day 5."
  expect reasons(tab, 4) == [elsewhere] and reasons(tab, 7) == [elsewhere]
  expect flagged(tab) == ["Tomorrow", "Two days ago"]

  remove_visit(tab, 6, "Bodnant Garden")
  list_visit(tab, 5, "Bodnant Garden")
  expect standing(tab) == ["Nothing to check"]
}

test "a list that moves together is rewritten, and a sight outside it doesn't count" {
  tab = open_tab("/")
  text = "Tomorrow we see Conwy Castle and Bodnant Garden. "
    + "Tomorrow we see Conwy Castle, far younger than Stonehenge."
  paste_in(tab, 4, text)
  expect reasons(tab, 4).is_empty()
  move(tab, "Towers and terraces", 1)
  expect prose(tab, 4) == text.replace("Tomorrow", "In two days") and reasons(tab, 4).is_empty()
}

test "a sight that a day once listed counts, whenever the sentence is typed, until it's reworded" {
  set_time_limit(120s)
  tab = open_tab("/")
  remove_visit(tab, 5, "Bodnant Garden")
  tab.click("Delete Cotswold lanes")
  tab.reload()
  sight = each("Bodnant Garden", "Lacock Abbey")
  paste_in(tab, 4, "Tomorrow we see Conwy Castle and {sight}.")
  expect reasons(tab, 4) == ["{sight} is no longer on the route."]
  tab.click("Edit day 4")
  tab.type("Day’s text", "Tomorrow we see Conwy Castle.")
  expect reasons(tab, 4).is_empty()
}

test "a thing that no day ever listed doesn't count until one does" {
  tab = open_tab("/")
  paste_in(tab, 4, "Tomorrow we see Conwy Castle and Trefriw Mill.")
  expect reasons(tab, 4).is_empty()
  list_visit(tab, 6, "Trefriw Mill")
  expect reasons(tab, 4) == ["Trefriw Mill is on day 6, but Conwy Castle is on day 5."]
}

test "a time whose list has never been on one day isn't rewritten when it comes to be" {
  tab = open_tab("/")
  text = "Tomorrow we see Conwy Castle and the railway."
  paste_in(tab, 4, text)
  move(tab, "Towers and terraces", 1)
  list_visit(tab, 6, "Ffestiniog Railway")
  expect prose(tab, 4) == text and tab.is_visible("Use “In two days” on day 4")
}

test "a weekday that's held still answers for its list" {
  tab = open_tab("/")
  paste_in(tab, 4, "On Friday we see Conwy Castle and Bodnant Garden.")
  tab.click(css("#day-4 .phrase"))
  tab.click("This only happens on a Friday")
  remove_visit(tab, 5, "Bodnant Garden")
  expect reasons(tab, 4) == ["Bodnant Garden is no longer on the route."]
}

test "a list that an earlier release saved is checked as soon as it's opened" {
  tab = open_tab("/")
  saved = first_release_tour.utf8_lossy()
    .replace("We see Conwy Castle on ", "We see Conwy Castle and Tintern Abbey on ")
  tab.store(:local, "tour", saved)
  tab.reload()
  expect reasons(tab, 2) == ["Tintern Abbey is on day 4, but Conwy Castle is on day 5."]
}

test "a town in a list doesn't hide a sight that has moved, looking ahead or back" {
  set_time_limit(120s)
  tab = open_tab("/")
  plan = "Tomorrow we see the castle, Llandudno and the garden."
  look_back = "We saw Stonehenge, Llandudno and Conwy Castle."
  paste_in(tab, 4, plan)
  paste_in(tab, 7, look_back)
  move_visit(tab, "Conwy Castle", 5, 8)
  expect prose(tab, 4) == plan and prose(tab, 7) == look_back
  expect tab.texts(css("#day-4 .prose .flagged")) == ["Tomorrow"]
  expect reasons(tab, 4) == ["Bodnant Garden is on day 5, but Conwy Castle is on day 8."]
  expect tab.texts(css("#day-7 .prose .flagged")) == ["Conwy Castle"]
}
