// Counts of days, of the nights that are left, and of the nights away.
import test_tabs { css, open_tab }
import ../helpers/page_steps { due, flagged, move, paste_in, prose, reasons }

with test_tabs

test "counts of nights follow the stay, what's left of it, and the tour" {
  set_time_limit(120s)
  tab = open_tab("/")
  paste_in(tab, 1, "We arrive in Bath, where we spend three nights.")
  paste_in(tab, 4, "Conwy is our base for the next three nights.")
  paste_in(tab, 5, "We are here for the next two nights.")
  paste_in(tab, 8, "We are home after seven nights away.")
  tab.click("Set aside Steam through the mountains")
  expect prose(tab, 1) == "We arrive in Bath, where we spend three nights."
  expect prose(tab, 4) == "Conwy is our base for the next two nights."
  expect prose(tab, 5) == "We are here for the night."
  expect prose(tab, 8) == "We are home after six nights away."
  tab.click("Set aside Bath on foot")
  expect prose(tab, 1) == "We arrive in Bath, where we spend two nights."
  expect prose(tab, 8) == "We are home after five nights away."
  expect not flagged(tab).any(words => words.contains("night")) and due(tab).is_empty()
}

test "“the night” stays linked once it's accepted, typed around and reopened" {
  set_time_limit(120s)
  tab = open_tab("/")
  paste_in(tab, 5, "We are here for the next two nights.")
  tab.click("Set aside Steam through the mountains")
  tab.click("Accept the rewrites on day 5")
  tab.click("Edit day 5")
  tab.paste("Day’s text", " We rest.")
  tab.reload()
  expect tab.attribute(css("#day-5 .phrase"), "data-tip")
    == "Counts the nights that are left in Conwy, as of this day."
  tab.click("Put back Steam through the mountains")
  expect prose(tab, 5) == "We are here for the next two nights. We rest."
}

test "a count of the next nights that has never been true is flagged, with an offer" {
  set_time_limit(120s)
  tab = open_tab("/")
  paste_in(tab, 4, "Conwy is our base for the next two nights.")
  expect prose(tab, 4) == "Conwy is our base for the next two nights."
  expect flagged(tab) == ["the next two nights"]
  expect reasons(tab, 4)
    == ["This doesn’t fit the tour, where it would be “the next three nights”."]
  tab.click("Put back Cotswold lanes")
  expect flagged(tab) == ["the next two nights"] and due(tab).is_empty()
}

test "days and full days are counted, and a full day that's no longer one is flagged" {
  set_time_limit(120s)
  tab = open_tab("/")
  paste_in(tab, 2, "Our first full day in Bath is on foot.")
  paste_in(tab, 3, "Our third day is in the hills.")
  paste_in(tab, 7, "Our last full day begins early.")
  paste_in(tab, 8, "Our final day is a short one.")
  move(tab, "Bath on foot", 1)
  expect prose(tab, 2) == "Our second full day in Bath is on foot."
  expect prose(tab, 3) == "Our second day is in the hills."
  tab.click("Add a day")
  expect prose(tab, 7) == "Our sixth full day begins early."
  expect prose(tab, 8) == "Our final day is a short one."
  move(tab, "Bath on foot", -2)
  expect flagged(tab).has("Our first full day in Bath")
  expect reasons(tab, 2).has("This day isn’t a full day in Bath, since it wakes in London.")
}
