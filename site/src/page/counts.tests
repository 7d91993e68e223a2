// Counts of days, of the nights that are left, and of the nights away.
import test_tabs { open_tab }
import ./steps { flagged, paste_in, prose }

with test_tabs

test "the nights that we spend follow the stay, and the nights away follow the tour" {
  set_time_limit(120s)
  tab = open_tab("/")
  paste_in(tab, 1, "We arrive in Bath, where we spend three nights.")
  paste_in(tab, 8, "We are home after seven nights away.")
  tab.click("Set aside Steam through the mountains")
  expect prose(tab, 1) == "We arrive in Bath, where we spend three nights."
  expect prose(tab, 8) == "We are home after six nights away."
  tab.click("Set aside Bath on foot")
  expect prose(tab, 1) == "We arrive in Bath, where we spend two nights."
  expect prose(tab, 8) == "We are home after five nights away."
  expect not flagged(tab).any(words => words.contains("night"))
}
