import test_tabs { open_tab }
import ../helpers/page_steps { load_first_release_tour, prose, write }

with test_tabs

test "a possessive keeps its apostrophe in place as the stay shrinks" {
  set_time_limit(120s)
  tab = open_tab("/")
  write(tab, 4, "We check in for three nights' dinner, bed and breakfast.")
  tab.click("Set aside Towers and terraces")
  expect prose(tab, 4) == "We check in for two nights' dinner, bed and breakfast."
  tab.click("Set aside Steam through the mountains")
  expect prose(tab, 4) == "We check in for one night's dinner, bed and breakfast."
  tab.click("Undo")
  tab.click("Undo")
  expect prose(tab, 4) == "We check in for three nights' dinner, bed and breakfast."
}

test "a possessive grows, and shrinks again after it's been accepted" {
  set_time_limit(120s)
  tab = open_tab("/")
  write(tab, 7, "We check in for one night’s dinner, bed and breakfast.")
  tab.click("Add a day")
  expect prose(tab, 7) == "We check in for two nights’ dinner, bed and breakfast."
  tab.click("Accept the rewrites on day 7")
  tab.click("Set aside Untitled day")
  expect prose(tab, 7) == "We check in for one night’s dinner, bed and breakfast."
}

test "the possessives that the first release saved are rewritten whole" {
  set_time_limit(120s)
  tab = open_tab("/")
  load_first_release_tour(tab)
  tab.click("Set aside Towers and terraces")
  tab.click("Set aside Steam through the mountains")
  tab.click("Add a day")
  expect prose(tab, 4) == "We check in for one night's dinner, bed and breakfast."
  expect prose(tab, 7) == "We check in for two nights’ dinner, bed and breakfast."
}
