import test_tabs { css, open_tab }
import ../helpers/page_steps { first_release_tour, from_tour_menu, phrases, standing, titles }

with test_tabs

test "a tour can be written from nothing, and is copied with its flags" {
  set_time_limit(120s)
  tab = open_tab("/")
  from_tour_menu(tab, "Open or start another…")
  tab.click("Start a blank tour")
  expect tab.texts(css(".total")) == ["0 nights booked, for 0 overnight stops"]
  tab.type("Departs", "2027-06-04")
  tab.click("Write day 1")
  tab.type("Ends in", "York")
  tab.type("Hotel", "The Star")
  tab.type("Day’s text", "Tomorrow is Saturday.")
  tab.click("Add a day")
  tab.type("Day’s title", "Home")
  tab.type("Day’s text", "We leave York.")
  tab.click("Depart a day later")
  from_tour_menu(tab, "Copy as text")
  expect tab.copied() == """
    Untitled tour

    Day 1, Saturday 5 June: Untitled day
    Tomorrow is Sunday.
    Overnight: The Star, York

    Day 2, Sunday 6 June: Home
    We leave York.

    """

  tab.click("Set aside Untitled day")
  from_tour_menu(tab, "Copy as text")
  expect tab.copied() == """
    Untitled tour

    Day 1, Saturday 5 June: Home
    [CHECK: This morning is written for York, but the tour has no starting town yet.]
    We leave York [CHECK: This day begins somewhere that isn’t named.].

    """
  expect tab.is_visible("Copied, with 2 flags marked [CHECK].")
}

test "a saved file opens in another browser with its links, flags and spare days" {
  set_time_limit(120s)
  tab = open_tab("/")
  tab.click("Set aside Bath on foot")
  from_tour_menu(tab, "Save to a file")
  [file] = tab.downloads() else panic("there should be one file")
  expect file.name == "castles-crescents-2027.json"

  other = open_tab("/", browser: "other")
  other.add_file("tour.json", "application/json", file.body)
  from_tour_menu(other, "Open or start another…")
  other.drop_files(css(".drop-zone"), ["tour.json"])
  expect standing(other) == ["3 to check", "4 rewritten"]
  other.click("Undo")
  expect titles(other).size == 8
}

test "a file from the first release opens with its dates linked" {
  tab = open_tab("/")
  tab.add_file("tour.json", "application/json", first_release_tour)
  from_tour_menu(tab, "Open or start another…")
  tab.drop_files(css(".drop-zone"), ["tour.json"])
  expect phrases(tab, 1) == ["Monday 10 May", "Monday 17 May"]
  expect standing(tab) == ["Nothing to check"]
}

test "a file that isn't a tour is refused, and the tour is kept" {
  tab = open_tab("/")
  tab.add_file("notes.json", "application/json", each("", "[1]", `{"title":"x"}`).bytes)
  from_tour_menu(tab, "Open or start another…")
  tab.drop_files(css(".drop-zone"), ["notes.json"])
  expect tab.is_visible("That file isn’t a tour that was saved from this page.")
  tab.click("Cancel")
  expect titles(tab).size == 8 and tab.is_disabled("Undo")
}

test "accepting all the rewrites leaves the flags" {
  tab = open_tab("/")
  tab.click("Set aside Bath on foot")
  from_tour_menu(tab, "Accept all rewrites")
  expect standing(tab) == ["3 to check"] and phrases(tab, 1)[3] == "two nights"
}

test "a printout has the flags, but not the tools or the rewrites" {
  tab = open_tab("/")
  tab.click("Set aside Bath on foot")
  expect tab.is_visible("Add a day") and tab.is_visible("three nights")
  tab.set_printing(true)
  expect tab.is_visible("This day now falls on a Tuesday.")
  expect not tab.is_visible("Add a day") and not tab.is_visible("three nights")
}
