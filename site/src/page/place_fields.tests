import test_tabs { css, open_tab, role }
import ../helpers/page_steps {
  flagged, list_visit, paste_in, phrases, prose, reasons, rewritten, standing, titles, write,
}

with test_tabs

test "a new day is an extra night before the journey home" {
  tab = open_tab("/")
  tab.click("Add a day")
  expect tab.is_focused("Day’s title")
  expect (tab.value("Starts in"), tab.value("Ends in"), tab.value("Hotel"))
    == ("Ludlow", "Ludlow", "The Mortimer Inn")
  tab.click("Done")
  expect titles(tab)[7..] == ["Untitled day", "Home by way of Oxford"]
  expect rewritten(tab) == ["the seventh night of our tour", "Tuesday", "nine-day tour"]
  expect flagged(tab).is_empty()
}

test "moving a night to another town takes that town's hotel, and flags the next morning" {
  tab = open_tab("/")
  tab.click("Edit day 3")
  tab.type("Ends in", "con")
  tab.click(role(:option, "Conwy"))
  expect tab.value("Hotel") == "The Harbour Arms"
  tab.click("Done")
  expect reasons(tab, 3) == ["This day doesn’t go there.", "This day has no night in Bath."]
  expect reasons(tab, 4)[0] == "This morning is written for Bath, but day 3 ends in Conwy."
  expect rewritten(tab) == ["two nights", "return to Conwy", "a four-night stay"]
  tab.click("Undo")
  expect standing(tab) == ["Nothing to check"]
}

test "a visit that's listed after the prose was written is linked then" {
  tab = open_tab("/")
  write(tab, 8, "We saw Stokesay Manor.")
  expect phrases(tab, 8).is_empty()
  tab.click("Edit day 7")
  tab.type("Visits", "Stokesay Manor")
  tab.press("enter")
  expect phrases(tab, 8) == ["We saw"]
  tab.click("Remove: Stokesay Manor")
  expect reasons(tab, 8) == ["Stokesay Manor is no longer on the route."]
}

test "tomorrow can be written about before it's added" {
  tab = open_tab("/")
  tab.click("Set aside Home by way of Oxford")
  write(tab, 7, "Tomorrow we go home.")
  expect reasons(tab, 7).has("No day of the tour fits this.")
  tab.click("Add a day")
  expect reasons(tab, 7).is_empty() and phrases(tab, 7) == ["Tomorrow"]
}

test "a phrase about a deleted day stays flagged" {
  tab = open_tab("/")
  tab.click("Set aside The Wye and the Marches")
  expect reasons(tab, 3) == ["“The Wye and the Marches” is no longer on the route."]
  tab.click("Delete The Wye and the Marches")
  tab.click("Add a day")
  expect reasons(tab, 3) == ["The day that this was about has been deleted."]
}

test "the tour's title and origin can be changed" {
  tab = open_tab("/")
  tab.click("Edit the tour’s details")
  tab.type("Tour’s title", "Spring in the West")
  tab.type("Sets out from", "Reading")
  tab.click("Close")
  expect tab.texts(css("h1")) == ["Spring in the West"]
  expect reasons(tab, 1)[0] == "This morning is written for London, but the tour starts in Reading."
  expect rewritten(tab) == ["arrive in London"]
}

test "Escape closes a list of suggestions first, and the day only after that" {
  tab = open_tab("/")
  tab.click("Edit day 3")
  tab.type("Ends in", "con")
  tab.press("escape")
  expect tab.count(role(:option)) == 0 and tab.is_visible("Done")
  tab.press("escape")
  expect not tab.is_visible("Done")
}

test "a visit that's typed but not entered is kept by Done" {
  tab = open_tab("/")
  tab.click("Edit day 4")
  tab.type("Visits", "Chepstow")
  tab.click("Done")
  expect tab.texts(css("#day-4 .facts li"))[1] == "Tintern Abbey, Chepstow"
}

test "a look back is flagged when its sight is first listed, on a later day" {
  tab = open_tab("/")
  write(tab, 2, "It's like the windmill we saw yesterday.")
  expect flagged(tab).is_empty()
  tab.click("Edit day 3")
  tab.type("Visits", "Ashton Windmill")
  tab.press("enter")
  expect reasons(tab, 2) == ["Ashton Windmill now lies ahead, on day 3, but this looks back at it."]
}

test "a time follows its sight, though that's only listed afterward" {
  tab = open_tab("/")
  paste_in(tab, 1, "Tomorrow we see Ashton Windmill.")
  list_visit(tab, 3, "Ashton Windmill")
  expect prose(tab, 1) == "Tomorrow we see Ashton Windmill." and flagged(tab) == ["Tomorrow"]
  tab.click("Use “In two days” on day 1")
  expect prose(tab, 1) == "In two days we see Ashton Windmill."
}

test "the brochure reads the same whether a sight is listed before its prose or after" {
  set_time_limit(120s)
  day = each(2, 3, 5, 7)
  text = "Tomorrow we see Ashton Windmill. The windmill we saw yesterday is old. "
    + "On Monday we climbed the windmill. We saw the windmill on day 1."
  (first, second) = (open_tab("/"), open_tab("/", browser: "other"))
  list_visit(first, day, "Ashton Windmill")
  paste_in(first, 4, text)
  paste_in(second, 4, text)
  list_visit(second, day, "Ashton Windmill")
  expect prose(second, 4) == prose(first, 4) and reasons(second, 4) == reasons(first, 4)
}

test "days whose towns aren't filled in yet stay in the order that they're written" {
  tab = open_tab("/")
  tab.click("Tour")
  tab.click("Open or start another…")
  tab.click("Start a blank tour")
  for title in ["A", "B", "C", "D"] {
    tab.click("Add a day")
    tab.type("Day’s title", title)
    tab.click("Done")
  }

  expect titles(tab) == ["A", "B", "C", "D"]
}
