// A look back at a later visit is flagged, however the tour came to be as it is.
import test_tabs { BrowserTab, css, open_tab }
import ../helpers/page_steps { list_visit, move, paste_in, prose, reasons, titles }

with test_tabs

test "a look back is flagged when its sight is moved ahead, though its time follows another" {
  tab = open_tab("/")
  paste_in(tab, 7, "We saw the castle before yesterday’s railway.")
  move(tab, "Towers and terraces", 2)
  expect reasons(tab, 7) == ["Conwy Castle now lies ahead, on day 7, but this looks back at it."]
}

test "a day that's put back is checked against the sights that were listed while it was away" {
  tab = open_tab("/")
  paste_in(tab, 2, "Like the windmill we saw.")
  tab.click("Set aside Bath on foot")
  list_visit(tab, 6, "Ashton Windmill")
  tab.click("Put back Bath on foot")
  expect reasons(tab, 2) == ["Ashton Windmill now lies ahead, on day 7, but this looks back at it."]
}

// The rows only take their new order in the page once the day is dropped.
fn counts_in_rail(tab: BrowserTab) -> List<Text> { tab.texts(css(".rail .flags")).sorted() }

test "whichever day is moved, the rail and then the margin flag a look back at a later visit" {
  set_time_limit(120s)
  tab = open_tab("/")
  paste_in(tab, 6, each("The castle we saw.", "We saw the castle before Monday’s Stonehenge."))
  tab.focus(each("Move Towers and terraces", "Move Steam through the mountains"))
  tab.press("space")
  tab.press(each("up", "down"))
  foreseen = counts_in_rail(tab)
  tab.press("space")
  expect counts_in_rail(tab) == foreseen

  is_ahead = titles(tab).find("Towers and terraces") == 5
  expect reasons(tab, 6).any(reason => reason.starts_with("Conwy Castle now lies")) == is_ahead
}

test "a sight is followed though its name has a full stop or an “and” in it" {
  tab = open_tab("/")
  sight = each("No. 1 Royal Crescent", "Victoria and Albert Museum")
  list_visit(tab, 2, sight)
  paste_in(tab, 3, "It’s like the {sight}, which we visited.")
  move(tab, "Bath on foot", 1)
  expect reasons(tab, 3) == ["{sight} now lies ahead, on day 3, but this looks back at it."]
}

test "a weekday in the past tense stays with the earlier day, and one in the present with the later" {
  set_time_limit(120s)
  (text, weekday) = each(
    ("We left London on Monday.", "Monday"),
    ("On Monday, we saw the great stone circle.", "Monday"),
    ("On Monday we stopped at the great stone circle.", "Monday"),
    ("We proceed to London on Monday.", "Sunday"),
  )

  tab = open_tab("/")
  paste_in(tab, 3, text)
  tab.click("Set aside Chester and Ludlow")
  expect prose(tab, 3) == text.replace("Monday", weekday) and reasons(tab, 3).is_empty()
}

test "a look back by weekday is flagged once it lies ahead, if its sight is listed later or never" {
  set_time_limit(120s)
  (tab, text) = (open_tab("/"), "On Monday we stopped at Avebury.")
  paste_in(tab, 3, text)
  subject = each("Avebury", "“West to the stones”")
  if subject == "Avebury" { list_visit(tab, 1, subject) }
  expect reasons(tab, 3).is_empty()
  move(tab, "West to the stones", 3)
  for _ in 0..2 {
    expect prose(tab, 3) == text
    expect reasons(tab, 3) == ["{subject} now lies ahead, on day 4, but this looks back at it."]
    tab.click("Depart a day later")
  }
}
