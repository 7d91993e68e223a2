import test_tabs { css, open_tab }
import ../helpers/page_steps { flagged, move, phrases, reasons, rewritten, standing, write }

with test_tabs

test "each side of a swap is told which way its phrase now faces" {
  tab = open_tab("/")
  move(tab, "Steam through the mountains", -1)
  expect reasons(tab, 6) == ["Conwy Castle now lies ahead, on day 6, but this looks back at it."]
  expect reasons(tab, 5)
    == ["Ffestiniog Railway is already behind us, on day 5, but this looks forward to it."]
}

test "mornings in the wrong town are flagged, and so is their prose once they're mended" {
  tab = open_tab("/")
  tab.click("Set aside Chester and Ludlow")
  expect reasons(tab, 8)
    == ["This morning is written for Ludlow, but day 6 ends in Conwy.", "This day begins in Conwy."]
  tab.click("Start in Conwy")
  expect tab.texts(css("#day-8 .facts li"))[0] == "Conwy → London"
  expect reasons(tab, 8) == ["This day begins in Conwy."] and flagged(tab) == ["leave Ludlow"]
}

test "a tour has to set out from its origin, have a bed each night, and get home" {
  tab = open_tab("/")
  tab.click("Set aside West to the stones")
  expect reasons(tab, 2) == [
    "This morning is written for Bath, but the tour starts in London.",
    "Stonehenge is no longer on the route.",
  ]
  move(tab, "Home by way of Oxford", -1)
  expect reasons(tab, 8).has("The tour goes on tomorrow, but this day has no overnight stop.")
  expect reasons(tab, 7).has("This is the last day, but it ends with a night at a hotel.")
}

test "a rewrite is listed with its old words until it's accepted, and stays linked afterward" {
  tab = open_tab("/")
  tab.click("Put back Cotswold lanes")
  expect tab.texts(css("#day-3 .note li"))
    == ["our last night in Bath → our third night in Bath", "tomorrow → in two days"]
  tab.click("Accept the rewrites on day 3")
  expect tab.count(css("#day-3 .note")) == 0
    and standing(tab) == ["Nothing to check", "6 rewritten"]
  expect phrases(tab, 3)[3] == "in two days"
  tab.click("Set aside Cotswold lanes")
  expect rewritten(tab) == ["tomorrow"]
}

test "the count of flags leads to each flagged day in turn" {
  tab = open_tab("/")
  tab.click("Set aside Bath on foot")
  expect reasons(tab, 3) == ["This day now falls on a Tuesday."]
  for id in [1, 3, 7, 1] {
    tab.click("3 to check")
    expect tab.is_focused(css("#notes-{id}"))
  }
}

test "the first morning can be mended by setting out from somewhere else" {
  tab = open_tab("/")
  tab.click("Set aside West to the stones")
  tab.click("Set out from Bath")
  expect reasons(tab, 2) == ["Stonehenge is no longer on the route."]
  expect phrases(tab, 8)[1] == "arrive in London"
}

test "a morning that's no longer tomorrow is named by its weekday, until it's a week away" {
  tab = open_tab("/")
  write(tab, 2, "Tomorrow morning we see the gorge.")
  move(tab, "Over the Mendips", 1)
  expect phrases(tab, 2) == ["On Thursday morning"]
  tab.click("Add a day")
  move(tab, "Over the Mendips", 5)
  expect phrases(tab, 2) == ["Tomorrow morning"]
  expect reasons(tab, 2)
    == ["Cheddar Gorge is 7 days away, which is too far for a weekday’s name to be clear."]
}

test "a printout keeps each flag and its reason, and leaves out the list of rewrites" {
  set_time_limit(120s)
  tab = open_tab("/")
  tab.click("Set aside West to the stones")
  expect tab.is_visible("Accept the rewrites on day 1")
  tab.set_printing(true)
  expect not tab.is_visible("Accept the rewrites on day 1")
  expect tab.is_visible("This morning is written for Bath, but the tour starts in London.")
  expect tab.is_visible("“yesterday”") and tab.is_visible("Stonehenge is no longer on the route.")
}
