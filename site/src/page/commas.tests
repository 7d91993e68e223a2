// A comma after a sentence's opening time doesn't cut it off from its sight.
import test_tabs { css, open_tab }
import ../helpers/page_steps { flagged, paste_in, prose, reasons }

with test_tabs

test "a stale time is flagged though a comma follows it, and its offer follows the sight" {
  set_time_limit(120s)
  tab = open_tab("/")
  paste_in(tab, 2, "Tomorrow, we visit Conwy Castle.")
  expect flagged(tab) == ["Tomorrow"]
  tab.click("Use “In three days” on day 2")
  tab.click("Set aside Over the Mendips")
  expect prose(tab, 2) == "In two days, we visit Conwy Castle."
  expect tab.count(css("#day-2 .prose .flagged")) == 0
}

test "so is a stale weekday" {
  tab = open_tab("/")
  paste_in(tab, 2, "On Thursday, we visit Conwy Castle.")
  expect flagged(tab) == ["Thursday"]
  expect reasons(tab, 2) == ["This doesn’t fit the tour, where it would be “Friday”."]
}
