// A look back at a later visit is flagged, however the tour came to be as it is.
import test_tabs { BrowserTab, css, open_tab }
import ./steps { list_visit, move, reasons, write }

with test_tabs

test "a look back is flagged when its sight is moved ahead, though its time follows another" {
  tab = open_tab("/")
  write(tab, 7, "We saw the castle before yesterday’s railway.")
  move(tab, "Towers and terraces", 2)
  expect reasons(tab, 7) == ["Conwy Castle now lies ahead, on day 7, but this looks back at it."]
}

test "a day that's put back is checked against the sights that were listed while it was away" {
  tab = open_tab("/")
  write(tab, 2, "Like the windmill we saw.")
  tab.click("Set aside Bath on foot")
  list_visit(tab, 6, "Ashton Windmill")
  tab.click("Put back Bath on foot")
  expect reasons(tab, 2) == ["Ashton Windmill now lies ahead, on day 7, but this looks back at it."]
}
