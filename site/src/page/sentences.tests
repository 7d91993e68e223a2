// A full stop doesn't always end a sentence.
import test_tabs { open_tab }
import ../helpers/page_steps { flagged, move_visit, paste_in, prose, reasons, standing }

with test_tabs

test "an opening time follows its sight past the stop in an hour" {
  set_time_limit(120s)
  tab = open_tab("/")
  paste_in(tab, 4, "Tomorrow at 9.30 we visit Conwy Castle.")
  paste_in(tab, 6, "Yesterday at 9.30 we saw Conwy Castle.")
  expect standing(tab) == ["Nothing to check"]
  move_visit(tab, "Conwy Castle", 5, 7)
  expect prose(tab, 4) == "In three days at 9.30 we visit Conwy Castle."
  expect reasons(tab, 4).is_empty()
  expect prose(tab, 6) == "Yesterday at 9.30 we saw Conwy Castle."
  ahead = "Conwy Castle now lies ahead, on day 7, but this looks back at it."
  expect flagged(tab) == ["Yesterday", "we saw"] and reasons(tab, 6) == [ahead, ahead]
}
