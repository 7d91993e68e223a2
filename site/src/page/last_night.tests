// "Last night" may be yesterday's, or the last of a stay.
import test_tabs { open_tab }
import ../helpers/page_steps { due, move, paste_in, prose }

with test_tabs

test "a stay's last night keeps its words, and is due to be reread when the route changes" {
  set_time_limit(120s)
  tab = open_tab("/")
  text =
    each("Dinner and last night in Bath.", "On our third and last night, we dine by the river.")
  paste_in(tab, 3, text)
  move(tab, "Bath on foot", -1)
  expect prose(tab, 3) == text and due(tab) == ["last night"]
}

test "yesterday's night is rewritten" {
  tab = open_tab("/")
  paste_in(tab, 6, "Last night we dined by the river. Last night's rain has cleared.")
  move(tab, "Towers and terraces", -1)
  expect prose(tab, 6)
    == "On Thursday night we dined by the river. Thursday night's rain has cleared."
}
