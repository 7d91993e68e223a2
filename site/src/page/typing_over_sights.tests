// A time stops following a sight that's typed out of its sentence.
import test_tabs { css, open_tab }
import ../helpers/page_steps {
  due, flagged, move_visit, paste_in, prose, reasons, reword, rewritten,
}

with test_tabs

test "rewording a sentence without its sight clears its flag, and it then follows the day" {
  set_time_limit(120s)
  tab = open_tab("/")
  tab.click("Set aside Bath on foot")
  expect reasons(tab, 1) == ["Roman Baths is no longer on the route."]
  reword(tab, 1, "go below street level at the Roman Baths", "cross the Mendips")
  expect reasons(tab, 1).is_empty()
  tab.click("Put back Bath on foot")
  expect prose(tab, 1).ends_with(" In two days we cross the Mendips.")
  expect rewritten(tab).has("In two days") and reasons(tab, 1).is_empty()
}

test "a look back follows its sight under a new name, but not once it's about something else" {
  set_time_limit(120s)
  tab = open_tab("/")
  paste_in(tab, 6, "Yesterday we saw the castle.")
  (words, typed, is_flagged) =
    each(("castle", "fortress", true), ("saw the castle", "rested", false))
  reword(tab, 6, words, typed)
  move_visit(tab, "Conwy Castle", 5, 7)
  expect flagged(tab).has("Yesterday") == is_flagged
}

test "a plan isn't rewritten for a sight that it no longer speaks of" {
  set_time_limit(120s)
  tab = open_tab("/")
  reword(tab, 5, "the railway carries us through them", "we have a day at leisure")
  move_visit(tab, "Ffestiniog Railway", 6, 7)
  expect prose(tab, 5).ends_with("because tomorrow we have a day at leisure.")
  expect reasons(tab, 5).is_empty()
}

test "a link that the writer picked stays when its sight is typed out, even after a reload" {
  set_time_limit(120s)
  tab = open_tab("/")
  paste_in(tab, 5, "Tomorrow we ride the railway.")
  tab.click(css("#day-5 .phrase"))
  tab.click("Link to")
  tab.click("Day 6: Ffestiniog Railway")
  tab.reload()
  reword(tab, 5, "ride the railway", "go by steam")
  move_visit(tab, "Ffestiniog Railway", 6, 7)
  expect prose(tab, 5) == "In two days we go by steam."
}

test "renaming a sight keeps its link, and doesn't read another sentence, even after a reload" {
  set_time_limit(120s)
  tab = open_tab("/")
  paste_in(tab, 6, "The siege lasted ten days. Yesterday we saw the castle.")
  tab.click("Set aside Over the Mendips")
  expect due(tab) == ["ten days"]
  reword(tab, 5, "castle", "fortress")
  tab.reload()
  move_visit(tab, "Conwy Castle", 4, 6)
  expect tab.texts(css("#day-6 .prose .flagged")) == ["Yesterday"]
  expect tab.texts(css("#day-6 .prose .due")) == ["ten days"]
}
