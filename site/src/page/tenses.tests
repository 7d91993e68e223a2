// A verb's tense says whether its time is a plan, a look back or history.
import test_tabs { css, open_tab }
import ../helpers/page_steps { due, move, paste_in, prose, reasons }

with test_tabs

test "how long a keep took to build is only watched, while the same words in a plan are rewritten" {
  set_time_limit(120s)
  tab = open_tab("/")
  paste_in(tab, 2, "The keep was built in three days. In three days we see Conwy Castle.")
  tab.click("Set aside Over the Mendips")
  expect prose(tab, 2) == "The keep was built in three days. In two days we see Conwy Castle."
  expect due(tab) == ["three days"]
}

test "“are invited” and “feed” look ahead, and “fed” looks back" {
  set_time_limit(120s)
  tab = open_tab("/")
  text = "You are invited to dinner on Friday. We feed the ducks on Friday. "
    + "We fed the ducks on Tuesday."
  paste_in(tab, 3, text)
  move(tab, "Towers and terraces", 1)
  expect prose(tab, 3) == text.replace("Friday", "Saturday") and reasons(tab, 3).is_empty()
  move(tab, "Bath on foot", 1)
  expect tab.texts(css("#day-3 .prose .flagged")) == ["Tuesday"]
  expect reasons(tab, 3) == ["“Bath on foot” now lies ahead, on day 3, but this looks back at it."]
}
