import test_tabs { css, open_tab }
import ../helpers/page_steps {
  flagged, load_first_release_tour, move, phrases, prose, reasons, standing, write,
}

with test_tabs

test "a market day keeps its words when its day moves, and is flagged until that moves back" {
  set_time_limit(120s)
  tab = open_tab("/")
  write(tab, 3, "Wednesday is market day in Wells.")
  expect standing(tab) == ["Nothing to check"]
  move(tab, "Over the Mendips", -1)
  expect prose(tab, 3) == "Wednesday is market day in Wells." and flagged(tab) == ["Wednesday"]
  expect reasons(tab, 3) == ["This day now falls on a Tuesday."]
  move(tab, "Over the Mendips", 1)
  expect standing(tab) == ["Nothing to check"]
}

test "opening days keep their words, and are flagged until they're unlinked" {
  set_time_limit(120s)
  tab = open_tab("/")
  write(tab, 3, "Cheddar Gorge is open Monday to Saturday.")
  expect prose(tab, 3) == "Cheddar Gorge is open Monday to Saturday."
  expect flagged(tab) == ["Monday", "Saturday"]
  for weekday in ["Monday", "Saturday"] {
    tab.click(css("#day-3 .phrase", text: weekday))
    tab.click("Unlink, and keep “{weekday}”")
  }

  tab.click("Depart a day later")
  expect prose(tab, 3) == "Cheddar Gorge is open Monday to Saturday." and reasons(tab, 3).is_empty()
}

test "neither a market town nor the next sentence stops a weekday from being rewritten" {
  tab = open_tab("/")
  write(tab, 3, "On Wednesday we visit the market town of Wells. The shops are open late.")
  tab.click("Depart a day later")
  expect prose(tab, 3) == "On Thursday we visit the market town of Wells. The shops are open late."
  expect phrases(tab, 3) == ["Thursday"] and reasons(tab, 3).is_empty()
}

test "a market day that the first release saved keeps its words too" {
  tab = open_tab("/")
  load_first_release_tour(tab)
  tab.click("Depart a day later")
  expect prose(tab, 3) == "Wednesday is market day in Wells. We dine out on Thursday."
  expect reasons(tab, 3) == ["This day now falls on a Thursday."]
}
