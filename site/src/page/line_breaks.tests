// Prose that's pasted from a PDF has a break at the end of every line.
import test_tabs { BrowserTab, css, open_tab }
import ../helpers/page_steps {
  flagged, move, move_visit, paste_in, prose, reasons, reword, rewritten,
}

with test_tabs

// A day's text with its breaks, which only its field gives exactly.
fn typed_text(tab: BrowserTab, day: Int) -> Text {
  tab.click("Edit day {day}")
  text = tab.value("Day’s text")
  tab.click("Done")
  text
}

test "a date or a market holds its weekday over a line break, but not over a blank line" {
  set_time_limit(120s)
  tab = open_tab("/")
  texts: List<Text> = [
    "We leave London on Monday\n10 May.",
    "We rest on Tuesday\n\nThe market is next door.",
    "We are in Wells for the Wednesday\nmarket.",
  ]
  for at, text in texts { paste_in(tab, at + 1, text) }
  expect flagged(tab).is_empty()
  tab.click("Depart a day later")
  expect flagged(tab) == ["Monday 10 May", "Wednesday market"]
  tab.reload()
  expect [1, 2, 3].map(day => typed_text(tab, day))
    == [texts[0], texts[1].replace("Tuesday", "Wednesday"), texts[2]]
}

test "a night that's split over two lines is rewritten, and undoing brings back its break" {
  (tab, text) = (open_tab("/"), "We dine by the river on our last\nnight in Bath.")
  paste_in(tab, 3, text)
  move(tab, "Over the Mendips", -1)
  expect prose(tab, 3) == "We dine by the river on our second night in Bath."
  expect rewritten(tab).has("our second night in Bath") and reasons(tab, 3).is_empty()
  tab.click("Undo")
  expect typed_text(tab, 3) == text
}

test "a look back follows a sight whose name is split over two lines" {
  tab = open_tab("/")
  paste_in(tab, 6, "Yesterday we saw Conwy\nCastle.")
  move_visit(tab, "Conwy Castle", 5, 7)
  expect tab.texts(css("#day-6 .prose .flagged")) == ["Yesterday"]
  expect reasons(tab, 6) == ["Conwy Castle now lies ahead, on day 7, but this looks back at it."]
}

test "a look back keeps its flag when a line is broken inside it" {
  tab = open_tab("/")
  paste_in(tab, 4, "It rained two days ago.")
  move(tab, "Bath on foot", 2)
  reword(tab, 3, "two days", "two\ndays")
  expect reasons(tab, 4).has("“Bath on foot” now lies ahead, on day 4, but this looks back at it.")
}
