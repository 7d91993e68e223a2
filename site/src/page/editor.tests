import test_tabs { css, open_tab }
import ../helpers/page_steps { move, paste_in, phrases, prose, reasons, write }

with test_tabs

test "a sentence that's typed a key at a time is linked by the whole of it" {
  set_time_limit(120s)
  tab = open_tab("/")
  tab.click("Edit day 6")
  tab.type("Day’s text", "Yesterday we saw the garden. Our third night in Conwy is calm.")
  expect phrases(tab, 6) == ["Yesterday", "Our third night in Conwy"]
  tab.click("Done")
  expect tab.is_focused("Edit day 6")
  move(tab, "Steam through the mountains", -1)
  expect reasons(tab, 6) == ["Bodnant Garden now lies ahead, on day 6, but this looks back at it."]
  expect phrases(tab, 6) == ["Yesterday", "Our second night in Conwy"]
}

test "a wrong phrase is left alone under the caret, and put right by its note's button" {
  tab = open_tab("/")
  tab.click("Edit day 5")
  tab.type("Day’s text", "We saw Stonehenge yesterday.")
  expect tab.value("Day’s text") == "We saw Stonehenge yesterday."
  expect reasons(tab, 5) == ["This doesn’t fit the tour, where it would be “four days ago”."]
  tab.click("Use “four days ago” on day 5")
  expect tab.value("Day’s text") == "We saw Stonehenge four days ago."
  tab.click("Done")
  expect prose(tab, 5) == "We saw Stonehenge four days ago."
}

test "a phrase that has been true is left alone under the caret, and rewritten afterward" {
  tab = open_tab("/")
  paste_in(tab, 3, "We sail on Wednesday at 9/1")
  tab.click("Depart a day later")
  tab.click("Edit day 3")
  for _ in 0..2 { tab.press("backspace") }
  expect tab.value("Day’s text") == "We sail on Wednesday at 9"
  expect tab.texts(css("#day-3 .note li")) == ["Wednesday → Thursday"]
  tab.press("escape")
  expect prose(tab, 3) == "We sail on Thursday at 9"
}

test "a flag stays through other edits, until its phrase is reworded" {
  tab = open_tab("/")
  move(tab, "Steam through the mountains", -1)
  tab.click("Reword “yesterday” on day 5")
  expect tab.is_focused("Day’s text")
  for key in [",", "space", "w", "e", "t"] { tab.press(key) }
  expect tab.value("Day’s text").contains("the castle we saw yesterday, wet.")
  expect reasons(tab, 6).size == 1
  tab.type("Day’s text", "It’s like the castle we see tomorrow.")
  expect reasons(tab, 6).is_empty() and phrases(tab, 6)[0] == "tomorrow"
}

test "a day that's moved while it's open shows its new wording, and can be typed on" {
  tab = open_tab("/")
  tab.click("Edit day 2")
  tab.type("Day’s text", "Our second night in Bath")
  move(tab, "Bath on foot", 1)
  expect tab.value("Day’s text") == "Our third night in Bath"
  tab.type("Day’s text", "Our third night in Bath is free.")
  tab.click("Done")
  move(tab, "Bath on foot", -1)
  expect prose(tab, 2) == "Our second night in Bath is free."
}

test "each field's typing is one step to undo, and nothing is lost at a reload" {
  tab = open_tab("/")
  before = prose(tab, 1)
  tab.click("Edit day 1")
  tab.type("Day’s title", "Stones")
  tab.type("Day’s text", "We rest.")
  tab.click("Undo")
  expect tab.value("Day’s text") == before and tab.value("Day’s title") == "Stones"
  tab.click("Undo")
  expect tab.is_disabled("Undo")
  tab.type("Day’s text", "Tomorrow we rest.")
  tab.reload()
  expect phrases(tab, 1) == ["Tomorrow"]
}

test "another tab's text isn't overwritten by a draft that was left open" {
  set_time_limit(120s)
  (first, second) = (open_tab("/"), open_tab("/"))
  first.click("Edit day 1")
  first.type("Day’s text", "First.")
  write(second, 1, "Second.")
  expect first.value("Day’s text") == "Second."
}
