import test_tabs { BrowserTab, css, open_tab, role }
import ../helpers/page_steps { flagged, move, paste_in, phrases, prose, reasons, rewritten, write }

with test_tabs

fn phrase_on(id: Int, text: Str) -> Text { css("#day-{id} .phrase", text: text) }

fn tips(tab: BrowserTab, id: Int) -> List<Text> {
  phrases(tab, id).map(text => tab.attribute(phrase_on(id, text), "data-tip") else "")
}

test "each phrase says what it follows" {
  tab = open_tab("/")
  expect tips(tab, 1) == [
    "Checks that this day begins in London.",
    "Follows this day.",
    "Checks whether we’ve been to Bath before this day.",
    "Follows the length of the stay at The Pulteney Lodge.",
    "Follows Roman Baths, on day 2.",
  ]
  expect tips(tab, 6) == [
    "Follows Conwy Castle, on day 5.",
    "Checks whether we’ve stayed at The Harbour Arms before this day.",
    "Counts the nights in Conwy, as of this day.",
  ]
}

test "pointing at a phrase lights up its day in the rail" {
  tab = open_tab("/")
  tab.hover(phrase_on(7, "five days ago"))
  expect tab.texts(css(".pointed .title")) == ["Bath on foot"]
  tab.hover(css("h1"))
  expect tab.count(css(".pointed")) == 0
}

test "a look back can be pointed at any earlier visit, and at no later one" {
  tab = open_tab("/")
  tab.click(phrase_on(4, "yesterday"))
  tab.click("Link to")
  expect tab.texts(role(:menuitemradio)) == [
    "Day 1: “West to the stones”",
    "Day 1: Stonehenge",
    "Day 2: “Bath on foot”",
    "Day 2: Roman Baths",
    "Day 2: The Circus",
    "Day 3: “Over the Mendips”",
    "Day 3: Wells Cathedral",
    "Day 3: Cheddar Gorge",
  ]
  tab.click("Day 1: Stonehenge")
  expect rewritten(tab) == ["three days ago"]

  // The writer's choice outlasts other edits to the same day.
  tab.click("Edit day 4")
  tab.press("space")
  tab.click("Done")
  expect tips(tab, 4)[1] == "Follows Stonehenge, on day 1."
}

test "an unlinked phrase keeps the writer's words, until it's linked again" {
  tab = open_tab("/")
  tab.click("Depart a day later")
  tab.press_in(phrase_on(5, "Saturday"), "enter")
  tab.click("Unlink, and keep “Friday”")
  tab.click("Edit day 5")
  tab.press("space")
  tab.click("Done")
  tab.click("Depart a day later")
  expect prose(tab, 5).starts_with("We spend Friday morning") and reasons(tab, 5).is_empty()
  tab.click(phrase_on(5, "Friday"))
  tab.click("Link again")
  expect prose(tab, 5).starts_with("We spend Friday morning")
  tab.click("Use “Sunday” on day 5")
  expect prose(tab, 5).starts_with("We spend Sunday morning")
}

test "a weekday can be pinned, and a concert's set free" {
  tab = open_tab("/")
  write(tab, 3, "We hear the Wednesday concert.")
  tab.click("Depart a day later")
  tab.click(phrase_on(5, "Saturday"))
  tab.click("This only happens on a Friday")
  tab.click(phrase_on(3, "Wednesday concert"))
  tab.click("Let the weekday change")
  expect flagged(tab) == ["Friday"]
  expect rewritten(tab) == ["Tuesday", "Thursday concert", "Tuesday"]
}

test "a market's weekday can't be set free" {
  tab = open_tab("/")
  tab.click("Depart a day later")
  tab.click(phrase_on(3, "Wednesday market"))
  expect tab.is_visible("Unlink, and keep “Wednesday market”")
  expect not tab.is_visible("Let the weekday change")
}

test "rewording from the menu puts the caret after the phrase" {
  tab = open_tab("/")
  tab.click(phrase_on(2, "yesterday"))
  tab.click("Reword")
  tab.press("!")
  expect tab.value("Day’s text").contains("yesterday!.")
}

test "pointing its time at an earlier day doesn't hide a look back at a later visit" {
  tab = open_tab("/")
  move(tab, "Steam through the mountains", -1)
  tab.click(phrase_on(6, "yesterday"))
  tab.click("Link to")
  tab.click("Day 1: Stonehenge")
  expect reasons(tab, 6) == ["Conwy Castle now lies ahead, on day 6, but this looks back at it."]
}

test "a weekday that's held stays held when a sight is typed into its sentence" {
  tab = open_tab("/")
  paste_in(tab, 1, "The ferry only sails on Thursday.")
  tab.click(phrase_on(1, "Thursday"))
  tab.click("This only happens on a Thursday")
  tab.click(phrase_on(1, "Thursday"))
  tab.click("Reword")
  tab.paste("Day’s text", " to Conwy Castle")
  tab.click("Done")
  expect prose(tab, 1) == "The ferry only sails on Thursday to Conwy Castle."
}
