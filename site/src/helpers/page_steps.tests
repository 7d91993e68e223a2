// Steps and questions that the page tests share. The sample's days have the ids 1 to 8, in order,
// and its spare day has the id 9.
import test_tabs { BrowserTab, css }

// Moves a day up or down the route with the keyboard.
pub fn move(tab: BrowserTab, title: Str, by: Int) {
  tab.focus("Move {title}")
  tab.press("space")
  for _ in 0..by.abs() {
    tab.press(if by < 0 { "up" } else { "down" })
  }

  tab.press("space")
}

pub fn prose(tab: BrowserTab, id: Int) -> Text { tab.texts(css("#day-{id} .prose")).join("") }

pub fn phrases(tab: BrowserTab, id: Int) -> List<Text> {
  tab.texts(css("#day-{id} .prose .phrase"))
}

pub fn rewritten(tab: BrowserTab) -> List<Text> { tab.texts(css(".prose .rewritten")) }

pub fn flagged(tab: BrowserTab) -> List<Text> { tab.texts(css(".prose .flagged")) }

pub fn due(tab: BrowserTab) -> List<Text> { tab.texts(css(".prose .due")) }

pub fn titles(tab: BrowserTab) -> List<Text> { tab.texts(css(".day h2")) }

pub fn standing(tab: BrowserTab) -> List<Text> { tab.texts(css(".standing .pill")) }

// The explanation of each flag in a day's margin.
pub fn reasons(tab: BrowserTab, id: Int) -> List<Text> { tab.texts(css("#day-{id} .note p")) }

pub fn write(tab: BrowserTab, day: Int, text: Str) {
  tab.click("Edit day {day}")
  tab.type("Day’s text", text)
  tab.click("Done")
}

// This is far quicker than `write`, which goes a key at a time.
pub fn paste_in(tab: BrowserTab, day: Int, text: Str) {
  tab.click("Edit day {day}")
  tab.type("Day’s text", "")
  tab.paste("Day’s text", text)
  tab.click("Done")
}

pub fn from_tour_menu(tab: BrowserTab, item: Str) {
  tab.click("Tour")
  tab.click(item)
}

pub fn list_visit(tab: BrowserTab, day: Int, sight: Str) {
  tab.click("Edit day {day}")
  tab.type("Visits", sight)
  tab.press("enter")
  tab.click("Done")
}

// The page's first release saved this. It has the sample's days with other prose, and no flags.
pub const first_release_tour: [u8] = embed "first_release_tour.json"

pub fn load_first_release_tour(tab: BrowserTab) {
  tab.store(:local, "tour", first_release_tour.utf8_lossy())
  tab.reload()
}

// Types over some words of a day's text, without clearing the rest.
pub fn reword(tab: BrowserTab, day: Int, words: Str, typed: Str) {
  tab.click("Edit day {day}")
  type_over(tab, words, typed)
}

// The same, in the day that's open, wherever its caret is.
pub fn type_over(tab: BrowserTab, words: Str, typed: Str) {
  tab.press("control+end")
  text = tab.value("Day’s text")
  (before, some(after)) = text.cut_text(words) else panic("the day has those words")
  for _ in 0..after.char_count() { tab.press("left") }
  for _ in 0..words.char_count() { tab.press("shift+left") }
  tab.paste("Day’s text", typed)
  expect tab.value("Day’s text") == "{before}{typed}{after}"
  tab.click("Done")
}

pub fn remove_visit(tab: BrowserTab, day: Int, sight: Str) {
  tab.click("Edit day {day}")
  tab.click("Remove: {sight}")
  tab.click("Done")
}

pub fn move_visit(tab: BrowserTab, sight: Str, from: Int, to: Int) {
  remove_visit(tab, from, sight)
  list_visit(tab, to, sight)
}
