// Only words that have been true are rewritten. The rest stay as typed, with a flag and an offer.
import test_tabs { css, open_tab }
import ./steps { flagged, prose, reasons, rewritten, write }

with test_tabs

fn offer_of(words: Str) -> Text { "This doesn’t fit the tour, where it would be “{words}”." }

test "a wrong guess keeps its words and its flag until it's unlinked" {
  set_time_limit(120s)
  (tab, text) = (open_tab("/"), "We begin a two-day tour of Snowdonia.")
  write(tab, 4, text)
  expect prose(tab, 4) == text and flagged(tab) == ["a two-day tour"]
  expect reasons(tab, 4) == [offer_of("an eight-day tour")]
  tab.click("Set aside Over the Mendips")
  tab.click("Tour")
  tab.click("Accept all rewrites")
  tab.reload()
  expect prose(tab, 4) == text and flagged(tab) == ["a two-day tour"]
  expect reasons(tab, 4) == [offer_of("a seven-day tour")]
  tab.click(css("#day-4 .phrase"))
  tab.click("Unlink, and keep “a two-day tour”")
  expect prose(tab, 4) == text and reasons(tab, 4).is_empty()
}

test "a plan for another night and a day in history read as typed" {
  set_time_limit(120s)
  tab = open_tab("/")
  texts = [
    "We have a surprise for our last night in Bath.",
    "The cathedral fell on a Friday in 1248.",
  ]
  write(tab, 1, texts[0])
  write(tab, 3, texts[1])
  expect [prose(tab, 1), prose(tab, 3)] == texts
  tab.click("Depart a day later")
  expect [prose(tab, 1), prose(tab, 3)] == texts
}

test "the note's button puts in the new words, which are rewritten from then on" {
  set_time_limit(120s)
  tab = open_tab("/")
  write(tab, 4, "We settle in for two nights.")
  expect prose(tab, 4) == "We settle in for two nights." and flagged(tab) == ["two nights"]
  tab.click("Use “three nights” on day 4")
  expect prose(tab, 4) == "We settle in for three nights." and tab.count(css("#day-4 .note")) == 0
  tab.click("Set aside Towers and terraces")
  expect prose(tab, 4) == "We settle in for two nights." and reasons(tab, 4).is_empty()
  expect tab.texts(css("#day-4 .prose .rewritten")) == ["two nights"]
}

test "words that the tour comes to fit lose their flag, and are rewritten from then on" {
  set_time_limit(120s)
  tab = open_tab("/")
  write(tab, 7, "We settle in for two nights.")
  expect prose(tab, 7) == "We settle in for two nights." and flagged(tab) == ["two nights"]
  tab.click("Add a day")
  expect prose(tab, 7) == "We settle in for two nights." and flagged(tab).is_empty()
  tab.click("Add a day")
  expect prose(tab, 7) == "We settle in for three nights." and flagged(tab).is_empty()
  expect rewritten(tab).has("three nights")
}
