// Only words that have been true are rewritten. The rest stay as typed, with a flag and an offer.
import test_tabs { css, open_tab }
import ../helpers/page_steps {
  first_release_tour, flagged, list_visit, move, paste_in, prose, reasons, rewritten, write,
}

with test_tabs

fn offer_of(words: Str) -> Text { "This doesn’t fit the tour, where it would be “{words}”." }

test "a wrong guess keeps its words and its flag until it's unlinked" {
  set_time_limit(120s)
  (tab, text) = (open_tab("/"), "We begin a two-day tour of Snowdonia.")
  write(tab, 4, text)
  expect prose(tab, 4) == text and flagged(tab) == ["a two-day tour"]
  expect reasons(tab, 4) == [offer_of("an eight-day tour")]
  tab.click("Set aside Over the Mendips")
  tab.click("Tour")
  tab.click("Accept all rewrites")
  tab.reload()
  expect prose(tab, 4) == text and flagged(tab) == ["a two-day tour"]
  expect reasons(tab, 4) == [offer_of("a seven-day tour")]
  tab.click(css("#day-4 .phrase"))
  tab.click("Unlink, and keep “a two-day tour”")
  expect prose(tab, 4) == text and reasons(tab, 4).is_empty()
}

test "a plan for another night and a day in history read as typed" {
  set_time_limit(120s)
  tab = open_tab("/")
  texts = [
    "We have a surprise for our last night in Bath.",
    "The cathedral fell on a Friday in 1248.",
  ]
  write(tab, 1, texts[0])
  write(tab, 3, texts[1])
  expect [prose(tab, 1), prose(tab, 3)] == texts
  tab.click("Depart a day later")
  expect [prose(tab, 1), prose(tab, 3)] == texts
}

test "the note's button puts in the new words, which are rewritten from then on" {
  set_time_limit(120s)
  tab = open_tab("/")
  write(tab, 4, "We settle in for two nights.")
  expect prose(tab, 4) == "We settle in for two nights." and flagged(tab) == ["two nights"]
  tab.click("Use “three nights” on day 4")
  expect prose(tab, 4) == "We settle in for three nights." and tab.count(css("#day-4 .note")) == 0
  tab.click("Set aside Towers and terraces")
  expect prose(tab, 4) == "We settle in for two nights." and reasons(tab, 4).is_empty()
  expect tab.texts(css("#day-4 .prose .rewritten")) == ["two nights"]
}

test "words that the tour comes to fit lose their flag, and are rewritten from then on" {
  set_time_limit(120s)
  tab = open_tab("/")
  write(tab, 7, "We settle in for two nights.")
  expect prose(tab, 7) == "We settle in for two nights." and flagged(tab) == ["two nights"]
  tab.click("Add a day")
  expect prose(tab, 7) == "We settle in for two nights." and flagged(tab).is_empty()
  tab.click("Add a day")
  expect prose(tab, 7) == "We settle in for three nights." and flagged(tab).is_empty()
  expect rewritten(tab).has("three nights")
}

test "a new link makes words true, or else changes what's offered" {
  tab = open_tab("/")
  paste_in(tab, 4, "We saw Stonehenge yesterday.")
  for (choice, flags) in [
    ("Day 2: The Circus", [offer_of("two days ago")][..]),
    ("Day 3: Cheddar Gorge", []),
  ] {
    tab.click(css("#day-4 .phrase", text: "yesterday"))
    tab.click("Link to")
    tab.click(choice)
    expect prose(tab, 4) == "We saw Stonehenge yesterday." and reasons(tab, 4) == flags
  }

  move(tab, "Over the Mendips", -1)
  expect prose(tab, 4) == "We saw Stonehenge two days ago."
}

test "a time that's true of a sight listed afterward is rewritten from then on" {
  tab = open_tab("/")
  paste_in(tab, 1, "Tomorrow we see Ashton Windmill.")
  list_visit(tab, 2, "Ashton Windmill")
  move(tab, "Bath on foot", 1)
  expect prose(tab, 1) == "In two days we see Ashton Windmill."
}

test "words aren't made true by a day that's only held, or a name that's half typed" {
  set_time_limit(120s)
  tab = open_tab("/")
  paste_in(tab, 4, "We settle in for two nights.")
  tab.focus("Move Steam through the mountains")
  for key in ["space", "down", "up", "space"] { tab.press(key) }
  tab.click("Edit day 6")
  tab.type("Hotel", "The Harbour Arms")
  tab.click("Done")
  expect prose(tab, 4) == "We settle in for two nights." and flagged(tab) == ["two nights"]
}

test "words that are true when the page is closed in the middle of a name have been true" {
  tab = open_tab("/")
  paste_in(tab, 4, "We settle in for two nights.")
  tab.click("Edit day 6")
  tab.type("Hotel", "Inn")
  tab.reload()
  tab.click("Set aside Towers and terraces")
  expect prose(tab, 4) == "We settle in for one night."
}

test "undoing the step that made words true brings back their flag" {
  tab = open_tab("/")
  paste_in(tab, 4, "We settle in for two nights.")
  tab.click(each("Use “three nights” on day 4", "Set aside Towers and terraces"))
  expect not flagged(tab).has("two nights")
  tab.click("Undo")
  expect prose(tab, 4) == "We settle in for two nights." and flagged(tab) == ["two nights"]
}

test "a phrase that an earlier release saved is rewritten, though it's stale when it's opened" {
  tab = open_tab("/")
  tab.store(:local, "tour", first_release_tour.utf8_lossy().replace("2027-05-10", "2027-05-11"))
  tab.reload()
  expect prose(tab, 3) == "Wednesday is market day in Wells. We dine out on Thursday."
}
