// Counts and sights that have no link are watched, and marked when they're due to be reread.
import test_tabs { css, open_tab }
import ../helpers/page_steps {
  due, from_tour_menu, list_visit, move, paste_in, prose, reasons, standing,
}

with test_tabs

const wales = "This is our last night in Wales. The following day is a long one."

test "counts are due while the route differs from when each was last read" {
  set_time_limit(120s)
  tab = open_tab("/")
  paste_in(tab, 6, wales)
  expect standing(tab) == ["Nothing to check"]
  for _ in 0..7 { tab.click("Depart a day later") }
  expect standing(tab) == ["Nothing to check"]
  expect due(tab).is_empty() and tab.count(css("#day-6 .prose span")) == 0
  tab.click("Put back Cotswold lanes")
  expect due(tab) == ["last night", "following day"] and prose(tab, 6) == wales
  expect standing(tab) == ["2 to reread", "8 rewritten"]
  expect reasons(tab, 6)[0] == "Since you last read this, “Cotswold lanes” has joined the route."
  tab.click("Undo")
  expect due(tab).is_empty()
  tab.click("Redo")
  tab.click("Still true: “last night” on day 7")
  expect due(tab) == ["following day"] and standing(tab)[0] == "1 to reread"
  tab.click("Set aside Cotswold lanes")
  expect due(tab) == ["last night"]
  expect reasons(tab, 6) == ["Since you last read this, “Cotswold lanes” has left the route."]
}

test "a sight is due while it's on another side, or off the route" {
  set_time_limit(120s)
  tab = open_tab("/")
  paste_in(tab, 6, "You will know the towers from our visit to Conwy Castle.")
  tab.click("Put back Cotswold lanes")
  expect due(tab).is_empty()
  move(tab, "Towers and terraces", 1)
  expect due(tab) == ["Conwy Castle"]
  expect reasons(tab, 6) == ["Conwy Castle now lies ahead, on day 7."]
  move(tab, "Towers and terraces", -1)
  tab.click("Edit day 9")
  tab.click("Remove: Bodleian Library")
  expect due(tab) == ["Bodleian Library"]
  tab.click("Done")
  expect due(tab) == ["Bodleian Library"]
  expect reasons(tab, 8) == ["Bodleian Library is now off the route."]
  list_visit(tab, 9, "Bodleian Library")
  expect due(tab).is_empty()
}

test "adding a new sight reads its name on that day, and on no other" {
  set_time_limit(120s)
  tab = open_tab("/")
  paste_in(tab, 6, "The highlight is Harlech Castle.")
  paste_in(tab, 7, "Chester is older than Harlech Castle.")
  list_visit(tab, 6, "Harlech Castle")
  expect due(tab) == ["Harlech Castle"] and tab.count(css("#day-7 .prose .due")) == 1
  tab.reload()
  expect due(tab) == ["Harlech Castle"] and tab.count(css("#day-7 .prose .due")) == 1
  tab.click("Edit day 6")
  tab.click("Remove: Harlech Castle")
  tab.click("Done")
  expect due(tab) == ["Harlech Castle"] and tab.count(css("#day-6 .prose .due")) == 1
  expect reasons(tab, 6) == ["Harlech Castle is now off the route."]
}

test "words that are unlinked, or not about the tour, aren't watched" {
  set_time_limit(120s)
  (tab, text) = (open_tab("/"), "The siege lasted ten days. We begin a two-day tour of Snowdonia.")
  paste_in(tab, 5, text)
  tab.click(css("#day-5 .phrase"))
  tab.click("Unlink, and keep “a two-day tour”")
  tab.click("Put back Cotswold lanes")
  expect due(tab) == ["ten days"]
  tab.click("Not about the tour: “ten days” on day 6")
  tab.reload()
  tab.click("Set aside Over the Mendips")
  expect due(tab).is_empty() and prose(tab, 5) == text
}

test "both of a note's buttons can be undone" {
  set_time_limit(120s)
  tab = open_tab("/")
  paste_in(tab, 6, wales)
  tab.click("Put back Cotswold lanes")
  for button in ["Still true", "Not about the tour"] {
    tab.click("{button}: “following day” on day 7")
    expect due(tab) == ["last night"]
    tab.click("Undo")
    expect due(tab) == ["last night", "following day"]
  }
}

test "setting a day aside isn't reading it, and nothing is due while it's there" {
  set_time_limit(120s)
  tab = open_tab("/")
  paste_in(tab, 6, wales)
  tab.click("Set aside Steam through the mountains")
  tab.click("Put back Cotswold lanes")
  tab.reload()
  expect due(tab).is_empty()
  tab.click("Put back Steam through the mountains")
  expect due(tab) == ["last night", "following day"]
}

test "only typing in its own sentence reads a count, and a copy marks what's due" {
  set_time_limit(120s)
  tab = open_tab("/")
  both: List<Text> = ["last night", "following day"]
  paste_in(tab, 6, wales)
  tab.click("Put back Cotswold lanes")
  from_tour_menu(tab, "Accept all rewrites")
  expect due(tab) == both
  tab.click("Edit day 7")
  for character in " Bring a coat.".chars { tab.paste("Day’s text", "{character}") }
  tab.click("Done")
  expect due(tab) == both and prose(tab, 6) == "{wales} Bring a coat."
  tab.reload()
  expect due(tab) == both
  from_tour_menu(tab, "Save to a file")

  other = open_tab("/", browser: "other")
  other.add_file("tour.json", "application/json", tab.downloads()[0].body)
  from_tour_menu(other, "Open or start another…")
  other.drop_files(css(".drop-zone"), ["tour.json"])
  expect due(other) == both
  from_tour_menu(other, "Copy as text")
  expect (other.copied() else "").lines().filter(line => line.contains("REREAD")) == [
    "This is our last night [REREAD] in Wales. The following day [REREAD] is a long one. Bring a coat.",
  ]
  expect other.is_visible("Copied, with 2 to reread marked [REREAD].")

  other.click("Edit day 7")
  for _ in 0.." one. Bring a coat.".size { other.press("left") }
  for _ in 0.."long".size { other.press("backspace") }
  other.paste("Day’s text", "short")
  other.click("Done")
  expect prose(other, 6) == "{wales.replace("long", "short")} Bring a coat."
  expect due(other) == ["last night"]
}

test "the count in the bar leads to each in turn, and flags keep their own" {
  set_time_limit(120s)
  tab = open_tab("/")
  paste_in(tab, 6, wales)
  paste_in(tab, 8, "It took ten days.")
  tab.click("Set aside Bath on foot")
  expect standing(tab)[..2] == ["3 to check", "3 to reread"]
  for words in ["last night", "following day", "ten days", "last night"] {
    tab.click(css(".standing .rereads"))
    expect tab.texts(css(".note:focus b")) == ["Reread “{words}”"]
  }
}

test "a day has a badge on the route, and shows what dropping a held day would do" {
  set_time_limit(120s)
  tab = open_tab("/")
  paste_in(tab, 6, wales)
  tab.focus("Move Over the Mendips")
  for key in ["space", "up"] { tab.press(key) }
  expect tab.texts(css(".stop:has(.rereads) .title")) == ["Steam through the mountains"]
  expect tab.texts(css(".rail .rereads")) == ["2"] and due(tab).is_empty()
  tab.press("escape")
  expect tab.count(css(".rail .rereads")) == 0
  move(tab, "Over the Mendips", -1)
  expect tab.texts(css(".rail .rereads")) == ["2"]
}

test "a printout keeps the notes about words to reread, without their buttons" {
  set_time_limit(120s)
  tab = open_tab("/")
  paste_in(tab, 6, "It took ten days.")
  tab.click("Put back Cotswold lanes")
  expect tab.is_visible("Still true: “ten days” on day 7")
  tab.set_printing(true)
  expect tab.is_visible("Reread “ten days”")
  expect tab.is_visible("Since you last read this, “Cotswold lanes” has joined the route.")
  expect not tab.is_visible("Still true: “ten days” on day 7")
}

test "the bar fits any screen with flags, rewrites and words to reread" {
  set_time_limit(120s)
  tab = open_tab("/")
  paste_in(tab, 6, wales)
  tab.click("Set aside Bath on foot")
  for width in [360, 660, 1040] {
    tab.resize(width, 740)
    expect not tab.overflows_horizontally(css("html"))
  }
}

// The last release with no watches saved this. It's the sample, with other prose on days 4 and 6.
const unwatched_tour: [u8] = embed "unwatched_tour.json"

test "a tour from an earlier release counts as read when it's first opened" {
  set_time_limit(120s)
  tab = open_tab("/")
  tab.store(:local, "tour", unwatched_tour.utf8_lossy())
  tab.reload()
  expect prose(tab, 4) == "Conwy is our base for the next two nights." and prose(tab, 6) == wales
  expect standing(tab) == ["1 to check"]
  expect reasons(tab, 4)
    == ["This doesn’t fit the tour, where it would be “the next three nights”."]
  tab.click("Put back Cotswold lanes")
  expect standing(tab)[..2] == ["1 to check", "2 to reread"]
  tab.reload()
  expect due(tab) == ["last night", "following day"]
}
