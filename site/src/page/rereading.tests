// Counts and sights that have no link are watched, and marked when they're due to be reread.
import test_tabs { css, open_tab }
import ./steps { due, list_visit, move, paste_in, prose, reasons }

with test_tabs

const wales = "This is our last night in Wales. The following day is a long one."

test "counts are due while the route differs from when each was last read" {
  set_time_limit(120s)
  tab = open_tab("/")
  paste_in(tab, 6, wales)
  for _ in 0..7 { tab.click("Depart a day later") }
  expect due(tab).is_empty() and tab.count(css("#day-6 .prose span")) == 0
  tab.click("Put back Cotswold lanes")
  expect due(tab) == ["last night", "following day"] and prose(tab, 6) == wales
  expect reasons(tab, 6)[0] == "Since you last read this, “Cotswold lanes” has joined the route."
  tab.click("Undo")
  expect due(tab).is_empty()
  tab.click("Redo")
  tab.click("Still true: “last night” on day 7")
  expect due(tab) == ["following day"]
  tab.click("Set aside Cotswold lanes")
  expect due(tab) == ["last night"]
  expect reasons(tab, 6) == ["Since you last read this, “Cotswold lanes” has left the route."]
}

test "a sight is due while it's on another side, or off the route" {
  set_time_limit(120s)
  tab = open_tab("/")
  paste_in(tab, 6, "You will know the towers from our visit to Conwy Castle.")
  tab.click("Put back Cotswold lanes")
  expect due(tab).is_empty()
  move(tab, "Towers and terraces", 1)
  expect due(tab) == ["Conwy Castle"]
  expect reasons(tab, 6) == ["Conwy Castle now lies ahead, on day 7."]
  move(tab, "Towers and terraces", -1)
  tab.click("Edit day 9")
  tab.click("Remove: Bodleian Library")
  expect due(tab) == ["Bodleian Library"]
  tab.click("Done")
  expect due(tab) == ["Bodleian Library"]
  expect reasons(tab, 8) == ["Bodleian Library is now off the route."]
  list_visit(tab, 9, "Bodleian Library")
  expect due(tab).is_empty()
}

test "words that are unlinked, or not about the tour, aren't watched" {
  set_time_limit(120s)
  (tab, text) = (open_tab("/"), "The siege lasted ten days. We begin a two-day tour of Snowdonia.")
  paste_in(tab, 5, text)
  tab.click(css("#day-5 .phrase"))
  tab.click("Unlink, and keep “a two-day tour”")
  tab.click("Put back Cotswold lanes")
  expect due(tab) == ["ten days"]
  tab.click("Not about the tour: “ten days” on day 6")
  tab.reload()
  tab.click("Set aside Over the Mendips")
  expect due(tab).is_empty() and prose(tab, 5) == text
}

test "both of a note's buttons can be undone" {
  set_time_limit(120s)
  tab = open_tab("/")
  paste_in(tab, 6, wales)
  tab.click("Put back Cotswold lanes")
  for button in ["Still true", "Not about the tour"] {
    tab.click("{button}: “following day” on day 7")
    expect due(tab) == ["last night"]
    tab.click("Undo")
    expect due(tab) == ["last night", "following day"]
  }
}

test "setting a day aside isn't reading it, and nothing is due while it's there" {
  set_time_limit(120s)
  tab = open_tab("/")
  paste_in(tab, 6, wales)
  tab.click("Set aside Steam through the mountains")
  tab.click("Put back Cotswold lanes")
  tab.reload()
  expect due(tab).is_empty()
  tab.click("Put back Steam through the mountains")
  expect due(tab) == ["last night", "following day"]
}
