import test_tabs { open_tab }
import ../helpers/page_steps { standing, titles }

with test_tabs

test "the bar adds up the flags and the rewrites, and changes can be undone and redone" {
  tab = open_tab("/")
  expect standing(tab) == ["Nothing to check"] and tab.is_disabled("Undo")
  tab.click("Set aside Bath on foot")
  tab.click("Depart a day later")
  expect standing(tab) == ["2 to check", "3 rewritten"]
  tab.click("Undo")
  expect standing(tab) == ["3 to check", "4 rewritten"] and tab.value("Departs") == "2027-05-10"
  tab.press("control+z")
  expect standing(tab) == ["Nothing to check"] and tab.is_disabled("Undo")
  tab.press("control+shift+z")
  tab.click("Redo")
  expect standing(tab) == ["2 to check", "3 rewritten"] and tab.is_disabled("Redo")
}

test "flags, rewrites and spare days are still there after a reload" {
  tab = open_tab("/")
  tab.click("Set aside Bath on foot")
  tab.reload()
  expect standing(tab) == ["3 to check", "4 rewritten"]
  tab.click("Put back Bath on foot")
  expect standing(tab) == ["Nothing to check"]
}

test "two tabs share the tour, and neither can undo the other's work" {
  set_time_limit(120s)
  (first, second) = (open_tab("/"), open_tab("/"))
  first.click("Set aside Bath on foot")
  second.click("Set aside Over the Mendips")
  expect titles(first).size == 6 and titles(second) == titles(first)
  expect first.is_disabled("Undo")
}

test "the tour can still be changed when the browser won't save it" {
  tab = open_tab("/")
  tab.set_storage_full(true)
  tab.click("Set aside Bath on foot")
  expect titles(tab).size == 7
  expect tab.screen().contains("saved")
}

test "a saved tour in which two days share an id isn't trusted" {
  tab = open_tab("/")
  tab.click("Set aside Bath on foot")
  saved = tab.stored(:local, "tour") else panic("nothing was saved")
  tab.store(:local, "tour", saved.replace(`"id":3,`, `"id":4,`))
  tab.reload()
  expect tab.screen().contains("couldn’t be read") and titles(tab).size == 8
}
