import test_tabs { open_tab }
import ../helpers/page_steps { paste_in, prose }

with test_tabs

test "a stay that shrinks to one night says where, so it isn't taken for the whole tour's" {
  tab = open_tab("/")
  paste_in(tab, 4, "Tonight is our first of three nights.")
  tab.click("Set aside Towers and terraces")
  tab.click("Set aside Steam through the mountains")
  expect prose(tab, 4) == "Tonight is our only night here."
  tab.click("Undo")
  tab.click("Undo")
  expect prose(tab, 4) == "Tonight is our first of three nights."
}

test "“here” stays when the stay grows again, after it's been accepted or typed around" {
  tab = open_tab("/")
  paste_in(tab, 4, "Tonight is our first of three nights.")
  tab.click("Set aside Towers and terraces")
  tab.click("Set aside Steam through the mountains")
  tab.click("Edit day 4")
  tab.paste("Day’s text", " We rest.")
  tab.click("Done")
  tab.click("Put back Towers and terraces")
  expect prose(tab, 4) == "Tonight is our first night here. We rest."
}
