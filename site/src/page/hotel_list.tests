import test_tabs { BrowserTab, css, open_tab }
import ./steps { move }

with test_tabs

fn rows(tab: BrowserTab) -> List<Text> {
  tab.texts(css(".hotels tbody td")).chunks(5).map(cells => cells.join(" | "))
}

test "the hotels are listed with their dates and nights" {
  tab = open_tab("/")
  expect rows(tab) == [
    "The Pulteney Lodge | Bath | Mon 10 May | Thu 13 May | 3",
    "The Harbour Arms | Conwy | Thu 13 May | Sun 16 May | 3",
    "The Mortimer Inn | Ludlow | Sun 16 May | Mon 17 May | 1",
  ]
  expect tab.texts(css(".total")) == ["7 nights booked, for 7 overnight stops"]
}

test "a stay that's split becomes two bookings, and the nights still add up" {
  tab = open_tab("/")
  move(tab, "Bath on foot", 2)
  tab.click("Set aside Chester and Ludlow")
  tab.click("Depart a day later")
  expect rows(tab) == [
    "The Pulteney Lodge | Bath | Tue 11 May | Thu 13 May | 2",
    "The Harbour Arms | Conwy | Thu 13 May | Fri 14 May | 1",
    "The Pulteney Lodge | Bath | Fri 14 May | Sat 15 May | 1",
    "The Harbour Arms | Conwy | Sat 15 May | Mon 17 May | 2",
  ]
  expect tab.texts(css(".total")) == ["6 nights booked, for 6 overnight stops"]
}

test "no column is cut off, at the narrowest width of each layout" {
  tab = open_tab("/")
  for width in [1220, 965, 650] {
    tab.resize(width, 800)
    (table, total) = (tab.bounding_box(css(".hotels table")), tab.bounding_box(css(".hotels")))
    expect table.x + table.width <= total.x + total.width
      and not tab.overflows_horizontally(css(".hotels div:has(> table)"))
  }
}
