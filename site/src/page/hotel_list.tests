import test_tabs { BrowserTab, css, open_tab }
import ../helpers/page_steps { from_tour_menu, move, paste_in, standing }

with test_tabs

fn rows(tab: BrowserTab) -> List<Text> {
  tab.texts(css(".hotels tbody td")).chunks(5).map(cells => cells.join(" | "))
}

test "the hotels are listed with their dates and nights" {
  tab = open_tab("/")
  expect rows(tab) == [
    "The Pulteney Lodge | Bath | Mon 10 May | Thu 13 May | 3",
    "The Harbour Arms | Conwy | Thu 13 May | Sun 16 May | 3",
    "The Mortimer Inn | Ludlow | Sun 16 May | Mon 17 May | 1",
  ]
  expect tab.texts(css(".total")) == ["7 nights booked, for 7 overnight stops"]
}

test "a stay that's split becomes two bookings, and the nights still add up" {
  tab = open_tab("/")
  move(tab, "Bath on foot", 2)
  tab.click("Set aside Chester and Ludlow")
  tab.click("Depart a day later")
  expect rows(tab) == [
    "The Pulteney Lodge | Bath | Tue 11 May | Thu 13 May | 2",
    "The Harbour Arms | Conwy | Thu 13 May | Fri 14 May | 1",
    "The Pulteney Lodge | Bath | Fri 14 May | Sat 15 May | 1",
    "The Harbour Arms | Conwy | Sat 15 May | Mon 17 May | 2",
  ]
  expect tab.texts(css(".total")) == ["6 nights booked, for 6 overnight stops"]
}

test "no column is cut off, at the narrowest width of each layout" {
  tab = open_tab("/")
  for width in [1220, 965, 650] {
    tab.resize(width, 800)
    (table, total) = (tab.bounding_box(css(".hotels table")), tab.bounding_box(css(".hotels")))
    expect table.x + table.width <= total.x + total.width
      and not tab.overflows_horizontally(css(".hotels div:has(> table)"))
  }
}

fn copied_list(tab: BrowserTab) -> List<Text> {
  from_tour_menu(tab, "Copy hotel list")
  (tab.copied() else "").lines().map(line => Text(line))
}

fn set_hotel(tab: BrowserTab, day: Int, hotel: Str) {
  tab.click("Edit day {day}")
  tab.type("Hotel", hotel)
  tab.click("Done")
}

test "the hotel list is copied, which changes nothing" {
  tab = open_tab("/")
  saved = tab.stored(:local, "tour")
  from_tour_menu(tab, "Copy hotel list")
  expect tab.copied() == """
    Castles & Crescents
    The Pulteney Lodge, Bath: Mon 10 May 2027 to Thu 13 May 2027, 3 nights
    The Harbour Arms, Conwy: Thu 13 May 2027 to Sun 16 May 2027, 3 nights
    The Mortimer Inn, Ludlow: Sun 16 May 2027 to Mon 17 May 2027, 1 night
    7 nights in all

    """
  expect tab.is_visible("Copied.") and tab.is_disabled("Undo")
  expect tab.stored(:local, "tour") == saved
}

test "the copy goes by the route and the departure as they are now" {
  set_time_limit(120s)
  tab = open_tab("/")
  expect copied_list(tab).last() == "7 nights in all"
  tab.click("Put back Cotswold lanes")
  tab.type("Departs", "2027-12-30")
  expect copied_list(tab)[1..] == [
    "The Pulteney Lodge, Bath: Thu 30 Dec 2027 to Mon 3 Jan 2028, 4 nights",
    "The Harbour Arms, Conwy: Mon 3 Jan 2028 to Thu 6 Jan 2028, 3 nights",
    "The Mortimer Inn, Ludlow: Thu 6 Jan 2028 to Fri 7 Jan 2028, 1 night",
    "8 nights in all",
  ]
}

test "a copy isn't a step to undo, and doesn't lose the steps to redo" {
  set_time_limit(120s)
  tab = open_tab("/")
  at_first = copied_list(tab)
  tab.click("Put back Cotswold lanes")
  tab.click("Depart a day later")
  later = copied_list(tab)
  expect later[1] == "The Pulteney Lodge, Bath: Tue 11 May 2027 to Sat 15 May 2027, 4 nights"
  for _ in 0..2 { tab.click("Undo") }
  expect copied_list(tab) == at_first and tab.is_disabled("Undo")
  for _ in 0..2 { tab.click("Redo") }
  expect copied_list(tab) == later
}

test "flags and words to reread neither appear in the copy nor stop it" {
  set_time_limit(120s)
  (tab, has_watch) = (open_tab("/"), each(false, true))
  if has_watch { paste_in(tab, 5, "The siege lasted ten days.") }
  tab.click("Set aside Bath on foot")
  tab.click("Set aside Chester and Ludlow")
  expect standing(tab)[0] == "4 to check" and standing(tab).has("1 to reread") == has_watch
  expect copied_list(tab)[1..] == [
    "The Pulteney Lodge, Bath: Mon 10 May 2027 to Wed 12 May 2027, 2 nights",
    "The Harbour Arms, Conwy: Wed 12 May 2027 to Sat 15 May 2027, 3 nights",
    "5 nights in all",
  ]
  expect tab.is_visible("Copied.")
}

test "the copy tells hotels apart by name and town, and not by case" {
  set_time_limit(120s)
  tab = open_tab("/")
  set_hotel(tab, 2, "the pulteney lodge")
  for day in [6, 7] { set_hotel(tab, day, "The Castle Hotel") }
  expect copied_list(tab)[1..] == [
    "The Pulteney Lodge, Bath: Mon 10 May 2027 to Thu 13 May 2027, 3 nights",
    "The Harbour Arms, Conwy: Thu 13 May 2027 to Sat 15 May 2027, 2 nights",
    "The Castle Hotel, Conwy: Sat 15 May 2027 to Sun 16 May 2027, 1 night",
    "The Castle Hotel, Ludlow: Sun 16 May 2027 to Mon 17 May 2027, 1 night",
    "7 nights in all",
  ]
}

test "a stay that's split is copied as two lines, so no night is booked twice" {
  set_time_limit(120s)
  tab = open_tab("/")
  move(tab, "Bath on foot", 2)
  expect copied_list(tab)[1..] == [
    "The Pulteney Lodge, Bath: Mon 10 May 2027 to Wed 12 May 2027, 2 nights",
    "The Harbour Arms, Conwy: Wed 12 May 2027 to Thu 13 May 2027, 1 night",
    "The Pulteney Lodge, Bath: Thu 13 May 2027 to Fri 14 May 2027, 1 night",
    "The Harbour Arms, Conwy: Fri 14 May 2027 to Sun 16 May 2027, 2 nights",
    "The Mortimer Inn, Ludlow: Sun 16 May 2027 to Mon 17 May 2027, 1 night",
    "7 nights in all",
  ]
}

fn can_copy_list(tab: BrowserTab) -> Bool {
  tab.click("Tour")
  is_disabled = tab.is_disabled("Copy hotel list")
  tab.press("escape")
  not is_disabled
}

test "there's no list to copy until a day on the route has a hotel" {
  set_time_limit(120s)
  tab = open_tab("/")
  from_tour_menu(tab, "Open or start another…")
  tab.click("Start a blank tour")
  expect not can_copy_list(tab)
  tab.type("Departs", "2027-05-10")
  tab.click("Add a day")
  tab.type("Day’s title", "Out")
  expect not can_copy_list(tab)
  tab.type("Hotel", "The Swan")
  tab.click("Add a day")
  expect copied_list(tab)
    == ["Untitled tour", "The Swan: Mon 10 May 2027 to Tue 11 May 2027, 1 night", "1 night in all"]
  tab.click("Set aside Out")
  expect not can_copy_list(tab)
}
