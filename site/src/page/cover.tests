import test_tabs { css, open_tab }
import ../helpers/page_steps { from_tour_menu, reasons }

with test_tabs

test "the cover gives the dates of a tour with no days, and of one with a single day" {
  set_time_limit(120s)
  tab = open_tab("/")
  from_tour_menu(tab, "Open or start another…")
  tab.click("Start a blank tour")
  tab.type("Departs", "2027-05-10")
  expect tab.texts(css(".dates")) == ["Departs Monday 10 May 2027"]
  tab.click("Add a day")
  expect tab.texts(css(".dates")) == ["1 day, 0 nights · Monday 10 May 2027"]
  expect reasons(tab, 1).is_empty()
  tab.type("Hotel", "The Star")
  expect tab.texts(css(".dates")) == ["1 day, 1 night · Monday 10 May 2027"]
  expect tab.texts(css("#day-1 .note b")) == ["No way home"]
}
