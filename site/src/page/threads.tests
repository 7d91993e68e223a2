import test_tabs { BrowserTab, css, open_tab }
import ../helpers/page_steps { move }

with test_tabs

fn thread(days: Str) -> Text { css("g[data-days='{days}']") }

fn has_state(tab: BrowserTab, days: Str, state: Str) -> Bool {
  tab.count(css("g.{state}[data-days='{days}']")) == 1
}

test "the sample has a thread for each look back or ahead" {
  tab = open_tab("/")
  expect tab.count(css(".threads g")) == 7
  for days in ["1 to 2", "2 to 1", "3 to 4", "4 to 3", "5 to 6", "6 to 5", "7 to 2"] {
    expect has_state(tab, days, "linked")
  }
}

test "threads follow their days, and show which are rewritten or flagged" {
  tab = open_tab("/")
  move(tab, "Bath on foot", 1)
  move(tab, "Steam through the mountains", -1)
  expect tab.count(css(".threads g.linked")) == 0
  for days in ["1 to 3", "3 to 1", "2 to 4", "4 to 2", "7 to 3"] {
    expect has_state(tab, days, "rewritten")
  }

  expect has_state(tab, "5 to 6", "flagged") and has_state(tab, "6 to 5", "flagged")
}

test "a thread's ends are level with its two rows" {
  tab = open_tab("/")
  rows = tab.bounding_boxes(css(".route li"))
  line = tab.bounding_box(thread("7 to 2"))
  expect rows[1].y < line.y < rows[1].y + rows[1].height
  expect rows[6].y < line.y + line.height < rows[6].y + rows[6].height
}
