import test_tabs { open_tab }
import ../helpers/page_steps {
  flagged, load_first_release_tour, move, paste_in, phrases, prose, reasons, standing, write,
}

with test_tabs

test "a weekday and its date are one phrase, which is flagged when the departure moves" {
  tab = open_tab("/")
  write(tab, 1, "We join the coach on Monday 10 May.")
  expect standing(tab) == ["Nothing to check"]
  tab.click("Depart a day later")
  expect prose(tab, 1) == "We join the coach on Monday 10 May."
  expect phrases(tab, 1) == ["Monday 10 May"]
  expect reasons(tab, 1) == ["This day falls on Tuesday 11 May 2027."]
  tab.type("Departs", "2027-05-17")
  expect flagged(tab) == ["Monday 10 May"]
  expect reasons(tab, 1) == ["This day falls on Monday 17 May 2027."]
}

test "a date follows the visit that its sentence names" {
  set_time_limit(120s)
  tab = open_tab("/")
  write(tab, 2, "We see Conwy Castle on Friday, May 14th.")
  expect standing(tab) == ["Nothing to check"]
  tab.click("Set aside Over the Mendips")
  expect prose(tab, 2) == "We see Conwy Castle on Friday, May 14th."
  expect reasons(tab, 2) == ["Day 4 falls on Thursday 13 May 2027."]
  tab.click("Depart a day later")
  expect phrases(tab, 2) == ["Friday, May 14th"] and reasons(tab, 2).is_empty()
}

test "a date can be a week away, and its year is only checked if it's written" {
  tab = open_tab("/")
  write(tab, 1, "We set off on Monday 10th May 2027. We are home on Monday 17 May.")
  expect standing(tab) == ["Nothing to check"]
  tab.type("Departs", "2032-05-10")
  expect phrases(tab, 1) == ["Monday 10th May 2027", "Monday 17 May"]
  expect flagged(tab) == ["Monday 10th May 2027"]
  expect reasons(tab, 1) == ["This day falls on Monday 10 May 2032."]
}

test "a look back with a date is flagged once its visit lies ahead, or is set aside" {
  set_time_limit(120s)
  tab = open_tab("/")
  write(tab, 6, "We saw Conwy Castle on Friday 14 May.")
  move(tab, "Towers and terraces", 1)
  tab.click("Depart a day earlier")
  expect reasons(tab, 6)
    == ["Conwy Castle now lies ahead, on day 6, Friday 14 May 2027, but this looks back at it."]
  tab.click("Set aside Towers and terraces")
  expect reasons(tab, 6)
    == ["Conwy Castle is no longer on the route. No day of the tour fits this."]
}

test "a rewrite never puts a weekday in front of a date" {
  set_time_limit(120s)
  tab = open_tab("/")
  write(tab, 2, "We save the gorge for tomorrow, 12 May.")
  move(tab, "Over the Mendips", 1)
  expect prose(tab, 2) == "We save the gorge for tomorrow, 12 May."
  expect reasons(tab, 2) == ["Day 4 now falls on a Thursday."]
}

test "a date that no day has is flagged until one does, and then follows that day" {
  tab = open_tab("/")
  write(tab, 1, "We leave London on Monday 24 May.")
  expect reasons(tab, 1) == ["No day of the tour fits this."]
  tab.type("Departs", "2027-05-24")
  expect standing(tab) == ["Nothing to check"]
  tab.click("Depart a day earlier")
  expect reasons(tab, 1) == ["This day falls on Sunday 23 May 2027."]
}

test "a date just past the end of the tour is mended by a longer tour" {
  set_time_limit(120s)
  tab = open_tab("/")
  write(tab, 1, "We are home on Tuesday 18 May.")
  expect flagged(tab) == ["Tuesday 18 May"]
  tab.click(each("Add a day", "Put back Cotswold lanes"))
  expect reasons(tab, 1).is_empty()
}

test "the dates that the first release saved are checked, even on a spare day" {
  tab = open_tab("/")
  load_first_release_tour(tab)
  expect standing(tab) == ["Nothing to check"]
  tab.click("Put back Cotswold lanes")
  tab.click("Depart a day later")
  expect prose(tab, 1) == "We join the coach on Monday 10 May. We are home on Monday 17 May."
  expect flagged(tab) == [
    "Monday 10 May", "Monday 17 May", "Friday, May 14th", "Wednesday", "Thursday 13 May",
    "Friday 14 May",
  ]
}

test "a weekday is held by a date anywhere in its sentence, and by none in another" {
  set_time_limit(120s)
  tab = open_tab("/")
  time = each("Monday morning, 10 May", "Monday (10 May)", "Monday 10/5")
  paste_in(tab, 1, "We join the coach on {time}. We see Wells Cathedral on Wednesday.")
  expect standing(tab) == ["Nothing to check"]
  tab.click("Depart a day later")
  expect prose(tab, 1) == "We join the coach on {time}. We see Wells Cathedral on Thursday."
  expect flagged(tab) == ["Monday", "Wednesday market"]
  expect reasons(tab, 1) == ["This day now falls on a Tuesday."]
}

test "an hour and a month aren't a date" {
  tab = open_tab("/")
  paste_in(tab, 1, "We join the coach on Monday at 9.30, with the May blossom out.")
  tab.click("Depart a day later")
  expect prose(tab, 1) == "We join the coach on Tuesday at 9.30, with the May blossom out."
}

test "a new day mends a “tomorrow” and a date that had no day, and Undo brings back their flags" {
  set_time_limit(120s)
  tab = open_tab("/")
  tab.click("Set aside Home by way of Oxford")
  paste_in(tab, 7, "Tomorrow we go home. We are back on Monday 17 May.")
  no_day = "No day of the tour fits this."
  expect flagged(tab) == ["Tomorrow", "Monday 17 May"]
  expect reasons(tab, 7).count(reason => reason == no_day) == 2
  tab.click("Add a day")
  expect flagged(tab).is_empty()
  tab.click("Undo")
  expect flagged(tab) == ["Tomorrow", "Monday 17 May"]
  expect reasons(tab, 7).count(reason => reason == no_day) == 2
}
