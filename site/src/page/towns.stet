// Gives each overnight town a color, which it keeps however the days are shuffled.
import ../rules/names { Name }
import ../rules/tour { Day, Tour }

const color_count = 6

// Returns 0, which is grey, for a day with no overnight stop.
pub fn color_of(tour: Tour, day: Day) -> Int {
  if not day.is_overnight() { return 0 }
  var towns = List<Name>()
  for other in (tour.days + tour.spare).sorted_by(other => other.id) {
    if other.is_overnight() and not towns.any(town => town.matches(other.ends_in)) {
      towns.push(other.ends_in)
    }
  }

  (towns.find_where(town => town.matches(day.ends_in)) else 0) % color_count + 1
}

// Gives "Bath → Conwy", or just "Bath" for a day that ends where it starts.
pub fn journey(day: Day) -> Text {
  if day.starts_in.matches(day.ends_in) { return day.ends_in.text }
  "{day.starts_in.text} → {day.ends_in.text}".trim()
}
