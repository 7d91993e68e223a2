// Tells the writer what a phrase is about, and why it or its day is flagged, and what has changed
// for words that are due to be reread.
import ../rules/calendar { date_at, long_date, weekday_at }
import ../rules/judge { Problem, locate }
import ../rules/meaning { Meaning, Saying, Scope, Side, Target }
import ../rules/names { Name }
import ../rules/route { Snag, wakes_in }
import ../rules/tour { Day, Tour }
import ../rules/watch { Stop, Watch, first_change, standing_of, visits_any }
import ./wording { capitalized }

const no_day_fits = "No day of the tour fits this."

pub fn subject(tour: Tour, target: Target) -> Text {
  match target {
    :this_day => "this day"
    :day_before => "the day before"
    :day(id) => tour.day(id).map(day => "“{day.heading()}”") else "a day that was deleted"
    :visit(_, name) => name.text
    :unknown => "nothing yet"
  }
}

pub fn flag(tour: Tour, today: Size, meaning: Meaning, problem: Problem) -> Text {
  is_dated = meaning.says is :dated(_, _)
  position = locate(tour, today, meaning.about) else {
    reason = missing(tour, meaning.about)
    return if is_dated and meaning.about != :unknown { "{reason} {no_day_fits}" } else { reason }
  }

  name = capitalized(subject(tour, meaning.about))
  day = if position == today { "This day" } else { "Day {position + 1}" }
  date = "{long_date(tour.departs, position)} {date_at(tour.departs, position).year}"
  match problem {
    :missing => missing(tour, meaning.about)
    :other_side(side) => {
      when = if is_dated { ", {date}" } else { "" }
      "{name} {now_on(side, position)}{when}, but this {stance(meaning.side)}."
    }
    :too_far => "{name} is {(position - today).abs()} days away, which is too far for a weekday’s name to be clear."
    :wrong_weekday => "{day} now falls on a {weekday_at(tour.departs, position).label}."
    :wrong_date => "{day} falls on {date}."
    :no_such_night => if tour.days[position].is_overnight() {
      "{day} has no night {night_named(meaning.says, tour.days[position])}."
    } else {
      "{day} has no overnight stop."
    }
    :not_a_full_day => if meaning.says is :ranked_day(:full_days_in(town), _) {
      "{day} isn’t a full day in {town.text}, since it {spent_elsewhere(tour, position, town)}."
    } else {
      "{day} isn’t a full day, since it’s the tour’s {if position == 0 { "first" } else { "last" }}."
    }
    :town_not_reached => "{day} doesn’t go there."
    :wakes_elsewhere => "{day} begins {in_town(wakes_in(tour, position).text)}."
    :not_visited(sight) => if tour.days.find_where(other => other.has_visit(sight)) is some(at) {
      "{capitalized(sight.text)} is on day {at + 1}, but {subject(tour, meaning.about)} is on day {position + 1}."
    } else {
      off_route(sight.text)
    }
    :never_true(offer) => "This doesn’t fit the tour, where it would be “{offer.text()}”."
  }
}

fn missing(tour: Tour, target: Target) -> Text {
  match target {
    :unknown => no_day_fits
    :day_before => "There’s no day before this one."
    :day(id) if tour.day(id) is none => "The day that this was about has been deleted."
    else => off_route(subject(tour, target))
  }
}

fn off_route(name: Str) -> Text { "{capitalized(name)} is no longer on the route." }

fn now_on(side: Side, position: Size) -> Text {
  match side {
    :back => "is already behind us, on day {position + 1}"
    :same_day => "is on this very day"
    :ahead => "now lies ahead, on day {position + 1}"
  }
}

table stance(side: Side) -> Str {
  :back     => "looks back at it"
  :same_day => "takes it to be today"
  :ahead    => "looks forward to it"
}

fn night_named(says: Saying, day: Day) -> Text {
  scope = match says {
    :night(counted, _) | :stay_length(counted, _) | :nights_left(counted, _) => counted
    else => Scope.same_hotel
  }

  match scope {
    :town(name) => "in {name.text}"
    :hotel(name) => "at {name.text}"
    :same_town => "in {day.ends_in.text}"
    else => "at {day.hotel.text}"
  }
}

fn spent_elsewhere(tour: Tour, position: Size, town: Name) -> Text {
  (wakes, sleeps) = (wakes_in(tour, position), tour.days[position].ends_in)
  if not wakes.matches(town) { return "wakes {in_town(wakes.text)}" }
  if sleeps.matches(town) { "has no overnight stop" } else { "ends {in_town(sleeps.text)}" }
}

fn in_town(town: Str) -> Text {
  if town.is_blank() { "somewhere that isn’t named" } else { "in {town}" }
}

pub table snag_heading(snag: Snag) -> Str {
  :wrong_morning => "Starts in the wrong town"
  :no_hotel      => "No hotel tonight"
  :no_way_home   => "No way home"
}

pub fn snag(tour: Tour, today: Size, found: Snag) -> Text {
  written_for = "This morning is written for {tour.days[today].starts_in.text}"
  wakes = in_town(wakes_in(tour, today).text)
  match found {
    :wrong_morning if today == 0 and tour.origin.is_blank() =>
      "{written_for}, but the tour has no starting town yet."
    :wrong_morning if today == 0 => "{written_for}, but the tour starts {wakes}."
    :wrong_morning => "{written_for}, but day {today} ends {wakes}."
    :no_hotel => "The tour goes on tomorrow, but this day has no overnight stop."
    :no_way_home => "This is the last day, but it ends with a night at a hotel."
  }
}

// What a phrase that isn't flagged is following.
pub fn link(tour: Tour, today: Size, meaning: Meaning) -> Text {
  position = locate(tour, today, meaning.about) else return missing(tour, meaning.about)
  day = if position == today { "this day" } else { "day {position + 1}" }
  match meaning.says {
    :tour_days(_) | :tour_nights(_) => "Follows the length of the tour."
    :night(:whole_tour, _) => "Counts the nights of the tour, as of {day}."
    :night(_, _) =>
      "Counts the nights {night_named(meaning.says, tour.days[position])}, as of {day}."
    :ranked_day(:all_days, _) => "Counts the days of the tour, as of {day}."
    :ranked_day(:full_days, _) => "Counts all days but the tour’s first and last, as of {day}."
    :ranked_day(:full_days_in(town), _) =>
      "Counts the days that wake and sleep in {town.text}, as of {day}."
    :stay_length(_, _) =>
      "Follows the length of the stay {night_named(meaning.says, tour.days[position])}."
    :nights_left(_, _) => "Counts the nights that are left {night_named(meaning.says, tour.days[position])}, as of {day}."
    :reaching_town(town, _) => "Checks whether we’ve been to {town.text} before {day}."
    :reaching_hotel(_) =>
      "Checks whether we’ve stayed at {tour.days[position].hotel.text} before {day}."
    :leaving(town) => "Checks that {day} begins in {town.text}."
    :fixed_weekday(name) => "Checks that {day} is a {name.label}."
    _ if meaning.about == :this_day => "Follows this day."
    else => "Follows {subject(tour, meaning.about)}, on {day}."
  }
}

// What has changed since these words were last read.
pub fn reread(tour: Tour, today: Size, watch: Watch) -> Text {
  if watch.last_read is :route(stops) {
    return "Since you last read this, {route_change(tour, stops)}."
  }

  name = capitalized(watch.sights[0].text)
  day = (tour.days.find_where(it => visits_any(it, watch.sights)) else today) + 1
  match standing_of(tour.days, today, watch.sights) {
    :today => "{name} is now on this very day."
    :behind => "{name} is now behind us, on day {day}."
    :ahead => "{name} now lies ahead, on day {day}."
    :off_route => "{name} is now off the route."
  }
}

fn route_change(tour: Tour, stops: [Stop]) -> Text {
  added = tour.days.filter(day => not stops.any(stop => stop.day_id == day.id)).map(day => day.id)
  dropped = stops.map(stop => stop.day_id).filter(id => tour.position_of(id) is none)
  var changes = List<Text>()
  if not added.is_empty() { changes.push("{days_named(tour, added)} joined the route") }
  if not dropped.is_empty() { changes.push("{days_named(tour, dropped)} left the route") }

  // The days that were on the route then and still are, in their old order and their new.
  before = stops.filter(stop => not dropped.has(stop.day_id))
  after = tour.days.filter(day => not added.has(day.id))
  if before.map(stop => stop.day_id) != after.map(day => day.id) {
    changes.push("the days have changed order")
  } else if first_change(before, after) is some(at) {
    change = if before[at].town.matches(after[at].ends_in) {
      "has changed its hotel"
    } else {
      "has changed its town for the night"
    }

    changes.push("{subject(tour, :day(after[at].id))} {change}")
  }

  changes.join(", and ")
}

// The subject of a sentence, with its "has" or "have".
fn days_named(tour: Tour, ids: [Int]) -> Text {
  if ids is [id] { "{subject(tour, :day(id))} has" } else { "{ids.size} days have" }
}
