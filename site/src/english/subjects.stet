// Guesses what a phrase is about from the rest of its sentence. A wrong guess can be corrected on
// the page, and a phrase that fits nothing is flagged.
import ../rules/calendar { falls_on, weekday_at }
import ../rules/judge { locate }
import ../rules/meaning { Meaning, Saying, Side, Target, side_of }
import ./own_verbs
import ./places { Mention }
import ./setting { Setting }
import ./spots { Spot }
import ./tenses
import ./time_spots
import ./verbs

pub fn day_target(setting: Setting, position: Size) -> Target {
  if position == setting.today { :this_day } else { :day(setting.tour.days[position].id) }
}

pub fn visit_target(mention: Mention) -> Target { :visit(mention.day_id, mention.name) }

// For a phrase that says when. It's about a visit that bears it out, or else one that it's plainly
// meant for, even if it has the day wrong, or else the day that its words point to.
pub fn timed_meaning(setting: Setting, spot: Spot) -> Meaning? {
  today = setting.today
  side = side_meant(setting, spot)
  pointed_at = days_fitting(setting, spot.says, side)
    .filter(at => at != today or not is_another_week(setting, spot))
  if spot.says is :weekday(_)
      and side is none
      and (pointed_at.has(today) or says_it_is(setting, spot)) {
    return Meaning { about: :this_day, side: :same_day, says: spot.says }
  }

  seen = if side == :back { seen_at(setting, spot) } else { [] }
  bearing_out = setting.mentions.filter(
    mention => setting.passage.same_stretch(mention.at, spot.first)
      and (seen.is_empty() or seen.has(mention))
      and mention.position is some(at)
      and pointed_at.has(at)
  )
  if bearing_out.is_empty() and spot.needs_visit { return none }

  visit = nearest(setting, bearing_out, spot.first)
    else likeliest(setting, seen, spot.first, side)
    else visit_meant(setting, spot, side)
  about = if visit is some(mention) {
    visit_target(mention)
  } else {
    day_meant(setting, spot, pointed_at).map(at => day_target(setting, at)) else Target.unknown
  }

  side_now = locate(setting.tour, today, about).map(at => side_of(today, at)) else Side.ahead
  Meaning { about, side: side else side_now, says: spot.says }
}

// Whether a weekday that's also today's is said of another week, as in "next Monday", or of a visit
// that's on that other Monday.
fn is_another_week(setting: Setting, spot: Spot) -> Bool {
  if spot.says is not :weekday(_) { return false }
  if setting.passage.previous(spot.first) is "next" | "last" {
    return setting.passage.previous(spot.first - 1) is not "our" | "your" | "the" | "this"
  }

  visited = visits_in_view(setting, spot).filter_map(mention => mention.position)
  not visited.has(setting.today) and visited.any(at => (at - setting.today) % 7 == 0)
}

fn day_meant(setting: Setting, spot: Spot, pointed_at: [Size]) -> Size? {
  :dated(weekday, _) =
    spot.says else return stop_meant(setting, spot, pointed_at) else pointed_at.first()
  if says_it_is(setting, spot) { return setting.today }

  // A long tour may have more than one "10th".
  pointed_at.min_by(
    at => (weekday_at(setting.tour.departs, at) != weekday, (at - setting.today).abs())
  )
}

// Returns none if the words would suit either side, as a weekday in the present tense does.
pub fn side_meant(setting: Setting, spot: Spot) -> Side? {
  if spot.says is :days_away(gap) | :near_day(gap) {
    return if gap < 0 { Side.back } else if gap == 0 { Side.same_day } else { Side.ahead }
  }

  is_past =
    tenses.is_day_past(setting.passage, spot.first, spot.end, () => is_todays(setting, spot))
  if is_past { Side.back } else { none }
}

// Whether it's this day's own weekday, date or number.
fn is_todays(setting: Setting, spot: Spot) -> Bool {
  days_fitting(setting, spot.says, none).has(setting.today) and not is_another_week(setting, spot)
}

// The side that a sentence puts a night on, as in "the band from our first night" or "on our last
// night we dine out". It's none for "it's our last night", which can only be tonight.
pub fn side_of_night(setting: Setting, spot: Spot) -> Side? {
  passage = setting.passage
  before = passage.previous(spot.first)
  if tenses.is_rank_past(passage, spot.first, spot.end)
      or before is "from" | "since" | "than" | "like" | "unlike" {
    return Side.back
  }

  is_ahead =
    tenses.is_rank_planned(passage, spot.first) or before is "on" | "until" | "till" | "before"
  if is_ahead { Side.ahead } else { none }
}

fn says_it_is(setting: Setting, spot: Spot) -> Bool {
  spot.first >= 2
    and setting.passage.after(spot.first - 2, ["it is", "it s", "today is"]) is not none
}

// The days that the words could mean, with the likeliest first.
fn days_fitting(setting: Setting, says: Saying, side: Side?) -> List<Size> {
  (tour, today) = (setting.tour, setting.today)
  var found = List<Size>()
  for at in 0..tour.days.size {
    fits = match says {
      :days_away(gap) | :near_day(gap) => at - today == gap
      :day_number(number) => at + 1 == number
      :weekday(day) => weekday_at(tour.departs, at) == day and (at - today).abs() < 7
      :dated(_, date) => falls_on(tour.departs, at, date)
      else => false
    }

    if fits { found.push(at) }
  }

  if side == :back { found } else { found.reversed() }
}

// A visit in the phrase's own clause. One that's on the wrong side still counts, so that the phrase
// is flagged, but today's own visits are no reason to look back or ahead.
pub fn visit_meant(setting: Setting, spot: Spot, side: Side?) -> Mention? {
  likeliest(setting, visits_in_view(setting, spot), spot.first, side)
}

// Of these visits, the one that the word at this position is likeliest to be about.
pub fn likeliest(setting: Setting, named: [Mention], word: Size, side: Side?) -> Mention? {
  if side is none { return nearest(setting, named, word) }
  on_side = named.filter(mention => mention.position.map(at => side_of(setting.today, at)) == side)
  elsewhere = named.filter(
    mention => not named.any(other => other.at == mention.at and other.position == setting.today)
  )
  nearest(setting, on_side, word) else nearest(setting, elsewhere, word)
}

// The visits that the verb from `first` up to `end` could have as its object. That's the castle in
// "we saw the castle" or "the castle, which we saw", whatever else is named.
pub fn objects_of(setting: Setting, first: Size, end: Size) -> List<Mention> {
  passage = setting.passage
  next = passage.next(end)
  after = if next == "the" { end + 1 } else { end }
  before = if passage.previous(first) is "which" | "that" { first - 1 } else { first }
  named = setting.mentions.filter(
    mention => not mention.is_weak and passage.same_clause(mention.at, first)
  )
  objects = named.filter(mention => mention.at == after)
  if not objects.is_empty() or next is "the" | "a" | "an" | "some" { return objects }
  named.filter(mention => mention.end == before)
}

// The visits that a time is plainly given for, as in "the castle we saw yesterday", "we saw the
// castle on Monday" or "yesterday we saw the castle".
fn seen_at(setting: Setting, time: Spot) -> List<Mention> {
  passage = setting.passage
  start = if passage.previous(time.first) == "on" { time.first - 1 } else { time.first }
  for verb in passage.clause_around(time.first) {
    end = verbs.having_seen_at(passage, verb) else continue
    objects = objects_of(setting, verb, end)
    if verb == time.end or end == start or objects.any(object => object.end == start) {
      return if objects.any(object => object.position == setting.today) { [] } else { objects }
    }
  }

  []
}

// In "Remember the abbey? We saw it yesterday", "it" is the visit that was last named.
fn visits_in_view(setting: Setting, spot: Spot) -> List<Mention> {
  passage = setting.passage
  sure = setting.mentions.filter(mention => not mention.is_weak)
  named = sure.filter(mention => passage.same_clause(mention.at, spot.first))
  if not named.is_empty() { return named }

  // "Tomorrow, after lunch, we see the castle" has its sight beside its verb.
  if time_spots.opening_time(passage, spot.first) is some(end)
      and own_verbs.own_verb(passage, spot.first, end) is some(verb)
      and verb.is_ours
      and verb.at >= end
      and not passage.same_clause(verb.at, spot.first) {
    return sure.filter(mention => passage.same_clause(mention.at, verb.at))
  }

  if not says_it(setting, spot.first) { return [] }
  last = sure.last_where(mention => mention.at < spot.first) else return []
  is_recent = passage.tokens[spot.first].stretch - passage.tokens[last.at].stretch <= 1
  sure.filter(mention => is_recent and mention.at == last.at)
}

// Whether a word's clause has "we saw it", or the like.
pub fn says_it(setting: Setting, word: Size) -> Bool {
  passage = setting.passage
  passage.clause_around(word)
    .any(at => verbs.having_seen_at(passage, at) is some(end) and passage.next(end) == "it")
}

fn nearest(setting: Setting, mentions: [Mention], word: Size) -> Mention? {
  mentions.min_by(
    mention => (
      (mention.at - word).abs(),
      mention.position.map(at => (at - setting.today).abs()) else Int.max_value(),
    )
  )
}

// In "tomorrow we reach Conwy", it's the night in Conwy that's meant, if tomorrow goes nowhere
// near.
fn stop_meant(setting: Setting, spot: Spot, pointed_at: [Size]) -> Size? {
  passage = setting.passage
  days = setting.tour.days
  for at in passage.clause_around(spot.first) {
    if passage.tokens[at].word is not "in" | "to" | "reach" { continue }
    (town, _) = setting.places.town_at(passage, at + 1) else continue
    if pointed_at.any(
      day => days[day].starts_in.matches(town)
        or days[day].ends_in.matches(town)
        or days[day].has_visit(town)
    ) {
      return none
    }

    stops = List
      .filled_by(days.size, day => day)
      .filter(day => day != setting.today and days[day].ends_in.matches(town))
    return stops.min_by(day => (day - (pointed_at.first() else setting.today)).abs())
  }

  none
}
