// Guesses what a phrase is about from the rest of its sentence. A wrong guess can be corrected on
// the page, and a phrase that fits nothing is flagged.
import ../rules/calendar { falls_on, weekday_at }
import ../rules/judge { locate }
import ../rules/meaning { Meaning, Saying, Side, Target, side_of }
import ../rules/tour { Tour }
import ./passage { Passage }
import ./places { Mention, Places }
import ./spots { Spot }
import ./own_verbs
import ./tenses
import ./time_spots
import ./verbs

const words_after_object: List<Text> = [
  "in", "on", "at", "from", "with", "by", "before", "after", "during", "too", "as", "which",
  "where", "yesterday", "earlier", "last",
]

// The prose of the day at `today`, and the visits that it names.
pub data Setting {
  tour: Tour,
  today: Size,
  passage: Passage,
  places: Places,
  mentions: List<Mention>,
}

pub fn Setting.new(tour: Tour, today: Size, text: Str, places: read Places? = none) -> Setting {
  passage = with_opening_times(with_whole_dates(Passage(text)))
  setting_among(places else Places(tour), tour, today, passage)
}

// Nothing is linked to a sight that no day lists any longer, but a list may still promise one.
pub fn Setting.with_former_sights(take self) -> Setting {
  if @tour.former_sights.is_empty() { return self }
  setting_among(@places.with_sights(@tour.former_sights), @tour, @today, @passage)
}

fn setting_among(take places: Places, tour: Tour, today: Size, take passage: Passage) -> Setting {
  mentions = places.mentions(passage)

  // "The Victoria and Albert Museum" is one name, and not two clauses.
  for mention in mentions { passage.run_together(mention.at, mention.end) }
  Setting { tour, today, passage, places, mentions }
}

// The comma in "on Friday, May 14th we saw" doesn't end a clause, nor the stop in "Aug." a
// stretch.
fn with_whole_dates(take passage: Passage) -> Passage {
  for at in 0..passage.tokens.size {
    if time_spots.dated_weekday(passage, at) is some(spot) { passage.run_together(at, spot.end) }
  }

  passage
}

// Nor does the comma in "Tomorrow, we see the castle".
fn with_opening_times(take passage: Passage) -> Passage {
  for at in 0..passage.tokens.size {
    if time_spots.opening_time(passage, at) is some(end) { passage.run_over_comma(end) }
  }

  passage
}

pub fn Setting.day_target(self, position: Size) -> Target {
  if position == @today { :this_day } else { :day(@tour.days[position].id) }
}

pub fn visit_target(mention: Mention) -> Target { :visit(mention.day_id, mention.name) }

// For a phrase that says when. It's about a visit that bears it out, or else one that it's plainly
// meant for, even if it has the day wrong, or else the day that its words point to.
pub fn Setting.timed_meaning(self, spot: Spot) -> Meaning? {
  side = @side_meant(spot)
  pointed_at =
    @days_fitting(spot.says, side).filter(at => at != @today or not @is_another_week(spot))
  if spot.says is :weekday(_) and side is none and (pointed_at.has(@today) or @says_it_is(spot)) {
    return Meaning { about: :this_day, side: :same_day, says: spot.says }
  }

  seen = if side == :back { @seen_at(spot) } else { [] }
  bearing_out = @mentions.filter(
    mention => @passage.same_stretch(mention.at, spot.first)
      and (seen.is_empty() or seen.has(mention))
      and mention.position is some(at)
      and pointed_at.has(at)
  )
  if bearing_out.is_empty() and spot.needs_visit { return none }

  visit =
    @nearest(bearing_out, spot) else @likeliest(seen, spot, side) else @visit_meant(spot, side)
  about = if visit is some(mention) {
    visit_target(mention)
  } else {
    @day_meant(spot, pointed_at).map(at => @day_target(at)) else Target.unknown
  }

  side_now = locate(@tour, @today, about).map(at => side_of(@today, at)) else Side.ahead
  Meaning { about, side: side else side_now, says: spot.says }
}

// Whether a weekday that's also today's is said of another week, as in "next Monday", or of a visit
// that's on that other Monday.
fn Setting.is_another_week(self, spot: Spot) -> Bool {
  if spot.says is not :weekday(_) { return false }
  if @passage.previous(spot.first) is "next" | "last" {
    return @passage.previous(spot.first - 1) is not "our" | "your" | "the" | "this"
  }

  visited = @visits_in_view(spot).filter_map(mention => mention.position)
  not visited.has(@today) and visited.any(at => (at - @today) % 7 == 0)
}

fn Setting.day_meant(self, spot: Spot, pointed_at: [Size]) -> Size? {
  :dated(weekday, _) = spot.says else return @stop_meant(spot, pointed_at) else pointed_at.first()
  if @says_it_is(spot) { return @today }

  // A long tour may have more than one "10th".
  pointed_at.min_by(at => (weekday_at(@tour.departs, at) != weekday, (at - @today).abs()))
}

// Returns none if the words would suit either side, as a weekday in the present tense does.
pub fn Setting.side_meant(self, spot: Spot) -> Side? {
  if spot.says is :days_away(gap) | :near_day(gap) {
    return if gap < 0 { Side.back } else if gap == 0 { Side.same_day } else { Side.ahead }
  }

  is_past = tenses.is_day_past(@passage, spot.first, spot.end, () => @is_todays(spot))
  if is_past { Side.back } else { none }
}

// Whether it's this day's own weekday, date or number.
fn Setting.is_todays(self, spot: Spot) -> Bool {
  @days_fitting(spot.says, none).has(@today) and not @is_another_week(spot)
}

// The side that a sentence puts a night on, as in "the band from our first night" or "on our last
// night we dine out". It's none for "it's our last night", which can only be tonight.
pub fn Setting.side_of_night(self, spot: Spot) -> Side? {
  before = @passage.previous(spot.first)
  if tenses.is_rank_past(@passage, spot.first, spot.end)
      or before is "from" | "since" | "than" | "like" | "unlike" {
    return Side.back
  }

  is_ahead =
    tenses.is_rank_planned(@passage, spot.first) or before is "on" | "until" | "till" | "before"
  if is_ahead { Side.ahead } else { none }
}

fn Setting.says_it_is(self, spot: Spot) -> Bool {
  spot.first >= 2 and @passage.after(spot.first - 2, ["it is", "it s", "today is"]) is not none
}

// The days that the words could mean, with the likeliest first.
fn Setting.days_fitting(self, says: Saying, side: Side?) -> List<Size> {
  var found = List<Size>()
  for at in 0..@tour.days.size {
    fits = match says {
      :days_away(gap) | :near_day(gap) => at - @today == gap
      :day_number(number) => at + 1 == number
      :weekday(day) => weekday_at(@tour.departs, at) == day and (at - @today).abs() < 7
      :dated(_, date) => falls_on(@tour.departs, at, date)
      else => false
    }

    if fits { found.push(at) }
  }

  if side == :back { found } else { found.reversed() }
}

// A visit in the phrase's own clause. One that's on the wrong side still counts, so that the phrase
// is flagged, but today's own visits are no reason to look back or ahead.
pub fn Setting.visit_meant(self, spot: Spot, side: Side?) -> Mention? {
  @likeliest(@visits_in_view(spot), spot, side)
}

fn Setting.likeliest(self, named: [Mention], spot: Spot, side: Side?) -> Mention? {
  if side is none { return @nearest(named, spot) }
  on_side = named.filter(mention => mention.position.map(at => side_of(@today, at)) == side)
  elsewhere = named.filter(
    mention => not named.any(other => other.at == mention.at and other.position == @today)
  )
  @nearest(on_side, spot) else @nearest(elsewhere, spot)
}

// The visits that the verb from `first` up to `end` could have as its object. That's the castle in
// "we saw the castle" or "the castle, which we saw", whatever else is named.
pub fn Setting.objects_of(self, first: Size, end: Size) -> List<Mention> {
  next = @passage.next(end)
  after = if next == "the" { end + 1 } else { end }
  before = if @passage.previous(first) is "which" | "that" { first - 1 } else { first }
  named =
    @mentions.filter(mention => not mention.is_weak and @passage.same_clause(mention.at, first))
  objects = named.filter(mention => mention.at == after)
  if not objects.is_empty() or next is "the" | "a" | "an" | "some" { return objects }
  named.filter(mention => mention.end == before)
}

// The later visits in a list that a verb looks back at, which are the garden and the abbey in "we
// saw the castle, the garden and the abbey". Each is a clause of its own, and the last has "and".
pub fn Setting.listed_after(self, verb: Size) -> List<Mention> {
  var listed = List<Mention>(), until_last_and: Size = 0
  var at = @passage.end_of_clause(verb)
  while at < @passage.tokens.size and @passage.same_stretch(at, verb) {
    name = @passage.after(at, ["and the", "and", "the"]) else at
    clause_end = @passage.end_of_clause(at)
    named = @mentions.filter(mention => mention.at == name and not mention.is_weak)
    if named.first()?.end is some(end) {
      // In "and the abbey is next", the abbey begins a new statement.
      if end < clause_end and not words_after_object.has(@passage.next(end)) { break }
      if @likeliest(named, Spot(name, end, :some_time), :back) is some(meant) { listed.push(meant) }
    } else {
      // The list may have a few words that name no visit, such as "the green hills".
      noun = @passage.after(at, ["and the", "and a", "the", "a", "an", "some"]) else break
      if clause_end > noun + 2 { break }
    }

    if @passage.tokens[at].word == "and" { until_last_and = listed.size }
    at = clause_end
  }

  listed[..until_last_and]
}

// The visits that a time is plainly given for, as in "the castle we saw yesterday", "we saw the
// castle on Monday" or "yesterday we saw the castle".
fn Setting.seen_at(self, time: Spot) -> List<Mention> {
  start = if @passage.previous(time.first) == "on" { time.first - 1 } else { time.first }
  for verb in @passage.clause_around(time.first) {
    end = verbs.having_seen_at(@passage, verb) else continue
    objects = @objects_of(verb, end)
    if verb == time.end or end == start or objects.any(object => object.end == start) {
      return if objects.any(object => object.position == @today) { [] } else { objects }
    }
  }

  []
}

// In "Remember the abbey? We saw it yesterday", "it" is the visit that was last named.
fn Setting.visits_in_view(self, spot: Spot) -> List<Mention> {
  sure = @mentions.filter(mention => not mention.is_weak)
  named = sure.filter(mention => @passage.same_clause(mention.at, spot.first))
  if not named.is_empty() { return named }

  // "Tomorrow, after lunch, we see the castle" has its sight beside its verb.
  if time_spots.opening_time(@passage, spot.first) is some(end)
      and own_verbs.own_verb(@passage, spot.first, end) is some(verb)
      and verb.is_ours
      and verb.at >= end
      and not @passage.same_clause(verb.at, spot.first) {
    return sure.filter(mention => @passage.same_clause(mention.at, verb.at))
  }

  if not @says_it(spot.first) { return [] }
  last = sure.last_where(mention => mention.at < spot.first) else return []
  is_recent = @passage.tokens[spot.first].stretch - @passage.tokens[last.at].stretch <= 1
  sure.filter(mention => is_recent and mention.at == last.at)
}

// Whether a word's clause has "we saw it", or the like.
pub fn Setting.says_it(self, word: Size) -> Bool {
  @passage.clause_around(word)
    .any(at => verbs.having_seen_at(@passage, at) is some(end) and @passage.next(end) == "it")
}

fn Setting.nearest(self, mentions: [Mention], spot: Spot) -> Mention? {
  mentions.min_by(
    mention => (
      (mention.at - spot.first).abs(),
      mention.position.map(at => (at - @today).abs()) else Int.max_value(),
    )
  )
}

// In "tomorrow we reach Conwy", it's the night in Conwy that's meant, if tomorrow goes nowhere
// near.
fn Setting.stop_meant(self, spot: Spot, pointed_at: [Size]) -> Size? {
  days = @tour.days
  for at in @passage.clause_around(spot.first) {
    if @passage.tokens[at].word is not "in" | "to" | "reach" { continue }
    (town, _) = @places.town_at(@passage, at + 1) else continue
    if pointed_at.any(
      day => days[day].starts_in.matches(town)
        or days[day].ends_in.matches(town)
        or days[day].has_visit(town)
    ) {
      return none
    }

    stops = List
      .filled_by(days.size, day => day)
      .filter(day => day != @today and days[day].ends_in.matches(town))
    return stops.min_by(day => (day - (pointed_at.first() else @today)).abs())
  }

  none
}
