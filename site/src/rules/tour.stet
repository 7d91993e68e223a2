// A tour and its days. A day knows nothing of its own position, so it can go anywhere.
import json { Json }
import ./calendar { Departure }
import ./names { Name }
import ./prose { Piece }
import ./watch { Watch, moved_along, only_moves }

pub data Day {
  key id: Int,
  title: Text = "",
  // The town that the morning was written for. If it's blank, the day can start anywhere.
  starts_in: Name = Name(""),
  visits: List<Name> = [],
  ends_in: Name = Name(""),
  // If it's blank, the day has no overnight stop.
  hotel: Name = Name(""),
  prose: List<Piece> = [],
  // They're in the order of the text.
  watches: List<Watch> = [],
  // It's false until the prose has been searched for watches, as in a tour from an earlier release.
  is_watched: Bool = false,
}

pub fn Day.heading(self) -> Text {
  if @title.is_blank() { "Untitled day" } else { @title }
}

pub fn Day.is_overnight(self) -> Bool { not @hotel.is_blank() }

pub fn Day.has_visit(self, name: Name) -> Bool { @visits.any(visit => visit.matches(name)) }

// A day that's dropped from the route is kept as a spare, perhaps for another season.
pub type Shelf = route | spare

pub type Tour {
  pub title: Text,
  // Where the coach picks everyone up on the first morning.
  pub origin: Name,
  pub departs: Departure,
  pub readonly days: List<Day>,
  pub readonly spare: List<Day>,
  // Each sight that has been taken off a day, or deleted with one, since prose may still promise
  // it.
  pub readonly former_sights: List<Name> = [],
  next_id: Int,
}
  // Phrases refer to days by id, so no two days share one, and none is ever used again.
  // allow(slow-guard): a tour has some dozens of days.
  claim every day in @days { day.id < @next_id and uses_of(day.id, @days, @spare) == 1 }
  // allow(slow-guard): and fewer spare ones.
  claim every day in @spare { day.id < @next_id and uses_of(day.id, @days, @spare) == 1 }

pub Tour is Json { is_saved = true }

fn uses_of(id: Int, days: [Day], spare: [Day]) -> Int {
  days.count(day => day.id == id) + spare.count(day => day.id == id)
}

pub fn Tour.new(title: Str, origin: Str, departs: Departure) -> Tour {
  Tour { title, origin: Name(origin), departs, days: [], spare: [], next_id: 1 }
}

pub fn Tour.heading(self) -> Text {
  if @title.is_blank() { "Untitled tour" } else { @title }
}

pub fn Tour.position_of(self, id: Int) -> Size? { @days.find_where(day => day.id == id) }

// Finds a day, whether it's on the route or spare.
pub fn Tour.day(self, id: Int) -> Day? {
  @days.first_where(day => day.id == id) else @spare.first_where(day => day.id == id)
}

spec fn Tour.has_ever_listed(self, sight: Name) -> Bool {
  (@days + @spare).any(day => day.has_visit(sight)) or @former_sights.any(it => it.matches(sight))
}

// Whether two tours have the same title, origin and departure.
pub spec fn has_same_cover(tour: Tour, other: Tour) -> Bool {
  tour.title == other.title and tour.origin == other.origin and tour.departs == other.departs
}

// Whether two tours are the same but for the prose of the days on the route.
pub spec fn differs_in_prose_alone(tour: Tour, other: Tour) -> Bool {
  has_same_cover(tour, other)
    and tour.spare == other.spare
    and tour.days.size == other.days.size
    and every position, day in tour.days { day == Day { ..other.days[position], prose: day.prose } }
}

// The same, but that those days' watches may differ too.
pub spec fn differs_in_prose_or_watches_alone(tour: Tour, other: Tour) -> Bool {
  has_same_cover(tour, other)
    and tour.spare == other.spare
    and tour.days.size == other.days.size
    and every position, day in tour.days { is_same_plan(day, other.days[position]) }
}

// Whether two days are the same but for their prose and its watches.
pub spec fn is_same_plan(day: Day, other: Day) -> Bool {
  day == Day { ..other, prose: day.prose, watches: day.watches, is_watched: day.is_watched }
}

// Puts a day on the route under a new id, which it returns.
pub fn Tour.add(edit self, position: Size, take day: Day) -> Int {
  require position <= @days.size
  claim @days == (old @days)[..position] + [Day { ..day, id: result }] + (old @days)[position..]
  claim @spare == old @spare and has_same_cover(self, old self)

  id = @next_id
  @days.insert(position, Day { ..day, id })
  @next_id += 1
  id
}

spec fn apart_from(id: Int, days: [Day]) -> [Day] { days.filter(day => day.id != id) }

// A position past the end of the shelf means its end.
pub fn Tour.move(edit self, id: Int, shelf: Shelf, position: Size) {
  // However the days are shuffled, none is lost, repeated or changed.
  claim is_permutation(@days + @spare, old @days + old @spare)

  // The other days stay on their own shelves, in their old order.
  claim apart_from(id, @days) == apart_from(id, old @days)
  claim apart_from(id, @spare) == apart_from(id, old @spare)
  claim has_same_cover(self, old self)

  // The day lands where it's put.
  claim if old @day(id) is some(moved) {
    spec landed = if shelf == :route { @days } else { @spare }
    landed.get(min(position, landed.size - 1)) == moved
  } else {
    self == old self
  }

  day = if @days.find_where(day => day.id == id) is some(from) {
    @days.remove(from)
  } else if @spare.find_where(day => day.id == id) is some(from) {
    @spare.remove(from)
  } else {
    return
  }

  prove apart_from(id, @days) == apart_from(id, old @days)
  prove apart_from(id, @spare) == apart_from(id, old @spare)
  match shelf {
    :route => @days.insert(min(position, @days.size), day)
    :spare => @spare.insert(min(position, @spare.size), day)
  }
}

// Replaces the day that has the same id, whether it's on the route or spare.
pub fn Tour.update(edit self, take day: Day) {
  claim @days == (old @days).map(other => if other.id == day.id { day } else { other })
  claim @spare == (old @spare).map(other => if other.id == day.id { day } else { other })
  claim has_same_cover(self, old self)
  claim every sight: Name {
    if old @has_ever_listed(sight) {
      @has_ever_listed(sight)
    } else if @has_ever_listed(sight) {
      day.has_visit(sight)
    }
  }

  replaced = @day(day.id) else return
  remember(edit @former_sights, replaced.visits.filter(sight => not day.has_visit(sight)))
  if @position_of(day.id) is some(position) {
    @days[position] = day
  } else if @spare.find_where(other => other.id == day.id) is some(position) {
    @spare[position] = day
  }
}

fn remember(edit known: List<Name>, sights: [Name]) {
  known += sights.filter(sight => not known.any(other => other.matches(sight)))
}

pub fn Tour.set_prose(edit self, position: Size, take prose: List<Piece>) {
  require position < @days.size
  claim @days == (old @days).with_item_at(position, Day { ..(old @days)[position], prose })
  claim @spare == old @spare and has_same_cover(self, old self)

  @days[position].prose = prose
}

// Gives some of a day's phrases new words, which moves the watches that come after them.
pub fn Tour.rewrite_prose(edit self, position: Size, take prose: List<Piece>) {
  require position < @days.size and prose.size == @days[position].prose.size
  spec day = (old @days)[position]
  claim @days
    == (old @days).with_item_at(position, Day { ..day, prose, watches: @days[position].watches })
  claim only_moves(day.watches, @days[position].watches)
  claim @spare == old @spare and has_same_cover(self, old self)

  @days[position].watches = moved_along(@days[position].watches, @days[position].prose, prose)
  @days[position].prose = prose
}

pub fn Tour.set_watches(edit self, position: Size, take watches: List<Watch>) {
  require position < @days.size
  claim @days == (old @days).with_item_at(position, Day {
    ..(old @days)[position],
    watches,
    is_watched: true,
  })

  claim @spare == old @spare and has_same_cover(self, old self)

  @days[position].watches = watches
  @days[position].is_watched = true
}

pub fn Tour.set_spare_prose(edit self, position: Size, take prose: List<Piece>) {
  require position < @spare.size
  claim @spare == (old @spare).with_item_at(position, Day { ..(old @spare)[position], prose })
  claim @days == old @days and has_same_cover(self, old self)

  @spare[position].prose = prose
}

pub fn Tour.set_spare_watches(edit self, position: Size, take watches: List<Watch>) {
  require position < @spare.size
  claim @spare == (old @spare).with_item_at(position, Day {
    ..(old @spare)[position],
    watches,
    is_watched: true,
  })

  claim @days == old @days and has_same_cover(self, old self)

  @spare[position].watches = watches
  @spare[position].is_watched = true
}

// Only a spare day can be deleted for good.
pub fn Tour.delete(edit self, id: Int) {
  claim @days == old @days and has_same_cover(self, old self)
  claim @spare == apart_from(id, old @spare)
  claim every sight: Name { @has_ever_listed(sight) == old @has_ever_listed(sight) }

  position = @spare.find_where(day => day.id == id) else return
  remember(edit @former_sights, @spare[position].visits)
  @spare.remove(position)
}
