// A tour and its days. A day knows nothing of its own position, so it can go anywhere.
import json { Json }
import ./calendar { Departure }
import ./names { Name }
import ./prose { Piece }

pub data Day {
  key id: Int,
  title: Text = "",
  // The town that the morning was written for. If it's blank, the day can start anywhere.
  starts_in: Name = Name(""),
  visits: List<Name> = [],
  ends_in: Name = Name(""),
  // If it's blank, the day has no overnight stop.
  hotel: Name = Name(""),
  prose: List<Piece> = [],
}

pub fn Day.heading(self) -> Text {
  if @title.is_blank() { "Untitled day" } else { @title }
}

pub fn Day.is_overnight(self) -> Bool { not @hotel.is_blank() }

pub fn Day.has_visit(self, name: Name) -> Bool { @visits.any(visit => visit.matches(name)) }

// A day that's dropped from the route is kept as a spare, perhaps for another season.
pub type Shelf = route | spare

pub type Tour {
  pub title: Text,
  // Where the coach picks everyone up on the first morning.
  pub origin: Name,
  pub departs: Departure,
  pub readonly days: List<Day>,
  pub readonly spare: List<Day>,
  next_id: Int,
}
  // Phrases refer to days by id, so no two days share one, and none is ever used again.
  // allow(slow-guard): a tour has some dozens of days.
  claim every day in @days { day.id < @next_id and uses_of(day.id, @days, @spare) == 1 }
  // allow(slow-guard): and fewer spare ones.
  claim every day in @spare { day.id < @next_id and uses_of(day.id, @days, @spare) == 1 }

pub Tour is Json { is_saved = true }

fn uses_of(id: Int, days: [Day], spare: [Day]) -> Int {
  days.count(day => day.id == id) + spare.count(day => day.id == id)
}

pub fn Tour.new(title: Str, origin: Str, departs: Departure) -> Tour {
  Tour { title, origin: Name(origin), departs, days: [], spare: [], next_id: 1 }
}

pub fn Tour.heading(self) -> Text {
  if @title.is_blank() { "Untitled tour" } else { @title }
}

pub fn Tour.position_of(self, id: Int) -> Size? { @days.find_where(day => day.id == id) }

// Finds a day, whether it's on the route or spare.
pub fn Tour.day(self, id: Int) -> Day? {
  @days.first_where(day => day.id == id) else @spare.first_where(day => day.id == id)
}

// Puts a day on the route under a new id, which it returns.
pub fn Tour.add(edit self, position: Size, take day: Day) -> Int {
  require position <= @days.size
  claim @days == (old @days)[..position] + [Day { ..day, id: result }] + (old @days)[position..]
  claim @spare == old @spare

  id = @next_id
  @days.insert(position, Day { ..day, id })
  @next_id += 1
  id
}

// A position past the end of the shelf means its end.
pub fn Tour.move(edit self, id: Int, shelf: Shelf, position: Size) {
  // However the days are shuffled, none is lost, repeated or changed.
  claim is_permutation(@days + @spare, old @days + old @spare)

  day = if @days.find_where(day => day.id == id) is some(from) {
    @days.remove(from)
  } else if @spare.find_where(day => day.id == id) is some(from) {
    @spare.remove(from)
  } else {
    return
  }

  match shelf {
    :route => @days.insert(min(position, @days.size), day)
    :spare => @spare.insert(min(position, @spare.size), day)
  }
}

// Replaces the day that has the same id, whether it's on the route or spare.
pub fn Tour.update(edit self, take day: Day) {
  if @position_of(day.id) is some(position) {
    @days[position] = day
  } else if @spare.find_where(other => other.id == day.id) is some(position) {
    @spare[position] = day
  }
}

// Only a spare day can be deleted for good.
pub fn Tour.delete(edit self, id: Int) {
  claim @days == old @days

  position = @spare.find_where(day => day.id == id) else return
  @spare.remove(position)
}
