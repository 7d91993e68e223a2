// Finds the tour's own towns, hotels and sights where a passage names them.
import ../rules/names { Name }
import ../rules/tour { Day, Tour }
import ./passage { Passage }

// `words` are the name's words, without a leading "the". Only a name that has a full stop of its
// own, as "No. 1 Royal Crescent" does, can run over one.
data Place { name: Name, words: List<Text>, has_stop: Bool }

// `position` is none if the visit's day has been set aside.
data Sight { place: Place, day_id: Int, position: Size? }

pub type Places { towns: List<Place>, hotels: List<Place>, sights: List<Sight> }

// A visit that's named by the words from `at` up to `end`. A weak mention is a bare noun, such as
// "a castle", which may be no more than a coincidence.
pub data Mention {
  at: Size,
  end: Size,
  name: Name,
  day_id: Int,
  position: Size?,
  is_weak: Bool,
  is_full_name: Bool,
}

pub fn Places.new(tour: Tour) -> Places {
  days = tour.days + tour.spare
  towns = [tour.origin] + days.map(day => day.ends_in) + days.map(day => day.starts_in)
  Places {
    towns: towns.filter_map(place_called),
    hotels: days.filter_map(day => place_called(day.hotel)),
    sights: days.flat_map(day => sights_of(day, tour.position_of(day.id))),
  }
}

// Adds sights that are on no day.
pub fn Places.with_sights(self, names: [Name]) -> Places {
  Places { ..self, sights: @sights + sights_of(Day { id: 0, visits: names }, none) }
}

fn sights_of(day: Day, position: Size?) -> List<Sight> {
  day.visits.filter_map(place_called).map(place => Sight { place, day_id: day.id, position })
}

fn place_called(name: Name) -> Place? {
  tokens = Passage(name.text).tokens
  has_stop = tokens.any(token => token.stretch > 0)
  var words = tokens.map(token => token.word)
  if words.size > 1 and words[0] == "the" { words.remove(0) }
  if words.is_empty() { none } else { Place { name, words, has_stop } }
}

fn Place.is_at(self, passage: Passage, at: Size) -> Bool {
  for offset, word in @words {
    if passage.tokens.get(at + offset)?.word != word { return false }
    if offset > 0 and not @has_stop and passage.has_joint(at + offset, :stop) { return false }
  }

  true
}

// The noun that a writer would use for short: "castle" for Conwy Castle, "tower" for the Tower of
// London.
fn Place.noun(self) -> Str {
  end = @words.find_where(word => word is "of" | "at") else @words.size
  @words[max(end, 1) - 1]
}

// Each of these returns the place whose name runs on at a position, and the position after it.
pub fn Places.town_at(self, passage: Passage, at: Size) -> (Name, Size)? {
  name_at(@towns, passage, at)
}

pub fn Places.hotel_at(self, passage: Passage, at: Size) -> (Name, Size)? {
  name_at(@hotels, passage, at)
}

fn name_at(places: [Place], passage: Passage, at: Size) -> (Name, Size)? {
  first = if passage.next(at) == "the" { at + 1 } else { at }
  if passage.next(first) == "" { return none }
  place = try places.filter(place => place.is_at(passage, first)).max_by(place => place.words.size)
  end = first + place.words.size

  // Neither "Bath Abbey" nor "Bath's abbey" is the town itself.
  runs_on =
    passage.next(end) == "s" or (passage.next(end) != "" and passage.tokens[end].is_capitalized)
  if runs_on { none } else { (place.name, end) }
}

pub fn Places.mentions(self, passage: Passage) -> List<Mention> {
  var found = List<Mention>(), taken_until = 0
  for at in 0..passage.tokens.size {
    if at < taken_until { continue }
    named = @sights.filter(sight => sight.place.is_at(passage, at))
    if named.map(sight => sight.place.words.size).max() is some(longest) {
      taken_until = at + longest
      found += named
        .filter(sight => sight.place.words.size == longest)
        .map(sight => Mention { ..sight.mention(at, at + longest, false), is_full_name: true })
    } else {
      found += @mentions_by_noun(passage, at)
    }
  }

  found
}

fn Places.mentions_by_noun(self, passage: Passage, at: Size) -> List<Mention> {
  token = passage.tokens[at]
  is_definite = passage.previous(at) is "the" | "that" | "s"

  // "Windsor Castle" is some other castle, and "the Bath road" has nothing to do with any baths.
  is_town = @towns.any(town => town.is_at(passage, at))
  if token.is_capitalized and (is_town or not is_definite) { return [] }
  @sights
    .filter(sight => singular(sight.place.noun()) == singular(token.word))
    .map(sight => sight.mention(at, at + 1, not is_definite))
}

fn singular(noun: Str) -> Str { noun.strip_suffix("s") else noun }

fn Sight.mention(self, at: Size, end: Size, is_weak: Bool) -> Mention {
  Mention {
    at,
    end,
    name: @place.name,
    day_id: @day_id,
    position: @position,
    is_weak,
    is_full_name: false,
  }
}
