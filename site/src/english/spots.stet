// Finds the wordings that could go stale. What each one is about is left to linking.stet.
import ../rules/meaning { Saying, Side }
import ../rules/prose { Grammar }
import ./passage { Passage }
import ./places { Places }
import ./stay_spots
import ./time_spots

// The positions are of words. The phrase runs from `first` up to `end`, and the part of it that
// can be rewritten from `words_first` up to `words_end`.
pub data Spot {
  first: Size,
  words_first: Size,
  words_end: Size,
  end: Size,
  says: Saying,
  grammar: Grammar = :plain,
  // The side that the wording itself looks to, as "we saw" does.
  side: Side? = none,
  // "In three days" may be how long a wall took to build, unless a visit bears it out.
  needs_visit: Bool = false,
}

pub fn Spot.new(first: Size, end: Size, says: Saying) -> Spot {
  Spot { first, words_first: first, words_end: end, end, says }
}

pub fn find_spots(passage: Passage, places: Places) -> List<Spot> {
  var found = List<Spot>(), at: Size = 0
  while at < passage.tokens.size {
    if (time_spots.spot_at(passage, at) else stay_spots.spot_at(passage, places, at))
        is some(spot) {
      at = spot.end
      found.push(spot)
    } else {
      at += 1
    }
  }

  found
}
