// The tour that's open, and every way of changing it.
import ../rules/calendar { Departure }
import ../rules/placing
import ../rules/proofread { proofread }
import ../rules/tour { Shelf, Tour }
import ../sample { sample_tour }

pub var tour = sample_tour()
pub live proofs = proofread(@tour)

fn change(make_change: fn(edit Tour)) { make_change(edit @tour) }

pub fn move_day(id: Int, shelf: Shelf, position: Size) {
  change(it => it.move(id, shelf, position))
}

pub fn put_back(id: Int) {
  change(it => it.move(id, :route, placing.best_position(it, id)))
}

pub fn set_departure(departs: Departure) { change(it => it.departs = departs) }
