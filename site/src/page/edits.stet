// The changes that the writer can make to the tour, each of which can be undone.
import ../rules/accepting
import ../rules/calendar { Departure }
import ../rules/listing
import ../rules/names { Name }
import ../rules/placing
import ../rules/relinking
import ../rules/rereading
import ../rules/retargeting { Choice }
import ../rules/route
import ../rules/tour { Day, Shelf }
import ../rules/watch { Watch }
import ./session { change }

pub fn move_day(id: Int, shelf: Shelf, position: Size) {
  change(it => it.move(id, shelf, position))
}

pub fn put_back(id: Int) {
  change(it => it.move(id, :route, placing.best_position(it, id)))
}

pub fn set_departure(departs: Departure) { change(it => it.departs = departs) }

pub fn set_origin(town: Name) { change(it => it.origin = town) }

// Makes a day start in the town where the party really wakes.
pub fn start_where_we_wake(id: Int) {
  change(it => {
    position = it.position_of(id) else return
    it.update(Day { ..it.days[position], starts_in: route.wakes_in(it, position) })
  })
}

pub fn set_visits(id: Int, visits: [Name]) { change(it => listing.set_visits(edit it, id, visits)) }

pub fn accept_rewrites(id: Int?) { change(it => accepting.accept_rewrites(edit it, id)) }

// Returns the new day's id.
pub fn add_day() -> Int {
  var id = 0
  change(it => id = placing.add_blank_day(edit it))
  id
}

pub fn delete_day(id: Int) { change(it => it.delete(id)) }

// Each of these changes the piece at `at` in the prose of the day at `today`.
pub fn accept_offer(today: Size, at: Size) {
  change(it => accepting.accept_offer(edit it, today, at))
}

pub fn relink(today: Size, at: Size, choice: Choice) {
  change(it => relinking.relink(edit it, today, at, choice))
}

pub fn toggle_fixed_weekday(today: Size, at: Size) {
  change(it => relinking.toggle_fixed_weekday(edit it, today, at))
}

pub fn unlink(today: Size, at: Size) { change(it => relinking.unlink(edit it, today, at)) }

pub fn link_again(today: Size, at: Size) { change(it => relinking.link_again(edit it, today, at)) }

// Each of these answers the note about a watch on the day at `today`.
pub fn mark_read(today: Size, watch: Watch) {
  change(it => rereading.mark_read(edit it, today, watch))
}

pub fn dismiss(today: Size, watch: Watch) { change(it => rereading.dismiss(edit it, today, watch)) }
