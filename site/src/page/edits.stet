// The changes that the writer can make to the tour, each of which can be undone.
import ../rules/calendar { Departure }
import ../english/linking { link_day }
import ../rules/names { Name }
import ../rules/placing
import ../rules/proofread { proofread }
import ../rules/prose { Piece }
import ../rules/route
import ../rules/tour { Day, Shelf }
import ./session { change, change_day }

pub fn move_day(id: Int, shelf: Shelf, position: Size) {
  change(it => it.move(id, shelf, position))
}

pub fn put_back(id: Int) {
  change(it => it.move(id, :route, placing.best_position(it, id)))
}

pub fn set_departure(departs: Departure) { change(it => it.departs = departs) }

pub fn set_origin(town: Name) { change(it => it.origin = town) }

// Makes a day start in the town where the party really wakes.
pub fn start_where_we_wake(id: Int) {
  change(it => {
    position = it.position_of(id) else return
    it.update(Day { ..it.days[position], starts_in: route.wakes_in(it, position) })
  })
}

// Makes the rewritten words the writer's own, on one day or on all of them.
pub fn accept_rewrites(id: Int?) {
  change(it => {
    for proof in proofread(it) {
      if id is none or id == proof.day.id { it.update(Day { ..proof.day, prose: proof.pieces() }) }
    }
  })
}

// Returns the new day's id.
pub fn add_day() -> Int {
  var id = 0
  change(it => id = placing.add_blank_day(edit it))
  id
}

pub fn delete_day(id: Int) { change(it => it.delete(id)) }

pub fn replace_piece(id: Int, at: Size, piece: Piece) {
  change_day(id, day => day.prose[at] = piece)
}

// Gives a phrase that was unlinked back to the linker.
pub fn link_again(id: Int, at: Size) {
  change(it => {
    position = it.position_of(id) else return
    var day = copy it.days[position]
    day.prose[at] = :words(day.prose[at].text())
    it.update(Day { ..day, prose: link_day(it, position, day.prose) })
  })
}
