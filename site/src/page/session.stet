// The tour that's open, which is saved in the browser after every change.
import storage
import extra/undo
import ../rules/calendar { Departure }
import ../rules/placing
import ../rules/proofread { proofread }
import ../rules/route
import ../rules/tour { Day, Shelf, Tour }
import ../sample { sample_tour }

live store = storage.slot("tour", sample_tour(), on.outside_change: forget_history())

var history = undo.History<Tour>.new(max_steps: 200)

pub live tour = @store.value
pub live proofs = proofread(@tour)
pub live is_unreadable = @store.is_unreadable
pub live can_undo = @history.can_undo()
pub live can_redo = @history.can_redo()

fn change(make_change: fn(edit Tour)) {
  var changed = copy @tour
  @history.change(edit changed, make_change)
  @store.set(changed)
}

pub fn undo() {
  var changed = copy @tour
  if @history.undo(edit changed) { @store.set(changed) }
}

pub fn redo() {
  var changed = copy @tour
  if @history.redo(edit changed) { @store.set(changed) }
}

// Another tab has changed the tour, and an undo here would erase its work.
fn forget_history() { @history.clear() }

pub fn move_day(id: Int, shelf: Shelf, position: Size) {
  change(it => it.move(id, shelf, position))
}

pub fn put_back(id: Int) {
  change(it => it.move(id, :route, placing.best_position(it, id)))
}

pub fn set_departure(departs: Departure) { change(it => it.departs = departs) }

// Makes a day start in the town where the party really wakes.
pub fn start_where_we_wake(id: Int) {
  change(it => {
    position = it.position_of(id) else return
    it.update(Day { ..it.days[position], starts_in: route.wakes_in(it, position) })
  })
}

// Makes the rewritten words the writer's own, on one day or on all of them.
pub fn accept_rewrites(id: Int?) {
  change(it => {
    for proof in proofread(it) {
      if id is none or id == proof.day.id { it.update(Day { ..proof.day, prose: proof.pieces() }) }
    }
  })
}
