// The tour that's open, which is saved in the browser after every change.
import storage
import extra/undo
import ../english/linking { link_tour }
import ../english/reopening { read_tour }
import ../english/typing { Typing }
import ../rules/placing
import ../rules/proofread { proofread }
import ../rules/tour { Day, Tour }
import ../sample { sample_tour }

live store =
  storage.slot("tour", sample_tour(), from_text: read_tour, on.outside_change: forget_history())

var history = undo.History<Tour>.new(max_steps: 200)

// The field that was last typed in. More typing there joins the same step of the history.
var typed_in: Text? = none

// The day whose prose is being typed. Any other change ends this, since it would be stale.
pub var typing: Typing? = none

pub live tour = @store.value
pub live proofs = proofread(@tour)
pub live is_unreadable = @store.is_unreadable
pub live can_undo = @history.can_undo()
pub live can_redo = @history.can_redo()

// Typing gives the name of its `field`, and everything else is a step of its own.
pub fn change(make_change: fn(edit Tour), field: Text? = none) {
  if field is none or field != @typed_in { finish_typing() }
  var changed = copy @tour
  make_change(edit changed)
  if changed == @tour { return }
  has_new_dates = changed.departs != @tour.departs or changed.days.size != @tour.days.size
  if has_new_dates { placing.tie_stray_dates(edit changed) }

  // Any step may leave a look back ahead of its visit, with no link yet to flag it, or make a
  // phrase true. A half-typed name doesn't count.
  if field is none { link_tour(edit changed) }
  if @typed_in is none { @history.record(@tour) }
  @typed_in = field
  @store.set(changed)
}

pub fn change_day(id: Int, make_change: fn(edit Day), field: Text? = none) {
  change(it => {
    var day = it.day(id) else return
    make_change(edit day)
    it.update(day)
  }, field: field)
}

// A new town or visit may make sense of words on any day. They're linked here, before the days can
// move.
pub fn finish_typing() {
  @typing = none
  if @typed_in.take() is none { return }
  var linked = copy @tour
  link_tour(edit linked)
  if linked != @tour { @store.set(linked) }
}

pub fn undo() {
  finish_typing()
  var changed = copy @tour
  if @history.undo(edit changed) { @store.set(changed) }
}

pub fn redo() {
  finish_typing()
  var changed = copy @tour
  if @history.redo(edit changed) { @store.set(changed) }
}

// Another tab has changed the tour, and an undo or an old draft here would erase its work.
fn forget_history() {
  @history.clear()
  (@typing, @typed_in) = (none, none)
}

pub fn type_prose(id: Int, text: Str) {
  position = @tour.position_of(id) else return
  var typed = if @typing is some(begun) and begun.day_id == id {
    copy begun
  } else {
    Typing(@proofs[position])
  }

  typed.retype(text)
  day = typed.day(@tour, position)
  change(it => it.update(day), field: "prose {id}")
  @typing = typed
}
