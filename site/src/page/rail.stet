// The route in brief, where days are dragged into order or set aside.
import icons { Icon }
import extra/sortable
import widgets/toasts
import ../english/linking { link_tour }
import ../rules/calendar
import ../rules/proofread { Proof, proofread }
import ../rules/tour { Day, Shelf, Tour }
import ./departure { DepartureField }
import ./editor
import ./edits
import ./phrase
import ./session
import ./threads { Threads }
import ./towns { color_of, journey }

pub view Rail() {
  live shelves = [session.tour.days, session.tour.spare]
  live board = sortable.board(
    @shelves,
    day => day.id,
    day => day.heading(),
    on.move: edits.move_day(value.id, Shelf.all[value.to.list], value.to.index),
  )

  // While a day is held, the rail shows what dropping it there would do.
  live preview = after_move(session.tour, @board.planned)
  live proofs = proofread(@preview)

  <aside class="rail" aria-label="Planner">
    <p class="lead">"Drag a day, and the brochure below rewrites itself."</p>
    <DepartureField/>
    <section class="route">
      <h2>"Route"</h2>
      <div class="stops">
        <Threads tour={@preview} proofs={@proofs}/>
        <sortable.Column board={@board} index={0} label="Route" class="shelf">
          view row(day) {
            <Stop
              day={day}
              tour={@preview}
              proof={@proofs.first_where(proof => proof.day.id == day.id)}
            />
          }
        </sortable.Column>
      </div>
      <button class="ghost add" on.click={editor.open_new_day()}>
        <Icon name={icons.plus}/>"Add a day"
      </button>
    </section>
    <section class="spare">
      <h2>"Set aside"</h2>
      <sortable.Column board={@board} index={1} label="Set aside" class="shelf">
        view row(day) { <Stop day={day} tour={@preview} proof={none}/> }
      </sortable.Column>
      if @preview.spare.is_empty() {
        <p class="hint">"Drag a day here to keep it for another season."</p>
      }
    </section>
  </aside>
}

fn after_move(take tour: Tour, planned: sortable.Move<Int>?) -> Tour {
  move = planned else return tour
  tour.move(move.id, Shelf.all[move.to.list], move.to.index)
  link_tour(edit tour)
  tour
}

fn delete(day: Day) {
  edits.delete_day(day.id)
  toasts.show("Deleted “{day.heading()}”. Undo will bring it back.")
}

// A day that's set aside has no proof.
view Stop(day: Day, tour: Tour, proof: Proof?) {
  title = day.heading()

  <div class="stop town-{color_of(tour, day)}" class.pointed={phrase.pointed_day == day.id}>
    if proof is some(placed) {
      <span class="number">"{placed.position + 1}"</span>
      <div class="names">
        <button class="plain title" on.click={Window.scroll_to("day-{day.id}")}>{title}</button>
        <small>"{calendar.short_date(tour.departs, placed.position)} · {day.ends_in.text}"</small>
      </div>
      <Counts proof={placed}/>
      <button
        class="ghost icon small"
        aria-label="Set aside {title}"
        data-tip="Set aside"
        on.click={edits.move_day(day.id, :spare, 0)}
      >
        <Icon name={icons.archive}/>
      </button>
    } else {
      <div class="names">
        <span class="title">{title}</span>
        <small>{journey(day)}</small>
      </div>
      <button
        class="small"
        aria-label="Put back {title}"
        data-tip="Add it where it fits best"
        on.click={edits.put_back(day.id)}
      >
        "Put back"
      </button>
      <button
        class="ghost icon small"
        aria-label="Delete {title}"
        data-tip="Delete"
        on.click={delete(day)}
      >
        <Icon name={icons.trash}/>
      </button>
    }
  </div>
}

view Counts(proof: Proof) {
  (flags, rewrites) = (proof.flag_count(), proof.rewrite_count())

  <span class="counts">
    if flags > 0 {
      <span class="flags" role="img" aria-label="{flags} to check">
        <Icon name={icons.flag}/>"{flags}"
      </span>
    }
    if not proof.due.is_empty() {
      <span class="rereads" role="img" aria-label="{proof.due.size} to reread">
        <Icon name={icons.eye}/>"{proof.due.size}"
      </span>
    }
    if rewrites > 0 {
      <span class="rewrites" role="img" aria-label="{rewrites} rewritten">
        <Icon name={icons.refresh_cw}/>"{rewrites}"
      </span>
    }
  </span>
}
