// The bar along the top, which says how the brochure stands.
import icons { Icon }
import ../rules/proofread { is_clear }
import ./session
import ./tour_menu { TourMenu }

pub view Bar() {
  <header class="bar">
    <p class="name">
      <Icon name={icons.bus}/>
      <span>"Itinerary " <i>"that survives reshuffling"</i></span>
    </p>
    <Standing/>
    <div class="tools">
      <button
        class="ghost icon"
        aria-label="Undo"
        data-tip="Undo"
        disabled={not session.can_undo}
        on.click={session.undo()}
      >
        <Icon name={icons.undo_2}/>
      </button>
      <button
        class="ghost icon"
        aria-label="Redo"
        data-tip="Redo"
        disabled={not session.can_redo}
        on.click={session.redo()}
      >
        <Icon name={icons.redo_2}/>
      </button>
      <TourMenu/>
    </div>
  </header>
}

view Standing() {
  live flags = session.proofs.sum(proof => proof.flag_count())
  live rewrites = session.proofs.sum(proof => proof.rewrite_count())

  // The position of each one's day, and where its words end.
  live due = session.proofs.flat_map(proof => proof.due.map(watch => (proof.position, watch.end)))
  var last_shown = -1
  var last_due: (Size, Int) = (0, 0)

  // Goes to the next day that has a flag, and round again from the top.
  fn show_next_flag() {
    flagged = session.proofs.filter(proof => proof.flag_count() > 0)
    next =
      flagged.first_where(proof => proof.position > @last_shown) else flagged.first() else return
    @last_shown = next.position
    Window.focus("notes-{next.day.id}")
    Window.scroll_to("day-{next.day.id}")
  }

  fn show_next_due() {
    next = @due.first_where(place => place > @last_due) else @due.first() else return
    @last_due = next
    id = session.proofs[next.0].day.id
    Window.scroll_to("day-{id}")
    Window.focus("reread-{id}-{next.1}")
  }

  <div class="standing" role="status">
    if @flags > 0 {
      <button class="plain pill flags" data-tip="Go to the next one" on.click={show_next_flag()}>
        <Icon name={icons.flag}/>"{@flags} to check"
      </button>
    }
    if not @due.is_empty() {
      <button class="plain pill rereads" data-tip="Go to the next one" on.click={show_next_due()}>
        <Icon name={icons.eye}/>"{@due.size} to reread"
      </button>
    }
    if is_clear(session.proofs) {
      <span class="pill clear"><Icon name={icons.check}/>"Nothing to check"</span>
    }
    if @rewrites > 0 {
      <span class="pill rewrites"><Icon name={icons.refresh_cw}/>"{@rewrites} rewritten"</span>
    }
  </div>
}
