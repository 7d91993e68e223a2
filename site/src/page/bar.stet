// The bar along the top, which says how the brochure stands.
import icons { Icon }
import ./session

pub view Bar() {
  <header class="bar">
    <p class="name">
      <Icon name={icons.bus}/>
      <span>"Itinerary " <i>"that survives reshuffling"</i></span>
    </p>
    <Standing/>
    <div class="tools">
      <button
        class="ghost icon"
        aria-label="Undo"
        data-tip="Undo"
        disabled={not session.can_undo}
        on.click={session.undo()}
      >
        <Icon name={icons.undo_2}/>
      </button>
      <button
        class="ghost icon"
        aria-label="Redo"
        data-tip="Redo"
        disabled={not session.can_redo}
        on.click={session.redo()}
      >
        <Icon name={icons.redo_2}/>
      </button>
    </div>
  </header>
}

view Standing() {
  live flags = session.proofs.sum(proof => proof.flag_count())
  live rewrites = session.proofs.sum(proof => proof.rewrite_count())

  <div class="standing" role="status">
    if @flags > 0 {
      <span class="pill flags"><Icon name={icons.flag}/>"{@flags} to check"</span>
    } else {
      <span class="pill clear"><Icon name={icons.check}/>"Nothing to check"</span>
    }
    if @rewrites > 0 {
      <span class="pill rewrites"><Icon name={icons.refresh_cw}/>"{@rewrites} rewritten"</span>
    }
  </div>
}
