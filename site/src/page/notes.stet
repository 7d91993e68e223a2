// The proofreader's notes in a day's margin: what needs the writer, what to reread, and what was
// rewritten.
import icons { Icon }
import ../english/explaining
import ../rules/proofread { Proof }
import ../rules/route { Snag, wakes_in }
import ../rules/watch { Watch }
import ./editor
import ./edits
import ./session

pub view Notes(proof: Proof) {
  <div id="notes-{proof.day.id}" class="notes" tabindex="-1">
    for snag in proof.snags { <SnagNote proof={proof} snag={snag}/> }
    for at, span in proof.spans key at {
      if span.piece is :phrase(phrase) and span.status is :flagged(problem) {
        <div class="note flag">
          <b><Icon name={icons.flag}/>"“{phrase.text()}”"</b>
          <p>{explaining.flag(session.tour, proof.position, phrase.meaning, problem)}</p>
          if problem is :never_true(offer) {
            <button
              class="link"
              aria-label="Use “{offer.text()}” on day {proof.position + 1}"
              on.click={edits.accept_offer(proof.position, at)}
            >
              "Use “{offer.text()}”"
            </button>
          }
          <button
            class="link"
            aria-label="Reword “{phrase.text()}” on day {proof.position + 1}"
            on.click={editor.open_at(proof, at + 1)}
          >
            "Reword"
          </button>
        </div>
      }
    }
    for watch in proof.due key watch.end { <RereadNote proof={proof} watch={watch}/> }
    if proof.rewrite_count() > 0 { <Rewrites proof={proof}/> }
  </div>
}

view SnagNote(proof: Proof, snag: Snag) {
  town = wakes_in(session.tour, proof.position)

  <div class="note flag">
    <b><Icon name={icons.map_pin}/>{explaining.snag_heading(snag)}</b>
    <p>{explaining.snag(session.tour, proof.position, snag)}</p>
    if snag == :wrong_morning and not town.is_blank() {
      <button class="link" on.click={edits.start_where_we_wake(proof.day.id)}>
        "Start in {town.text}"
      </button>
    }
    if snag == :wrong_morning and proof.position == 0 {
      <button class="link" on.click={edits.set_origin(proof.day.starts_in)}>
        "Set out from {proof.day.starts_in.text}"
      </button>
    }
  </div>
}

view RereadNote(proof: Proof, watch: Watch) {
  which = "“{watch.words}” on day {proof.position + 1}"

  <div id="reread-{proof.day.id}-{watch.end}" class="note reread" tabindex="-1">
    <b><Icon name={icons.eye}/>"Reread “{watch.words}”"</b>
    <p>{explaining.reread(session.tour, proof.position, watch)}</p>
    <button
      class="link"
      aria-label="Still true: {which}"
      on.click={edits.mark_read(proof.position, watch)}
    >
      "Still true"
    </button>
    <button
      class="link"
      aria-label="Not about the tour: {which}"
      on.click={edits.dismiss(proof.position, watch)}
    >
      "Not about the tour"
    </button>
  </div>
}

view Rewrites(proof: Proof) {
  <div class="note rewrite">
    <ul>
      for at, span in proof.spans key at {
        if span.status is :rewritten(was) {
          <li><del>{was}</del>" → "<ins>{span.piece.text()}</ins></li>
        }
      }
    </ul>
    <button
      class="link"
      aria-label="Accept the rewrites on day {proof.position + 1}"
      on.click={edits.accept_rewrites(proof.day.id)}
    >
      "Accept"
    </button>
  </div>
}
