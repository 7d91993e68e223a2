// The note beside the cover, which says what to try and what the marks mean.
import icons { Icon }
import ../sample { sample_tour }
import ./edits
import ./session

pub view Guide() {
  live sample = sample_tour()

  <aside class="guide" aria-label="How it works" tabindex="-1">
    <p><b>"Drag a day, or change the date,"</b>" and the wording follows."</p>
    <dl>
      <dt><span class="phrase">"Linked"</span></dt>
      <dd>"True now. Click to see why."</dd>
      <dt><span class="phrase rewritten">"Rewritten"</span></dt>
      <dd>"Changed to stay true."</dd>
      <dt><span class="phrase flagged">"Flagged"</span></dt>
      <dd>"Left for you to reword."</dd>
      <dt><span class="due">"To reread"</span></dt>
      <dd>"Not linked, and may be stale."</dd>
    </dl>
    if session.tour == @sample {
      <button class="small" on.click={edits.move_day(@sample.days[2].id, :route, 1)}>
        <Icon name={icons.shuffle}/>"Try it: swap days 2 and 3"
      </button>
    }
  </aside>
}
