// The threads beside the route, each from a day to another that its prose mentions.
import ../rules/judge { locate }
import ../rules/proofread { Proof, Status }
import ../rules/tour { Tour }

// These have to match rail.css, which gives each row its height and the gap below it.
const row_height = 52
const row_pitch = 56
const width = 44

// In the order of how much each needs the writer's eye.
type State = linked | rewritten | flagged

data Thread { from: Size, to: Size, state: State }

pub view Threads(tour: Tour, proofs: List<Proof>) {
  <svg class="threads" width="{width}" height="{proofs.size * row_pitch}" aria-hidden="true">
    for thread in threads(tour, proofs) key (thread.from, thread.to) {
      <g class={thread.state.name} data-days="{thread.from + 1} to {thread.to + 1}">
        <path class="line" d={curve(thread)}/>
        <path class="head" d="M{width} {height_of(thread).1}l-6 -3.5v7z"/>
      </g>
    }
  </svg>
}

// One thread for each pair of days, in the worst state of its phrases. The worst are drawn last.
fn threads(tour: Tour, proofs: [Proof]) -> List<Thread> {
  var worst = Map<(Size, Size), State>()
  for proof in proofs {
    for span in proof.spans {
      :phrase(phrase) = span.piece else continue
      to = locate(tour, proof.position, phrase.meaning.about) else continue
      if to == proof.position { continue }
      state = state_of(span.status)
      if Int(state) >= Int(worst.get((proof.position, to)) else State.linked) {
        worst[(proof.position, to)] = state
      }
    }
  }

  worst
    .map((days, state) => Thread { from: days.0, to: days.1, state })
    .sorted_by(thread => Int(thread.state))
}

table state_of(status: Status) -> State {
  :as_written   => :linked
  :rewritten(_) => :rewritten
  :flagged(_)   => :flagged
}

// Where a thread starts and ends. Those that look ahead keep nearer the rows' edges than those that
// look back, so that the two between a pair of days don't hide each other.
fn height_of(thread: Thread) -> (Int, Int) {
  inset = if thread.to > thread.from { 16 } else { -5 }
  (thread.from * row_pitch + row_height / 2 + inset, thread.to * row_pitch + row_height / 2 - inset)
}

fn curve(thread: Thread) -> Text {
  (start, end) = height_of(thread)
  bend = width - min(14 + (end - start).abs() / 5, width + 10)
  "M{width} {start}C{bend} {start} {bend} {end} {width - 5} {end}"
}
