// A day while its text is being typed, which keeps its links and its watches in step.
import ../rules/proofread { Proof }
import ../rules/prose { spelled, text_of }
import ../rules/tour { Day, Tour, is_same_plan }
import ./draft { Draft }
import ./watch_draft { WatchDraft }

pub type Typing { pub readonly day_id: Int, links: Draft, watches: WatchDraft }
  claim @links.text == @watches.text

// It begins from the text that's shown, so typing makes any rewrites the writer's own.
pub fn Typing.new(proof: Proof) -> Typing {
  shown = proof.pieces()
  Typing {
    day_id: proof.day.id,
    links: Draft(shown),
    watches: WatchDraft(text_of(shown), proof.watches()),
  }
}

// `text` is all of the day's text after a key or a paste.
pub fn Typing.retype(edit self, text: Str) {
  claim @links.text == text

  @links.retype(text)
  @watches.retype(text)
}

// The day to save, which is at `today`.
pub fn Typing.day(self, tour: Tour, today: Size) -> Day {
  claim spelled(result.prose) == @links.text and is_same_plan(result, tour.days[today])

  prose = @links.pieces(tour, today)
  watches = @watches.watches(tour, today, prose)
  Day { ..tour.days[today], prose, watches }
}
