// The two answers to a note about words to reread.
import ./tour { Tour, differs_in_prose_or_watches_alone }
import ./watch { Watch, needs_rereading, reading_now }

// "Still true": the writer has read these words against the route as it is.
pub fn mark_read(edit tour: Tour, today: Size, watch: Watch) {
  require today < tour.days.size
  claim settles_one_watch(old tour, tour, today, watch)
  claim every at, later in tour.days[today].watches {
    later == Watch { ..(old tour).days[today].watches[at], last_read: later.last_read }
  }

  last_read = reading_now(tour.days, today, tour.days[today], watch.sights)
  replace_watch(edit tour, today, watch, Watch { ..watch, last_read })
}

// "Not about the tour": these words are never due again.
pub fn dismiss(edit tour: Tour, today: Size, watch: Watch) {
  require today < tour.days.size
  claim settles_one_watch(old tour, tour, today, watch)
  claim every at, earlier in (old tour).days[today].watches {
    if earlier == watch { tour.days[today].watches[at].is_dismissed }
  }

  replace_watch(edit tour, today, watch, Watch { ..watch, is_dismissed: true })
}

fn replace_watch(edit tour: Tour, today: Size, before: Watch, after: Watch) {
  tour.set_watches(today, tour.days[today].watches.map(it => if it == before { after } else { it }))
}

// Whether one watch is no longer due, and no other has changed, nor any prose.
spec fn settles_one_watch(before: Tour, after: Tour, today: Size, watch: Watch) -> Bool {
  differs_in_prose_or_watches_alone(after, before) and every position, day in before.days {
    spec watches = after.days[position].watches
    after.days[position].prose == day.prose
      and watches.size == day.watches.size
      and every at, earlier in day.watches {
        if position == today and earlier == watch {
          not needs_rereading(after.days, today, watches[at])
        } else {
          watches[at] == earlier
        }
      }
  }
}
