// The departure date, which can be picked or nudged a day at a time.
import icons { Icon }
import time
import ../rules/calendar { Departure }
import ./edits
import ./session

pub view DepartureField() {
  // The field has a var of its own, since it holds half-typed dates that the tour mustn't get.
  var typed: time.Date? = session.tour.departs

  task follow_tour {
    restart on session.tour.departs

    @typed = session.tour.departs
  }

  fn depart_on(date: time.Date?) {
    if date is some(day) and Departure.of(day) is some(departs) { edits.set_departure(departs) }
  }

  <div class="departure">
    <label>
      "Departs"
      <input
        type="date"
        min="2000-01-01"
        max="2999-12-31"
        value={edit @typed}
        on.change={depart_on(@typed)}
        on.blur={@typed = session.tour.departs}
      />
    </label>
    <button
      class="icon"
      aria-label="Depart a day earlier"
      data-tip="A day earlier"
      on.click={depart_on(session.tour.departs.plus_days(-1))}
    >
      <Icon name={icons.chevron_left}/>
    </button>
    <button
      class="icon"
      aria-label="Depart a day later"
      data-tip="A day later"
      on.click={depart_on(session.tour.departs.plus_days(1))}
    >
      <Icon name={icons.chevron_right}/>
    </button>
  </div>
}
