// One day of the brochure.
import icons { Icon }
import ../rules/calendar
import ../rules/proofread { Proof, Span }
import ./notes { Notes }
import ./session
import ./towns { color_of, journey }

pub view DayEntry(proof: Proof) {
  day = proof.day

  <article id="day-{day.id}" class="day spread town-{color_of(session.tour, day)}">
    <div class="sheet">
      <header>
        <p class="when">
          <b>"Day {proof.position + 1}"</b>
          <span class="date">{calendar.long_date(session.tour.departs, proof.position)}</span>
        </p>
        <h2>{day.heading()}</h2>
      </header>
      <p class="prose">
        for at, span in proof.spans key at { <Words span={span}/> }
      </p>
      <ul class="facts">
        if journey(day) != "" { <li><Icon name={icons.bus}/>{journey(day)}</li> }
        if not day.visits.is_empty() {
          <li><Icon name={icons.landmark}/>{day.visits.map(visit => visit.text).join(", ")}</li>
        }
        if day.is_overnight() { <li><Icon name={icons.bed_double}/>{day.hotel.text}</li> }
      </ul>
    </div>
    <Notes proof={proof}/>
  </article>
}

view Words(span: Span) {
  if span.piece is :phrase(phrase) {
    <span
      class="phrase"
      class.rewritten={span.status is :rewritten(_)}
      class.flagged={span.status is :flagged(_)}
    >
      {phrase.text()}
    </span>
  } else {
    {span.piece.text()}
  }
}
