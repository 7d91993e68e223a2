// One day of the brochure.
import icons { Icon }
import ../rules/calendar
import ../rules/proofread { Proof }
import ./editor { Editor }
import ./notes { Notes }
import ./phrase { PhraseButton, PlainWords }
import ./session
import ../rules/tour { Day }
import ./towns { color_of, journey }

pub view DayEntry(proof: Proof) {
  day = proof.day
  is_open = editor.open_day == day.id

  <article id="day-{day.id}" class="day spread town-{color_of(session.tour, day)}">
    <div class="sheet">
      <header>
        <b>"Day {proof.position + 1}"</b>
        <span class="date">{calendar.long_date(session.tour.departs, proof.position)}</span>
        if not is_open {
          <button
            id="edit-{day.id}"
            class="ghost small"
            aria-label="Edit day {proof.position + 1}"
            on.click={editor.open_at(proof, proof.spans.size)}
          >
            <Icon name={icons.pencil}/>"Edit"
          </button>
        }
      </header>
      if is_open {
        <Editor proof={proof}/>
      } else {
        <h2>{day.heading()}</h2>
        <p class="prose">
          for at, span in proof.spans key at {
            if span.piece is :words(_) {
              <PlainWords proof={proof} at={at}/>
            } else {
              <PhraseButton span={span} today={proof.position} at={at}/>
            }
          }
        </p>
        <Facts day={day}/>
      }
    </div>
    <Notes proof={proof}/>
  </article>
}

view Facts(day: Day) {
  <ul class="facts">
    if journey(day) != "" { <li><Icon name={icons.bus}/>{journey(day)}</li> }
    if not day.visits.is_empty() {
      <li><Icon name={icons.landmark}/>{day.visits.map(visit => visit.text).join(", ")}</li>
    }
    if day.is_overnight() { <li><Icon name={icons.bed_double}/>{day.hotel.text}</li> }
  </ul>
}
