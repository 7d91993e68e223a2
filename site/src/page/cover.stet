// The top of the brochure: a landscape, the tour's title and its dates.
import icons { Icon }
import widgets/menus
import ../rules/calendar
import ../rules/hotels { overnight_stops }
import ../rules/names { Name }
import ../rules/tour { Tour }
import ./session

pub view Cover() {
  <header class="cover">
    <Landscape/>
    <div class="words">
      <h1>{session.tour.heading()}</h1>
      <p class="dates">{summary(session.tour)}</p>
    </div>
    <div class="edit"><Details/></div>
  </header>
}

view Details() {
  <menus.Popover class="small" aria-label="Edit the tour’s details" popup_label="Tour details">
    view label() { <Icon name={icons.pencil}/>"Edit" }
    <form on.submit={menus.close_popover()} on.focusout={session.finish_typing()}>
      <label>
        "Tour’s title"
        <input
          value={session.tour.title}
          on.input={session.change(it => it.title = copy value, field: "tour title")}
        />
      </label>
      <label>
        "Sets out from"
        <input
          value={session.tour.origin.text}
          on.input={session.change(it => it.origin = Name(value), field: "origin")}
        />
      </label>
      <footer><button class="primary">"Close"</button></footer>
    </form>
  </menus.Popover>
}

fn summary(tour: Tour) -> Text {
  first = calendar.long_date(tour.departs, 0)
  if tour.days.is_empty() { return "Departs {first} {tour.departs.year}" }
  last = tour.days.size - 1
  until = "{calendar.long_date(tour.departs, last)} {calendar.date_at(tour.departs, last).year}"
  dates = if last == 0 { until } else { "{first} to {until}" }
  "{tour.days.size.with_noun("day", "days")}, {overnight_stops(tour.days).with_noun("night", "nights")} · {dates}"
}

view Landscape() {
  <svg viewBox="0 0 720 170" preserveAspectRatio="xMaxYMax slice" aria-hidden="true">
    <circle class="sun" cx="560" cy="62" r="34"/>
    <path class="far" d="M0 170V142q120-18 250-8t230-30q50-34 100-14t140-22V170z"/>
    <path
      class="castle"
      d="M612 112V66h5v5h5v-5h5v5h5v-5h5v18h6v-4h6v4h6v-4h6v4h5V58h5v5h5v-5h5v5h5v-5h5v54z"
    />
    <path class="castle" d="M678 58V40l14 4-12 5v9z"/>
    <path class="middle" d="M0 170V152q200-6 380-8 110-2 190-26t150-12V170z"/>
    <path class="near" d="M0 170v-10h720v10z"/>
    <g transform="translate(470 137)">
      <rect class="coach" width="62" height="19" rx="5"/>
      <path
        class="glass"
        d="M5 4h9v6H5zm12 0h9v6h-9zm12 0h9v6h-9zm12 0h9v6h-9zm12 0h4q3 0 3 3v5h-7z"
      />
      <circle class="wheel" cx="14" cy="19" r="4"/>
      <circle class="wheel" cx="48" cy="19" r="4"/>
    </g>
  </svg>
}
