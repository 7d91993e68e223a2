// The brochure and the hotel list as plain text, to paste somewhere else.
import unicode
import ../rules/calendar
import ../rules/hotels { Stay }
import ../rules/proofread { Proof, proofread }
import ../rules/tour { Tour }
import ./explaining

// Its flags and words to reread stay marked.
pub fn brochure(tour: Tour) -> Text {
  ([tour.heading()] + proofread(tour).map(proof => day_text(tour, proof))).join("\n\n") + "\n"
}

fn day_text(tour: Tour, proof: Proof) -> Text {
  (day, today) = (proof.day, proof.position)
  var lines: List<Text> = [
    "Day {today + 1}, {calendar.long_date(tour.departs, today)}: {day.heading()}",
  ]
  for snag in proof.snags { lines.push("[CHECK: {explaining.snag(tour, today, snag)}]") }
  lines.push(List.filled_by(proof.spans.size, at => span_text(tour, proof, at)).join(""))
  if day.is_overnight() {
    lines.push(
      "Overnight: "
        + [day.hotel.text, day.ends_in.text].filter(name => not name.is_blank()).join(", ")
    )
  }

  lines.filter(line => not line.is_empty()).join("\n")
}

fn span_text(tour: Tour, proof: Proof, at: Size) -> Text {
  (span, today) = (proof.spans[at], proof.position)
  if span.piece is :phrase(phrase) and span.status is :flagged(problem) {
    "{phrase.text()} [CHECK: {explaining.flag(tour, today, phrase.meaning, problem)}]"
  } else {
    proof.runs(at).map(run => if run.is_due { "{run.text} [REREAD]" } else { run.text }).join("")
  }
}

// A hotel that we come back to has a line for each stay. One line from its first check-in to its
// last check-out would book the nights in between as well.
pub fn hotel_list(tour: Tour) -> Text {
  // The nights in all are the tour's overnight stops.
  claim result.ends_with("\n{hotels.overnight_stops(tour.days).with_noun("night")} in all\n")

  stays = hotels.stays(tour.days)
  lines = [tour.heading()] + stays.map(stay => stay_line(tour, stay))
  "{lines.join("\n")}\n{hotels.nights_booked(stays).with_noun("night")} in all\n"
}

fn stay_line(tour: Tour, stay: Stay) -> Text {
  day = tour.days[hotels.first_night_at(tour.days, stay)]
  names = [day.hotel, day.ends_in].filter(name => not name.is_blank())
  place = names.map(name => Text(unicode.trim(name.text))).join(", ")
  check_in = calendar.short_date_with_year(tour.departs, stay.first)
  check_out = calendar.short_date_with_year(tour.departs, stay.first + stay.nights)
  "{place}: {check_in} to {check_out}, {stay.nights.with_noun("night")}"
}
