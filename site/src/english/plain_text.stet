// The brochure as plain text, to paste somewhere else. Its flags and words to reread stay marked.
import ../rules/calendar
import ../rules/proofread { Proof, proofread }
import ../rules/tour { Tour }
import ./explaining

pub fn brochure(tour: Tour) -> Text {
  ([tour.heading()] + proofread(tour).map(proof => day_text(tour, proof))).join("\n\n") + "\n"
}

fn day_text(tour: Tour, proof: Proof) -> Text {
  (day, today) = (proof.day, proof.position)
  var lines: List<Text> = [
    "Day {today + 1}, {calendar.long_date(tour.departs, today)}: {day.heading()}",
  ]
  for snag in proof.snags { lines.push("[CHECK: {explaining.snag(tour, today, snag)}]") }
  lines.push(List.filled_by(proof.spans.size, at => span_text(tour, proof, at)).join(""))
  if day.is_overnight() {
    lines.push(
      "Overnight: "
        + [day.hotel.text, day.ends_in.text].filter(name => not name.is_blank()).join(", ")
    )
  }

  lines.filter(line => not line.is_empty()).join("\n")
}

fn span_text(tour: Tour, proof: Proof, at: Size) -> Text {
  (span, today) = (proof.spans[at], proof.position)
  if span.piece is :phrase(phrase) and span.status is :flagged(problem) {
    "{phrase.text()} [CHECK: {explaining.flag(tour, today, phrase.meaning, problem)}]"
  } else {
    proof.runs(at).map(run => if run.is_due { "{run.text} [REREAD]" } else { run.text }).join("")
  }
}
