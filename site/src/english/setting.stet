// A day's text as the linker sees it: the visits that it names, and clauses that don't break inside
// a name or a date, or after an opening time.
import ../rules/tour { Tour }
import ./passage { Passage }
import ./places { Mention, Places }
import ./time_spots

// The prose of the day at `today`, and the visits that it names.
pub data Setting {
  tour: Tour,
  today: Size,
  passage: Passage,
  places: Places,
  mentions: List<Mention>,
}

pub fn Setting.new(tour: Tour, today: Size, text: Str, places: read Places? = none) -> Setting {
  passage = with_opening_times(with_whole_dates(Passage(text)))
  setting_among(places else Places(tour), tour, today, passage)
}

// Nothing is linked to a sight that no day lists any longer, but a list may still promise one.
pub fn Setting.with_former_sights(take self) -> Setting {
  if @tour.former_sights.is_empty() { return self }
  setting_among(@places.with_sights(@tour.former_sights), @tour, @today, @passage)
}

fn setting_among(take places: Places, tour: Tour, today: Size, take passage: Passage) -> Setting {
  mentions = places.mentions(passage)

  // "The Victoria and Albert Museum" is one name, and not two clauses.
  for mention in mentions { passage.run_together(mention.at, mention.end) }
  Setting { tour, today, passage, places, mentions }
}

// The comma in "on Friday, May 14th we saw" doesn't end a clause, nor the stop in "Aug." a
// stretch.
fn with_whole_dates(take passage: Passage) -> Passage {
  for at in 0..passage.tokens.size {
    if time_spots.dated_weekday(passage, at) is some(spot) { passage.run_together(at, spot.end) }
  }

  passage
}

// Nor does the comma in "Tomorrow, we see the castle".
fn with_opening_times(take passage: Passage) -> Passage {
  for at in 0..passage.tokens.size {
    if time_spots.opening_time(passage, at) is some(end) { passage.run_over_comma(end) }
  }

  passage
}
