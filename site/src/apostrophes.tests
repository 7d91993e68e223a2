// The apostrophe in "three nights' dinner" is rewritten with its count.
import ./english/linking { link_day }
import ./helpers/sample_tours { count_words, untouched_sample }
import ./rules/proofread { proofread }
import ./rules/prose { text_of }
import ./rules/tour { Day, Tour }

// Sentences for day 4, as they read when the stay in Conwy has this many nights.
fn possessives(nights: Int) -> List<Text> {
  count = count_words[nights]
  owning = if nights == 1 { "one night's" } else { "{count} nights'" }
  plain = if nights == 1 { "one night" } else { "{count} nights" }
  ranked = if nights == 1 { "only night's" } else { "first of {owning}" }
  [
    "We check in for {owning} dinner, bed and breakfast.",
    "WE CHECK IN FOR {owning.upper_ascii()} DINNER.",
    "We have {owning} in Conwy.",
    "It's the owners' inn for {owning} board, and it's ours.",
    "Our {ranked} stay is calm.",
    "In {owning.replace("night", "day")} drive we reach Chester Amphitheatre.",
    "Our '60s inn is ours for {owning} “full board”.",
    // A quotation may have a possessive in it, but the mark that closes one isn't an apostrophe.
    "‘Stay for {owning} board,' they say.",
    "They say ‘stay for {plain}' and we do.",
  ]
}

test "a possessive reads as if it had been typed for the stay as it is now" {
  (written_for, nights) = (each(1..=3), each(1..=3))
  (at, apostrophe) = (each(0..possessives(1).size), each("'", "’"))
  var tour = with_conwy_nights(untouched_sample, written_for)
  typed = possessives(written_for)[at].replace("'", apostrophe)

  // The first of these has no count to rewrite, and the others aren't linked.
  if ["Our only night", "In one day", "We have one"].any(start => typed.starts_with(start)) {
    return
  }

  tour.update(Day { ..tour.days[3], prose: link_day(tour, 3, [:words(typed)]) })
  shown = proofread(with_conwy_nights(tour, nights))[3]
  expect text_of(shown.pieces()) == possessives(nights)[at].replace("'", apostrophe)
}

// Days 5 and 6 are the second and third nights in Conwy.
fn with_conwy_nights(take tour: Tour, nights: Int) -> Tour {
  for id in 5..=6 {
    tour.move(id, if id - 3 <= nights { :route } else { :spare }, id - 1)
  }

  tour
}
