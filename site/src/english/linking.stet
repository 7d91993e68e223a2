// Links the phrases in a day's prose that aren't linked yet. Existing links keep their words and
// their meanings.
import ../rules/judge { judge, locate, phrase_holds }
import ../rules/meaning { Meaning, side_of }
import ../rules/prose { Phrase, Piece, is_marked, is_same_link, keeps_links, spelled, text_of }
import ../rules/tour { Tour, differs_in_prose_or_watches_alone }
import ../rules/warnings { keeps_warnings }
import ./lists
import ./marked { Marked }
import ./noting { noted }
import ./places { Mention, Places }
import ./possessives
import ./setting { Setting }
import ./spots { Spot, find_spots }
import ./subjects { visit_target }
import ./watching { keeps_readings }

type Linker { setting: read Setting, marked: Marked }

// Finding the tour's `places` is most of the work, so a caller that links many days passes them in.
pub fn link_day(
  tour: Tour,
  today: Size,
  pieces: [Piece],
  places: read Places? = none,
) -> List<Piece> {
  claim spelled(result) == spelled(pieces)
  claim keeps_links(pieces, result)

  // Words that are true count as having been so, and no others do unless they did already.
  claim every piece in result {
    if piece is :phrase(phrase) {
      if phrase_holds(tour, today, phrase) {
        phrase.has_been_true
      } else {
        not phrase.has_been_true
          or any saved in pieces { counts_as_true(saved) and is_same_link(saved, piece) }
      }
    }
  }

  setting = Setting(tour, today, text_of(pieces), places: places)
  linked = with_new_links(setting, pieces)
  noted(tour, today, linked, setting.with_former_sights())
}

// `setting` has the text of `pieces`.
fn with_new_links(setting: Setting, pieces: [Piece]) -> List<Piece> {
  claim spelled(result) == spelled(pieces)
  claim every piece in pieces {
    if is_marked(piece) { result.has(piece) }
  }

  claim every piece in result {
    if counts_as_true(piece) { pieces.has(piece) }
  }

  var linker = Linker { setting, marked: Marked.of(pieces) }
  spec begun = linker.marked
  spots = find_spots(linker.setting.passage, linker.setting.places)

  // The phrases that say when go first, since in "tomorrow we return to Bath" the rest go by them.
  for spot in spots.filter(spot => spot.says.tells_when()) {
    invariant adds_guesses(begun, linker.marked)

    linker.add(spot, subjects.timed_meaning(linker.setting, spot) else continue)
  }

  for spot in spots.filter(spot => not spot.says.tells_when()) {
    invariant adds_guesses(begun, linker.marked)

    linker.add(spot, linker.untimed_meaning(spot) else continue)
  }

  for spot in spots.filter(spot => spot.side == :back) {
    invariant adds_guesses(begun, linker.marked)

    linker.link_listed(spot)
  }

  linker.link_other_looks_back()
  linker.marked.pieces()
}

spec fn counts_as_true(piece: Piece) -> Bool { piece is :phrase(phrase) and phrase.has_been_true }

// Whether it has all of an earlier one's marks, and no others that count as having been true.
spec fn adds_guesses(earlier: Marked, later: Marked) -> Bool {
  later.extends(earlier) and every mark in later.marks {
    if counts_as_true(mark.piece) { earlier.marks.has(mark) }
  }
}

// The links that a text would get if it were typed now.
pub fn guessed(tour: Tour, today: Size, text: Str, places: read Places? = none) -> Marked {
  Marked.of(with_new_links(Setting(tour, today, text, places: places), [:words(text)]))
}

// Links each day on the route, and watches what's left.
pub fn link_tour(edit tour: Tour) {
  claim differs_in_prose_or_watches_alone(tour, old tour)
  claim every today, day in (old tour).days {
    spelled(tour.days[today].prose) == spelled(day.prose)
      and keeps_links(day.prose, tour.days[today].prose)
  }

  claim keeps_warnings(old tour, tour)
  claim every today, day in (old tour).days {
    if day.is_watched { keeps_readings(day.watches, tour.days[today].watches) }
  }

  places = Places(tour)
  for today in 0..tour.days.size {
    invariant every at, day in (old tour).days {
      if at >= today {
        tour.days[at] == day
      } else if day.is_watched {
        keeps_readings(day.watches, tour.days[at].watches)
      }
    }

    tour.set_prose(today, link_day(tour, today, tour.days[today].prose, places: places))
    setting =
      Setting(tour, today, text_of(tour.days[today].prose), places: places).with_former_sights()
    tour.set_watches(today, watching.renewed(setting, today, tour.days[today]))
  }
}

fn Linker.add(edit self, spot: Spot, meaning: Meaning) {
  claim adds_guesses(old @marked, @marked)

  (text, tokens) = (@setting.passage.text, @setting.passage.tokens)
  (start, end) = (tokens[spot.first].start, tokens[spot.end - 1].end)
  (words_start, words_end) = (tokens[spot.words_first].start, tokens[spot.words_end - 1].end)
  phrase = Phrase {
    lead: text[start..words_start],
    words: text[words_start..words_end],
    tail: text[words_end..end],
    grammar: spot.grammar,
    meaning,
    has_been_true: false,
  }

  @marked.add(start, :phrase(possessives.with_ending(@setting.passage, start, phrase)))
}

// A phrase that's been linked, with the positions of its first word and of the word after it.
data Linked { first: Size, end: Size, meaning: Meaning }

fn Linker.linked_in_stretch(self, at: Size) -> List<Linked> {
  passage = @setting.passage
  @marked.marks.filter_map(mark => {
    :phrase(phrase) = mark.piece else return none
    first = passage.words_before(mark.start)
    if first == passage.tokens.size or not passage.same_stretch(first, at) { return none }
    Linked { first, end: passage.words_before(mark.end), meaning: phrase.meaning }
  })
}

// The phrases in this stretch that already follow the day that a visit is on.
fn Linker.followers(self, at: Size, day_id: Int) -> List<Linked> {
  @linked_in_stretch(at).filter(linked => linked.meaning.about is :visit(id, _) and id == day_id)
}

fn Linker.untimed_meaning(self, spot: Spot) -> Meaning? {
  if spot.side == :back and @unflagged_object(spot) is some(mention) {
    return Meaning { about: visit_target(mention), side: :back, says: spot.says }
  }

  if spot.side is some(side) {
    // In "we saw it yesterday", the time does the following, even if the writer has redirected it.
    has_time = @linked_in_stretch(spot.first).any(
      linked => linked.meaning.side == side
        and @setting.passage.same_clause(linked.first, spot.first)
    )
    mention = try subjects.visit_meant(@setting, spot, side)

    // Only another look back can stand in for this one, or it wouldn't be flagged when it's ahead.
    is_followed = @followers(spot.first, mention.day_id)
      .any(linked => side != :back or linked.meaning.side == :back)
    if has_time or is_followed { return none }
    return Meaning { about: visit_target(mention), side, says: spot.says }
  }

  // "A one-day tour" is an outing, even while the tour has only its first day.
  if spot.says == :tour_days(1) { return none }
  meaning = @stay_meaning(spot)

  // A day may leave a town that it only visited on the way.
  position = locate(@setting.tour, @setting.today, meaning.about)
  if spot.says is :leaving(town)
      and position is some(at)
      and @setting.tour.days[at].has_visit(town) {
    return none
  }

  meaning
}

// A visit that a verb looks back at too soon, where no other link says so. The sentence's time may
// have been taken for another visit's, or been linked before this one was listed.
fn Linker.unflagged_object(self, verb: Spot) -> Mention? {
  objects = subjects.objects_of(@setting, verb.first, verb.end)
  first = try objects.first()
  if objects.any(object => object.position is some(at) and at <= @setting.today) { return none }
  if objects.any(object => @has_look_back_at(object)) { none } else { first }
}

// Whether a link in its stretch already looks back at this sight.
fn Linker.has_look_back_at(self, mention: Mention) -> Bool {
  @linked_in_stretch(mention.at).any(
    linked => linked.meaning.side == :back
      and linked.meaning.about is :visit(_, name)
      and mention.name.matches(name)
  )
}

fn Linker.agrees(self, meaning: Meaning) -> Bool {
  judge(@setting.tour, @setting.today, meaning) is :agrees
}

// For a phrase about a day, a night or a town. The writer is taken to be right if any fair reading
// makes them so, and only otherwise is it the likeliest one that's rewritten or flagged.
fn Linker.stay_meaning(self, spot: Spot) -> Meaning {
  here = Meaning { about: :this_day, side: :same_day, says: spot.says }
  time = @time_given(spot)
  if time is some(given) and @is_bound_by(spot, given) {
    timed = Meaning { ..given.meaning, says: spot.says }
    return @true_reading(spot, timed) else timed
  }

  is_count = spot.says is :night(_, _) | :ranked_day(_, _) | :stay_length(_, _)
  is_after = is_count and @setting.passage.previous(spot.first) is "after" | "following"
  likeliest = if time is some(given) {
    Meaning { ..given.meaning, says: spot.says }
  } else if is_after {
    Meaning { about: :day_before, side: :back, says: spot.says }
  } else {
    here
  }

  other = if is_count and not is_after { @other_night(spot) } else { none }

  // "The pub we enjoyed on our first night" isn't about tonight, even on the first in a new town.
  if other is some(night) and night.side == :back and not @agrees(likeliest) and not @agrees(here) {
    return night
  }

  @true_reading(spot, likeliest) else @true_reading(spot, here) else other else likeliest
}

// "Our second night" counts the whole tour's, unless it's only true of this town's.
fn Linker.true_reading(self, spot: Spot, meaning: Meaning) -> Meaning? {
  if @agrees(meaning) { return meaning }
  :night(:whole_tour, rank) = spot.says else return none
  in_town = Meaning { ..meaning, says: :night(:same_town, rank) }
  if spot.end == spot.words_end and @agrees(in_town) { in_town } else { none }
}

// Another night or day that the words are true of. If a new rank or count would suit them to
// tonight, the sentence has to point away from it.
fn Linker.other_night(self, spot: Spot) -> Meaning? {
  (tour, today) = (@setting.tour, @setting.today)
  nights = List.filled_by(tour.days.size, at => Meaning {
    about: subjects.day_target(@setting, at),
    side: side_of(today, at),
    says: spot.says,
  })

  if judge(tour, today, nights[today]) is :flag(_) and not @speaks_of_today(spot) {
    return nights.first_where(night => @agrees(night))
  }

  side = try subjects.side_of_night(@setting, spot)
  nights.first_where(night => night.side == side and @agrees(night))
}

// "Our first full day is on foot" has to be flagged on a day that isn't one, however well it suits
// the next. It's otherwise in "we rest for our first full day" or "our first full day is tomorrow".
fn Linker.speaks_of_today(self, spot: Spot) -> Bool {
  spot.says is :ranked_day(_, _)
    and @setting.passage.previous(spot.first) != "for"
    and not @linked_in_stretch(spot.first).any(
      linked => linked.meaning.side != :same_day
        and @setting.passage.same_clause(linked.first, spot.first)
    )
}

// The phrase that says when this one happens, as in "tomorrow we leave Bath" or "we leave Bath on
// Friday". Only a night or a day can be looked back on, since the rest are in the present tense.
fn Linker.time_given(self, spot: Spot) -> Linked? {
  passage = @setting.passage
  times = @linked_in_stretch(spot.first).filter(
    linked => linked.meaning.says.tells_when()
      and (linked.meaning.side != :back or spot.says is :night(_, _) | :ranked_day(_, _))
      and not linked.meaning.is_stray_date()
  )
  earlier = times.filter(time => time.end <= spot.first)
  next_word = passage.then(spot.end, ["on"]) else spot.end
  beside = times.first_where(time => time.first == next_word and passage.next(spot.end) != "")
    else earlier.last_where(time => passage.same_clause(time.end, spot.first))
  if beside is some(time) { return time }

  // "Tomorrow we leave Bath and arrive in Conwy" is all about tomorrow, unless we sleep there
  // tonight.
  here = Meaning { about: :this_day, side: :same_day, says: spot.says }
  if judge(@setting.tour, @setting.today, here) is not :flag(_) { return none }
  earlier.last_where(time => time.meaning.side == :ahead)
}

// A time that opens its clause, or comes straight after the phrase, is surely the phrase's own. The
// one in "the castle we saw yesterday is lit for our last night" may not be.
fn Linker.is_bound_by(self, spot: Spot, time: Linked) -> Bool {
  passage = @setting.passage
  start = if passage.previous(time.first) == "on" { time.first - 1 } else { time.first }
  time.first >= spot.end or passage.previous(start) is "" | "and" | "but" | "so" | "as" | "because"
}

// "We saw Stonehenge and Conwy Castle" looks back at two days, and one phrase can only follow one.
// The other visits' names become links of their own.
fn Linker.link_listed(edit self, verb: Spot) {
  claim adds_guesses(old @marked, @marked)

  for mention in lists.seen_after(@setting, verb.first) {
    if not @has_look_back_at(mention) { @link_name(mention) }
  }
}

// So does any other name in a stretch that looks back, if its visit is behind us.
fn Linker.link_other_looks_back(edit self) {
  claim adds_guesses(old @marked, @marked)

  for mention in copy @setting.mentions {
    is_earlier = mention.position is some(at) and at < @setting.today
    is_name = @setting.passage.tokens[mention.at].is_capitalized
    shares_name = @setting.mentions.any(other => other.at == mention.at and other != mention)
    if not is_name or shares_name or not is_earlier { continue }
    if not @followers(mention.at, mention.day_id).is_empty() { continue }

    if @linked_in_stretch(mention.at).any(other => other.meaning.side == :back) {
      @link_name(mention)
    }
  }
}

fn Linker.link_name(edit self, mention: Mention) {
  claim adds_guesses(old @marked, @marked)

  meaning = Meaning { about: visit_target(mention), side: :back, says: :some_time }
  @add(Spot(mention.at, mention.end, :some_time), meaning)
}
