// Finds the verb that a time belongs to. tenses.stet says what follows from its tense.
import ../rules/calendar { Weekday }
import ./passage { Passage }
import ./verbs { Verb, opens_clause }
import ./word_classes { determiners, parts_of_day, prepositions }

// For the time that runs from `first` up to `end`. It's the last verb before it in its clause, or
// else the one that it leads up to, or else one that its clause leaves out.
pub fn own_verb(passage: Passage, first: Size, end: Size) -> Verb? {
  // Nothing happens on Friday in "we booked for Friday" or "before Friday's climb we rested".
  if passage.previous(first) == "for" { return none }
  found = verbs.around(passage, first, end)
  earlier = found.filter(verb => verb.at < first)
  if earlier.last() is some(verb) and runs_on_to(passage, verb.at, first) { return verb }
  if passage.previous(first) is "before" | "of" | "with" | "like" | "unlike" { return none }

  next = passage.then(end, parts_of_day) else end
  later = found.filter(verb => verb.at >= next and leads_up_to(passage, first, next, verb.at))
  if passage.next(next) is "we" | "you" and later.first() is some(verb) { return verb }
  if later.first_where(verb => not verb.is_aside) is some(verb) { return verb }
  if earlier.last_where(verb => not verb.is_aside) is some(verb)
      and is_left_out(passage, verb.at, first, end) {
    return verb
  }

  // "At the inn we dined" only looked like an aside, if "on Monday" has no other verb.
  is_opening = passage.previous(first) is "on" | "last"
    and opens_clause(passage, first - 1)
    and prepositions.has(passage.tokens.get(next)?.word else "")
  if is_opening { later.first() } else { none }
}

// "We recall that on Monday we left" has a new clause with no comma, and so has a line that begins
// "On Monday" after one with no full stop.
fn runs_on_to(passage: Passage, verb: Size, time: Size) -> Bool {
  passage.same_clause(verb, time)
    and not passage.tokens[verb + 1..=time].any(
      token => token.word is "that" | "as" | "since" | "when" | "where" | "though" | "although"
        or (token.is_capitalized and token.word is "on" | "last")
    )
}

// Whether no new statement begins between a time and a later verb. A time that opens its clause has
// a verb to come, so it reaches past the "and" in "on Monday, after tea and cake, we left".
fn leads_up_to(passage: Passage, first: Size, end: Size, verb: Size) -> Bool {
  is_opening = passage.previous(first) == "on" and opens_clause(passage, first - 1)
  for at in end..=verb {
    if passage.gap_before(at).has(';') { return false }
    if passage.tokens[at].word is not "and" | "but" | "so" | "because" { continue }
    is_in_phrase = passage.tokens[at].word == "and"
      and (at == end or not passage.has_joint(at, :pause))
      and passage.next(at + 1) is not "we" | "you"
    if not (is_in_phrase and (is_opening or names_a_day(passage.next(at + 1)))) { return false }
  }

  true
}

// Whether a time's clause goes on with an earlier verb, as in "we saw the hills and the sea on
// Monday".
fn is_left_out(passage: Passage, verb: Size, first: Size, end: Size) -> Bool {
  if is_cut_off(passage, verb, first) { return false }
  clause = passage.clause_around(first)
  not may_have_unknown_verb(passage, clause, verb, first)
    or clause.all(at => first <= at < end or cannot_be_verb(passage, at))
}

// As in "we booked early; dinner on Monday" or "we booked early, so dinner on Monday".
fn is_cut_off(passage: Passage, verb: Size, time: Size) -> Bool {
  for at in verb + 1..=time {
    if passage.gap_before(at).has(';') { return true }
    if passage.tokens[at].word is "but" | "so" | "because" | "while" { return true }
  }

  false
}

// Whether the time's `clause` reads like a new statement, whose verb verbs.stet may have missed.
fn may_have_unknown_verb(passage: Passage, clause: [Size], verb: Size, time: Size) -> Bool {
  start = if passage.previous(time) == "on" { time - 1 } else { time }

  // "We loved the inn and Monday promises more."
  if passage.previous(start) == "and" { return true }

  // "We loved the inn and sleep in Wales on Monday."
  head = clause.first_where(at => passage.tokens[at].word is not "and" | "then") else time
  is_thing = passage.tokens[head].is_capitalized
    or determiners.has(passage.tokens[head].word)
    or prepositions.has(passage.tokens[head].word)
  if not is_thing and head + 1 < start { return true }

  for at in verb + 1..=time {
    word = passage.tokens[at].word

    // "We loved the inn, and the ferry sails on Monday."
    if word == "and" and passage.has_joint(at, :pause) { return true }

    // "We left on Monday and the ferry sails on Friday."
    if at < time and names_a_day(word) { return true }
  }

  false
}

// That's so of every word in "and Wales on Monday morning" or "and the hills on Monday".
fn cannot_be_verb(passage: Passage, at: Size) -> Bool {
  token = passage.tokens[at]
  token.is_capitalized
    or token.word is "and" | "then"
    or prepositions.has(token.word)
    or parts_of_day.has(token.word)
    or determiners.has(token.word)
    or determiners.has(passage.previous(at))
}

fn names_a_day(word: Str) -> Bool {
  word is "yesterday" | "today" | "tomorrow" or Weekday.from_name(word) is not none
}
