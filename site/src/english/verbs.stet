// Finds a sentence's verbs, from the forms in verb_forms.stet. It goes by the words beside them, so
// it misses some.
import ./passage { Passage }
import ./sentences { starts_sentence }
import ./verb_forms { is_past }
import ./word_classes { determiners, is_adverb, prepositions }

// `is_ours` is whether it comes after "we" or "you", or goes on from a verb that does. An aside
// isn't what its sentence says, as in "the inn we loved" or "as we promised".
pub data Verb { at: Size, is_past: Bool, is_ours: Bool = false, is_aside: Bool = false }

// The verbs of the statement that has the words from `first` up to `end`, as far as the first that
// comes after them and isn't an aside. Lines with no full stops can make a very long sentence.
pub fn around(passage: Passage, first: Size, end: Size) -> List<Verb> {
  start = start_of_statement(passage, first)
  var verbs = List<Verb>(), is_in_aside = false
  for at in start..passage.tokens.size {
    if at > start and starts_sentence(passage, at) { break }
    if passage.has_joint(at, :pause) { is_in_aside = false }
    if opens_aside(passage, at) {
      is_in_aside = true
    } else if verb_at(passage, at, verbs.last()) is some(verb) {
      is_aside = verb.is_aside or is_in_aside
      verbs.push(Verb { ..verb, is_aside })
      if at >= end and not is_aside { break }
      is_in_aside = false
    }
  }

  verbs
}

// If "we saw", "having visited" or the like begins here, returns the position after it.
pub fn having_seen_at(passage: Passage, at: Size) -> Size? {
  subjects = ["we have", "we ve", "you have", "you ve", "we", "you", "having"]
  verb = try passage.after(at, subjects)
  passage.then(passage.then(verb, ["already", "first"]) else verb, verb_forms.verbs_of_having_seen)
}

// The same, for "we will see" or the like.
pub fn will_see_at(passage: Passage, at: Size) -> Size? {
  verb = try passage.after(at, ["we will", "we ll", "we shall", "you will", "you ll"])
  passage.then(verb, verb_forms.verbs_of_seeing)
}

pub fn opens_clause(passage: Passage, at: Size) -> Bool {
  passage.previous(at) is "" | "and" | "but" | "so" | "then"
}

// It's the start of the sentence, or else the "and" or "but" that leads to the last "we" before it.
fn start_of_statement(passage: Passage, word: Size) -> Size {
  var at = word, is_past_we = false
  while at > 0 and not starts_sentence(passage, at) {
    if is_past_we and passage.tokens[at].word is "and" | "but" { break }
    if passage.tokens[at].word == "we" { is_past_we = true }
    at -= 1
  }

  at
}

fn opens_aside(passage: Passage, at: Size) -> Bool {
  match passage.tokens[at].word {
    "where" | "which" | "who" | "whose" | "what" | "how" | "when" | "while" | "having" => true
    "that" | "as" | "after" | "before" | "once" | "since" | "until" | "if" | "though"
      | "although" => passage.next(at + 1) is "we" | "you" | "it" | "they" | "was" | "were"
    else => false
  }
}

// `last` is the verb before this word in its sentence.
fn verb_at(passage: Passage, at: Size, last: Verb?) -> Verb? {
  word = passage.tokens[at].word
  if is_adverb(word) or determiners.has(word) { return none }
  var start = at
  while is_adverb(passage.previous(start)) { start -= 1 }

  // After "we", even "like" and "near" are verbs.
  if prepositions.has(word) and passage.previous(start) != "we" { return none }
  if passage.previous(start) is "we" | "you" and not is_object(passage, start - 1, last) {
    return our_verb(passage, start - 1, at)
  }

  if passage.previous(start) == "having" and (is_past(word) or word == "seen") {
    return Verb { at, is_past: true, is_ours: true }
  }

  if is_present(passage, at, last) { return Verb { at, is_past: false } }
  is_joined = passage.has_joint(start, :pause)
    or passage.previous(start) is "and" | "but"
    or passage.tokens[start].word == "then"
  if is_joined and last is some(earlier) and joined_verb(passage, at, earlier) is some(verb) {
    return verb
  }

  if not is_past(word) or not has_subject(passage, start, at, last) { return none }
  Verb {
    at,
    is_past: true,
    // "We left as the sun rose" is all of one time.
    is_ours: last is some(earlier) and earlier.is_ours and earlier.is_past,
    // As in "bags packed, we leave".
    is_aside: passage.has_joint(at + 1, :pause) and passage.tokens[at + 1].word is "we" | "you",
  }
}

// Whether a word that looks past is a verb with a subject, as in "the band played", and not a
// description. `start` is where any adverbs before it begin.
fn has_subject(passage: Passage, start: Size, at: Size, last: Verb?) -> Bool {
  (word, before, next) = (passage.tokens[at].word, passage.previous(start), passage.next(at + 1))

  // "A guided walk", "with packed lunches" and "well-earned" have no room for a subject.
  if determiners.has(before) or prepositions.has(before) or passage.has_joint(at, :hyphen) {
    return false
  }

  // "Rain fell" and "it rained" can be nothing else.
  if verb_forms.sure_pasts.has(word) or before is "it" | "he" | "she" | "they" | "i" | "who" {
    return true
  }

  // The night does something in "last night brought rain", but not in "last night spent in Bath".
  if before == "night" {
    return determiners.has(next) or verb_forms.is_what_a_night_did(word)
  }

  // These are no subjects either: "lanes and walled gardens", "Bath's famed", "long awaited".
  if before is "" | "and" | "but" | "or" | "s" | "long" | "most" | "well" { return false }
  if is_passive(word, next) { return false }
  if last is some(earlier) and belongs_to_object(passage, at, earlier) { return false }
  opens_statement(passage, start_of_subject(passage, start))
}

// As in "dinner included", "dinner served at eight" or "dinner followed by a show".
fn is_passive(word: Str, next: Str) -> Bool {
  next == "by"
    or (verb_forms.is_often_passive(word) and (next is "" | "last" or prepositions.has(next)))
}

// After another verb, it describes that verb's object if it's in the same clause, as in "we see the
// hills bathed in light", or if a noun follows it, as in "we see the hills and the old ruined
// abbey".
fn belongs_to_object(passage: Passage, at: Size, earlier: Verb) -> Bool {
  next = passage.next(at + 1)
  is_before_noun = next != ""
    and not (determiners.has(next) or prepositions.has(next) or is_adverb(next) or next == "us")
  is_before_noun or passage.same_clause(earlier.at, at)
}

// A subject has at most four words, and reaches back to its "the", a preposition or "last night".
fn start_of_subject(passage: Passage, end: Size) -> Size {
  var first = end - 1
  while first + 4 > end
      and not determiners.has(passage.tokens[first].word)
      and passage.previous(first) is not "" | "night"
      and not prepositions.has(passage.previous(first)) {
    first -= 1
  }

  first
}

// A statement opens its clause, or follows a time or a name, as in "last night in Bath the band
// played". "A city the Romans built" is no statement.
fn opens_statement(passage: Passage, subject: Size) -> Bool {
  passage.previous(subject) is "" | "night" | "and" | "but" | "as" | "when" | "where" | "because"
    or passage.tokens[subject - 1].is_capitalized
}

// "You" is no subject in "we took you home" or "the spa leaves you refreshed", but it is in "we
// hope you slept well".
fn is_object(passage: Passage, at: Size, last: Verb?) -> Bool {
  before = passage.previous(at)
  if passage.tokens[at].word != "you" or before == "" or verb_forms.is_verb_of_thinking(before) {
    return false
  }

  last?.at == at - 1 or before is "to" | "for" | "with" or verb_forms.takes_you_as_object(before)
}

fn our_verb(passage: Passage, subject: Size, at: Size) -> Verb {
  word = passage.tokens[at].word
  Verb {
    at,
    // "We have booked" may be of a day to come, but "we'd booked" and "we have seen" aren't.
    is_past: is_past(word)
      or (word == "d" and is_past(passage.next(at + 1)))
      or having_seen_at(passage, subject) is not none,
    is_ours: true,
    is_aside: describes_noun(passage, subject, at),
  }
}

// Whether "we" and its verb only describe the noun before them, as in "the inn we loved". They
// don't in "at the inn we met the mayor", "at the inn we dined" or "after a long drive we stopped".
fn describes_noun(passage: Passage, subject: Size, verb: Size) -> Bool {
  next = passage.next(verb + 1)
  has_object = determiners.has(next) or (next != "" and passage.tokens[verb + 1].is_capitalized)
  passage.is_led_by(subject, determiners)
    and not opens_clause(passage, subject)
    and not has_object
    and not verb_forms.needs_no_object(passage.tokens[verb].word)
    and not passage.is_led_by(subject - 1, ["after", "before"])
}

fn is_present(passage: Passage, at: Size, last: Verb?) -> Bool {
  (word, before) = (passage.tokens[at].word, passage.previous(at))
  if before == "" or determiners.has(before) or is_past(word) { return false }
  verb_forms.presents.has(word)
    or (word is "s" | "ll" and before is "it" | "there" | "that")
    or (passage.next(at + 1) == "us" and not word.ends_with("ing") and before != "to")
    // As in "the inn we loved serves dinner".
    or (word.ends_with("s")
      and last is some(verb)
      and verb.is_aside
      and verb.at + 1 == at
      and passage.is_led_by(verb.at, determiners)
      and not passage.is_led_by(verb.at, ["where", "when"]))
}

// A verb that shares its subject with the one before, as in "we packed and left". It's only past if
// that one is, since "we see the lanes and walled gardens" has no second verb.
fn joined_verb(passage: Passage, at: Size, last: Verb) -> Verb? {
  token = passage.tokens[at]
  if token.is_capitalized { return none }
  if is_past(token.word) {
    return if last.is_past { Verb { ..last, at } } else { none }
  }

  if verb_forms.is_same_in_both_tenses(token.word) { return Verb { ..last, at } }
  has_object = determiners.has(passage.next(at + 1)) and not token.word.ends_with("ing")
  is_verb = verb_forms.verbs_of_travel.has(token.word)
    or (has_object and token.word is not "and" | "but" | "so" | "as" | "because" | "yesterday")
  if is_verb { Verb { ..last, at, is_past: false } } else { none }
}
