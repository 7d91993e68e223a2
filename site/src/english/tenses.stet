// Whether a phrase is in the past tense. Each kind of phrase has its own test:
//
//   "on Friday", "Friday 14 May", "day 4"   is_day_past           its own verb, or a sure sign
//   "last night"                            is_last_night_past    its own verb, with any subject
//   "our first night", "our third day"      is_rank_past          a sure sign in its clause
//   "in three days"                         is_how_long_it_took   the word before, "was" or "were"
//
// A sure sign is "was", "were" or a verb of having seen. own_verbs.stet finds a phrase's own verb
// among those that verbs.stet finds, and verb_forms.stet has the words. Each phrase runs from the
// word at `first` up to `end`.
import ./own_verbs { own_verb }
import ./passage { Passage }
import ./verbs

// Today's own weekday takes a sure sign, since "on Wednesday we stopped for tea" may be of today.
pub fn is_day_past(passage: Passage, first: Size, end: Size, is_todays: fn() -> Bool) -> Bool {
  clause = passage.clause_around(first)
  verb = own_verb(passage, first, end) else return has_sure_sign(passage, clause, end)
  if verb.is_past {
    return (verb.is_ours and not is_todays()) or has_sure_sign(passage, clause, end)
  }

  // The past tense is another verb's in "the inn we enjoyed is ours on Friday", and in "on Friday
  // we return to the inn we enjoyed".
  near = clause.filter(at => if verb.at < first { at > verb.at } else { at < first })
  has_sure_sign(passage, near, end)
}

pub fn is_last_night_past(passage: Passage, first: Size, end: Size) -> Bool {
  verb = own_verb(passage, first, end) else return false

  // In "we came early for dinner and last night in Bath", it's one more thing in a list.
  before = passage.previous(first)
  is_listed = verb.at < first and (before == "and" or (before == "" and passage.next(end) != ""))
  verb.is_past and not is_listed
}

// As in "the pub we enjoyed on our first night".
pub fn is_rank_past(passage: Passage, first: Size, end: Size) -> Bool {
  has_sure_sign(passage, passage.clause_around(first), end)
}

// Whether it's planned instead, as in "we save the spa for our last night".
pub fn is_rank_planned(passage: Passage, first: Size) -> Bool {
  passage.clause_around(first)
    .any(at => passage.tokens[at].word is "will" | "ll" | "save" | "keep" | "forward")
}

// "Built in three days" is how long it took, even if the castle is three days ahead.
pub fn is_how_long_it_took(passage: Passage, first: Size) -> Bool {
  verb = passage.previous(first)
  verb.ends_with("ed")
    or verb is "built" | "fell"
    or passage.clause_around(first)
      .any(at => at < first and passage.tokens[at].word is "was" | "were")
}

// `words` are in the phrase's clause. A description that comes after the phrase has a tense of its
// own, as in "the house where the poet was born".
fn has_sure_sign(passage: Passage, words: [Size], end: Size) -> Bool {
  for at in words {
    word = passage.tokens[at].word
    if at >= end and word is "where" | "which" | "that" | "who" | "whose" | "what" | "how" { break }
    if word is "was" | "were" | "seen" | "visited" { return true }
    if verbs.having_seen_at(passage, at) is not none { return true }
  }

  false
}
