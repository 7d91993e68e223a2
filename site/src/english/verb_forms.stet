// The verbs that the page knows, a word at a time. To teach it a past tense that doesn't end in
// "ed", add it to `sure_pasts` or `other_pasts`, and to the list in README.md.

// These can only be verbs in the past tense.
pub const sure_pasts: List<Text> = [
  "ate", "awoke", "became", "began", "blew", "broke", "came", "chose", "did", "didn", "drank",
  "drew", "drove", "fell", "flew", "forgot", "gave", "grew", "hadn", "knew", "ran", "rang", "rode",
  "sang", "sank", "spoke", "strode", "swam", "threw", "took", "was", "wasn", "went", "were",
  "weren", "woke", "wore", "wrote",
]

// These may also describe a noun, as words that end in "ed" may, or else be one.
const other_pasts: List<Text> = [
  "bought", "brought", "built", "caught", "dug", "felt", "found", "got", "had", "heard", "held",
  "hung", "kept", "learnt", "left", "lit", "lost", "made", "met", "paid", "rose", "said", "sat",
  "saw", "sent", "shone", "slept", "sought", "spent", "stood", "struck", "swept", "taught",
  "thought", "told", "won", "wound",
]

pub fn is_past(word: Str) -> Bool {
  if word.ends_with("eed") {
    return word is "agreed" | "disagreed" | "freed" | "guaranteed"
  }

  sure_pasts.has(word)
    or other_pasts.has(word)
    or (word.ends_with("ed") and word is not "bed" | "embed" | "shed" | "shred" | "sled" | "wed")
}

// After "we" or "you", each of these is a look back at a sight, even with no time or with "have".
pub const verbs_of_having_seen: List<Text> = [
  "saw", "seen", "visited", "toured", "explored", "admired", "passed", "climbed", "glimpsed",
  "walked", "rode", "enjoyed", "discovered", "photographed",
]

// After "we will", each of these is a look ahead at one.
pub const verbs_of_seeing: List<Text> = ["see", "visit", "tour", "explore"]

// These are verbs in the present tense, whatever their subject is.
pub const presents: List<Text> = [
  "is", "isn", "are", "aren", "has", "will", "shall", "can", "should", "must", "awaits", "begins",
  "brings", "offers", "sees", "starts", "takes",
]

pub fn is_same_in_both_tenses(word: Str) -> Bool { word is "set" | "put" }

// These are taken for verbs when they follow "and" or a comma.
pub const verbs_of_travel: List<Text> = [
  "arrive", "come", "continue", "cross", "depart", "dine", "drive", "explore", "fly", "go", "head",
  "leave", "meet", "move", "reach", "return", "sail", "see", "spend", "stay", "travel", "visit",
]

// Whether a day before this word could be its subject, as in "tomorrow offers". It errs toward yes,
// so a plural such as "guests" counts too.
pub fn may_follow_day(word: Str, is_capitalized: Bool) -> Bool {
  if word is "is" | "was" | "will" | "brings" | "takes" | "sees" | "begins" | "starts" {
    return true
  }

  if is_capitalized { return false }
  word is "can" | "could" | "may" | "should" | "brought" | "gave" | "took"
    or (word.ends_with("s") and word is not "as" | "this" | "his" | "its" | "perhaps" | "across")
}

// As in "last night brought rain".
pub fn is_what_a_night_did(word: Str) -> Bool { word is "had" | "brought" | "ended" }

// As in "dinner included".
pub fn is_often_passive(word: Str) -> Bool {
  word is "included" | "provided" | "served" | "booked" | "reserved"
}

// As in "at the inn we dined".
pub fn needs_no_object(word: Str) -> Bool {
  word is "dined" | "slept" | "sang" | "danced" | "ate" | "rested" | "talked" | "were"
}

// As in "we hope you slept well".
pub fn is_verb_of_thinking(word: Str) -> Bool {
  word is "hope" | "trust" | "know" | "think" | "recall" | "remember"
}

// As in "the spa leaves you refreshed".
pub fn takes_you_as_object(word: Str) -> Bool {
  word is "get" | "gets" | "keep" | "keeps" | "leave" | "leaves" | "find" | "finds" | "have"
}
