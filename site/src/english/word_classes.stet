// The small words by which a sentence is taken apart. Verbs are in verb_forms.stet.

pub const determiners: List<Text> = [
  "the", "a", "an", "our", "your", "its", "their", "this", "some",
]

pub const prepositions: List<Text> = [
  "about", "above", "across", "after", "along", "among", "around", "at", "before", "behind",
  "below", "beside", "between", "beyond", "by", "despite", "during", "for", "from", "in", "inside",
  "into", "like", "near", "of", "on", "outside", "over", "past", "through", "to", "toward",
  "towards", "under", "unlike", "until", "with", "without",
]

// These can stand between a subject and its verb, as most words that end in "ly" can.
const adverbs: List<Text> = [
  "again", "all", "almost", "already", "also", "always", "both", "each", "even", "first", "just",
  "last", "later", "much", "never", "next", "now", "often", "once", "quite", "soon", "still",
  "then", "too", "very",
]

pub const parts_of_day: List<Text> = ["morning", "afternoon", "evening", "night", "lunchtime"]

pub fn is_adverb(word: Str) -> Bool {
  adverbs.has(word) or (word.ends_with("ly") and word is not "fly" | "apply" | "rely" | "july")
}
