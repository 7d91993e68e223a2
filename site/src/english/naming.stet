// Whether an edit has taken a sight out of a phrase's sentence, or only given it another name.
import ../rules/names { Name }
import ../rules/prose { Basis }
import ./places { Mention }
import ./sentences { sentence_with_whole_names }
import ./setting { Setting }
import ./subjects
import ./time_spots
import ./verbs
import ./word_classes { determiners, prepositions }

// A sight that the sentence didn't name to begin with can't be taken out.
pub type Fate = stays | renamed(Text) | taken_out

// The words from `first` up to `end`, which the phrase at `at` can be about.
pub type Context { setting: read Setting, at: Size, first: Size, end: Size }

// For the phrase that starts at this byte. It has its own sentence, and the one before if it says
// "we saw it".
pub fn Context.new(setting: Setting, byte: Size) -> Context {
  at = setting.passage.words_before(byte)
  if at == setting.passage.tokens.size { return Context { setting, at, first: at, end: at } }
  (start, end) = sentence_with_whole_names(setting.passage, at)
  reaches_back = start > 0 and subjects.says_it(setting, at)
  first = if reaches_back { sentence_with_whole_names(setting.passage, start - 1).0 } else { start }
  Context { setting, at, first, end }
}

pub fn fate_of(sight: Name, basis: Basis, before: Context, after: Context) -> Fate {
  named = before.mentions_of(sight)
  mention = named.min_by(it => (not before.is_definite(it), (it.at - before.at).abs()))
  (first, end) = mention.map(it => (it.at, it.end)) else before.alias(basis) else return :stays

  // "A sand castle" isn't the castle, and nor is one that's been given a day of its own.
  is_named = after.mentions_of(sight).any(
    it => (after.is_definite(it) or not named.any(old_one => before.is_definite(old_one)))
      and (not after.has_other_time(it) or named.any(old_one => before.has_other_time(old_one)))
  )
  if is_named or after.alias(basis) is not none { return :stays }
  if new_name(before, before.start_of_name(first), end, after) is some(name) {
    :renamed(name)
  } else {
    :taken_out
  }
}

fn Context.words(self, first: Size, end: Size) -> List<Text> {
  @setting.passage.tokens[first..end].map(token => token.word)
}

fn Context.mentions_of(self, sight: Name) -> List<Mention> {
  @setting.mentions.filter(mention => @first <= mention.at < @end and mention.name.matches(sight))
}

fn Context.is_definite(self, mention: Mention) -> Bool {
  not mention.is_weak or @setting.passage.is_led_by(mention.at, ["the", "that", "s"])
}

fn Context.has_other_time(self, mention: Mention) -> Bool {
  passage = @setting.passage
  not passage.same_clause(mention.at, @at)
    and passage.clause_around(mention.at)
      .any(at => time_spots.spot_at(passage, at)?.says.tells_when() == true)
}

// Where the name that the writer gave the sight begins and ends.
fn Context.alias(self, basis: Basis) -> (Size, Size)? {
  :renamed(name) = basis else return none
  size = name.words().list().size
  for at in @first..=@end - size {
    if @words(at, at + size).join(" ") == name { return (at, at + size) }
  }

  none
}

// A name takes in the "the" before it, and up to two words between, as in "the grim old castle".
fn Context.start_of_name(self, noun: Size) -> Size {
  var at = noun
  while at + 3 > noun {
    word = @setting.passage.previous(at)
    if determiners.has(word) or word == "that" { return at - 1 }
    if word is "" | "and" | "we" | "you" or prepositions.has(word) { break }
    at -= 1
  }

  noun
}

// What stands in place of the words from `first` up to `end`, if nothing else has changed. It's no
// name if it has a verb, or is another sight's.
fn new_name(before: Context, first: Size, end: Size, after: Context) -> Text? {
  (from, until) = (after.first + (first - before.first), after.end - (before.end - end))
  if from >= until
      or after.words(after.first, from) != before.words(before.first, first)
      or after.words(until, after.end) != before.words(end, before.end)
      or after.setting.mentions.any(other => from <= other.at < until and after.is_definite(other))
      or verbs.around(after.setting.passage, from, until).any(verb => from <= verb.at < until) {
    return none
  }

  start = if determiners.has(after.setting.passage.tokens[from].word) { from + 1 } else { from }
  if start < until { after.words(start, until).join(" ") } else { none }
}
