// Reads a list of sights, such as "the castle, the green hills and Bodnant Garden". There are two
// readers, since a mistake costs each something different.
//
// `seen_after` finds what "we saw" goes on to name, and each of those gets a link of its own. So
// it's strict, and gives up at anything that it isn't sure of, such as a town or a remark.
//
// `listed_with` finds the other sights that a time answers for. That makes no link, and can only
// flag the time. So it reads on past towns and remarks, and stops at another time or a new verb.
import ../rules/names { Name }
import ../rules/tour { Day }
import ./passage { Passage }
import ./places { Mention }
import ./setting { Setting }
import ./subjects
import ./time_spots

// These can follow a sight in either kind of list. Most other words would be its verb, as in "and
// the abbey is next".
const words_after_sight: List<Text> = [
  "after", "as", "at", "before", "by", "during", "earlier", "from", "in", "on", "too", "where",
  "which", "with",
]

// What we saw may go on to a time, as in "we saw the baths and the abbey yesterday" or "last
// night".
const words_after_seen_sight = words_after_sight + ["last", "yesterday"]

// A time's list ends at any other time instead, but it allows more, as in "and the garden itself".
const words_after_timed_sight = words_after_sight + [
  "about", "above", "across", "afterward", "afterwards", "again", "along", "also", "among", "below",
  "beside", "beyond", "for", "here", "itself", "later", "near", "of", "outside", "over", "s",
  "that", "there", "to", "together", "under", "until", "we", "without", "you",
]

const joining_words: List<Text> = ["and", "then", "also", "finally"]

// These open one more thing to see. They're the determiners but for "our", "your" and "this", which
// as often open a remark, as in "the castle, our very first stop".
const words_before_thing: List<Text> = ["the", "a", "an", "some", "its", "their"]

// A part that has one of these is a remark, and not one more thing to see.
const words_of_remark: List<Text> = [
  "we", "you", "than", "as", "like", "unlike", "to", "which", "where",
]

// These put a sight on a day of its own, though they're never linked.
const other_days = [
  "tonight", "day after", "day before", "next day", "following day", "another day", "day later",
  "days later", "day earlier", "days earlier",
]

// The later visits in a list that a verb looks back at, which are the garden and the abbey in "we
// saw the castle, the garden and the abbey". Each is a clause of its own, and the last has "and".
pub fn seen_after(setting: Setting, verb: Size) -> List<Mention> {
  passage = setting.passage
  var listed = List<Mention>(), until_last_and: Size = 0
  var at = passage.end_of_clause(verb)
  while at < passage.tokens.size and passage.same_stretch(at, verb) {
    name = passage.after(at, ["and the", "and", "the"]) else at
    clause_end = passage.end_of_clause(at)
    named = setting.mentions.filter(mention => mention.at == name and not mention.is_weak)
    if named.first()?.end is some(end) {
      if end < clause_end and not words_after_seen_sight.has(passage.next(end)) { break }
      if subjects.likeliest(setting, named, name, :back) is some(meant) { listed.push(meant) }
    } else {
      // The list may have a few words that name no visit, such as "the green hills".
      noun = passage.after(at, ["and the", "and a", "the", "a", "an", "some"]) else break
      if clause_end > noun + 2 { break }
    }

    if passage.tokens[at].word == "and" { until_last_and = listed.size }
    at = clause_end
  }

  listed[..until_last_and]
}

// The other sights in the same list as `sight`, which the time from `first` up to `end` follows.
// Where a word could name several, one that `day` visits is meant. A bare noun only names one
// straight after its "the", so "the lovely garden" doesn't.
pub fn listed_with(setting: Setting, first: Size, end: Size, sight: Name, day: Day) -> List<Name> {
  named = setting.mentions.filter(
    mention => setting.passage.same_stretch(mention.at, first)
      and (not mention.is_weak or mention.name.matches(sight))
  )
  followed = named
      .filter(mention => mention.name.matches(sight))
      .min_by(mention => (mention.at - first).abs())
    else return []
  reader = Reader { passage: setting.passage, named, first, end }
  for head in named {
    items = reader.list_from(head)
    if not items.has(followed.at) { continue }
    return items.filter(at => at != followed.at).filter_map(at => {
      names = named.filter(mention => mention.at == at).map(mention => mention.name)
      names.first_where(name => day.has_visit(name)) else names.first()
    })
  }

  []
}

// Reads the list of the time that runs from `first` up to `end`, whose stretch names the sights in
// `named`. It takes that in parts, which end where a clause does or at any other comma.
data Reader { passage: read Passage, named: List<Mention>, first: Size, end: Size }

// Where each sight is named, in the list that begins with this one.
fn Reader.list_from(self, head: Mention) -> List<Size> {
  var items: List<Size> = [head.at], at = @end_of_part(head.at)
  start = @start_of_part(head.at)
  if @has_other_time(start, at) or not @can_run_on(head, at) { return items }

  // Commas alone may turn out to have joined nothing, as in "unlike the abbey, the castle is ours".
  var until_last_and: Size = 1, is_in_remark = false
  while at < @passage.tokens.size and @passage.same_stretch(at, start) {
    (gap, end) = (@passage.gap_before(at), @end_of_part(at))
    if gap.has(';') or @has_other_time(at, end) { break }
    first = @after_joining_words(at, end)
    has_and = first > at or gap.has('&')
    is_joined = if is_in_remark {
      (has_and and gap.has(',')) or gap.has(')')
    } else {
      has_and or gap.has(',')
    }

    if is_joined and @item_at(first, end, has_and) is some(item) {
      if @starts_statement(item, end) and not @is_joint_subject(head, item) {
        return items[..until_last_and]
      }

      items.push(item.at)
      if not @can_run_on(item, end) { return items }
      is_in_remark = false
    } else if is_joined and @is_other_thing(first, end) {
      is_in_remark = false
    } else if is_joined and has_and {
      return items
    } else {
      is_in_remark = true
    }

    if has_and and not is_in_remark { until_last_and = items.size }
    at = end
  }

  if is_in_remark { items[..until_last_and] } else { items }
}

fn Reader.starts_part(self, at: Size) -> Bool {
  (before, token) = (@passage.tokens[at - 1], @passage.tokens[at])
  if token.word == "then" and @passage.previous(at) == "and" { return false }
  token.clause != before.clause or (token.joint == :pause and token.word is "which" | "where")
}

fn Reader.start_of_part(self, at: Size) -> Size {
  var start = at
  while start > 0 and not @starts_part(start) { start -= 1 }
  start
}

fn Reader.end_of_part(self, at: Size) -> Size {
  var end = at + 1
  while end < @passage.tokens.size and not @starts_part(end) { end += 1 }
  end
}

fn Reader.after_joining_words(self, start: Size, end: Size) -> Size {
  var at = start
  while at + 1 < end and joining_words.has(@passage.tokens[at].word) { at += 1 }
  at
}

// In "tomorrow we see the castle, and the railway on Saturday", the railway has its own.
fn Reader.has_other_time(self, start: Size, end: Size) -> Bool {
  for at in start..end {
    if @first <= at < @end { continue }
    if @passage.after(at, other_days) is not none { return true }
    if time_spots.spot_at(@passage, at)?.says.tells_when() == true { return true }
  }

  false
}

// The sight that a part is about, as in "the lovely Bodnant Garden" or "and the terraces of the
// garden". After a mere comma, "the equal of Stonehenge" says more of the sight before it.
fn Reader.item_at(self, first: Size, end: Size, has_and: Bool) -> Mention? {
  item = try @named.first_where(mention => first <= mention.at < end)
  if item.at == first { return item }
  if @passage.tokens[first].word != "the" { return none }
  lead = @passage.tokens[first + 1..item.at]
    .filter(token => token.joint != :hyphen)
    .map(token => token.word)
  is_part_of = has_and
    and lead.find_where(word => word is "of" | "at") is some(at)
    and at <= 2
    and at + 2 >= lead.size
  if lead.size <= 1 or is_part_of { item } else { none }
}

// Something that no day lists, such as "the green hills", "Llandudno" or "slate mines".
fn Reader.is_other_thing(self, first: Size, end: Size) -> Bool {
  words = @passage.tokens[first..end]
  if @named.any(mention => first <= mention.at < end)
      or words.any(token => words_of_remark.has(token.word)) {
    return false
  }

  words_before_thing.has(words[0].word)
    or words[0].is_capitalized
    or (words.size <= 3 and not words.any(token => token.is_capitalized))
}

fn Reader.starts_statement(self, item: Mention, end: Size) -> Bool {
  if item.end == end or item.end == @first { return false }
  word = @passage.tokens[item.end].word
  not (words_after_timed_sight.has(word) or word.ends_with("ly") or word.ends_with("ing"))
}

// Whether a list could go on after this sight, whose part runs up to `end`. It doesn't after "the
// castle on Friday" or "the castle before the abbey".
fn Reader.can_run_on(self, item: Mention, end: Size) -> Bool {
  not (@starts_statement(item, end)
    or item.end <= @first < end
    or @named.any(other => item.end <= other.at < end))
}

// Whether the verb after `last` is the whole list's, as in "the castle and the garden await us".
fn Reader.is_joint_subject(self, head: Mention, last: Mention) -> Bool {
  opening = if @passage.previous(head.at) == "the" { head.at - 1 } else { head.at }
  is_opening = opening == @end or @passage.previous(opening) is "" | "both" | "and" | "but"
  is_opening and not @passage.tokens[last.end].word.ends_with("s")
}
