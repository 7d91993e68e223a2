// Finds the words to watch: counts that have no link, and the full names of sights.
import ../rules/judge { locate }
import ../rules/names { Name }
import ../rules/tour { Day }
import ./lists
import ./marked { Marked }
import ./numbers
import ./sentences { sentence_around, starts_sentence }
import ./setting { Setting }

// The positions are of words, and `sights` is empty for a count.
pub data WatchSpot { first: Size, end: Size, sights: List<Name> = [], is_answered: Bool = false }

// `setting` and `marked` have the text of `day`. No two spots end at the same word.
pub fn find_watch_spots(setting: Setting, marked: Marked, day: Day) -> List<WatchSpot> {
  finder = Finder { setting, marked, day }
  var found = List<WatchSpot>()
  for last in 0..setting.passage.tokens.size {
    found.push(finder.name_ending(last) else finder.count_ending(last) else continue)
  }

  found
}

type Finder { setting: read Setting, marked: read Marked, day: read Day }

// Whether a word is in a phrase, or was unlinked.
fn Finder.is_marked(self, at: Size) -> Bool {
  start = @setting.passage.tokens[at].start
  @marked.marks.any(mark => mark.start <= start < mark.end)
}

fn Finder.count_ending(self, last: Size) -> WatchSpot? {
  passage = @setting.passage
  word = passage.tokens[last].word
  unit = word.strip_suffix("s") else word
  if unit is not "day" | "night" | "morning" | "afternoon" | "evening" or @is_marked(last) {
    return none
  }

  // A link may stand in the middle, as in "next Friday morning", and then only the end is marked.
  var first: Size? = none
  for at in reverse max(last, 2) - 2..last {
    if starts_sentence(passage, at + 1) { break }
    if is_counting_word(passage.tokens[at].word) and not @is_marked(at) {
      first = if @is_marked(at + 1) { last } else { at }
    }
  }

  WatchSpot { first: try first, end: last + 1 }
}

fn is_counting_word(word: Str) -> Bool {
  word is "last" | "final" | "next" | "previous" | "following" | "only"
    or numbers.is_number_or_rank(word)
}

fn Finder.name_ending(self, last: Size) -> WatchSpot? {
  named = @setting.mentions.filter(mention => mention.is_full_name and mention.end == last + 1)
  first = (try named.first()).at
  var sights = List<Name>()
  for mention in named {
    if not sights.any(sight => sight.matches(mention.name)) { sights.push(mention.name) }
  }

  is_answered = @is_marked(last) or @has_link_for(sights, first)
  WatchSpot { first, end: last + 1, sights, is_answered }
}

// A link answers for the names in its own sentence, and for the one that its "it" stands for, as in
// "Remember Tintern Abbey? We saw it yesterday."
fn Finder.has_link_for(self, sights: [Name], name: Size) -> Bool {
  passage = @setting.passage
  (first, end) = sentence_around(passage, name)
  if @has_link_between(sights, first, end) { return true }
  if end == passage.tokens.size { return false }
  next_end = sentence_around(passage, end).1
  passage.tokens[end..next_end].any(token => token.word == "it")
    and not @setting.mentions.any(mention => end <= mention.at < next_end and not mention.is_weak)
    and @has_link_between(sights, end, next_end)
}

fn Finder.has_link_between(self, sights: [Name], from: Size, until: Size) -> Bool {
  (passage, tour, today) = (@setting.passage, @setting.tour, @setting.today)
  @marked.marks.any(mark => {
    :phrase(phrase) = mark.piece else return false
    :visit(_, followed) = phrase.meaning.about else return false
    (first, end) = (passage.words_before(mark.start), passage.words_before(mark.end))
    if first < from or first >= until { return false }

    // A time notes no list while its own sight is off the route, but its flag stands for them all.
    says = phrase.meaning.says
    is_missing = (says.tells_when() or says is :fixed_weekday(_))
      and today < tour.days.size
      and locate(tour, today, phrase.meaning.about) is none
    listed = if is_missing {
      lists.listed_with(@setting, first, end, followed, @day)
    } else {
      phrase.listed_with
    }

    sights.any(sight => sight.matches(followed) or listed.any(other => other.matches(sight)))
  })
}
