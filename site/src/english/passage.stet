// Splits prose into words, clauses and stretches, so that phrases can be looked for in it. A
// stretch is the words between two stops. sentences.stet says how that differs from a sentence.
import text_search
import unicode

const hyphens: List<Text> = ["-", "‑"]

// What stands between a word and the one before it.
pub type Joint = space | hyphen | apostrophe | pause | stop

// `start` and `end` count bytes of the text, and `word` is in lower case with no accents.
pub data Token {
  start: Size,
  end: Size,
  word: Text,
  is_capitalized: Bool,
  joint: Joint,
  clause: Int,
  stretch: Int,
}

pub data Passage { text: Text, tokens: List<Token> }

pub fn Passage.new(text: Str) -> Passage {
  var passage = Passage { text, tokens: [] }
  var start: Size? = none
  for (at, character) in unicode.char_indices(text) {
    if unicode.is_word_char(character) {
      if start is none { start = at }
    } else if start.take() is some(from) {
      passage.add_word(from, at)
    }
  }

  if start is some(from) { passage.add_word(from, text.size) }
  passage
}

fn Passage.add_word(edit self, start: Size, end: Size) {
  written = @text[start..end]
  word = text_search.fold(written)
  is_capitalized = unicode.lower(written) != written
  var token = Token { start, end, word, is_capitalized, joint: :stop, clause: 0, stretch: 0 }
  if @tokens.last() is some(last) {
    token.joint = joint_between(last.word, unwrapped(@text[last.end..start]))
    token.stretch = last.stretch + (if token.joint == :stop { 1 } else { 0 })
    token.clause = last.clause + (if starts_clause(token) { 1 } else { 0 })
  }

  @tokens.push(token)
}

// The text as the checks read it. One line break, with any spaces beside it, is a space, so only
// the breaks of blank lines are left. A line may also break in "eight-day", where no space belongs.
pub fn unwrapped(text: Str) -> Text {
  if text == " " { return text }
  var read = "", rest = text
  while not rest.is_empty() {
    (printed, after) = unicode.split_prefix_where(rest, character => not character.is_space())
    (spaces, next) = unicode.split_prefix_where(after, character => character.is_space())
    space = if spaces.bytes.count(byte => byte == '\n') == 1 { " " } else { spaces }
    is_mid_word =
      hyphens.any(hyphen => printed.ends_with(hyphen) and (printed != hyphen or read == ""))
    read += printed + if is_mid_word and space == " " { "" } else { space }
    rest = next
  }

  read
}

fn joint_between(previous: Str, gap: Str) -> Joint {
  if hyphens.has(gap) { return :hyphen }
  if gap is "'" | "’" | "' " | "’ " { return :apostrophe }
  if gap is "." | ". " and previous is "st" | "mt" { return :space }
  if gap.bytes.any(byte => byte is '.' | '!' | '?' | '\n') { return :stop }
  if unicode.trim(gap).is_empty() { :space } else { :pause }
}

// In "the castle, which we saw" or "the castle, seen yesterday", the comma doesn't change the
// subject.
fn starts_clause(token: Token) -> Bool {
  match token.joint {
    :stop => true
    :pause => token.word is not "which" | "where" | "seen" | "visited"
    else => token.word is "and" | "but" | "then" | "while" | "so" | "because"
  }
}

// Takes out any breaks between clauses or stretches from the word at `first` up to `end`.
pub fn Passage.run_together(edit self, first: Size, end: Size) {
  (clause, stretch) = (@tokens[first].clause, @tokens[first].stretch)
  (last_clause, last_stretch) = (@tokens[end - 1].clause, @tokens[end - 1].stretch)
  for at in first..@tokens.size {
    edit token = @tokens[at]
    if token.stretch > last_stretch { break }
    token.stretch = stretch
    if token.clause <= last_clause { token.clause = clause }
  }
}

// If a comma is all that starts a new clause at this position, the clause before runs on instead.
pub fn Passage.run_over_comma(edit self, at: Size) {
  if @has_joint(at, :pause)
      and unicode.trim(@gap_before(at)) == ","
      and not starts_clause(Token { ..@tokens[at], joint: :space }) {
    @run_together(at - 1, at + 1)
  }
}

// The word at a position, if it runs on from the one before with no punctuation. Otherwise "".
pub fn Passage.next(self, at: Size) -> Str {
  if at < @tokens.size and @tokens[at].joint is not :pause | :stop { @tokens[at].word } else { "" }
}

// The word that runs on into the one at a position, or "".
pub fn Passage.previous(self, at: Size) -> Str {
  if at > 0 and @next(at) != "" { @tokens[at - 1].word } else { "" }
}

// Whether one of these words leads up to a position, with at most two others in between.
pub fn Passage.is_led_by(self, at: Size, openers: [Str]) -> Bool {
  var word = at
  while word + 3 > at and @previous(word) != "" {
    if openers.has(@previous(word)) { return true }
    word -= 1
  }

  false
}

pub fn Passage.has_joint(self, at: Size, joint: Joint) -> Bool { @tokens.get(at)?.joint == joint }

// The spaces and punctuation between the word at a position and the one before it, as they're read.
pub fn Passage.gap_before(self, at: Size) -> Text { unwrapped(@typed_gap_before(at)) }

// The same, byte for byte.
pub fn Passage.typed_gap_before(self, at: Size) -> Str {
  start = if at == 0 { 0 } else { @tokens[at - 1].end }
  @text[start..@tokens.get(at)?.start else @text.size]
}

// If one of the wordings begins at this position, returns the position after it.
pub fn Passage.after(self, at: Size, wordings: [Str]) -> Size? {
  for wording in wordings {
    var end = at
    for word in wording.words() {
      found = if end == at { @tokens.get(at)?.word == word } else { @next(end) == word }
      if not found {
        end = at
        break
      }

      end += 1
    }

    if end > at { return end }
  }

  none
}

// The same, for words that have to run on from the one before.
pub fn Passage.then(self, at: Size, wordings: [Str]) -> Size? {
  if @next(at) == "" { none } else { @after(at, wordings) }
}

// If one of the wordings runs on into the word at a position, returns where it begins.
pub fn Passage.start_of(self, at: Size, wordings: [Str]) -> Size? {
  if @next(at) == "" { return none }
  for wording in wordings {
    size = wording.words().list().size
    if size <= at and @after(at - size, [wording]) == at { return at - size }
  }

  none
}

// The text from the start of one word to the end of the word before `end`.
pub fn Passage.quote(self, first: Size, end: Size) -> Str {
  @text[@tokens[first].start..@tokens[end - 1].end]
}

// How many words start before this byte of the text, which is the position of one that starts
// there.
pub fn Passage.words_before(self, byte: Size) -> Size {
  @tokens.partition_point(token => token.start < byte)
}

pub fn Passage.same_stretch(self, first: Size, second: Size) -> Bool {
  @tokens[first].stretch == @tokens[second].stretch
}

pub fn Passage.same_clause(self, first: Size, second: Size) -> Bool {
  @tokens[first].clause == @tokens[second].clause
}

// The positions of the first word in a word's stretch, and of the word after its last.
pub fn Passage.stretch_around(self, at: Size) -> (Size, Size) {
  stretch = @tokens[at].stretch
  (
    @tokens.partition_point(token => token.stretch < stretch),
    @tokens.partition_point(token => token.stretch <= stretch),
  )
}

// The positions of the words in the same clause as this one.
pub fn Passage.clause_around(self, at: Size) -> List<Size> {
  clause = @tokens[at].clause
  first = @tokens.partition_point(token => token.clause < clause)
  List.filled_by(@end_of_clause(at) - first, step => first + step)
}

// The position after the last word in the same clause as this one.
pub fn Passage.end_of_clause(self, at: Size) -> Size {
  clause = @tokens[at].clause
  @tokens.partition_point(token => token.clause <= clause)
}
