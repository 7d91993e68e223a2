// A day's watches while its prose is being typed. Typing in a sentence is reading it, so a watch
// only keeps its old reading while its whole sentence comes through the edits untouched.
import ../rules/prose { Piece, text_of }
import ../rules/tour { Day, Tour }
import ../rules/watch { Watch, is_due }
import ./draft { shared_end, shared_start }
import ./passage { Passage }
import ./sentences { sentence_around }
import ./setting { Setting }
import ./watching { are_same_words, read_afresh, with_reading_of }

// `text` is what has to stay as it is: the watch's sentence, or just its words if it's dismissed.
// The watch's end is counted from `start`, which is none once that text has been typed over.
data Anchor { watch: Watch, text: Text, start: Size? }

pub type WatchDraft { pub readonly text: Text, anchors: List<Anchor> }

pub fn WatchDraft.new(text: Str, watches: [Watch]) -> WatchDraft {
  passage = Passage(text)
  anchors = watches.filter_map(watch => {
    // A name that was part of a phrase may have been rewritten away.
    words_start = try Size.of(watch.end - watch.words.size)
    if not text.bytes[min(words_start, text.size)..].starts_with(watch.words) { return none }
    (start, end) = if watch.is_dismissed {
      (words_start, words_start + watch.words.size)
    } else {
      sentence_bytes(passage, words_start, words_start + watch.words.size)
    }

    Anchor { watch: Watch { ..watch, end: watch.end - start }, text: text[start..end], start }
  })

  WatchDraft { text, anchors }
}

// The sentence that has the bytes from `start` up to `end`, with its closing punctuation.
fn sentence_bytes(passage: Passage, start: Size, end: Size) -> (Size, Size) {
  first = sentence_around(passage, passage.words_before(start)).0
  after = sentence_around(passage, passage.words_before(end) - 1).1
  gap = passage.typed_gap_before(after)
  closing = gap.bytes.find_where(byte => byte.is_space()) else gap.size
  (passage.tokens[first].start, passage.tokens[after - 1].end + closing)
}

pub fn WatchDraft.retype(edit self, text: Str) {
  (same_start, same_end) = (shared_start(@text, text), shared_end(@text, text))

  // Where the new text has repeats, this covers each place that it could have been put in.
  shared = min(@text.size, text.size)
  put_from = min(same_start, shared - same_end)
  put_in = text.bytes[put_from..text.size - min(same_end, shared - same_start)]
  for edit anchor in @anchors {
    if anchor.start is some(start) {
      if start + anchor.text.size <= same_start { continue }
      if @text.size - start <= same_end {
        anchor.start = text.size - (@text.size - start)
        continue
      }
    }

    // A sentence that's pasted back whole has been moved, and not read.
    anchor.start = put_in.find_bytes(anchor.text).map(at => put_from + at)
  }

  @text = text
}

// The watches to save with `prose`, which has this draft's text, on the day at `today`.
pub fn WatchDraft.watches(self, tour: Tour, today: Size, prose: [Piece]) -> List<Watch> {
  setting = Setting(tour, today, text_of(prose)).with_former_sights()
  read_afresh(setting, today, Day { ..tour.days[today], prose }).map(found => {
    // When one of two like sentences is deleted, both may fit the one that's left.
    @anchors
        .filter(anchor => anchor.holds(setting.passage, found))
        .map(anchor => with_reading_of(found, anchor.watch))
        .max_by(watch => is_due(tour.days, today, watch))
      else found
  })
}

fn Anchor.holds(self, passage: Passage, found: Watch) -> Bool {
  start = @start else return false
  are_same_words(Watch { ..@watch, end: start + @watch.end }, found)
    and (@watch.is_dismissed or stands_alone(passage, start, start + @text.size))
}

// Whether a sentence hasn't been added to at either end. A new one that's typed before it runs into
// it until that has its own full stop, so this is asked afresh at every key.
fn stands_alone(passage: Passage, start: Size, end: Size) -> Bool {
  (first, after) = (passage.words_before(start), passage.words_before(end))
  next_start = passage.tokens.get(after)?.start else passage.text.size
  passage.tokens.get(first)?.start == start
    and passage.has_joint(first, :stop)
    and (after == passage.tokens.size or passage.has_joint(after, :stop))
    and (end == next_start or passage.text[end].is_space())
}
