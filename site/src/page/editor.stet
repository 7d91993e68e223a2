// The form that takes a day's place while it's edited. Every key is saved as it's typed.
import ../rules/proofread { Proof, Span }
import ../rules/prose { text_of }
import ./edits
import ./phrase { Words }
import ./place_fields { PlaceFields }
import ./session

pub var open_day: Int? = none

// Opens a day with the caret after this many pieces of its prose.
pub fn open_at(proof: Proof, pieces: Size) {
  before = text_of(spans_to_edit(proof)[..pieces].map(span => span.piece))
  session.finish_typing()
  @open_day = proof.day.id
  Window.focus("prose")
  Window.place_caret("prose", before)
}

pub fn open_new_day() {
  id = edits.add_day()
  @open_day = id
  Window.focus("title")
  Window.scroll_to("day-{id}")
}

pub fn close() {
  session.finish_typing()
  id = @open_day.take() else return
  Window.focus("edit-{id}")
}

// Words are never rewritten under the caret. The margin shows what they'll become.
fn spans_to_edit(proof: Proof) -> List<Span> {
  if session.typing?.day_id != proof.day.id { return proof.spans }
  List.filled_by(proof.spans.size, at => Span { ..proof.spans[at], piece: proof.day.prose[at] })
}

pub view Editor(proof: Proof) {
  id = proof.day.id

  <div class="editor" on.keydown.escape={close()} on.focusout={session.finish_typing()}>
    <input
      id="title"
      class="title"
      aria-label="Day’s title"
      placeholder="A title for the day"
      value={proof.day.title}
      on.input={session.change_day(id, day => day.title = copy value, field: "title {id}")}
    />
    <PlaceFields day={proof.day}/>
    <ProseField proof={proof} spans={spans_to_edit(proof)}/>
    <footer>
      <small>"Write as you always do. Phrases such as “tomorrow” are linked as you type."</small>
      <button class="primary" on.click={close()}>"Done"</button>
    </footer>
  </div>
}

// A textarea can't mark its own words, so the marks are drawn on a copy that lies behind it.
view ProseField(proof: Proof, spans: List<Span>) {
  <div class="layers">
    <div class="prose backdrop" aria-hidden="true">
      for at, span in spans key at { <Words proof={proof} at={at} span={span}/> }
    </div>
    <textarea
      id="prose"
      class="prose"
      aria-label="Day’s text"
      placeholder="Tomorrow we see the castle, and this is our last night in Bath…"
      value={text_of(spans.map(span => span.piece))}
      on.input={session.type_prose(proof.day.id, value)}
    ></textarea>
  </div>
}
