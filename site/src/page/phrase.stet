// The pieces of a day's prose, and the menu that a linked one opens.
import icons { Icon }
import widgets/menus
import ../english/explaining
import ../english/pinning { pinned_pieces }
import ../rules/judge { locate }
import ../rules/proofread { Proof, Span }
import ../rules/prose { Phrase }
import ../rules/retargeting { Choice }
import ./editor
import ./edits
import ./session

// The day that the phrase under the pointer is about, which the rail lights up.
pub var pointed_day: Int? = none

// `span` is the one at `at`, as it's shown while its day is edited.
pub view Words(proof: Proof, at: Size, span: Span) {
  if span.piece is :phrase(_) { <Marked span={span}/> } else { <PlainWords proof={proof} at={at}/> }
}

pub view PlainWords(proof: Proof, at: Size) {
  for index, run in proof.runs(at) key index {
    if run.is_due { <span class="due">{run.text}</span> } else { {run.text} }
  }
}

view Marked(span: Span, ...span) {
  <span
    class="phrase"
    class.unlinked={span.piece is :unlinked(_)}
    class.rewritten={span.status is :rewritten(_)}
    class.flagged={span.status is :flagged(_)}
    ...
  >
    {span.piece.text()}
  </span>
}

// The span at `at` on the day at `today`. A real button couldn't wrap from one line to the next, so
// this only acts as one.
pub view PhraseButton(span: Span, today: Size, at: Size) {
  var is_open = false

  <Marked
    span={span}
    id="phrase-{today}-{at}"
    role="button"
    tabindex="0"
    aria-haspopup="menu"
    aria-expanded={@is_open}
    data-tip={describe(today, span)}
    on.click={@is_open = true}
    on.keydown.enter.prevent={@is_open = true}
    on.keydown.space.prevent={@is_open = true}
    on.pointerenter={@pointed_day = day_meant(today, span)}
    on.pointerleave={@pointed_day = none}
  />
  if @is_open {
    <menus.ContextMenu
      anchor={:element("#phrase-{today}-{at}")}
      popup_label="Phrase"
      popup_class="phrase-menu"
      on.close={@is_open = false}
    >
      <Actions proof={session.proofs[today]} at={at}/>
    </menus.ContextMenu>
  }
}

fn day_meant(today: Size, span: Span) -> Int? {
  :phrase(phrase) = span.piece else return none
  session.tour.days[try locate(session.tour, today, phrase.meaning.about)].id
}

fn describe(today: Size, span: Span) -> Text {
  :phrase(phrase) = span.piece else return "Not linked, so it’s never checked."
  if span.status is :flagged(problem) {
    explaining.flag(session.tour, today, phrase.meaning, problem)
  } else {
    explaining.link(session.tour, today, phrase.meaning)
  }
}

view Actions(proof: Proof, at: Size) {
  <p class="about">{describe(proof.position, proof.spans[at])}</p>
  if proof.day.prose[at] is :phrase(written) {
    choices = retargeting.choices(session.tour, proof.position, written.meaning)
    <menus.MenuItem on.click={editor.open_at(proof, at + 1)}>
      <Icon name={icons.pencil}/>"Reword"
    </menus.MenuItem>
    if choices.any(choice => choice.meaning != written.meaning) {
      <menus.Submenu popup_class="phrase-menu">
        view label() { <Icon name={icons.link}/>"Link to" }
        for index, choice in choices key index {
          <menus.RadioItem
            checked={choice.meaning == written.meaning}
            on.click={edits.relink(proof.position, at, choice)}
          >
            {choice_label(choice)}
          </menus.RadioItem>
        }
      </menus.Submenu>
    }
    if other_kind_of_weekday(written) is some(label)
        and not pinned_pieces(proof.day.prose).has(at) {
      <menus.MenuItem on.click={edits.toggle_fixed_weekday(proof.position, at)}>
        <Icon name={icons.calendar}/>{label}
      </menus.MenuItem>
    }
    <menus.MenuItem on.click={edits.unlink(proof.position, at)}>
      <Icon name={icons.unlink}/>"Unlink, and keep “{written.text()}”"
    </menus.MenuItem>
  } else {
    <menus.MenuItem on.click={edits.link_again(proof.position, at)}>
      <Icon name={icons.link}/>"Link again"
    </menus.MenuItem>
  }
}

fn choice_label(choice: Choice) -> Text {
  name = if choice.meaning.about is :visit(_, sight) {
    sight.text
  } else {
    "“{session.tour.days[choice.position].heading()}”"
  }

  "Day {choice.position + 1}: {name}"
}

fn other_kind_of_weekday(phrase: Phrase) -> Text? {
  match phrase.meaning.says {
    :weekday(day) => "This only happens on a {day.label}"
    :fixed_weekday(_) => "Let the weekday change"
    else => none
  }
}
