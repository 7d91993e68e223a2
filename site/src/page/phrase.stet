// A piece of a day's prose, marked if it's linked.
import ../rules/proofread { Span }

pub view Words(span: Span) {
  if span.piece is :phrase(phrase) {
    <span
      class="phrase"
      class.rewritten={span.status is :rewritten(_)}
      class.flagged={span.status is :flagged(_)}
    >
      {phrase.text()}
    </span>
  } else {
    {span.piece.text()}
  }
}
