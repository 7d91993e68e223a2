// The own verb of a text's last Monday, or "" if it has none.
fn verb_of_monday(text: Str) -> Text {
  passage = Passage(text)
  at = passage.tokens.find_last_where(token => token.word == "monday") else panic("it has one")
  verb = own_verb(passage, at, at + 1) else return ""
  passage.tokens[verb.at].word
}

// These are the sentences that own_verbs.stet gives for a verb that's left out, and its exceptions.
test verb_of_monday {
  "We saw the hills and the wide sea on Monday"      => "saw"
  "We booked early; dinner on Monday"                => ""
  "We booked early, so dinner on Monday"             => ""
  "We loved the inn and Monday promises more"        => ""
  "We loved the inn and sleep in Wales on Monday"    => ""
  "We loved the inn, and the ferry sails on Monday"  => ""
  "We left on Sunday and the ferry sails on Monday"  => ""
  "We saw the sea, and Wales on Monday morning"      => "saw"
  "We saw the sea on Sunday and the hills on Monday" => "saw"
}
