// The verbs that are found. Those that are ours have "we" before them, and asides are in
// parentheses.
fn found(text: Str) -> Text {
  passage = Passage(text)
  around(passage, 0, passage.tokens.size)
    .map(verb => {
      word = (if verb.is_ours { "we " } else { "" }) + passage.tokens[verb.at].word
      if verb.is_aside { "({word})" } else { word }
    })
    .join(", ")
}

// These are the sentences that verbs.stet gives for its exceptions.
test found {
  "The band played"                           => "played"
  "A guided walk"                             => ""
  "Picnic with packed lunches"                => ""
  "Rest hard-earned"                          => ""
  "Rain fell"                                 => "fell"
  "It rained"                                 => "rained"
  "Last night brought rain"                   => "brought"
  "Last night spent in Bath"                  => ""
  "Lanes and walled gardens"                  => ""
  "Bath’s famed crescent"                     => ""
  "The long awaited castle"                   => ""
  "Dinner included"                           => ""
  "Dinner served at eight"                    => ""
  "The chef served lamb"                      => "served"
  "Dinner followed by a show"                 => ""
  "We see the hills bathed in light"          => "we see"
  "We see the hills and the old ruined abbey" => "we see"
  "Last night in Bath the band played"        => "played"
  "A city the Romans built"                   => ""
  "We took you home"                          => "we took"
  "The spa leaves you refreshed"              => "refreshed"
  "We hope you slept well"                    => "we hope, we slept"
  "The inn we loved"                          => "(we loved)"
  "At the inn we met the mayor"               => "we met"
  "At the inn we dined"                       => "we dined"
  "After a long drive we stopped"             => "we stopped"
}
