fn words(text: Str) -> List<Text> { Passage(text).tokens.map(token => token.word) }

expect words("We’ll see Ynys Môn’s two-night fair.")
  == ["we", "ll", "see", "ynys", "mon", "s", "two", "night", "fair"]

expect words(" … ").is_empty()

test "a saint's full stop doesn't end a stretch, nor does a new line, but a blank one does" {
  passage = Passage("See St. Davids. Rest\nNow\n\nGo")
  expect passage.tokens.map(token => token.stretch) == [0, 0, 0, 1, 1, 2]
}

expect unwrapped("An eight-\nday \r\n tour -\nor so.\n \nRest")
  == "An eight-day tour - or so.\n \nRest"

test "a comma starts a clause, unless it leads into a description" {
  passage = Passage("Rested, castle, which towers and gleams")
  expect passage.tokens.map(token => token.clause) == [0, 1, 1, 1, 2, 2]
}

test "a wording isn't found across punctuation" {
  passage = Passage("At last, night falls on our last night")
  expect passage.after(1, ["last night"]) is none
  expect passage.after(6, ["final night", "last night"]) == 8
  expect passage.quote(5, 8) == "our last night"
}

test "any text splits into words that are in order and inside it" (text: Text) {
  tokens = Passage(text).tokens
  expect tokens.all(token => token.start < token.end <= text.size)
  for at in 1..tokens.size { expect tokens[at - 1].end < tokens[at].start }
}
