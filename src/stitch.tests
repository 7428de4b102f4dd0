import ./samples { corpus_of }

// Drafts from the run at a position, with runs of two words and a threshold of two responses.
fn drafted(texts: [Text], position: Size, taken_positions: [Int] = []) -> Text {
  corpus = corpus_of(texts)
  common = CommonRuns.find(corpus, 2, 2)
  taken = List.filled_by(corpus.words.size, i => taken_positions.has(i))
  run = common.at(position) else panic("the test starts from a common run")
  draft(corpus, common, taken, free_occurrences(common, taken, run)).words
    .map(word => "{corpus.word_text(corpus.words.find(word) else 0).trim()}")
    .join(" ")
}

test "a draft grows both ways, as far as the writers agree" {
  expect drafted(["x a b c d e y", "z a b c d e w"], 2) == "a b c d e"
}

test "a draft is whole even if every writer changed it somewhere" {
  texts: List<Text> = [
    "a b x c d e f g h i j k l m",
    "a b c d e x f g h i j k l m",
    "a b c d e f g h y i j k l m",
    "a b c d e f g h i j k z l m",
  ]
  expect drafted(texts, 0) == "a b c d e f g h i j k l m"
}

test "a word stays out until two thirds insert it" {
  plain = "a b c d"
  changed = "a b not c d"
  expect drafted([changed, changed, plain, plain, plain], 0) == "a b c d"
  expect drafted([changed, changed, plain, plain], 0) == "a b c d"
  expect drafted([changed, changed, changed, changed, plain, plain], 0) == changed
}

test "a tie ends the draft, if neither side comes back to the other's words" {
  expect drafted(["a b c d", "a b c d", "a b x y", "a b x y"], 0) == "a b"
}

test "a phrase that the letter repeats is followed through" {
  letter = "a b c a b d a b e"
  expect drafted([letter, letter], 0) == letter
  expect drafted(["no no no no", "no no no no"], 0) == "no no no no"
}

test "a draft stops at words that are taken" {
  expect drafted(["a b c d e", "a b c d e"], 1, [0, 4, 5, 9]) == "b c d"
}
