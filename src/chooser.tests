import ./samples { corpus_of, sent }

// Lists each passage with its supporters. Runs have three words, so a passage has at least six.
pub fn found_in(batches: [(Int, Text)]) -> List<Text> {
  corpus = corpus_of(sent(batches))
  find(corpus, CommonRuns.find(corpus, 3, 3)).map(passage => {
    words = passage.sources.map(position => "{corpus.word_text(position).trim()}")
    "{passage.supporter_count}: {words.join(" ")}"
  })
}

test "each letter is one passage, with the most popular first" {
  expect found_in([(3, "a b c d e f"), (4, "u v w x y z"), (2, "k l m n o p")])
    == ["4: u v w x y z", "3: a b c d e f"]
}

test "a short, popular phrase isn't a passage, and doesn't join two letters" {
  expect found_in([
    (5, "a b c as you know d e f"),
    (4, "u v w as you know x y z"),
    (9, "as you know"),
  ]) == ["5: a b c as you know d e f", "4: u v w as you know x y z"]
}

// Each letter has one of two words just before the phrase, and one of two just after it.
test "letters that have a phrase in common are found whole, however their writers divide" {
  letters = ["a", "b", "c"].map(x => {
    phrase = "{each("of", "to")} as you know {each("we", "it")}"
    (each(3, 4, 7), "{x}1 {x}2 {x}3 {x}4 {x}5 {phrase} {x}6 {x}7 {x}8 {x}9")
  })

  expect found_in(letters).sorted() == letters.map(((count, text)) => "{count}: {text}").sorted()
}

test "a short letter is a passage, wherever it has a popular phrase, if three words are its own" {
  (size, start, phrase_size, others) = (each(6..=9), each(0..=6), each(3..=4), each(3, 40))
  if start + phrase_size > size or size - phrase_size < 3 { return }
  words = List.filled_by(size, i => "a{i}")
  expect found_in([(4, words.join(" ")), (others, words[start..start + phrase_size].join(" "))])
    == ["4: {words.join(" ")}"]
}

test "a popular phrase doesn't become a passage when a few go on alike in mid-sentence" {
  alike = ["x", "y", "z"].map(end => (1, "as you know it is a {end}"))
  expect found_in(alike + [(9, "as you know")]).is_empty()
}

test "an inserted word can't make a short text long enough to be a passage" {
  expect found_in([(3, "a b c not d e"), (3, "a b c d e")]).is_empty()
  expect found_in([(3, "a not a a a a"), (4, "a a a a a")]).is_empty()
}

// This is one of README.md's limits.
test "a text that's too short can become a passage when three words are inserted" {
  expect found_in([(9, "a b c d"), (3, "a really do not b c d")]) == ["3: a really do not b c d"]
}
