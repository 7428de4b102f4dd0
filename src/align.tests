import ./samples { corpus_of }

const run_size = 3

table FewWords | text: Str {
  a            | "a"
  a_stop       | "a."
  b            | "b"
  c            | "c"
}

// The corpus has a response and then a passage. Every run that both have is an anchor.
fn aligned(corpus: Corpus, taken: [Bool]) -> List<Match> {
  span = corpus.responses[0].span
  (response, passage) = (corpus.words[..span.end], corpus.words[span.end..])
  var anchors = List<Match>()
  for position in 0..response.size - run_size + 1 {
    for offset in 0..passage.size - run_size + 1 {
      if response[position..position + run_size] == passage[offset..offset + run_size] {
        anchors.push(Match { position, offset, size: run_size })
      }
    }
  }

  align(corpus, taken, span, Template.without_blanks(passage), anchors, run_size)
}

// Returns the response's words that weren't matched.
fn left_over(passage: Str, response: Str) -> Text {
  corpus = corpus_of(["{response}", "{passage}"])
  size = corpus.responses[0].span.size()
  matches = aligned(corpus, List.filled(size, false))
  List
    .filled_by(size, i => i)
    .filter(i => not matches.any(found => found.position <= i < found.position + found.size))
    .map(i => "{corpus.word_text(i).trim()}")
    .join(" ")
}

test "an inserted word is all that's left over, wherever it is" {
  letter: List<Text> = ["a", "b", "c", "d", "e", "f", "g", "h"]
  var changed = copy letter
  changed.insert(each(0..9), "not")
  expect left_over(letter.join(" "), changed.join(" ")) == "not"
}

test "an inserted word is left over even if it makes a run from elsewhere in the passage" {
  expect left_over("we do want it and we do not mind", "we do not want it and we do not mind")
    == "not"
}

test "words between two close edits are matched" {
  expect left_over("a b c d e f g h i", "a b c x d e y g h i") == "x y"
  expect left_over("a b c d e f g", "a b c x d y e f g") == "x y"
}

test "single words are matched between insertions, as far as the passage's start" {
  expect left_over("a b c d e f", "a x b y c z d e f") == "x y z"
  expect left_over("a b c d e f g h", "a v b w c x d y e z f g h") == "v w x y z"
}

test "an inserted word isn't taken for the passage's first, at the cost of its second" {
  expect left_over("the road is not wide", "the road the the is not wide") == "the the"
}

test "a short ending is found after a long insertion" {
  expect left_over("a b c d yours truly", "a b c d u v w x y z yours truly") == "u v w x y z"
  expect left_over("a b c d yours truly", "a b c d u v w x y z. yours truly Ann")
    == "u v w x y z. Ann"
}

test "a single first or last word is found beyond a long insertion" {
  expect left_over("I a b c d", "I u v w x y z a b c d") == "u v w x y z"
  expect left_over("I a b c d", "Dear Sir, I u v w x y z a b c d") == "Dear Sir, u v w x y z"
  expect left_over("a b c d now", "a b c d u v w x y z now. Ann") == "u v w x y z Ann"
  expect left_over("I a b c d", "so I u v w x y z a b c d") == "so I u v w x y z"
}

test "the word that opens a response is the letter's first, though a clause repeats it" {
  var clause: List<Text> = ["do", "not", "think", "that", "anyone", "could"]
  clause.insert(each(0..clause.size), "I")
  expect left_over("I a b c d", "I {clause.join(" ")} a b c d") == clause.join(" ")
}

test "a short ending is found beyond words that another passage took" {
  corpus = corpus_of(["a b c x y z end", "a b c end"])
  expect aligned(corpus, [false, false, false, true, true, true, false])
    == [Match { position: 0, offset: 0, size: 3 }, Match { position: 6, offset: 3, size: 1 }]
}

test "a first word that's close by is preferred to one beyond another passage" {
  corpus = corpus_of(["the x never the not a b c", "the a b c"])
  expect aligned(corpus, List.filled_by(8, i => i == 1))
    == [Match { position: 3, offset: 0, size: 1 }, Match { position: 5, offset: 1, size: 3 }]
}

test "a short ending isn't found in the middle of a writer's sentence" {
  expect left_over("a b c d of it", "a b c d u v w x y of it z") == "u v w x y of it z"
}

test "a rewritten sentence isn't broken up by a word that it has by chance" {
  expect left_over("a b c d the e f g h i", "a b c x the y g h i") == "x the y"
}

test "a common phrase doesn't reach into a writer's sentence by a word and its echo" {
  expect left_over("a b c of the d e", "x y of the z the d e") == "x y of the z"
}

test "an inserted sentence is left over whole, though it starts or ends as its neighbor does" {
  expect left_over("a b c d e. I object now.", "a b c d e. I live here. I object now.")
    == "I live here."
  expect left_over("a b road. c d e f g", "a b road. My road. c d e f g") == "My road."
}

test "reordered parts are matched, and a second copy isn't" {
  expect left_over("a b c d e f", "d e f a b c") == ""
  expect left_over("a b c", "a b c a b c") == "a b c"
}

test "matches are exact, and use no word twice or one that's taken" (
  drawn_passage: List<FewWords>,
  drawn_response: List<(FewWords, u8)>,
) {
  corpus = corpus_of([
    drawn_response.map(((word, _)) => word.text).join(" "),
    drawn_passage.map(word => word.text).join(" "),
  ])

  (response, passage) = (corpus.words[..drawn_response.size], corpus.words[drawn_response.size..])
  var taken = drawn_response.map(((_, chance)) => chance % 8 == 7), offsets = Set<Int>()
  for found in aligned(corpus, copy taken) {
    for i in 0..found.size {
      expect response[found.position + i] == passage[found.offset + i]
      expect not taken[found.position + i] and offsets.add(found.offset + i)
      taken[found.position + i] = true
    }
  }
}
