import ./samples { corpus_of, letters_of }

// Lists the letter, the position, the offset and the size of each anchor. Runs have three words.
fn anchors(texts: [Text], response: Str) -> List<(Int, Int, Int, Int)> {
  var corpus = corpus_of(["{response}"])
  letters = letters_of(texts, edit corpus)
  runs = LetterRuns.new(letters.map(letter => Template.of_letter(corpus, letter)), 3)
  var listed = List<(Int, Int, Int, Int)>()
  for letter, stretches in runs.anchors_in(corpus, corpus.responses[0].span) {
    for found in stretches {
      listed.push((letter, found.position, found.offset, found.size))
    }
  }

  listed
}

test "each stretch of at least a run is one anchor, in every letter that has it" {
  expect anchors(["a b c d e f", "x b c d"], "a b c d not e f") == [(0, 0, 0, 4), (1, 1, 1, 3)]
  expect anchors(["a b c"], "a b c a b c") == [(0, 0, 0, 3), (0, 3, 0, 3)]
  expect anchors(["a b c"], each("", "a b", "a b x c")).is_empty()
}

test "an anchor stops at a blank" {
  stretches = ["a b c d d e f", "a b c d e f"].map(response => {
    anchors(["a b c [x] d e f"], response).filter(anchor => anchor.3 > 1)
  })

  expect stretches[0] == [(0, 0, 0, 3), (0, 4, 3, 3)]
  expect stretches[1] == [(0, 0, 0, 3), (0, 3, 3, 3)]
}

test "a run that goes across blanks is given by its first word, if they're within their limits" {
  own = each(0, 1, 10, 11)
  found = anchors(["a [x] b [y] c"], "so a b {"own ".repeat(own)} c")
  expect found == if own <= 10 { [(0, 1, 0, 1)] } else { [] }
}
