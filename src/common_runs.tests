import ./samples { corpus_of }

type Token = a | b | c

test "repeating a phrase in one response doesn't make it common" {
  expect CommonRuns.find(corpus_of(["save it save it save it", "close it"]), 2, 2).count() == 0
}

test "the common runs are what a search of every response finds" (drawn: List<List<Token>>) {
  corpus = corpus_of(drawn.map(words => words.map(word => word.name).join(" ")))
  common = CommonRuns.find(corpus, 2, 3)
  for response in corpus.responses {
    for position in response.span.start..response.span.end {
      is_whole = position + 2 <= response.span.end
      expected: List<Occurrence> = if is_whole { search(corpus, position) } else { [] }
      match common.at(position) {
        some(run) => expect expected.size >= 3 and common.occurrences(run) == expected
        none => expect expected.size < 3
      }
    }
  }
}

// Finds the two words at this position in each response.
fn search(corpus: Corpus, position: Size) -> List<Occurrence> {
  var found = List<Occurrence>()
  for number, response in corpus.responses {
    for at in response.span.start..response.span.end - 1 {
      if corpus.words[at..at + 2] == corpus.words[position..position + 2] {
        found.push(Occurrence { response: u32(number), position: u32(at) })
        break
      }
    }
  }

  found
}
