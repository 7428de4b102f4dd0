// Helpers that the tests share.
import ./corpus { Corpus, Letter }

// The responses are named r0, r1 and so on.
pub fn corpus_of(texts: [Text]) -> Corpus {
  var corpus = Corpus.new()
  for i, text in texts {
    corpus.add("r{i}", text) catch _ { panic("a test's text is small") }
  }

  corpus
}

// Adds supplied letters, which are named L1, L2 and so on.
pub fn letters_of(texts: [Text], edit corpus: Corpus) -> List<Letter> {
  List.filled_by(texts.size, i => {
    corpus.add_letter("L{i + 1}", texts[i]) catch _ { panic("a test's text is small") }
  })
}

// Each text is sent that many times.
pub fn sent(batches: [(Int, Text)]) -> List<Text> {
  batches.flat_map(((count, text)) => List.filled(count, text))
}
