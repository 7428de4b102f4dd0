// Helpers that the tests share.
import ./corpus { Corpus }

// The responses are named r0, r1 and so on.
pub fn corpus_of(texts: [Text]) -> Corpus {
  var corpus = Corpus.new()
  for i, text in texts {
    corpus.add("r{i}", text) catch _ { panic("a test's text is small") }
  }

  corpus
}

// Each text is sent that many times.
pub fn sent(batches: [(Int, Text)]) -> List<Text> {
  batches.flat_map(((count, text)) => List.filled(count, text))
}
