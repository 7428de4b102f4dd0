// Helpers that the tests share.
import ./accounts { Excerpt }
import ./corpus { Corpus, Letter }
import ./passages { Passage }
import ./run_table { RunSize }
import ./separation { separate }

// The responses are named r0, r1 and so on.
pub fn corpus_of(texts: [Text]) -> Corpus {
  var corpus = Corpus.new()
  for i, text in texts {
    corpus.add("r{i}", text) catch _ { panic("a test's text is small") }
  }

  corpus
}

// Adds supplied letters, which are named L1, L2 and so on.
pub fn letters_of(texts: [Text], edit corpus: Corpus) -> List<Letter> {
  List.filled_by(texts.size, i => {
    corpus.add_letter("L{i + 1}", texts[i]) catch _ { panic("a test's text is small") }
  })
}

// Each text is sent that many times.
pub fn sent(batches: [(Int, Text)]) -> List<Text> {
  batches.flat_map(((count, text)) => List.filled(count, text))
}

// Returns words such as a3, a4 and a5.
pub fn numbered_words(prefix: Str, first: Int, last: Int) -> List<Text> {
  List.filled_by(last - first + 1, i => "{prefix}{first + i}")
}

pub fn numbered(prefix: Str, first: Int, last: Int) -> Text {
  numbered_words(prefix, first, last).join(" ")
}

// Returns each of the first response's changes, as its kind or its blank's label, and its words.
pub fn first_changes(texts: [Text], run_size: RunSize, supplied: [Text] = []) -> List<Text> {
  var corpus = corpus_of(texts)
  letters = letters_of(supplied, edit corpus)
  found = separate(corpus, run_size, 3, letters)
  found.changes[0].map(change => match change {
    :added(own, _, _) => "added {corpus.text_of(own).trim()}"
    :filled(own, fill) => "{fill.label(found.passages)} {corpus.text_of(own).trim()}"
    :inserted(excerpt, _, _) => "inserted {cited(corpus, found.passages, excerpt)}"
    :joined(excerpt, _) => "joined {cited(corpus, found.passages, excerpt)}"
    :left_out(excerpt) => "left out {cited(corpus, found.passages, excerpt)}"
    :moved(excerpt) => "moved {cited(corpus, found.passages, excerpt)}"
    :quoted(excerpt) => "quoted {cited(corpus, found.passages, excerpt)}"
  })
}

fn cited(corpus: Corpus, passages: [Passage], excerpt: Excerpt) -> Text {
  "{passages[excerpt.passage].citation(corpus, excerpt.span).trim()}"
}
