// Finds where a response has the runs of the supplied letters, however few others have them.
import ./align { Match }
import ./corpus { Corpus, Letter, Word }
import ./run_table { RunSize, hash_runs }
import ./span { Span }

// `limits` has the most words that may be filled in before each word, and then after the last.
pub data Template { words: List<Word>, limits: List<Size> }

pub fn Template.of(corpus: Corpus, letter: Letter) -> Template {
  limits = List.filled_by(letter.span.size() + 1, at => letter.blanks.get(at)?.max_words else 0)
  Template { words: corpus.words_of(letter.span), limits }
}

// Where a run starts in a letter.
data RunStart { letter: Size, offset: Size }

pub type LetterRuns {
  pub readonly templates: List<Template>,
  pub readonly run_size: RunSize,
  by_hash: Map<u32, List<RunStart>>,         // the runs that have no blank in them
  by_first_word: Map<Word, List<RunStart>>,  // the others
}

pub fn LetterRuns.new(take templates: List<Template>, run_size: RunSize) -> LetterRuns {
  var by_hash = Map<u32, List<RunStart>>()
  var by_first_word = Map<Word, List<RunStart>>()
  var hashes = List<u32>()
  for letter, template in templates {
    hash_runs(template.words, run_size, edit hashes)
    for offset, hash in hashes {
      if template.limits[offset + 1..offset + run_size].all(limit => limit == 0) {
        by_hash.get_or_insert(hash, []).push(RunStart { letter, offset })
      } else {
        by_first_word.get_or_insert(template.words[offset], []).push(RunStart { letter, offset })
      }
    }
  }

  LetterRuns { templates, run_size, by_hash, by_first_word }
}

// Returns each letter's anchors: the stretches of at least a run that the response has too. They
// stop at a blank, since the words that fill it may open as the words after it do. So a run that
// goes across blanks is given by just its first word.
pub fn LetterRuns.anchors_in(self, corpus: Corpus, response: Span) -> Map<Size, List<Match>> {
  sent = corpus.words_of(response)
  var anchors = Map<Size, List<Match>>(), hashes = List<u32>()
  hash_runs(sent, @run_size, edit hashes)
  for at, hash in hashes {
    if @by_first_word.get(sent[at]) is some(starts) {
      for start in starts {
        if @templates[start.letter].has_run(start.offset, @run_size, sent[at..]) {
          first_word = Match { position: response.start + at, offset: start.offset, size: 1 }
          anchors.get_or_insert(start.letter, []).push(first_word)
        }
      }
    }

    for start in @by_hash.get(hash) else continue {
      template = @templates[start.letter]
      if template.goes_on_at(start.offset, sent[..at]) { continue }
      size = template.stretch_size(start.offset, sent[at..])
      if size >= @run_size {
        stretch = Match { position: response.start + at, offset: start.offset, size }
        anchors.get_or_insert(start.letter, []).push(stretch)
      }
    }
  }

  anchors
}

// Returns whether the word at this offset would only go on with a stretch that was sent before it.
inline fn Template.goes_on_at(self, offset: Size, sent_before: [Word]) -> Bool {
  offset > 0 and @limits[offset] == 0 and sent_before.last() == @words[offset - 1]
}

// Returns whether the run at this offset goes on from the first word sent, with its blanks filled.
inline fn Template.has_run(self, offset: Size, run_size: RunSize, sent: [Word]) -> Bool {
  var at = 1
  for next in offset + 1..offset + run_size {
    filled = sent[at..].first_items(@limits[next] + 1).find(@words[next]) else return false
    at += filled + 1
  }

  true
}

// Returns how many words agree, from this offset up to the next blank.
fn Template.stretch_size(self, offset: Size, sent: [Word]) -> Size {
  wanted = @words[offset..].first_items(sent.size)
  for i, word in wanted {
    if sent[i] != word or (i > 0 and @limits[offset + i] > 0) { return i }
  }

  wanted.size
}
