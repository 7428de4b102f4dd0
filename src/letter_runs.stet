// Finds where a response has the runs of the supplied letters, however few others have them.
import ./align { Match }
import ./corpus { Corpus, Word }
import ./run_table { RunSize, hash_runs }
import ./span { Span }
import ./templates { Template }

// Where a run starts in a letter.
data RunStart { letter: Size, offset: Size }

pub type LetterRuns {
  pub readonly templates: List<Template>,
  pub readonly run_size: RunSize,
  by_hash: Map<u32, List<RunStart>>,         // the runs that have no blank in them
  by_first_word: Map<Word, List<RunStart>>,  // the others
}

pub fn LetterRuns.new(take templates: List<Template>, run_size: RunSize) -> LetterRuns {
  var by_hash = Map<u32, List<RunStart>>()
  var by_first_word = Map<Word, List<RunStart>>()
  var hashes = List<u32>()
  for letter, template in templates {
    hash_runs(template.words, run_size, edit hashes)
    for offset, hash in hashes {
      if template.limits[offset + 1..offset + run_size].all(limit => limit == 0) {
        by_hash.get_or_insert(hash, []).push(RunStart { letter, offset })
      } else {
        by_first_word.get_or_insert(template.words[offset], []).push(RunStart { letter, offset })
      }
    }
  }

  LetterRuns { templates, run_size, by_hash, by_first_word }
}

// Returns each letter's anchors: the stretches of at least a run that the response has too. They
// stop at a blank, since the words that fill it may open as the words after it do. So a run that
// goes across blanks is given by just its first word.
pub fn LetterRuns.anchors_in(self, corpus: Corpus, response: Span) -> Map<Size, List<Match>> {
  sent = corpus.words_of(response)
  var anchors = Map<Size, List<Match>>(), hashes = List<u32>()
  hash_runs(sent, @run_size, edit hashes)
  for at, hash in hashes {
    if @by_first_word.get(sent[at]) is some(starts) {
      for start in starts {
        if @templates[start.letter].has_run(start.offset, @run_size, sent[at..]) {
          first_word = Match { position: response.start + at, offset: start.offset, size: 1 }
          anchors.get_or_insert(start.letter, []).push(first_word)
        }
      }
    }

    for start in @by_hash.get(hash) else continue {
      template = @templates[start.letter]
      if template.goes_on_at(start.offset, sent[..at]) { continue }
      size = template.stretch_size(start.offset, sent[at..])
      if size >= @run_size {
        stretch = Match { position: response.start + at, offset: start.offset, size }
        anchors.get_or_insert(start.letter, []).push(stretch)
      }
    }
  }

  anchors
}
