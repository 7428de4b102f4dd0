// The words that a response is lined up with, whether they're a draft's, a found passage's or a
// supplied letter's.
import ./corpus { Corpus, Letter, Word }
import ./run_table { RunSize }

// `limits` has the most words that may be filled in before each word, and then after the last.
// That's 0 wherever there's no blank.
pub data Template { words: List<Word>, limits: List<Size> } where limits.size == words.size + 1

pub fn Template.of_letter(corpus: Corpus, letter: Letter) -> Template {
  limits = List.filled_by(letter.span.size() + 1, at => letter.blanks.get(at)?.max_words else 0)
  Template { words: corpus.words_of(letter.span), limits }
}

pub fn Template.without_blanks(take words: List<Word>) -> Template {
  limits: List<Size> = List.filled(words.size + 1, 0)
  Template { words, limits }
}

pub fn Template.has_blanks(self) -> Bool { @limits.any(limit => limit > 0) }

// Returns whether the word at this offset would only go on with a stretch that was sent before it.
pub inline fn Template.goes_on_at(self, offset: Size, sent_before: [Word]) -> Bool {
  offset > 0 and @limits[offset] == 0 and sent_before.last() == @words[offset - 1]
}

// Returns whether the run at this offset goes on from the first word sent, with its blanks filled.
pub inline fn Template.has_run(self, offset: Size, run_size: RunSize, sent: [Word]) -> Bool {
  var at = 1
  for next in offset + 1..offset + run_size {
    filled = sent[at..].first_items(@limits[next] + 1).find(@words[next]) else return false
    at += filled + 1
  }

  true
}

// Returns how many words agree, from this offset up to the next blank.
pub fn Template.stretch_size(self, offset: Size, sent: [Word]) -> Size {
  wanted = @words[offset..].first_items(sent.size)
  for i, word in wanted {
    if sent[i] != word or (i > 0 and @limits[offset + i] > 0) { return i }
  }

  wanted.size
}
