// Chooses how each word of a found passage is printed.
import ./corpus { Corpus }
import ./holders { Holder }

// Returns a position in the corpus for each of the passage's words. It takes a Boyer-Moore vote on
// their case and punctuation, so that the first writer's capitals aren't printed over a majority's.
// Where no form has a majority, any of them can win.
pub fn usual_sources(corpus: Corpus, size: Size, found: [Holder]) -> List<Size> {
  var sources: List<Size> = List.filled(size, 0), leads = List.filled(size, 0)
  for holder in found {
    for each_match in holder.matches {
      for i in 0..each_match.size {
        (position, offset) = (each_match.position + i, each_match.offset + i)
        if leads[offset] == 0 { sources[offset] = position }
        agrees = corpus.word_text(position) == corpus.word_text(sources[offset])
        leads[offset] += if agrees { 1 } else { -1 }
      }
    }
  }

  sources
}
