// Lines up a response with a supplied letter, which may have blanks.
part of align

// Returns the matches in the response's order. Each anchor is a whole stretch of words that agree.
pub fn align_letter(
  corpus: Corpus,
  taken: [Bool],
  response: Span,
  letter: Template,
  anchors: [Match],
  run_size: Int,
) -> List<Match> {
  require run_size > 0
  claim are_apart(result)

  var aligner = Aligner.new(corpus, taken, response, letter.words, run_size)
  for stretch in likeliest_first(anchors) { aligner.place(stretch) }
  aligner.bridge_all_edits()
  aligner.settle_seams()
  merged(aligner.matches)
}

// The longest go first. Anchors stop at blanks, so one that a response has twice, as when it has
// two letters that close alike, is told apart by how it lies to the longest.
fn likeliest_first(anchors: [Match]) -> List<Match> {
  longest = anchors.min_by(found => -found.size) else return []
  anchors.sorted_by(found => {
    (in_response, in_letter) = (found.position - longest.position, found.offset - longest.offset)
    (-found.size, in_response.sign() != in_letter.sign(), in_response.abs(), in_letter.abs())
  })
}

// Makes one match of those that only an empty blank came between.
fn merged(matches: [Match]) -> List<Match> {
  proved require are_apart(matches)
  claim are_apart(result)

  var whole = List<Match>()
  for i, found in matches {
    invariant are_apart(whole + matches[i..])

    if edit whole.last() is some(last)
        and last.beyond(:forward) == Pair { position: found.position, offset: found.offset } {
      last.size += found.size
    } else {
      whole.push(found)
    }
  }

  whole
}
