// Works out how a response differs from the passages that it supports.
import ./accounts { Account, Excerpt }
import ./passages { Passage }
import ./span { Span }

pub type Change =
  | added(own: Span, before: Excerpt?, after: Excerpt?)  // with the shared words on either side
  | left_out(Excerpt)
  | moved(Excerpt)   // It comes after words that follow it in the passage.
  | quoted(Excerpt)  // It's from a passage that the response doesn't support.

// Returns the changes in the response's order. If there are none, the response is nothing but whole
// passages, word for word.
pub fn of_account(account: Account, passages: [Passage]) -> List<Change> {
  // Nobody who broke into a passage is word for word.
  claim every first in 0..account.pieces.size {
    every last in first..account.pieces.size {
      every i in first..last {
        if breaks_into(account, first, i, last) { not result.is_empty() }
      }
    }
  }

  gaps = gaps_in_passages(account, passages)
  var changes = List<Change>(), last_offsets = Map<Size, Size>()
  for i, piece in account.pieces {
    excerpt = piece.copy_of else {
      changes.push(:added(piece.span, excerpt_at(account, i - 1), excerpt_at(account, i + 1)))
      continue
    }

    if gaps[i].before is some(gap) { changes.push(:left_out(gap)) }
    last_offset = last_offsets.put(excerpt.passage, excerpt.span.start)
    if not account.supported.has(excerpt.passage) {
      changes.push(:quoted(excerpt))
    } else if last_offset is some(last) and last > excerpt.span.start {
      changes.push(:moved(excerpt))
    }

    if gaps[i].after is some(gap) { changes.push(:left_out(gap)) }
  }

  changes
}

// The first and last of these pieces are from one supported passage, and the middle one isn't.
spec fn breaks_into(account: Account, first: Int, middle: Int, last: Int) -> Bool {
  passage_at(account, first) is some(passage)
    and account.supported.has(passage)
    and passage_at(account, last) == passage
    and passage_at(account, middle) != passage
}

spec fn passage_at(account: Account, index: Int) -> Size? {
  (try account.pieces.get(index)).copy_of?.passage
}

fn excerpt_at(account: Account, index: Int) -> Excerpt? { (try account.pieces.get(index)).copy_of }

// The words of a passage that the response lacks, on either side of one of its pieces.
data Gaps { before: Excerpt? = none, after: Excerpt? = none }

// A quote isn't expected to have the passage's start or end, so only gaps inside it count.
fn gaps_in_passages(account: Account, passages: [Passage]) -> List<Gaps> {
  var shared = List<(Size, Excerpt)>()
  for i, piece in account.pieces {
    if piece.copy_of is some(excerpt) { shared.push((i, excerpt)) }
  }

  shared.sort_by(((_, excerpt)) => (excerpt.passage, excerpt.span.start))
  var gaps = List.filled(account.pieces.size, Gaps {})
  for copies in shared.chunks_by(((_, excerpt)) => excerpt.passage) {
    (first_index, first) = copies[0]
    (last_index, last) = copies[copies.size - 1]
    for i in 1..copies.size {
      (index, excerpt) = copies[i - 1]
      gaps[index].after = gap(first.passage, excerpt.span.end, copies[i].1.span.start)
    }

    if account.supported.has(first.passage) {
      gaps[first_index].before = gap(first.passage, 0, first.span.start)
      gaps[last_index].after = gap(last.passage, last.span.end, passages[last.passage].sources.size)
    }
  }

  gaps
}

fn gap(passage: Size, start: Size, end: Size) -> Excerpt? {
  if start == end { none } else { Excerpt { passage, span: Span { start, end } } }
}
