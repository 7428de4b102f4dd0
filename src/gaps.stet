// Finds the words of a passage that a response left out.
import ./accounts { Account, Excerpt }
import ./passages { Passage }
import ./span { Span }

// The words of a passage that the response lacks, on either side of one of its pieces.
pub data Gaps { before: Excerpt? = none, after: Excerpt? = none }

// Returns the gaps beside each of the account's pieces. A quote isn't expected to have the
// passage's start or end, so only gaps inside it count.
pub fn of_account(account: Account, passages: [Passage]) -> List<Gaps> {
  proved require account.fits(passages)
  claim result.size == account.pieces.size
  claim every i, piece in account.pieces {
    if piece.copy_of is some(excerpt) { are_gaps_of(account, passages, excerpt, result[i]) }
  }

  // Each word of a supported passage is in a piece or in a gap.
  claim every from: Excerpt, offset: Int {
    if is_expected(account, passages, from, offset) {
      any i in 0..result.size {
        account.pieces[i].copy_of is some(other) and reaches(other, result[i], from.passage, offset)
      }
    }
  } by {
    reach_word(account, passages, result, from, offset)
  }

  shared = in_passage_order(account)
  var gaps = List.filled(account.pieces.size, Gaps {})
  for i, (index, excerpt) in shared {
    invariant every done in 0..i {
      are_gaps_of(account, passages, shared[done].1, gaps[shared[done].0])
    }

    (passage, span) = (excerpt.passage, excerpt.span)
    is_supported = account.supported.has(passage)
    is_first = i == 0 or shared[i - 1].1.passage != passage
    is_last = i + 1 == shared.size or shared[i + 1].1.passage != passage
    start = if is_first and is_supported { 0 } else { span.start }
    end = if not is_last {
      shared[i + 1].1.span.start
    } else if is_supported {
      passages[passage].sources.size
    } else {
      span.end
    }

    beside = Gaps { before: gap(passage, start, span.start), after: gap(passage, span.end, end) }
    prove are_gaps_of(account, passages, excerpt, beside)
    gaps[index] = beside
  }

  gaps
}

// Returns the index and the excerpt of each shared piece.
fn in_passage_order(account: Account) -> List<(Size, Excerpt)> {
  claim every entry in result {
    entry.0 < account.pieces.size and account.pieces[entry.0].copy_of == entry.1
  }

  claim every i, piece in account.pieces {
    if piece.copy_of is not none {
      any entry in result { entry.0 == i }
    }
  }

  claim every j in 0..result.size {
    every i in 0..j {
      result[i].0 != result[j].0 and not comes_before(result[j].1, result[i].1)
    }
  }

  var shared = List<(Size, Excerpt)>()
  for i, piece in account.pieces {
    invariant every j in 0..shared.size {
      shared[j].0 < i and every k in 0..j { shared[k].0 != shared[j].0 }
    }

    if piece.copy_of is some(excerpt) { shared.push((i, excerpt)) }
  }

  shared.sort_by(((_, excerpt)) => (excerpt.passage, excerpt.span.start))
  shared
}

fn gap(passage: Size, start: Size, end: Size) -> Excerpt? {
  if start == end { none } else { Excerpt { passage, span: Span { start, end } } }
}

// The rest of this file defines the terms that the claims use.

// The response lacks the words in both gaps. The one after the excerpt reaches to the next word
// that it has, or to the end of a supported passage. The one before it is only for such a passage's
// start.
pub spec fn are_gaps_of(
  account: Account,
  passages: [Passage],
  excerpt: Excerpt,
  gaps: Gaps,
) -> Bool {
  passage = excerpt.passage
  size = passages.get(passage)?.sources.size else 0
  is_supported = account.supported.has(passage)
  start = gaps.before?.span.start else excerpt.span.start
  end = gaps.after?.span.end else excerpt.span.end
  (if gaps.before is some(gap) {
    is_lacking(account, gap) and gap.passage == passage and gap.span.end == excerpt.span.start
  })
    and (if gaps.after is some(gap) {
      is_lacking(account, gap) and gap.passage == passage and gap.span.start == excerpt.span.end
    })
    and end <= size
    and (if is_supported { start == 0 or has_piece_before(account, excerpt) })
    and (if is_supported or has_piece_after(account, excerpt) {
      end == size or has_piece_from(account, passage, end)
    })
}

pub spec fn is_lacking(account: Account, gap: Excerpt) -> Bool {
  gap.span.start < gap.span.end and every piece in account.pieces {
    if piece.copy_of is some(other) and other.passage == gap.passage {
      other.span.end <= gap.span.start or gap.span.end <= other.span.start
    }
  }
}

pub spec fn has_piece_before(account: Account, excerpt: Excerpt) -> Bool {
  any piece in account.pieces {
    piece.copy_of is some(other)
      and other.passage == excerpt.passage
      and other.span.start < excerpt.span.start
  }
}

pub spec fn has_piece_after(account: Account, excerpt: Excerpt) -> Bool {
  any piece in account.pieces {
    piece.copy_of is some(other)
      and other.passage == excerpt.passage
      and other.span.start > excerpt.span.start
  }
}

pub spec fn has_piece_from(account: Account, passage: Int, start: Int) -> Bool {
  any piece in account.pieces {
    piece.copy_of is some(other) and other.passage == passage and other.span.start == start
  }
}

spec fn comes_before(a: Excerpt, b: Excerpt) -> Bool {
  a.passage < b.passage or (a.passage == b.passage and a.span.start < b.span.start)
}

// The response has this excerpt and supports its passage, which has a word at this offset.
pub spec fn is_expected(account: Account, passages: [Passage], from: Excerpt, offset: Int) -> Bool {
  account.supported.has(from.passage)
    and 0 <= offset < (passages.get(from.passage)?.sources.size else 0)
    and any piece in account.pieces { piece.copy_of == from }
}

// The word is in the excerpt, or in a gap beside it.
pub spec fn reaches(excerpt: Excerpt, gaps: Gaps, passage: Int, offset: Int) -> Bool {
  excerpt.passage == passage
    and (gaps.before?.span.start else excerpt.span.start)
      <= offset
      < (gaps.after?.span.end else excerpt.span.end)
}

// From any piece, the gaps lead to each word of its passage.
proof fn reach_word(
  account: Account,
  passages: [Passage],
  gaps: [Gaps],
  from: Excerpt,
  offset: Int,
) {
  require account.fits(passages), gaps.size == account.pieces.size
  require every i, piece in account.pieces {
    if piece.copy_of is some(excerpt) { are_gaps_of(account, passages, excerpt, gaps[i]) }
  }

  require is_expected(account, passages, from, offset)
  claim any i in 0..gaps.size {
    account.pieces[i].copy_of is some(other) and reaches(other, gaps[i], from.passage, offset)
  }

  decreases if from.span.start > offset { from.span.start } else { offset - from.span.start }

  nearer = account.pieces.first_where(piece => {
    piece.copy_of is some(other)
      and other.passage == from.passage
      and (from.span.start < other.span.start <= offset
        or (offset < from.span.start and other.span.start < from.span.start))
  })

  if nearer?.copy_of is some(other) { reach_word(account, passages, gaps, other, offset) }
}
