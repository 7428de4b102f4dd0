// Works out how a response differs from the passages that it supports.
import ./accounts { Account, Excerpt, Piece }
import ./enclosures { breaks_into }
import ./passages { Passage }
import ./span { Span }

pub type Change =
  | added(own: Span, before: Excerpt?, after: Excerpt?)  // with the shared words on either side
  | inserted(Excerpt, before: Excerpt, after: Excerpt)   // with those of the passage that it's in
  | left_out(Excerpt)
  | moved(Excerpt)   // It comes after words that follow it in the passage.
  | quoted(Excerpt)  // It's from a passage that the response doesn't support, and isn't inside one.

// Returns the changes in the response's order. If there are none, the response is nothing but whole
// passages, one after another and word for word.
pub fn of_account(account: Account, passages: [Passage]) -> List<Change> {
  // Nobody who broke into a passage is word for word, and what they put there is an addition.
  claim every first: Int, i: Int, last: Int {
    if breaks_into(account, first, i, last) {
      any change in result { is_addition_of(change, account.pieces[i]) }
    }
  }

  gaps = gaps_in_passages(account, passages)
  enclosed_by = enclosures.of_account(account)
  var changes = List<Change>(), last_offsets = Map<Size, Size>()
  for i, piece in account.pieces {
    invariant every done in 0..i {
      if account.pieces[done].copy_of is none or enclosed_by[done] is not none {
        any change in changes { is_addition_of(change, account.pieces[done]) }
      }
    }

    excerpt = piece.copy_of else {
      changes.push(:added(piece.span, excerpt_at(account, i - 1), excerpt_at(account, i + 1)))
      continue
    }

    if gaps[i].before is some(gap) { changes.push(:left_out(gap)) }
    is_supported = account.supported.has(excerpt.passage)
    if enclosed_by[i] is some(enclosure) {
      before = excerpt_at(account, enclosure.before) else panic("only shared pieces enclose")
      after = excerpt_at(account, enclosure.after) else panic("only shared pieces enclose")
      changes.push(:inserted(excerpt, before, after))
    } else if not is_supported {
      changes.push(:quoted(excerpt))
    }

    last_offset = last_offsets.put(excerpt.passage, excerpt.span.start)
    if is_supported and last_offset is some(last) and last > excerpt.span.start {
      changes.push(:moved(excerpt))
    }

    if gaps[i].after is some(gap) { changes.push(:left_out(gap)) }
  }

  changes
}

spec fn is_addition_of(change: Change, piece: Piece) -> Bool {
  match change {
    :added(own, _, _) => piece.copy_of is none and piece.span == own
    :inserted(excerpt, _, _) => piece.copy_of == excerpt
    :left_out(_) | :moved(_) | :quoted(_) => false
  }
}

fn excerpt_at(account: Account, index: Int) -> Excerpt? { (try account.pieces.get(index)).copy_of }

// The words of a passage that the response lacks, on either side of one of its pieces.
data Gaps { before: Excerpt? = none, after: Excerpt? = none }

// A quote isn't expected to have the passage's start or end, so only gaps inside it count.
fn gaps_in_passages(account: Account, passages: [Passage]) -> List<Gaps> {
  var shared = List<(Size, Excerpt)>()
  for i, piece in account.pieces {
    if piece.copy_of is some(excerpt) { shared.push((i, excerpt)) }
  }

  shared.sort_by(((_, excerpt)) => (excerpt.passage, excerpt.span.start))
  var gaps = List.filled(account.pieces.size, Gaps {})
  for copies in shared.chunks_by(((_, excerpt)) => excerpt.passage) {
    (first_index, first) = copies[0]
    (last_index, last) = copies[copies.size - 1]
    for i in 1..copies.size {
      (index, excerpt) = copies[i - 1]
      gaps[index].after = gap(first.passage, excerpt.span.end, copies[i].1.span.start)
    }

    if account.supported.has(first.passage) {
      gaps[first_index].before = gap(first.passage, 0, first.span.start)
      gaps[last_index].after = gap(last.passage, last.span.end, passages[last.passage].sources.size)
    }
  }

  gaps
}

fn gap(passage: Size, start: Size, end: Size) -> Excerpt? {
  if start == end { none } else { Excerpt { passage, span: Span { start, end } } }
}
