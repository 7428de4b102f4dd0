// Works out how a response differs from the passages that it supports.
import ./accounts { Account, Excerpt, Piece }
import ./corpus { Corpus }
import ./enclosures { Enclosure, breaks_into, encloses, passage_at }
import ./fills { Fill }
import ./gaps { is_expected, is_lacking }
import ./joins { Join, joined_to, runs_into }
import ./passages { Passage }
import ./span { Span }

part changes_lemmas

pub type Change =
  | added(own: Span, before: Excerpt?, after: Excerpt?)  // with the shared words on either side
  | filled(own: Span, Fill)
  | inserted(Excerpt, before: Excerpt, after: Excerpt)  // with those of the passage that it's in
  | joined(Excerpt, Join)
  | left_out(Excerpt)
  | moved(Excerpt)   // It comes after words that follow it in the passage.
  | quoted(Excerpt)  // It's from a passage that the response doesn't support, and isn't inside one.

// Returns the changes in the response's order.
pub fn of_account(corpus: Corpus, account: Account, passages: [Passage]) -> List<Change> {
  proved require account.fits(passages)

  claim result.is_empty() == is_word_for_word(corpus, account, passages)

  // Nobody who broke into a passage is word for word, and what they put there is an addition or
  // fills a blank.
  claim every first: Int, i: Int, last: Int {
    if breaks_into(account, first, i, last) {
      any change in result { is_addition_of(change, account.pieces[i]) }
    }
  }

  // So is a piece that's joined to one beside it.
  claim every i, piece in account.pieces {
    if is_joined(corpus, account, passages, i) {
      any change in result { is_addition_of(change, piece) }
    }
  }

  // Whether or not a passage is found among the other words of a letter's supporter, they're a
  // change.
  claim every letter: Int, found: Int {
    if is_from(account, passages, letter, supplied: true)
        and is_from(account, passages, found, supplied: false) {
      any change in result { change is not :filled(_, _) }
    }
  }

  // Whatever isn't from a supported passage is listed, wherever it stands.
  claim every piece in account.pieces {
    is_supported(account, piece)
      or any change in result { is_addition_of(change, piece) or is_quote_of(change, piece) }
  }

  // So is each word that's missing from a supported passage.
  claim every from: Excerpt, offset: Int {
    if is_expected(account, passages, from, offset) and not account.has_word(from.passage, offset) {
      any change in result {
        change is :left_out(gap) and gap.has_word(from.passage, offset)
      }
    }
  }

  // So is each piece that's out of order.
  claim every earlier: Int, i: Int {
    if goes_back(account, earlier, i) {
      any change in result {
        change is :moved(excerpt) and account.pieces[i].copy_of == excerpt
      }
    }
  }

  // Nothing else is listed, and each addition is placed by the words that were on either side.
  claim every change in result { is_true_of(change, corpus, account, passages) }

  beside = gaps.of_account(account, passages)
  enclosed_by = enclosures.of_account(account)
  joined = joins.of_account(corpus, account, passages, enclosed_by)
  var changes = List<Change>(), latest = Map<Size, Size>()
  for i, piece in account.pieces {
    invariant every done in 0..i {
      if account.pieces[done].copy_of is none
          or enclosed_by[done] is not none
          or joined[done] is not none {
        any change in changes { is_addition_of(change, account.pieces[done]) }
      }
    }

    invariant every done in 0..i {
      is_supported(account, account.pieces[done]) or any change in changes {
        is_addition_of(change, account.pieces[done]) or is_quote_of(change, account.pieces[done])
      }
    }

    invariant every done in 0..i {
      if account.pieces[done].copy_of is not none {
        (if beside[done].before is some(gap) { changes.has(:left_out(gap)) })
          and (if beside[done].after is some(gap) { changes.has(:left_out(gap)) })
      }
    }

    invariant every earlier: Int, done: Int {
      if done < i and goes_back(account, earlier, done) {
        any change in changes {
          change is :moved(excerpt) and account.pieces[done].copy_of == excerpt
        }
      }
    }

    invariant every done in 0..i {
      if is_set_off(corpus, account, passages, done) {
        any change in changes { change is not :filled(_, _) }
      }
    }

    invariant every passage, last in latest { last < i and passage_at(account, last) == passage }
    invariant every done in 0..i {
      if passage_at(account, done) is some(passage) {
        latest.get(passage) is some(last) and done <= last
      }
    }

    invariant every change in changes { is_true_of(change, corpus, account, passages) }

    excerpt = piece.copy_of else {
      changes.push(match fills.of_piece(account, passages, i) {
        some(fill) => :filled(piece.span, fill)
        none => :added(piece.span, excerpt_at(account, i - 1), excerpt_at(account, i + 1))
      })

      continue
    }

    if beside[i].before is some(gap) { changes.push(:left_out(gap)) }
    is_supporter = account.supported.has(excerpt.passage)
    if enclosed_by[i] is some(enclosure) {
      before = excerpt_at(account, enclosure.before) else panic("only shared pieces enclose")
      after = excerpt_at(account, enclosure.after) else panic("only shared pieces enclose")
      changes.push(:inserted(excerpt, before, after))
    } else if joined[i] is some(join) {
      changes.push(:joined(excerpt, join))
    } else if not is_supporter {
      changes.push(:quoted(excerpt))
    }

    if latest.put(excerpt.passage, i) is some(last) and is_supporter {
      previous = excerpt_at(account, last) else panic("only shared pieces are kept")
      if previous.span.start > excerpt.span.start { changes.push(:moved(excerpt)) }
    }

    if beside[i].after is some(gap) { changes.push(:left_out(gap)) }
  }

  prove if changes.is_empty() { is_whole_passages(account, passages) } by {
    unchanged_is_whole(account, passages)
  }

  prove every letter: Int, found: Int {
    if is_from(account, passages, letter, supplied: true)
        and is_from(account, passages, found, supplied: false) {
      any change in changes { change is not :filled(_, _) }
    }
  } by {
    found_is_a_change(corpus, account, passages, letter, found)
  }

  prove if is_word_for_word(corpus, account, passages) { changes.is_empty() } by {
    if changes.first() is some(change) { whole_is_unchanged(corpus, account, passages, change) }
  }

  changes
}

// Someone who only filled in blanks is neither word for word nor with changes.
pub fn are_only_fills(changes: [Change]) -> Bool {
  changes.size > 0 and changes.all(change => change is :filled(_, _))
}

// Returns the shared words before and after an addition that its line cites.
pub fn Change.placed_by(self) -> (Excerpt?, Excerpt?) {
  match self {
    :added(_, before, after) => (before, after)
    :inserted(_, before, after) => (before, after)
    :joined(_, join) => (join.before, join.after)
    :filled(_, _) | :left_out(_) | :moved(_) | :quoted(_) => (none, none)
  }
}

fn excerpt_at(account: Account, index: Int) -> Excerpt? { (try account.pieces.get(index)).copy_of }

// The rest of this file defines the terms that the claims use.

// "Word for word" means whole passages, one after another, and nothing else. None of them runs into
// another, as a clause does into a sentence of a longer, more popular one.
pub spec fn is_word_for_word(corpus: Corpus, account: Account, passages: [Passage]) -> Bool {
  is_whole_passages(account, passages)
    and every clause: Int, host: Int { not runs_into(corpus, account, passages, clause, host) }
}

// Every piece is from a supported passage. It starts that passage or goes on from the piece before,
// and it ends the passage or leads to the piece after.
spec fn is_whole_passages(account: Account, passages: [Passage]) -> Bool {
  every i in 0..account.pieces.size { is_in_step(account, passages, i) }
}

spec fn is_in_step(account: Account, passages: [Passage], i: Int) -> Bool {
  copy_at(account, i) is some(excerpt)
    and account.supported.has(excerpt.passage)
    and (excerpt.span.start == 0
      or (copy_at(account, i - 1) is some(previous) and leads_to(previous, excerpt)))
    and (excerpt.span.end == size_of(passages, excerpt.passage)
      or (copy_at(account, i + 1) is some(next) and leads_to(excerpt, next)))
}

spec fn leads_to(a: Excerpt, b: Excerpt) -> Bool {
  a.passage == b.passage and a.span.end == b.span.start
}

spec fn size_of(passages: [Passage], number: Int) -> Int {
  passages.get(number)?.sources.size else 0
}

pub spec fn is_addition_of(change: Change, piece: Piece) -> Bool {
  match change {
    :added(own, _, _) | :filled(own, _) => piece.copy_of is none and piece.span == own
    :inserted(excerpt, _, _) | :joined(excerpt, _) => piece.copy_of == excerpt
    :left_out(_) | :moved(_) | :quoted(_) => false
  }
}

spec fn is_joined(corpus: Corpus, account: Account, passages: [Passage], i: Int) -> Bool {
  joined_to(corpus, account, passages, i, i - 1) is not none
    or joined_to(corpus, account, passages, i, i + 1) is not none
}

// The piece is from a passage that was supplied, or else from one that was found.
spec fn is_from(account: Account, passages: [Passage], i: Int, supplied: Bool) -> Bool {
  passage_at(account, i) is some(number)
    and passages.get(number) is some(passage)
    and joins.is_supplied(passage) == supplied
}

spec fn is_quote_of(change: Change, piece: Piece) -> Bool {
  change is :quoted(excerpt) and piece.copy_of == excerpt
}

spec fn is_supported(account: Account, piece: Piece) -> Bool {
  piece.copy_of is some(excerpt) and account.supported.has(excerpt.passage)
}

// A supported passage's next piece after the earlier one is from nearer the passage's start.
spec fn goes_back(account: Account, earlier: Int, next: Int) -> Bool {
  earlier < next
    and copy_at(account, earlier) is some(a)
    and copy_at(account, next) is some(b)
    and a.passage == b.passage
    and account.supported.has(a.passage)
    and b.span.start < a.span.start
    and every i in earlier + 1..next { passage_at(account, i) != a.passage }
}

spec fn is_true_of(change: Change, corpus: Corpus, account: Account, passages: [Passage]) -> Bool {
  match change {
    :added(_, before, after) => any i, piece in account.pieces {
      is_addition_of(change, piece)
        and before == copy_at(account, i - 1)
        and after == copy_at(account, i + 1)
        and every fill: Fill { not fills.fills(account, passages, i, fill) }
    }
    :filled(_, fill) => any i, piece in account.pieces {
      is_addition_of(change, piece) and fills.fills(account, passages, i, fill)
    }
    :inserted(_, before, after) => any i, piece in account.pieces {
      is_addition_of(change, piece) and any enclosure: Enclosure {
        encloses(account, enclosure, i)
          and copy_at(account, enclosure.before) == before
          and copy_at(account, enclosure.after) == after
      }
    }
    :joined(_, join) => any i, piece in account.pieces {
      is_addition_of(change, piece)
        and is_joined(corpus, account, passages, i)
        and join.before == joined_to(corpus, account, passages, i, i - 1)
        and join.after == joined_to(corpus, account, passages, i, i + 1)
    }
    :left_out(gap) => is_lacking(account, gap)
      and gap.span.end <= size_of(passages, gap.passage)
      and any piece in account.pieces {
        piece.copy_of is some(excerpt) and (leads_to(excerpt, gap) or leads_to(gap, excerpt))
      }
    :moved(excerpt) => any i, piece in account.pieces {
      piece.copy_of == excerpt and any earlier in 0..i { goes_back(account, earlier, i) }
    }
    :quoted(_) => any piece in account.pieces {
      is_quote_of(change, piece) and not is_supported(account, piece)
    }
  }
}

spec fn copy_at(account: Account, index: Int) -> Excerpt? {
  if 0 <= index < account.pieces.size { account.pieces[index].copy_of } else { none }
}
