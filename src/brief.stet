// Chooses the changes that a brief report shows. It leaves out greetings and signatures, but never
// words that were inserted, or are in a sentence with shared ones, since one "not" can reverse a
// passage.
import ./accounts { Account }
import ./changes { Change, is_addition_of }
import ./corpus { Corpus }
import ./enclosures { breaks_into, passage_at }
import ./span { Span }

// An addition is short if it has at most this many words.
pub type ShortSize = Int where 1 <= it

// Returns the changes without the short additions.
pub fn shown(
  corpus: Corpus,
  account: Account,
  changes: [Change],
  short_size: ShortSize,
) -> List<Change> {
  // Just the short additions are left out, and the other changes stay in order.
  claim result
    == changes.filter(change => not is_short_addition(corpus, account, change, short_size))

  // Whatever a writer put inside a passage that they support is still shown.
  claim every first: Int, i: Int, last: Int {
    if breaks_into(account, first, i, last) {
      every change in changes {
        if is_addition_of(change, account.pieces[i]) { result.has(change) }
      }
    }
  }

  // Nothing is hidden that's in one sentence with the shared words before or after it.
  claim every change in changes {
    if change is :added(own, before, after) {
      follows = before is not none and corpus.is_mid_sentence.get(own.start) == true
      precedes = after is not none and corpus.is_mid_sentence.get(own.end) == true
      if follows or precedes { result.has(change) }
    }
  }

  surrounded = surrounded_spans(account)
  changes.filter(change => {
    :added(own, before, after) = change else return true
    is_whole_response = before is none and after is none
    is_whole_response
      or own.size() > short_size
      or surrounded.has(own)
      or (before is not none and corpus.is_mid_sentence[own.start])
      or (after is not none and corpus.is_mid_sentence[own.end])
  })
}

// Returns the spans of the pieces that have words of one passage both before and after them.
fn surrounded_spans(account: Account) -> Set<Span> {
  claim every span: Span { result.has(span) == is_surrounded(account, span) }

  var last_pieces = Map<Size, Size>()
  for i, piece in account.pieces {
    invariant every passage, last in last_pieces {
      last < i and passage_at(account, last) == passage
    }

    invariant every done in 0..i {
      if passage_at(account, done) is some(passage) {
        last_pieces.get(passage) is some(last) and done <= last
      }
    }

    if piece.copy_of is some(excerpt) { last_pieces[excerpt.passage] = i }
  }

  var spans = Set<Span>(), furthest = 0
  for i, piece in account.pieces {
    invariant furthest == 0 or any first in 0..i { are_of_one_passage(account, first, furthest) }
    invariant every first: Int, last: Int {
      if first < i and are_of_one_passage(account, first, last) { last <= furthest }
    }

    invariant every span: Span {
      spans.has(span) == any done in 0..i {
        account.pieces[done].span == span and is_within_passage(account, done)
      }
    }

    if i < furthest { spans.add(piece.span) }
    if piece.copy_of is some(excerpt) { furthest = max(furthest, last_pieces[excerpt.passage]) }
  }

  spans
}

// The rest of this file defines the terms that the claims use.

// It's at most this many of the writer's own words, beside shared ones but not in their
// sentence, and wasn't inserted.
spec fn is_short_addition(
  corpus: Corpus,
  account: Account,
  change: Change,
  short_size: Int,
) -> Bool {
  change is :added(own, before, after)
    and (before is not none or after is not none)
    and own.end - own.start <= short_size
    and not is_surrounded(account, own)
    and (before is none or corpus.is_mid_sentence.get(own.start) != true)
    and (after is none or corpus.is_mid_sentence.get(own.end) != true)
}

spec fn is_surrounded(account: Account, span: Span) -> Bool {
  any i, piece in account.pieces { piece.span == span and is_within_passage(account, i) }
}

spec fn is_within_passage(account: Account, index: Int) -> Bool {
  any first: Int, last: Int {
    first < index < last and are_of_one_passage(account, first, last)
  }
}

spec fn are_of_one_passage(account: Account, a: Int, b: Int) -> Bool {
  passage_at(account, a) is some(passage) and passage_at(account, b) == passage
}
