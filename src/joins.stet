// Finds the shared words that a writer ran into a sentence of a longer, more popular passage, or
// put beside a supplied letter.
import ./accounts { Account, Excerpt }
import ./corpus { Corpus }
import ./enclosures { Enclosure, is_inside, passage_at }
import ./passages { Passage }

// The shared words that a piece is joined to at each end. It has at least one of them.
pub data Join { before: Excerpt?, after: Excerpt? }

// Returns what each of the account's pieces is joined to, given what each is inside.
pub fn of_account(
  corpus: Corpus,
  account: Account,
  passages: [Passage],
  enclosed_by: [Enclosure?],
) -> List<Join?> {
  proved require enclosed_by.size == account.pieces.size
  proved require every i in 0..enclosed_by.size {
    (enclosed_by[i] is not none) == is_inside(account, i)
  }

  claim result.size == account.pieces.size
  claim every i in 0..result.size {
    result[i]?.before == joined_to(corpus, account, passages, i, i - 1)
      and result[i]?.after == joined_to(corpus, account, passages, i, i + 1)
      and result[i] != Join { before: none, after: none }
  }

  var joins = List<Join?>.filled(account.pieces.size, none)
  for seam in 1..account.pieces.size {
    invariant every i in 0..joins.size {
      joins[i]?.before
          == (if i < seam { joined_to(corpus, account, passages, i, i - 1) } else { none })
        and joins[i]?.after
          == (if i + 1 < seam { joined_to(corpus, account, passages, i, i + 1) } else { none })
        and joins[i] != Join { before: none, after: none }
    }

    earlier = account.pieces[seam - 1].copy_of else continue
    later = account.pieces[seam].copy_of else continue
    can_join = enclosed_by[seam - 1] is none
      and enclosed_by[seam] is none
      and account.supported.has(earlier.passage)
      and account.supported.has(later.passage)
    if not can_join { continue }

    is_mid_sentence = corpus.is_mid_sentence[account.pieces[seam].span.start]
    if outweighs(passages[earlier.passage], passages[later.passage], is_mid_sentence) {
      joins[seam] = Join { before: earlier, after: none }
    } else if outweighs(passages[later.passage], passages[earlier.passage], is_mid_sentence) {
      joins[seam - 1] = Join { before: joins[seam - 1]?.before, after: later }
    }
  }

  joins
}

// Returns whether a clause that's beside the host is joined to it.
//
// Whether a passage is found depends on the other responses, and so do its supporters. Neither may
// decide whether a supplied letter's supporter has changes.
fn outweighs(host: Passage, clause: Passage, is_mid_sentence: Bool) -> Bool {
  is_longer = host.sources.size > clause.sources.size
  match (host.letter is not none, clause.letter is not none) {
    (true, false) => true
    (false, true) => false
    (true, true) => is_mid_sentence and is_longer

    // Popularity alone won't do, since a title that two campaigns share is more popular than
    // either.
    (false, false) =>
      is_mid_sentence and is_longer and host.supporter_count > clause.supporter_count
  }
}

// The rest of this file defines the terms that the claims use.

// The other piece's words, if this one is joined to it.
pub spec fn joined_to(
  corpus: Corpus,
  account: Account,
  passages: [Passage],
  index: Int,
  other: Int,
) -> Excerpt? {
  is_joined = runs_into(corpus, account, passages, index, other)
    and is_supported_and_outermost(account, index)
    and is_supported_and_outermost(account, other)
  if is_joined { account.pieces.get(other)?.copy_of } else { none }
}

spec fn is_supported_and_outermost(account: Account, index: Int) -> Bool {
  passage_at(account, index) is some(passage)
    and account.supported.has(passage)
    and not is_inside(account, index)
}

// The two pieces are side by side, and only the host's passage was supplied. Or else they're in
// one sentence, the host's passage has more words, and both were supplied, or neither was and it
// has more supporters too.
pub spec fn runs_into(
  corpus: Corpus,
  account: Account,
  passages: [Passage],
  clause: Int,
  host: Int,
) -> Bool {
  (host == clause - 1 or host == clause + 1)
    and account.pieces.get(max(clause, host)) is some(later)
    and passage_at(account, clause) is some(minor)
    and passage_at(account, host) is some(major)
    and minor < passages.size
    and major < passages.size
    and ((is_supplied(passages[major]) and not is_supplied(passages[minor]))
      or (corpus.is_mid_sentence.get(later.span.start) == true
        and passages[major].sources.size > passages[minor].sources.size
        and is_supplied(passages[major]) == is_supplied(passages[minor])
        and (is_supplied(passages[major])
          or passages[major].supporter_count > passages[minor].supporter_count)))
}

pub spec fn is_supplied(passage: Passage) -> Bool { passage.letter is not none }
