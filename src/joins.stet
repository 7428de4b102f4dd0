// Finds the shared words that a writer ran into a sentence of a longer, more popular passage.
import ./accounts { Account }
import ./corpus { Corpus }
import ./enclosures { passage_at }
import ./passages { Passage }

// The two pieces are side by side in one sentence, and the letter's passage has both more
// supporters and more words than the clause's.
pub spec fn runs_into(
  corpus: Corpus,
  account: Account,
  passages: [Passage],
  clause: Int,
  letter: Int,
) -> Bool {
  (letter == clause - 1 or letter == clause + 1)
    and account.pieces.get(max(clause, letter)) is some(later)
    and corpus.is_mid_sentence.get(later.span.start) == true
    and passage_at(account, clause) is some(minor)
    and passage_at(account, letter) is some(major)
    and minor < passages.size
    and major < passages.size
    and passages[major].supporter_count > passages[minor].supporter_count
    and passages[major].sources.size > passages[minor].sources.size
}
