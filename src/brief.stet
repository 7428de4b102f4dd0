// Chooses the changes that a brief report shows. It leaves out greetings and signatures, but never
// words that were inserted, since one "not" can reverse a letter.
import ./accounts { Account, Excerpt }
import ./changes { Change }
import ./corpus { Corpus }
import ./passages { Passage }
import ./span { Span }

// An addition is short if it has at most this many words.
pub type ShortSize = Int where 1 <= it

// Returns the changes without the short additions.
pub fn shown(
  corpus: Corpus,
  account: Account,
  passages: [Passage],
  changes: [Change],
  short_size: ShortSize,
) -> List<Change> {
  surrounded = surrounded_spans(account)
  changes.filter(change => {
    :added(own, before, after) = change else return true
    is_whole_response = before is none and after is none
    is_whole_response
      or own.size() > short_size
      or surrounded.has(own)
      or breaks_sentence(corpus, account, passages, own, before, after)
  })
}

// Returns the spans of the pieces that have words of one passage both before and after them.
fn surrounded_spans(account: Account) -> Set<Span> {
  var last_pieces = Map<Size, Size>()
  for i, piece in account.pieces {
    if piece.copy_of is some(excerpt) { last_pieces[excerpt.passage] = i }
  }

  var spans = Set<Span>(), furthest = 0
  for i, piece in account.pieces {
    if i < furthest { spans.add(piece.span) }
    if piece.copy_of is some(excerpt) { furthest = max(furthest, last_pieces[excerpt.passage]) }
  }

  spans
}

// A letter may not surround the words that were inserted in it. It may have been split there into
// two passages, or the writer may have changed or dropped the rest of it on one side.
fn breaks_sentence(
  corpus: Corpus,
  account: Account,
  passages: [Passage],
  own: Span,
  before: Excerpt?,
  after: Excerpt?,
) -> Bool {
  runs_on = before is not none and corpus.is_mid_sentence[own.start]
  leads_in = after is not none and corpus.is_mid_sentence[own.end]
  lacks_end = before is some(words)
    and account.supported.has(words.passage)
    and words.span.end < passages[words.passage].sources.size
  lacks_start =
    after is some(words) and account.supported.has(words.passage) and words.span.start > 0
  (runs_on and leads_in) or (runs_on and lacks_end) or (leads_in and lacks_start)
}
