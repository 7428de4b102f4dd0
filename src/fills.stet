// Finds the writer's own words that fill a blank in a supplied letter.
import ./accounts { Account }
import ./passages { Passage }

// A blank, by its letter's passage and the number of that letter's words before it.
pub data Fill { passage: Size, offset: Size }

// Returns the blank that one of the account's pieces fills.
pub fn of_piece(account: Account, passages: [Passage], index: Size) -> Fill? {
  claim every fill: Fill { (result == fill) == fills(account, passages, index, fill) }

  piece = try account.pieces.get(index)
  if piece.copy_of is not none { return none }

  before = account.pieces.get(index - 1)?.copy_of
    .map(words => Fill { passage: words.passage, offset: words.span.end })
  after = account.pieces.get(index + 1)?.copy_of
    .map(words => Fill { passage: words.passage, offset: words.span.start })
  fill = try (before else after)
  passage = try passages.get(fill.passage)
  blank = try (try passage.letter).blanks.get(fill.offset)
  opens = if fill.offset == 0 { index == 0 } else { before == fill }
  closes = if fill.offset == passage.sources.size {
    index + 1 == account.pieces.size
  } else {
    after == fill
  }

  is_filled = opens
    and closes
    and piece.span.size() <= blank.max_words
    and account.supported.has(fill.passage)
  if is_filled { fill } else { none }
}

pub fn Fill.label(self, passages: [Passage]) -> Text {
  letter = passages[@passage].letter else panic("only a supplied letter has blanks")
  letter.blanks.get(@offset)?.label else panic("only a blank is filled")
}

// The rest of this file defines the terms that the claims use.

// The piece is a supporter's own words, but not the whole response, and within the blank's limit.
// On each side of it is the letter's word on that side of the blank, or the response's edge if the
// letter has none.
pub spec fn fills(account: Account, passages: [Passage], index: Int, fill: Fill) -> Bool {
  account.pieces.get(index) is some(piece)
    and piece.copy_of is none
    and account.pieces.size > 1
    and account.supported.has(fill.passage)
    and passages.get(fill.passage) is some(passage)
    and passage.letter is some(letter)
    and letter.blanks.get(fill.offset) is some(blank)
    and piece.span.end - piece.span.start <= blank.max_words
    and (if fill.offset == 0 {
      index == 0
    } else {
      account.pieces.get(index - 1)?.copy_of is some(before)
        and before.passage == fill.passage
        and before.span.end == fill.offset
    })
    and (if fill.offset == passage.sources.size {
      index + 1 == account.pieces.size
    } else {
      account.pieces.get(index + 1)?.copy_of is some(after)
        and after.passage == fill.passage
        and after.span.start == fill.offset
    })
}
