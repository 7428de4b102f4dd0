// Accounts for every word of every response, as either shared or the writer's own.
import ./align { Match, has_word }
import ./corpus { Corpus }
import ./holders { Holder, are_distinct }
import ./passages { Passage }
import ./span { Span }

// Some of a passage's words, counted from its start.
pub data Excerpt { passage: Size, span: Span }

// Some of a response's words. They're the writer's own unless they're a copy of an excerpt.
pub data Piece { span: Span, copy_of: Excerpt? }

// `supported` has the passages that the response supports, in order of their numbers.
pub data Account { pieces: List<Piece> = [], supported: List<Size> = [] }

// Returns an account for each response.
pub fn of_responses(corpus: Corpus, passages: [Passage]) -> List<Account> {
  proved require every passage in passages { are_distinct(passage.holders) }
  claim result.size == corpus.responses.size
  claim every passage in passages {
    every holder in passage.holders { holder.response < result.size }
  }

  // Every word of a response is in exactly one of its pieces, and those are in the response's
  // order.
  claim every response, account in result {
    is_divided_into(corpus.responses[response].span, account.pieces)
  }

  // Its shared pieces are just what the passages found in it, and are those passages' words.
  claim every response, account in result { is_account_of(account, response, passages) }
  claim every account in result {
    every piece in account.pieces { is_true_copy(corpus, passages, piece) }
  }

  claim every account in result { account.fits(passages) }

  var accounts = shared_pieces(corpus, passages)
  spec unfilled = accounts
  for i, response in corpus.responses {
    invariant accounts.size == unfilled.size
    invariant every later in i..accounts.size { accounts[later] == unfilled[later] }
    invariant every done in 0..i {
      is_filled(accounts[done], unfilled[done], corpus.responses[done].span)
    }

    accounts[i].fill(response.span)
  }

  accounts
}

// Returns accounts that have only their shared pieces so far, in no order.
fn shared_pieces(corpus: Corpus, passages: [Passage]) -> List<Account> {
  proved require every passage in passages { are_distinct(passage.holders) }
  claim result.size == corpus.responses.size
  claim every passage in passages {
    every holder in passage.holders { holder.response < result.size }
  }

  claim every response, account in result { is_account_of(account, response, passages) }
  claim every account in result {
    every piece in account.pieces { is_true_copy(corpus, passages, piece) }
  }

  claim every account in result { account.fits(passages) }

  var accounts = List.filled(corpus.responses.size, Account {})
  for number, passage in passages {
    invariant accounts.size == corpus.responses.size
    invariant every response, account in accounts {
      is_account_of(account, response, passages[..number])
    }

    invariant every account in accounts {
      every piece in account.pieces { is_true_copy(corpus, passages, piece) }
    }

    invariant every account in accounts { account.fits(passages[..number]) }

    spec before = accounts
    for i, holder in passage.holders {
      invariant accounts.size == corpus.responses.size
      invariant every response in 0..accounts.size {
        accounts[response] == before[response]
          or any j in 0..i { passage.holders[j].response == response }
      }

      invariant every j in 0..i {
        passage.holders[j].response < accounts.size
          and is_extended(
            accounts[passage.holders[j].response],
            before[passage.holders[j].response],
            number,
            passage.holders[j],
          )
      }

      invariant every account in accounts {
        every piece in account.pieces { is_true_copy(corpus, passages, piece) }
      }

      invariant every account in accounts { account.fits(passages[..number + 1]) }

      accounts[holder.response].add(corpus, passages, number, holder)
    }
  }

  accounts
}

fn Account.add(edit self, corpus: Corpus, passages: [Passage], number: Size, holder: Holder) {
  proved require number < passages.size
    and @fits(passages[..number])
    and align.are_apart(holder.matches)
  proved require every piece in @pieces { is_true_copy(corpus, passages, piece) }
  claim is_extended(self, old self, number, holder)
  claim @fits(passages[..number + 1])
  claim every piece in @pieces { is_true_copy(corpus, passages, piece) }

  if holder.is_supporter { @supported.push(number) }
  for i, found in holder.matches {
    invariant @pieces.size == old @pieces.size + i and @pieces[..old @pieces.size] == old @pieces
    invariant every j in 0..i {
      @pieces[old @pieces.size + j].copy_of is some(excerpt)
        and excerpt.passage == number
        and excerpt.span.start == holder.matches[j].offset
        and excerpt.span.end == holder.matches[j].offset + holder.matches[j].size
    }

    // The search is only tested, so its answers are checked against the words to be printed.
    if not is_copy(corpus, found.in_response(), passages[number], found.in_passage()) {
      panic("words that differ from a passage were marked as shared")
    }

    @pieces.push(shared_piece(number, found))
  }
}

fn shared_piece(passage: Size, found: Match) -> Piece {
  Piece { span: found.in_response(), copy_of: Excerpt { passage, span: found.in_passage() } }
}

fn is_copy(corpus: Corpus, in_response: Span, passage: Passage, in_passage: Span) -> Bool {
  claim if result and in_response.size() == in_passage.size() {
    has_same_words(corpus, in_response, passage, in_passage)
  }

  for i, source in passage.sources[in_passage.start..in_passage.end] {
    if corpus.words[in_response.start + i] != corpus.words[source] { return false }
  }

  true
}

fn Account.fill(edit self, response: Span) {
  proved require are_apart(@pieces)
  claim is_filled(self, old self, response)

  @pieces.sort_by(piece => piece.span.start)
  @pieces = with_own_words(response, @pieces)
}

// Fills the gaps around a response's shared pieces with pieces of the writer's own.
fn with_own_words(response: Span, shared: [Piece]) -> List<Piece> {
  require every piece in shared {
    response.start <= piece.span.start and piece.span.end <= response.end
  }

  require every i in 1..shared.size { shared[i - 1].span.end <= shared[i].span.start }

  // Every word of the response is in exactly one piece, and no other word is in any.
  claim is_divided_into(response, result)

  // No word becomes shared here, and none stops being shared.
  claim every piece in result { piece.copy_of is none or shared.has(piece) }
  claim every piece in shared { result.has(piece) }
  claim if are_apart(shared) { are_apart(result) }

  var pieces = List<Piece>(), done = response.start
  for i, piece in shared {
    invariant done == if i == 0 { response.start } else { shared[i - 1].span.end }
    invariant if pieces.last() is some(last) { last.span.end == done }
    invariant if are_apart(shared) { are_apart(pieces + shared[i..]) }
    invariant every position: Int {
      times_covered(pieces, position) == Int(response.start <= position < done)
    }

    if done < piece.span.start { pieces.push(own_piece(done, piece.span.start)) }
    pieces.push(piece)
    done = piece.span.end
  }

  if done < response.end { pieces.push(own_piece(done, response.end)) }
  pieces
}

fn own_piece(start: Size, end: Size) -> Piece { Piece { span: Span { start, end }, copy_of: none } }

// The rest of this file defines the terms that the claims use.

pub spec fn is_divided_into(response: Span, pieces: [Piece]) -> Bool {
  (every position: Int {
    times_covered(pieces, position) == Int(covers(response, position))
  }) and every i in 1..pieces.size { pieces[i - 1].span.end == pieces[i].span.start }
}

spec fn covers(span: Span, position: Int) -> Bool { span.start <= position < span.end }

spec fn times_covered(pieces: [Piece], position: Int) -> Int {
  pieces.count(piece => covers(piece.span, position))
}

// The account has just the words that these passages found in the response, and supports just those
// that count it as a supporter.
pub spec fn is_account_of(account: Account, response: Int, passages: [Passage]) -> Bool {
  (every i, number in account.supported {
    number < passages.size and every j in 0..i { account.supported[j] < number }
  })
    and every number, passage in passages {
      agrees_with(account, response, number, passage.holders)
    }
}

spec fn agrees_with(account: Account, response: Int, number: Int, holders: [Holder]) -> Bool {
  (account.supports(number)
      == any holder in holders { holder.response == response and holder.is_supporter })
    and every offset: Int {
      account.has_word(number, offset) == any holder in holders {
        holder.response == response and any found in holder.matches { has_word(found, offset) }
      }
    }
}

pub spec fn Account.supports(self, passage: Int) -> Bool {
  @supported.any(other => other == passage)
}

pub spec fn Account.has_word(self, passage: Int, offset: Int) -> Bool {
  any piece in @pieces {
    piece.copy_of is some(excerpt) and excerpt.has_word(passage, offset)
  }
}

pub spec fn Excerpt.has_word(self, passage: Int, offset: Int) -> Bool {
  @passage == passage and covers(@span, offset)
}

pub spec fn is_true_copy(corpus: Corpus, passages: [Passage], piece: Piece) -> Bool {
  if piece.copy_of is some(excerpt) {
    passages.get(excerpt.passage) is some(passage)
      and has_same_words(corpus, piece.span, passage, excerpt.span)
  }
}

spec fn has_same_words(
  corpus: Corpus,
  in_response: Span,
  passage: Passage,
  in_passage: Span,
) -> Bool {
  in_response.end - in_response.start == in_passage.end - in_passage.start
    and in_passage.end <= passage.sources.size
    and every i in 0..in_passage.end - in_passage.start {
      corpus.words.get(in_response.start + i)
        == corpus.words.get(passage.sources[in_passage.start + i])
    }
}

// Each shared piece has some words of a passage, and no other piece has any of those.
pub spec fn Account.fits(self, passages: [Passage]) -> Bool {
  are_apart(@pieces) and every piece in @pieces {
    if piece.copy_of is some(excerpt) {
      excerpt.passage < passages.size
        and excerpt.span.start < excerpt.span.end <= passages[excerpt.passage].sources.size
    }
  }
}

spec fn are_apart(pieces: [Piece]) -> Bool {
  every i in 0..pieces.size {
    every j in 0..pieces.size { i == j or is_apart(pieces[i], pieces[j]) }
  }
}

spec fn is_apart(first: Piece, second: Piece) -> Bool {
  if first.copy_of is some(a) and second.copy_of is some(b) and a.passage == b.passage {
    a.span.end <= b.span.start or b.span.end <= a.span.start
  }
}

spec fn is_extended(account: Account, before: Account, number: Size, holder: Holder) -> Bool {
  account.supported == before.supported + (if holder.is_supporter { [number] } else { [] })
    and every passage: Int, offset: Int {
      account.has_word(passage, offset)
        == (before.has_word(passage, offset)
          or (passage == number and any found in holder.matches { has_word(found, offset) }))
    }
}

spec fn is_filled(account: Account, unfilled: Account, response: Span) -> Bool {
  account.supported == unfilled.supported
    and is_divided_into(response, account.pieces)
    and (every piece in account.pieces { piece.copy_of is none or unfilled.pieces.has(piece) })
    and (every piece in unfilled.pieces { account.pieces.has(piece) })
    and are_apart(account.pieces)
}
