// Accounts for every word of every response, as either shared or the writer's own.
import ./corpus { Corpus }
import ./passages { Passage }
import ./span { Span }

// Some of a passage's words, counted from its start.
pub data Excerpt { passage: Size, span: Span }

// Some of a response's words. They're the writer's own unless they're a copy of an excerpt.
pub data Piece { span: Span, copy_of: Excerpt? }

// `supported` has the passages that the response supports, in order of their numbers.
pub data Account { pieces: List<Piece> = [], supported: List<Size> = [] }

// Returns an account for each response.
pub fn of_responses(corpus: Corpus, passages: [Passage]) -> List<Account> {
  var accounts = List.filled(corpus.responses.size, Account {})
  for number, passage in passages {
    for holder in passage.holders {
      edit account = accounts[holder.response]
      if holder.is_supporter { account.supported.push(number) }
      for found in holder.matches {
        // The search is only tested, so its answers are checked against the words to be printed.
        if not is_copy(corpus, found.in_response(), passage, found.in_passage()) {
          panic("words that differ from a passage were marked as shared")
        }

        excerpt = Excerpt { passage: number, span: found.in_passage() }
        account.pieces.push(Piece { span: found.in_response(), copy_of: excerpt })
      }
    }
  }

  for i, response in corpus.responses {
    edit account = accounts[i]
    account.pieces.sort_by(piece => piece.span.start)
    account.pieces = with_own_words(response.span, account.pieces)
  }

  accounts
}

fn is_copy(corpus: Corpus, in_response: Span, passage: Passage, in_passage: Span) -> Bool {
  for i, source in passage.sources[in_passage.start..in_passage.end] {
    if corpus.words[in_response.start + i] != corpus.words[source] { return false }
  }

  true
}

// Fills the gaps around a response's shared pieces with pieces of the writer's own.
fn with_own_words(response: Span, shared: [Piece]) -> List<Piece> {
  require every piece in shared {
    response.start <= piece.span.start and piece.span.end <= response.end
  }

  require every i in 1..shared.size { shared[i - 1].span.end <= shared[i].span.start }

  // Every word of the response is in exactly one piece, and no other word is in any.
  claim every position: Int {
    times_covered(result, position) == Int(covers(response, position))
  }

  // No word becomes shared here, and none stops being shared.
  claim every piece in result { piece.copy_of is none or shared.has(piece) }
  claim every piece in shared { result.has(piece) }

  var pieces = List<Piece>(), done = response.start
  for i, piece in shared {
    invariant done == if i == 0 { response.start } else { shared[i - 1].span.end }
    invariant every position: Int {
      times_covered(pieces, position) == Int(response.start <= position < done)
    }

    if done < piece.span.start { pieces.push(own_piece(done, piece.span.start)) }
    pieces.push(piece)
    done = piece.span.end
  }

  if done < response.end { pieces.push(own_piece(done, response.end)) }
  pieces
}

fn own_piece(start: Size, end: Size) -> Piece { Piece { span: Span { start, end }, copy_of: none } }

spec fn covers(span: Span, position: Int) -> Bool { span.start <= position < span.end }

spec fn times_covered(pieces: [Piece], position: Int) -> Int {
  pieces.count(piece => covers(piece.span, position))
}
