// Finds the shared words that a writer put inside another passage.
import ./accounts { Account }

// `before` and `after` are the indexes of the passage's nearest pieces on either side.
pub data Enclosure { passage: Size, before: Size, after: Size }

// Returns what each of the account's pieces is inside. A writer's own words are always an addition,
// so they get none.
pub fn of_account(account: Account) -> List<Enclosure?> {
  claim result.size == account.pieces.size

  // A piece is only said to be inside a passage if it is, with that passage's nearest pieces.
  claim every i in 0..result.size {
    if result[i] is some(enclosure) { encloses(account, enclosure, i) }
  }

  // No shared piece is missed, and no other passage that fits comes nearer before it.
  claim every first: Int, i: Int, last: Int {
    if breaks_into(account, first, i, last) and is_shared(account, i) {
      result[i] is some(enclosure) and enclosure.before >= first
    }
  }

  claim every i in 0..result.size { (result[i] is not none) == is_inside(account, i) }

  // Going backward, the first passage that fits a piece is the one that comes nearest before it.
  // `unplaced` has the shared pieces that none has fitted yet, with the earliest on top.
  var enclosures = List<Enclosure?>.filled(account.pieces.size, none)
  var next_pieces = Map<Size, Size>(), unplaced = List<Size>()
  for before, piece in reverse account.pieces {
    invariant every passage, next in next_pieces {
      before <= next and passage_at(account, next) == passage
    }

    invariant every i in before..account.pieces.size {
      if passage_at(account, i) is some(passage) {
        next_pieces.get(passage) is some(next) and next <= i
      }
    }

    invariant is_stack_of_unplaced(account, enclosures, unplaced, before)
    invariant every i in 0..enclosures.size {
      if enclosures[i] is some(enclosure) {
        encloses(account, enclosure, i) and enclosure.before >= before
      }
    }

    invariant every first: Int, i: Int, last: Int {
      if first >= before and breaks_into(account, first, i, last) and is_shared(account, i) {
        enclosures[i] is some(enclosure) and enclosure.before >= first
      }
    }

    passage = piece.copy_of?.passage else continue
    if next_pieces.put(passage, before) is some(after) and account.supported.has(passage) {
      spec earlier = enclosures
      while unplaced.last() is some(inner) and inner < after {
        invariant is_stack_of_unplaced(account, enclosures, unplaced, before + 1)
        invariant every i in 0..enclosures.size {
          enclosures[i] == earlier[i]
            or (earlier[i] is none
              and before < i < after
              and is_shared(account, i)
              and enclosures[i] == Enclosure { passage, before, after })
        }

        enclosures[inner] = Enclosure { passage, before, after }
        _ = unplaced.pop()
      }
    }

    unplaced.push(before)
  }

  enclosures
}

// The first and last of these pieces are from one supported passage, and the middle one isn't.
pub spec fn breaks_into(account: Account, first: Int, middle: Int, last: Int) -> Bool {
  first < middle < last
    and passage_at(account, first) is some(passage)
    and account.supported.has(passage)
    and passage_at(account, last) == passage
    and passage_at(account, middle) != passage
}

pub spec fn is_inside(account: Account, index: Int) -> Bool {
  is_shared(account, index)
    and any first: Int, last: Int { breaks_into(account, first, index, last) }
}

pub spec fn encloses(account: Account, enclosure: Enclosure, index: Int) -> Bool {
  is_shared(account, index)
    and breaks_into(account, enclosure.before, index, enclosure.after)
    and passage_at(account, enclosure.before) == enclosure.passage
    and every i in enclosure.before + 1..enclosure.after {
      passage_at(account, i) != enclosure.passage
    }
}

spec fn is_stack_of_unplaced(
  account: Account,
  enclosures: [Enclosure?],
  stack: [Size],
  from: Int,
) -> Bool {
  is_descending = every j in 0..stack.size {
    every k in 0..j { stack[j] < stack[k] }
  }

  is_descending and every i: Size {
    stack.has(i)
      == (from <= i < enclosures.size and is_shared(account, i) and enclosures[i] is none)
  }
}

spec fn is_shared(account: Account, index: Int) -> Bool { passage_at(account, index) is not none }

pub spec fn passage_at(account: Account, index: Int) -> Size? {
  (try account.pieces.get(index)).copy_of?.passage
}
