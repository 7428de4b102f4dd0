// Why a response has no changes just when it's word for word, and why a found passage beside a
// letter always is one.
part of changes

proof fn unchanged_is_whole(account: Account, passages: [Passage]) {
  require account.fits(passages), is_unbroken(account)
  require every piece in account.pieces { is_supported(account, piece) }
  require every from: Excerpt, offset: Int {
    if is_expected(account, passages, from, offset) { account.has_word(from.passage, offset) }
  }

  claim every i in 0..account.pieces.size { is_in_step(account, passages, i) } by {
    if copy_at(account, i) is some(excerpt) {
      prove if excerpt.span.start > 0 {
        is_expected(account, passages, excerpt, excerpt.span.start - 1)
      }

      prove if excerpt.span.end < size_of(passages, excerpt.passage) {
        is_expected(account, passages, excerpt, excerpt.span.end)
      }

      prove every first: Int, last: Int { is_in_order(account, first, last) } by {
        unbroken_is_in_order(account, first, last)
      }

      prove is_in_order(account, i - 1, i) and is_in_order(account, i, i + 1)
      prove every other in 0..account.pieces.size {
        is_in_order(account, other, i)
          and is_in_order(account, other, i - 1)
          and is_in_order(account, i, other)
          and is_in_order(account, i + 1, other)
      }
    }
  }
}

spec fn is_unbroken(account: Account) -> Bool {
  (every first: Int, i: Int, last: Int { not breaks_into(account, first, i, last) })
    and every earlier: Int, i: Int { not goes_back(account, earlier, i) }
}

spec fn is_in_order(account: Account, first: Int, last: Int) -> Bool {
  if first < last
      and copy_at(account, first) is some(a)
      and copy_at(account, last) is some(b)
      and a.passage == b.passage
      and account.supported.has(a.passage) {
    a.span.start <= b.span.start
      and passage_at(account, first + 1) == a.passage
      and passage_at(account, last - 1) == a.passage
  }
}

proof fn unbroken_is_in_order(account: Account, first: Int, last: Int) {
  require is_unbroken(account)
  claim is_in_order(account, first, last)
  decreases last - first

  if 0 <= first < last < account.pieces.size { unbroken_is_in_order(account, first, last - 1) }
}

proof fn whole_is_unchanged(corpus: Corpus, account: Account, passages: [Passage], change: Change) {
  require account.fits(passages), is_word_for_word(corpus, account, passages)
  claim not is_true_of(change, corpus, account, passages)

  prove every first: Int, i: Int, last: Int { goes_on(account, first, i, last) } by {
    whole_goes_on(account, passages, first, i, last)
  }

  prove every earlier: Int, i: Int { not goes_back(account, earlier, i) }
}

// Between two pieces of a passage, each piece leads to the next.
spec fn goes_on(account: Account, first: Int, i: Int, last: Int) -> Bool {
  if first <= i < last
      and passage_at(account, first) is some(passage)
      and passage_at(account, last) == passage {
    copy_at(account, i) is some(a)
      and copy_at(account, i + 1) is some(b)
      and a.passage == passage
      and leads_to(a, b)
  }
}

proof fn whole_goes_on(account: Account, passages: [Passage], first: Int, i: Int, last: Int) {
  require account.fits(passages), is_whole_passages(account, passages)
  claim goes_on(account, first, i, last)
  decreases last - i

  if 0 <= first <= i < last < account.pieces.size {
    whole_has_start(account, passages, first)
    whole_goes_on(account, passages, first, i + 1, last)
  }
}

proof fn whole_has_start(account: Account, passages: [Passage], i: Int) {
  require is_whole_passages(account, passages), 0 <= i < account.pieces.size
  claim any start in 0..=i {
    copy_at(account, start) is some(excerpt)
      and excerpt.span.start == 0
      and passage_at(account, i) == excerpt.passage
  }

  decreases i

  if i > 0 { whole_has_start(account, passages, i - 1) }
}

// Going from the letter toward the found passage, a fill only leads to more of the letter. So the
// two kinds meet, and there one is joined, quoted or inside a passage.
proof fn found_is_a_change(
  corpus: Corpus,
  account: Account,
  passages: [Passage],
  letter: Int,
  found: Int,
) {
  require account.fits(passages)
  require is_from(account, passages, letter, supplied: true),
    is_from(account, passages, found, supplied: false)
  claim any i in 0..account.pieces.size { is_set_off(corpus, account, passages, i) }
  decreases (found - letter).abs()

  step = if found > letter { 1 } else { -1 }
  next = letter + step
  if is_from(account, passages, next, supplied: true) {
    found_is_a_change(corpus, account, passages, next, found)
  } else if copy_at(account, next) is not none {
    // A found passage is straight beside the letter.
    prove runs_into(corpus, account, passages, next, letter)
    prove is_set_off(corpus, account, passages, next)
      or is_set_off(corpus, account, passages, letter)
  } else if any fill: Fill { fills.fills(account, passages, next, fill) } {
    // A fill isn't at the response's edge here, so the letter goes on.
    prove is_from(account, passages, next + step, supplied: true)
    found_is_a_change(corpus, account, passages, next + step, found)
  } else {
    // These are the writer's own words, and they're an addition.
    prove is_set_off(corpus, account, passages, next)
  }
}

// The piece gets a line of its own, which doesn't say that it was filled in.
spec fn is_set_off(corpus: Corpus, account: Account, passages: [Passage], i: Int) -> Bool {
  account.pieces.get(i) is some(piece)
    and (not is_supported(account, piece)
      or enclosures.is_inside(account, i)
      or is_joined(corpus, account, passages, i))
    and every fill: Fill { not fills.fills(account, passages, i, fill) }
}
