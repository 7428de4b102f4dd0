// Mends a passage that was read as opening before another passage, or closing after one.
//
// Passages are lined up one at a time, so the first can't tell a later one from a writer's own
// words. In "the <another passage> the main road is", it may then open at the wrong "the". That can
// only be told from a long insertion once the later one has been chosen.
import ./align { Match }
import ./corpus { Corpus }
import ./holders { Holder }
import ./passages { Passage }
import ./run_table { RunSize }
import ./span { Direction, Span }
import ./supplied

// One of a passage's holders, by their indexes.
data Holding { passage: Size, holder: Size }

type Mender {
  corpus: read Corpus,
  run_size: RunSize,
  taken: List<Bool>,
  response: Span = Span { start: 0, end: 0 },
  owners: List<Size?> = [],                  // the passage that has each word of that response
  clauses: Map<(Size, Size), Bool> = Map(),  // whether one passage is a clause of another
  rematched: Set<Size> = Set(),
}

// Mends the responses that hold a passage from `first_new` on. No holder loses a word of its
// passage. `taken` has to have the words that fill blanks, and is kept up to date for the letters.
pub fn mend(
  corpus: Corpus,
  run_size: RunSize,
  first_new: Size,
  edit taken: List<Bool>,
  edit passages: [Passage],
) {
  claim are_rematched(passages, old passages)

  var mender = Mender { corpus, run_size, taken: replace(edit taken, []) }
  for response, holdings in by_response(corpus, passages) {
    if holdings.size > 1 and holdings.any(holding => holding.passage >= first_new) {
      mender.mend(edit passages, corpus.responses[response].span, holdings)
    }
  }

  for number in mender.rematched { passages[number].respell(corpus) }
  taken = take mender.taken
}

fn by_response(corpus: Corpus, passages: [Passage]) -> List<List<Holding>> {
  var holdings = List.filled(corpus.responses.size, List<Holding>())
  for number, passage in passages {
    for i, holder in passage.holders {
      holdings[holder.response].push(Holding { passage: number, holder: i })
    }
  }

  holdings
}

fn Holding.of(self, passages: [Passage]) -> read Holder { passages[@passage].holders[@holder] }

fn Mender.mend(edit self, edit passages: [Passage], response: Span, holdings: [Holding]) {
  claim are_rematched(passages, old passages)

  @response = response
  @owners = List.filled(response.size(), none)
  for holding in holdings { @mark(holding.of(passages).matches, holding.passage) }

  supporters = holdings.filter(holding => holding.of(passages).is_supporter)
  var has_moved = false
  for holding in supporters {
    for side in Direction.all {
      if @move_end(edit passages, holding, side) { has_moved = true }
    }
  }

  // The words that were given up may be another passage's, as when both open with "I".
  if not has_moved { return }
  for holding in supporters {
    _ = @realign(edit passages, holding, copy holding.of(passages).matches, response)
  }

  for holding in supporters {
    if passages[holding.passage].letter is none { continue }
    template = passages[holding.passage].template(@corpus)
    supplied.take_fills(response, template, holding.of(passages).matches, edit @taken)
  }
}

fn Mender.mark(edit self, matches: [Match], owner: Size?) {
  for found in matches {
    @taken[found.position..found.position + found.size].fill(owner is not none)
    @owners[found.position - @response.start..][..found.size].fill(owner)
  }
}

// Looks for another passage at each seam, and then for the words beyond it on this side of it.
// Returns whether they were all there.
fn Mender.move_end(edit self, edit passages: [Passage], holding: Holding, side: Direction) -> Bool {
  claim are_rematched(passages, old passages)

  matches = copy holding.of(passages).matches
  var far_words = matches.sum(found => found.size)
  for kept_count in 1..matches.size {
    seam = if side == :forward { kept_count } else { matches.size - kept_count }
    (before, after) = (matches[seam - 1], matches[seam])
    far_words -= if side == :forward { before.size } else { after.size }

    gap = Span { start: before.in_response().end, end: after.position }
    room = @room(passages, holding.passage, gap, side) else continue
    if room < far_words { continue }
    (kept, within) = match side {
      :forward => (matches[..seam], Span { start: @response.start, end: gap.start + room })
      :backward => (matches[seam..], Span { start: gap.end - room, end: @response.end })
    }

    if @realign(edit passages, holding, kept, within) { return true }
  }

  false
}

// Returns how many of the gap's words come before another passage does, going this way.
fn Mender.room(edit self, passages: [Passage], outer: Size, gap: Span, side: Direction) -> Size? {
  for room in 0..gap.size() {
    position = if side == :forward { gap.start + room } else { gap.end - 1 - room }
    inner = @owners[position - @response.start] else continue
    is_clause = @clauses.get_or_insert_by((inner, outer), () => {
      is_clause_of(passages[inner], passages[outer])
    })

    if not is_clause { return room }
  }

  none
}

// A found passage that's only ever sent inside another was inserted there, so it stays inside.
fn is_clause_of(inner: Passage, outer: Passage) -> Bool {
  inner.letter is none and inner.holders.all(holder => {
    at = outer.holders.partition_point(other => other.response < holder.response)
    outer.holders.get(at) is some(other)
      and other.matches[0].position
        < holder.matches[0].position
        < other.matches[other.matches.size - 1].position
  })
}

// Lines the holder up again from the matches that are kept. Returns false, and changes nothing, if
// they'd lose any of the passage's words.
fn Mender.realign(
  edit self,
  edit passages: [Passage],
  holding: Holding,
  kept: [Match],
  within: Span,
) -> Bool {
  claim are_rematched(passages, old passages)

  @mark(holding.of(passages).matches, none)
  template = passages[holding.passage].template(@corpus)
  matches = align.extend(@corpus, @taken, within, template, kept, @run_size)
  is_realigned = passages[holding.passage].rematch(holding.holder, matches)
  @mark(holding.of(passages).matches, holding.passage)
  if is_realigned { @rematched.add(holding.passage) }
  is_realigned
}

// The rest of this file defines the terms that the claims use.

spec fn are_rematched(passages: [Passage], earlier: [Passage]) -> Bool {
  passages.size == earlier.size
    and every i, passage in passages { passage.is_rematched(earlier[i]) }
}
