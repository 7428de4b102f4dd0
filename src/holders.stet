// Finds the responses that hold a draft, either as its supporters or by quoting a part of it.
import ./align { Match, are_apart, has_word }
import ./common_runs { CommonRuns, Run }
import ./corpus { Corpus }
import ./run_table { RunSize }
import ./span { Direction }
import ./stitch { Draft }
import ./templates { Template }

// A run is commonplace if it's this many times more common than the rest of its draft.
pub const commonplace_factor = 32

// The matches are in the response's order.
pub data Holder { response: Size, is_supporter: Bool, matches: List<Match> }

// Returns how a response holds a passage of this size, given all of the words that they have in
// common.
pub fn Holder.of(
  response: Size,
  take all_matches: List<Match>,
  size: Size,
  run_size: RunSize,
) -> Holder? {
  proved require are_apart(all_matches)
  claim if result is some(holder) {
    holder.response == response and holder.matches.size > 0 and are_apart(holder.matches)
  }

  min_size = min_passage_size(run_size)
  is_supporter = supports(all_matches.sum(found => found.size), size, min_size)
  matches = if is_supporter { all_matches } else { long_quotes(all_matches, min_size) }
  if matches.is_empty() { none } else { Holder { response, is_supporter, matches } }
}

// Each holder is a different response, and has no word of the passage twice.
pub spec fn are_distinct(holders: [Holder]) -> Bool {
  every i in 0..holders.size {
    holders[i].matches.size > 0
      and are_apart(holders[i].matches)
      and every j in 0..i { holders[j].response < holders[i].response }
  }
}

pub spec fn count_with_word(holders: [Holder], offset: Int) -> Int {
  holders.count(holder => any found in holder.matches { has_word(found, offset) })
}

// Anything shorter than two runs is more likely a turn of phrase than part of a campaign's text.
pub fn min_passage_size(run_size: RunSize) -> Int { 2 * run_size }

// It keeps a list for each response between searches, so that a search costs nothing for the
// responses that it doesn't find.
pub type HolderSearch { anchors: List<List<Match>> }

pub fn HolderSearch.new(corpus: Corpus) -> HolderSearch {
  HolderSearch { anchors: List.filled_by(corpus.responses.size, _ => List<Match>()) }
}

// Returns the holders in the order of their responses. It only matches words that aren't taken.
// Everyone who has an `unlimited` run is lined up, however popular it is.
pub fn HolderSearch.find(
  edit self,
  corpus: Corpus,
  common: CommonRuns,
  taken: [Bool],
  draft: Draft,
  unlimited: Set<Run> = Set(),
) -> List<Holder> {
  claim are_distinct(result)

  var holders = List<Holder>()
  template = Template.without_blanks(draft.words)
  responses = @gather_anchors(common, taken, draft, unlimited)
  for i, response in responses {
    invariant every holder in holders {
      every later in i..responses.size { holder.response < responses[later] }
    }

    span = corpus.responses[response].span
    edit anchors = @anchors[response]
    all_matches = align.align(corpus, taken, span, template, anchors, common.run_size)
    anchors.clear()

    if Holder.of(response, all_matches, draft.words.size, common.run_size) is some(holder) {
      holders.push(holder)
    }
  }

  holders
}

// A popular clause may have taken a draft's first or last few words from those who inserted it
// there. This gives them those words as well, if most holders open or close with them. Anywhere
// else in a response, a taken word such as "not" could match by chance.
pub fn with_taken_ends(
  corpus: Corpus,
  taken: [Bool],
  draft: Draft,
  found: [Holder],
) -> List<Holder> {
  var as_sent = copy found
  for side in Direction.all {
    at_edge = found.count(holder => {
      outermost = edge_match(corpus, draft, holder, side, 1)
      holder.matches.any(each_match => each_match.contains(outermost))
    })

    if 2 * at_edge <= found.size { continue }
    for edit holder in as_sent {
      if taken_end(corpus, taken, draft, holder, side) is some(end) { holder.matches.push(end) }
    }
  }

  as_sent
}

// Returns the draft's missing words on one side, if they're at that end of the response and taken.
fn taken_end(
  corpus: Corpus,
  taken: [Bool],
  draft: Draft,
  holder: Holder,
  side: Direction,
) -> Match? {
  margins = holder.matches.map(found => {
    if side == :backward { found.offset } else { draft.words.size - found.in_passage().end }
  })

  missing = try margins.min()
  if not (0 < missing < corpus.responses[holder.response].span.size()) { return none }
  end = edge_match(corpus, draft, holder, side, missing)
  (sent, wanted) = (end.in_response(), end.in_passage())
  is_same = corpus.words[sent.start..sent.end] == draft.words[wanted.start..wanted.end]
  if is_same and not taken[sent.start..sent.end].has(false) { end } else { none }
}

// Pairs the words at one end of the holder's response with those at that end of the draft.
fn edge_match(corpus: Corpus, draft: Draft, holder: Holder, side: Direction, size: Size) -> Match {
  response = corpus.responses[holder.response].span
  match side {
    :backward => Match { position: response.start, offset: 0, size }
    :forward => Match { position: response.end - size, offset: draft.words.size - size, size }
  }
}

// A supporter has half of the passage. Half of a short one could be chance, so that takes more.
fn supports(matched: Int, passage_size: Int, min_size: Int) -> Bool {
  2 * matched >= passage_size and (matched >= min_size or 4 * matched >= 3 * passage_size)
}

// Joins the draft's runs into anchors in each response, and returns the responses that have any.
fn HolderSearch.gather_anchors(
  edit self,
  common: CommonRuns,
  taken: [Bool],
  draft: Draft,
  unlimited: Set<Run>,
) -> List<Size> {
  claim every i in 0..result.size {
    every j in 0..i { result[j] < result[i] }
  }

  var responses = List<Size>(), seen = Set<Run>()
  limit = occurrence_limit(common, draft)
  for offset, run in draft.runs {
    invariant are_listed_once(responses, @anchors)

    if not seen.add(run) { continue }
    occurrences = common.occurrences(run)
    for occurrence in if unlimited.has(run) {
      occurrences
    } else {
      occurrences.first_items(limit)
    } {
      edit anchors = @anchors[occurrence.response]
      if anchors.size > 0 {
        edit last = anchors[anchors.size - 1]
        runs_in_last = last.size - common.run_size + 1
        if last.offset + runs_in_last == offset
            and last.position + runs_in_last == occurrence.position {
          last.size += 1
          continue
        }
      }

      position = common.first_free(occurrence, taken) else continue
      if anchors.is_empty() { responses.push(occurrence.response) }
      anchors.push(Match { position, offset, size: common.run_size })
    }
  }

  responses.sort()
  responses
}

spec fn are_listed_once(responses: [Size], anchors: [List<Match>]) -> Bool {
  every i, response in responses {
    response < anchors.size
      and anchors[response].size > 0
      and every j in 0..i { responses[j] != response }
  }
}

// Only this many of a run's occurrences are used as anchors, or each of a thousand drafts would be
// lined up with everyone who has "I am writing to object". A real holder has other anchors. Such a
// phrase may be most of a short draft, so that goes by its rarest run and not its median.
fn occurrence_limit(common: CommonRuns, draft: Draft) -> Size {
  counts = draft.sorted_counts(common)
  is_short = draft.words.size < 2 * min_passage_size(common.run_size)
  commonplace_factor * counts[if is_short { 0 } else { counts.size / 2 }]
}

// Keeps each chain of matches that's as long as a passage. A writer's own sentence is left whole if
// it only has a phrase or two from the draft.
pub fn long_quotes(matches: [Match], min_size: Int) -> List<Match> {
  proved require are_apart(matches)
  claim are_apart(result)

  var quotes = List<Match>(), first = 0
  for i, found in matches {
    invariant 0 <= first <= i and are_apart(quotes + matches[first..])

    if matches.get(i + 1) is some(next) and is_small_edit_between(found, next) { continue }
    if found.in_response().end - matches[first].position >= min_size {
      quotes.extend(matches[first..i + 1])
    }

    first = i + 1
  }

  quotes
}

fn is_small_edit_between(before: Match, after: Match) -> Bool {
  added = after.position - before.in_response().end
  removed = after.offset - before.in_passage().end
  removed >= 0 and added + removed <= align.small_edit
}
