// Stitches common runs into the draft of a passage. It starts from one run, and adds a word at a
// time on each side, for as long as most of that run's writers have that word next or come back to
// it.
import ./align { long_insertion }
import ./common_runs { CommonRuns, Occurrence, Run }
import ./corpus { Corpus, Word }
import ./span { Direction, Span }

// runs[i] is the run that starts at words[i].
pub data Draft { words: List<Word>, runs: List<Run> }

// A writer is in step while the run at their position is the one at the draft's end. After an edit
// they're out of step, until the draft reaches a run that they have further on.
data Writer {
  response: u32,
  position: Size,
  is_in_step: Bool,

  // This many more runs span the edit. If the writer has one, it's another copy of that phrase.
  broken_runs: Int = 0,
}

// It grows a draft on one side.
type Stitcher { corpus: read Corpus, common: read CommonRuns, taken: [Bool], direction: Direction }

// Returns the occurrences of a run that don't use a word that a passage has taken.
pub fn free_occurrences(common: CommonRuns, taken: [Bool], run: Run) -> List<Occurrence> {
  common.occurrences(run).filter(occurrence => is_free(taken, common.span_at(occurrence.position)))
}

// Drafts the passage around a run, given some of its occurrences.
pub fn draft(corpus: Corpus, common: CommonRuns, taken: [Bool], seeds: [Occurrence]) -> Draft {
  require seeds.size > 0

  var positions = Stitcher { corpus, common, taken, direction: :backward }.follow(seeds)
  positions.reverse()
  positions.push(seeds[0].position)
  positions.append(Stitcher { corpus, common, taken, direction: :forward }.follow(seeds))

  last_run = common.span_at(positions[positions.size - 1])
  var text = positions.map(position => corpus.words[position])
  text.extend(corpus.words[last_run.start + 1..last_run.end])
  runs = positions.map(position => common.at(position) else panic("only common runs are followed"))
  Draft { words: text, runs }
}

pub fn Draft.whole(self) -> Span { Span { start: 0, end: @words.size } }

// Returns the part of the draft with these words, which have to make at least one run.
pub fn Draft.part(self, span: Span) -> Draft {
  overhang = @words.size - @runs.size
  Draft { words: @words[span.start..span.end], runs: @runs[span.start..span.end - overhang] }
}

// Returns how many responses have each of the draft's runs, smallest first.
pub fn Draft.sorted_counts(self, common: CommonRuns) -> List<Int> {
  @runs.map(run => common.occurrences(run).size).sorted()
}

// Returns the run that's in the middle by how many responses have it.
pub fn Draft.typical_run(self, common: CommonRuns) -> Run {
  @runs.sorted_by(run => common.occurrences(run).size)[@runs.size / 2]
}

pub fn two_thirds(count: Int) -> Int { (2 * count).ceil_div(3) }

// Returns a position of each run that comes next. Each writer only moves one way through their own
// response, so a phrase that the text repeats can't make this go around in a circle.
fn Stitcher.follow(self, seeds: [Occurrence]) -> List<Size> {
  var writers =
    seeds.map(seed => Writer { response: seed.response, position: seed.position, is_in_step: true })
  var positions = List<Size>(), votes = List<Run?>()
  loop {
    votes.clear()
    for writer in writers {
      if writer.is_in_step { votes.push(@next_run(writer.position)) }
    }

    winner = @elect(writers, votes) else return positions
    var voter = 0
    for edit writer in writers {
      if writer.is_in_step {
        writer.is_in_step = votes[voter] == winner
        voter += 1
        if writer.is_in_step {
          writer.position += @direction.step
        } else {
          writer.broken_runs = @common.run_size - 2
        }
      } else if writer.broken_runs > 0 {
        writer.broken_runs -= 1
      } else if @find_further_on(writer, winner) is some(position) {
        writer.position = position
        writer.is_in_step = true
      }
    }

    example = writers.first_where(writer => writer.is_in_step) else panic("the winner had votes")
    positions.push(example.position)
  }
}

// The wording of two thirds of the writers is the draft. If they're more divided than that, some
// may have inserted words here, so they also count for a wording that they come back to.
fn Stitcher.elect(self, writers: [Writer], votes: [Run?]) -> Run? {
  clear_win = max(two_thirds(votes.size), @common.min_supporters)
  if majority(votes, clear_win) is some(winner) { return winner }

  var tally = Map<Run, Int>()
  for vote in votes {
    if vote is some(run) { tally.increment(run) }
  }

  tally.retain((_, count) => 3 * count > votes.size and count >= @common.min_supporters)
  voters = writers.filter(writer => writer.is_in_step)
  (backers, _, best) =
    try tally.map((run, count) => (@count_backers(voters, run), count, run)).max()
  if 2 * backers > votes.size { best } else { none }
}

// Counts those who have this run next, or have the words that it leads to further on.
fn Stitcher.count_backers(self, voters: [Writer], run: Run) -> Int {
  ahead = @words_ahead(voters, run)
  voters.count(voter => {
    @next_run(voter.position) == run
      or (not @is_at_other_copy(voter, run) and @comes_back_to(voter, ahead))
  })
}

// Returns whether the writer repeats the phrase that they're at, and goes on to this run from
// there. They then inserted nothing, and following the run would skip a part of the text.
fn Stitcher.is_at_other_copy(self, writer: Writer, run: Run) -> Bool {
  @find_further_on(writer, run) is some(position)
    and @common.at(position - @direction.step) == @common.at(writer.position)
}

// Returns the words that most of this run's voters have next. They're a whole run, unless those
// voters stop agreeing sooner.
fn Stitcher.words_ahead(self, voters: [Writer], first: Run) -> Span {
  var positions = voters.map(voter => voter.position), run = first, size = 0
  while size < @common.run_size {
    positions.retain(position => @next_run(position) == run)
    for edit position in positions { position += @direction.step }
    size += 1
    votes = positions.map(position => @next_run(position))
    run = majority(votes, @common.min_supporters) else break
  }

  start = positions[0] + if @direction == :forward { @common.run_size - size } else { 0 }
  Span { start, end: start + size }
}

// Fewer words than a run may be there by chance, so they only count with a pause beyond them, as
// at a passage's end.
fn Stitcher.comes_back_to(self, writer: Writer, ahead: Span) -> Bool {
  wanted = @corpus.words[ahead.start..ahead.end]
  response = @corpus.responses[writer.response].span
  nearest = writer.position + if @direction == :forward { @common.run_size } else { -wanted.size }
  for inserted in 1..=long_insertion {
    start = nearest + inserted * @direction.step
    end = start + wanted.size
    if start < response.start or end > response.end { break }
    if @corpus.words[start..end] != wanted { continue }

    edge = if @direction == :forward { end } else { start }
    if wanted.size == @common.run_size or edge == response.start or @corpus.ends_clause(edge - 1) {
      return true
    }
  }

  false
}

// Going backward can't cross into another response, since no run starts at a response's last word.
inline fn Stitcher.next_run(self, from: Size) -> Run? {
  position = try Size.of(from + @direction.step)
  run = try @common.at(position)
  new_word = if @direction == :forward { position + @common.run_size - 1 } else { position }
  if @taken[new_word] { none } else { run }
}

// Returns where the writer first has this run, if that's beyond their position and free.
fn Stitcher.find_further_on(self, writer: Writer, run: Run) -> Size? {
  occurrences = @common.occurrences(run)
  found =
    try occurrences.get(occurrences.partition_point(other => other.response < writer.response))
  is_usable = found.response == writer.response
    and (found.position - writer.position) * @direction.step > 0
    and is_free(@taken, @common.span_at(found.position))
  if is_usable { found.position } else { none }
}

// Returns the run with more than half of the votes, if it has enough. A none is a vote to stop.
fn majority(votes: [Run?], min_votes: Int) -> Run? {
  // This is the Boyer-Moore vote: if anything has a majority, it's the last one to lead.
  var leader: Run? = none, lead = 0
  for vote in votes {
    if lead == 0 { leader = vote }
    lead += if vote == leader { 1 } else { -1 }
  }

  count = votes.count(vote => vote == leader)
  if 2 * count > votes.size and count >= min_votes { leader } else { none }
}

inline fn is_free(taken: [Bool], span: Span) -> Bool { not taken[span.start..span.end].has(true) }
