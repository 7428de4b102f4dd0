// Stitches common runs into the draft of a passage. It starts from one run, and adds a word at a
// time on each side, for as long as most of that run's writers agree on the next word.
import ./common_runs { CommonRuns, Occurrence, Run }
import ./corpus { Word }
import ./span { Direction, Span }

// runs[i] is the run that starts at words[i].
pub data Draft { words: List<Word>, runs: List<Run> }

// A writer is in step while the run at their position is the one at the draft's end. After an edit
// they're out of step, until the draft reaches a run that they have further on.
data Writer { response: u32, position: Size, is_in_step: Bool }

// Returns the occurrences of a run that don't use a word that a passage has taken.
pub fn free_occurrences(common: CommonRuns, taken: [Bool], run: Run) -> List<Occurrence> {
  common.occurrences(run).filter(occurrence => is_free(taken, common.span_at(occurrence.position)))
}

// Drafts the passage around a run, given some of its occurrences.
pub fn draft(words: [Word], common: CommonRuns, taken: [Bool], seeds: [Occurrence]) -> Draft {
  require seeds.size > 0

  var positions = follow(common, taken, seeds, :backward)
  positions.reverse()
  positions.push(seeds[0].position)
  positions.append(follow(common, taken, seeds, :forward))

  last_run = common.span_at(positions[positions.size - 1])
  var text = positions.map(position => words[position])
  text.extend(words[last_run.start + 1..last_run.end])
  runs = positions.map(position => common.at(position) else panic("only common runs are followed"))
  Draft { words: text, runs }
}

// Returns the part of the draft with these words, which have to make at least one run.
pub fn Draft.part(self, span: Span) -> Draft {
  overhang = @words.size - @runs.size
  Draft { words: @words[span.start..span.end], runs: @runs[span.start..span.end - overhang] }
}

// Returns how many responses have each of the draft's runs, smallest first.
pub fn Draft.sorted_counts(self, common: CommonRuns) -> List<Int> {
  @runs.map(run => common.occurrences(run).size).sorted()
}

// Returns a position of each run that comes next. Each writer only moves one way through their own
// response, so a phrase that a letter repeats can't make this go around in a circle.
fn follow(
  common: CommonRuns,
  taken: [Bool],
  seeds: [Occurrence],
  direction: Direction,
) -> List<Size> {
  var writers =
    seeds.map(seed => Writer { response: seed.response, position: seed.position, is_in_step: true })
  var positions = List<Size>(), votes = List<Run?>()
  loop {
    votes.clear()
    for writer in writers {
      if writer.is_in_step {
        votes.push(next_run(common, taken, writer.position, direction))
      }
    }

    winner = majority(votes, common.min_supporters) else return positions
    var voter = 0
    for edit writer in writers {
      if writer.is_in_step {
        writer.is_in_step = votes[voter] == winner
        voter += 1
        if writer.is_in_step { writer.position += direction.step }
      } else {
        writer.rejoin(common, taken, winner, direction)
      }
    }

    example = writers.first_where(writer => writer.is_in_step) else panic("the winner had votes")
    positions.push(example.position)
  }
}

// Going backward can't cross into another response, since no run starts at a response's last word.
inline fn next_run(common: CommonRuns, taken: [Bool], from: Size, direction: Direction) -> Run? {
  position = try Size.of(from + direction.step)
  run = try common.at(position)
  new_word = if direction == :forward { position + common.run_size - 1 } else { position }
  if taken[new_word] { none } else { run }
}

// Returns the run with more than half of the votes, if it has enough. A none is a vote to stop.
fn majority(votes: [Run?], min_votes: Int) -> Run? {
  // This is the Boyer-Moore vote: if anything has a majority, it's the last one to lead.
  var leader: Run? = none, lead = 0
  for vote in votes {
    if lead == 0 { leader = vote }
    lead += if vote == leader { 1 } else { -1 }
  }

  count = votes.count(vote => vote == leader)
  if 2 * count > votes.size and count >= min_votes { leader } else { none }
}

fn Writer.rejoin(edit self, common: CommonRuns, taken: [Bool], run: Run, direction: Direction) {
  occurrences = common.occurrences(run)
  found =
    occurrences.get(occurrences.partition_point(other => other.response < @response)) else return
  is_further_on = (found.position - @position) * direction.step > 0
  if found.response == @response
      and is_further_on
      and is_free(taken, common.span_at(found.position)) {
    @position = found.position
    @is_in_step = true
  }
}

inline fn is_free(taken: [Bool], span: Span) -> Bool { not taken[span.start..span.end].has(true) }
