// The runs that enough responses have, and where each of those responses has them.
import ./corpus { Corpus }
import ./run_table { RunSize, RunTable, are_common_runs }
import ./span { Span }

// A text that one response has can't be shared, however often it's repeated there.
pub type Threshold = Int where 2 <= it

// Common runs are numbered in the order that they first appear.
pub type Run = u32

pub data Occurrence { response: u32, position: u32 }

const rare = u32.max_value()

pub type CommonRuns {
  pub readonly run_size: RunSize,
  pub readonly min_supporters: Threshold,
  run_at: List<u32>,  // the run that starts at each position, or `rare`
  bounds: List<u32>,  // Run r's occurrences go from bounds[r] up to bounds[r + 1].
  all_occurrences: List<Occurrence>,
  repeats: Map<u32, u32>,  // from a position to the next one in its response that has the same run
}

pub fn CommonRuns.find(corpus: Corpus, run_size: RunSize, min_supporters: Threshold) -> CommonRuns {
  var firsts = List.filled(corpus.words.size, rare)
  common = count_runs(corpus, run_size, min_supporters, edit firsts)

  var bounds: List<u32> = [0], total: u32 = 0
  for (_, count) in common {
    total += count
    bounds.push(total)
  }

  run_at = number_runs(firsts, common)
  (all_occurrences, repeats) = list_occurrences(corpus, run_at, bounds)
  CommonRuns { run_size, min_supporters, run_at, bounds, all_occurrences, repeats }
}

pub fn CommonRuns.count(self) -> Size { @bounds.size - 1 }

// Returns the run that starts at this position, unless it's rare or the response ends first.
pub fn CommonRuns.at(self, position: Size) -> Run? {
  if @run_at[position] == rare { none } else { @run_at[position] }
}

// Returns the run's first occurrence in each response that has it, in the order of the responses.
pub fn CommonRuns.occurrences(self, run: Run) -> [Occurrence] {
  @all_occurrences[@bounds[run]..@bounds[run + 1]]
}

// Returns the first position where the occurrence's response has its run, and no passage has taken
// it.
pub fn CommonRuns.first_free(self, occurrence: Occurrence, taken: [Bool]) -> Size? {
  var position = occurrence.position
  while taken[position] { position = try @repeats.get(position) }
  position
}

pub fn CommonRuns.span_at(self, position: Size) -> Span {
  Span { start: position, end: position + @run_size }
}

// Returns the first position and the count of each common run, in order of position.
fn count_runs(
  corpus: Corpus,
  run_size: RunSize,
  min_supporters: Threshold,
  edit firsts: [u32],
) -> List<(u32, u32)> {
  // A run's count is the number of responses that have it, however often each repeats it.
  claim are_common_runs(
    result,
    corpus.words,
    run_size,
    corpus.responses.map(response => response.span),
    min_supporters,
  )

  var runs = RunTable.new(run_size)
  for i, response in corpus.responses {
    invariant runs.run_size == run_size
      and runs.added == corpus.responses[..i].map(done => done.span)
    invariant runs.is_exact(corpus.words, if i == 0 { 0 } else { corpus.responses[i - 1].span.end })

    runs.add(corpus.words, response.span, edit firsts)
  }

  var common = runs.runs_in_at_least(min_supporters)
  common.sort_by_int(((first, _)) => first)
  common
}

// Replaces each run's first position with its number. That's done in place, which works because a
// first position is always replaced before any that refers to it.
fn number_runs(take firsts: List<u32>, common: [(u32, u32)]) -> List<u32> {
  var next = 0
  for position in 0..firsts.size {
    first = firsts[position]
    if first == rare { continue }
    if first < position {
      firsts[position] = firsts[first]
    } else if next < common.size and common[next].0 == position {
      firsts[position] = u32(next)
      next += 1
    } else {
      firsts[position] = rare
    }
  }

  firsts
}

fn list_occurrences(
  corpus: Corpus,
  run_at: [u32],
  bounds: [u32],
) -> (List<Occurrence>, Map<u32, u32>) {
  var occurrences = List.filled(bounds[bounds.size - 1], Occurrence { response: 0, position: 0 })
  var ends = copy bounds, latest = List.filled(bounds.size, rare), repeats = Map<u32, u32>()
  for number, response in corpus.responses {
    for position in response.span.start..response.span.end {
      run = run_at[position]
      if run == rare { continue }
      previous = replace(edit latest[run], u32(position))
      if response.span.start <= previous < position {
        repeats[previous] = u32(position)
      } else {
        occurrences[ends[run]] = Occurrence { response: u32(number), position: u32(position) }
        ends[run] += 1
      }
    }
  }

  (occurrences, repeats)
}
