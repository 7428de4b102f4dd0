// With so few words, runs are often repeated, both inside a response and between them.
type FewWords = u32 where it < 3
type SmallRun = Int where 2 <= it <= 4

// Returns each run's first position and count, in order of position.
fn counted(responses: [List<Word>], run_size: RunSize) -> List<(Int, Int)> {
  words = responses.flat_map(response => response)
  var runs = RunTable.new(run_size), firsts = List.filled(words.size, u32(0)), start = 0
  for response in responses {
    runs.add(words, Span { start, end: start + response.size }, edit firsts)
    for at in start..start + response.size - run_size + 1 {
      first = Int(firsts[at])
      expect first <= at and words[first..first + run_size] == words[at..at + run_size]
    }

    start += response.size
  }

  runs.runs_in_at_least(1).map(((first, count)) => (Int(first), Int(count))).sorted()
}

// The plain version copies each run, and keeps the set of responses that have it.
fn plainly_counted(responses: [List<Word>], run_size: RunSize) -> List<(Int, Int)> {
  var runs = Map<List<Word>, (Int, Set<Int>)>(), start = 0
  for number, response in responses {
    for at in 0..response.size - run_size + 1 {
      _ = runs.get_or_insert(response[at..at + run_size], (start + at, Set())).1.add(number)
    }

    start += response.size
  }

  runs.map((_, run) => (run.0, run.1.size))
}

test "the table counts as the plain version does" (
  drawn: List<List<FewWords>>,
  run_size: SmallRun,
) {
  responses: List<List<Word>> = drawn.map(response => response.map(word => u32(word)))
  expect counted(responses, run_size) == plainly_counted(responses, run_size)
}

test "a run that's repeated in one response counts once" {
  expect counted([[1, 2, 1, 2, 1, 2], [1, 2]], 2) == [(0, 2), (1, 1)]
}

test "a run doesn't cross from one response to the next" {
  expect counted([[1], [2], [], [1, 2]], 2) == [(2, 1)]
}

test "nothing is lost as the table grows" {
  responses = List.filled_by(60, i => List.filled_by(50, j => u32((i % 40) * 31 + j * j)))
  expect counted(responses, 3) == plainly_counted(responses, 3)
}

test "two runs with one hash are counted apart" {
  var seen = Map<u32, List<Word>>(), hashes = List<u32>()
  for n in 0..1 << 20 {
    run: List<Word> = [u32(n), u32(n % 1000)]
    hash_runs(run, 2, edit hashes)
    if seen.put(hashes[0], run) is some(other) {
      expect counted([other, run, other], 2) == [(0, 2), (2, 1)]
      return
    }
  }

  panic("a million runs should have had a collision")
}
