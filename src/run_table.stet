// Counts how many responses have each run of words, in a flat table with open addressing. A slot
// doesn't hold its run, but only where the run first appears, which is enough to compare it.
import ./corpus { Word }
import ./span { Span }

part run_table_lemmas

pub type RunSize = Int where 2 <= it <= 1 << 32

const initial_slots = 64
const prefetch_distance = 16

// This is 2^64 over the golden ratio.
const hash_factor: u64 = 0x9e37_79b9_7f4a_7c15

// A slot is empty if its count is 0. Four of them fit in a cache line.
data Slot {
  hash: u32 = 0,
  first: u32 = 0,       // the position of the run's first appearance
  count: u32 = 0,       // how many responses have the run
  counted_in: u32 = 0,  // the start of the last of those
}

// At least a quarter of the slots are empty.
pub type RunTable {
  pub readonly run_size: RunSize,
  slots: List<Slot>,
  used: Size = 0,
  hashes: List<u32> = [],
  pub readonly added: ProofOnly<List<Span>> = proof_only([]),  // the responses so far
} where slots.size > 0

pub fn RunTable.new(run_size: RunSize) -> RunTable {
  claim result.run_size == run_size and result.added.is_empty()
  claim every words: List<Word> { result.is_exact(words, 0) }

  RunTable { run_size, slots: List.filled(initial_slots, Slot {}) }
}

// Counts a response's runs. For the run that starts at each position, it sets firsts[position] to
// where that run first appears. Add each response once, in order, always with the same words.
pub fn RunTable.add(edit self, words: [Word], response: Span, edit firsts: [u32]) {
  proved require @is_exact(words, response.start)
  claim @is_exact(words, response.end)
  claim @added == old @added + [response] and @run_size == old @run_size

  hash_runs(words[response.start..response.end], @run_size, edit @hashes)
  while 4 * (@used + @hashes.size) > 3 * @slots.size {
    invariant @is_exact(words, response.start)

    @slots = doubled(@slots)
  }

  for i, hash in @hashes {
    // The counts are those of the earlier responses, and of this one's runs so far.
    invariant are_exact(@slots, @counted(words, response.start, response.start + i))

    // A large table isn't in the cache, so start fetching a later slot while this one is handled.
    if @hashes.get(i + prefetch_distance) is some(later) {
      @slots.prefetch(home_slot(@slots.size, later))
    }

    position = response.start + i
    index = find_slot(@slots, hash, words, words[position..position + @run_size])
    spec before = @slots

    edit slot = @slots[index]
    if slot.count == 0 {
      slot = Slot { hash, first: u32(position), count: 1, counted_in: u32(response.start) }
      @used += 1
    } else {
      slot.count_once(u32(response.start))
    }

    firsts[position] = slot.first
    proof one_more_run(before, @slots, @counted(words, response.start, position), index)
  }

  proof end_of_response(
    @slots,
    @counted(words, response.start, response.start + @hashes.size),
    response,
  )
  @added = proof_only(@added + [response])
}

// Returns the first position and the count of each run that at least this many responses have.
pub fn RunTable.runs_in_at_least(self, responses: Int) -> List<(u32, u32)> {
  require responses > 0
  claim every words: List<Word>, end: Int {
    if @is_exact(words, end) { are_common_runs(result, words, @run_size, @added, responses) }
  }

  @slots.filter_map(slot => if slot.count >= responses { (slot.first, slot.count) } else { none })
}

inline fn Slot.count_once(edit self, response_start: u32) {
  @count += u32(@counted_in != response_start)
  @counted_in = response_start
}

fn doubled(slots: [Slot]) -> List<Slot> {
  claim result.size == 2 * slots.size and are_reachable(result) and is_rearranged(slots, result)

  var larger = List.filled(2 * slots.size, Slot {})
  for slot in slots {
    if slot.count == 0 { continue }
    var index = home_slot(larger.size, slot.hash)
    while larger[index].count > 0 {
      invariant is_full_up_to(larger, slot.hash, index)

      index = next_slot(larger.size, index)
    }

    larger[index] = slot
  }

  larger
}

// Returns the slot that has this run, or else the empty one where it belongs. Equal hashes aren't
// trusted, since a collision would make someone's own words look shared.
inline fn find_slot(slots: [Slot], hash: u32, words: [Word], run: [Word]) -> Int {
  claim is_slot_for(slots, hash, words, run, result)

  var index = home_slot(slots.size, hash)
  loop {
    invariant every passed, slot in slots {
      if is_probed_before(slots.size, hash, passed, index) { not holds(slot, hash, words, run) }
    }

    slot = slots[index]
    if slot.count == 0 { return index }
    if slot.hash == hash and words[slot.first..Int(slot.first) + run.size] == run { return index }
    index = next_slot(slots.size, index)
  }
}

// This takes the hash's top bits, so growing the table reads and writes it in order.
inline fn home_slot(slot_count: Size, hash: u32) -> Int {
  Int((u64(hash) << 32).mul_high(u64(slot_count)))
}

inline fn next_slot(slot_count: Size, index: Int) -> Int {
  if index + 1 == slot_count { 0 } else { index + 1 }
}

// Replaces the hashes with one for each run. They roll, so a run's size doesn't affect the time.
pub fn hash_runs(words: [Word], run_size: RunSize, edit hashes: List<u32>) {
  claim hashes.size == max(words.size - run_size + 1, 0)
  claim every i, hash in hashes { hash == hash_of(words[i..i + run_size]) }

  hashes.clear()
  if words.size < run_size { return }

  var rolling: u64 = 0, oldest_weight: u64 = 1
  for i, word in words[..run_size - 1] {
    invariant rolling == rolled(words[..i]) and oldest_weight == weight(i)

    rolling = rolling *% hash_factor +% u64(word)
    oldest_weight = oldest_weight *% hash_factor
  }

  for i, newest in words[run_size - 1..] {
    invariant rolling == rolled(words[i..i + run_size - 1]) and hashes.size == i

    rolling = rolling *% hash_factor +% u64(newest)
    hashes.push(mixed(rolling))
    proof drop_oldest(words[i..i + run_size])
    rolling = rolling -% u64(words[i]) *% oldest_weight
  }
}

inline fn mixed(rolling: u64) -> u32 { u32(((rolling ^ (rolling >> 32)) *% hash_factor) >> 32) }

// The rest of this file defines the terms that callers' claims use.

// The table has counted exactly the runs of the responses that were added, which end by `end`.
pub spec fn RunTable.is_exact(self, words: [Word], end: Int) -> Bool {
  are_exact(@slots, @counted(words, end, end))
}

// The list has each run that enough responses have, and no other, with the number that have it.
pub spec fn are_common_runs(
  listed: [(u32, u32)],
  words: [Word],
  run_size: Int,
  responses: [Span],
  enough: Int,
) -> Bool {
  are_right = every entry in listed {
    entry.1 == count_with_run(words, run_size, responses, run_at(words, run_size, entry.0))
      and entry.1 >= enough
  }

  are_all = every run: List<Word> {
    if count_with_run(words, run_size, responses, run) >= enough {
      any entry in listed { run_at(words, run_size, entry.0) == run }
    }
  }

  are_right and are_all
}

// A response counts once, however often it has the run.
pub spec fn count_with_run(words: [Word], run_size: Int, responses: [Span], run: [Word]) -> Int {
  responses.count(
    response => starts_within(words, run_size, response.start, response.end - run_size + 1, run)
  )
}

spec fn starts_within(words: [Word], run_size: Int, from: Int, to: Int, run: [Word]) -> Bool {
  any at in from..to { run_at(words, run_size, at) == run }
}

spec fn run_at(words: [Word], run_size: Int, at: Int) -> [Word] {
  opaque
  if 0 <= at <= at + run_size <= words.size { words[at..at + run_size] } else { [] }
}
