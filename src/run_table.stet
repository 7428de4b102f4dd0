// Counts how many responses have each run of words, in a flat table with open addressing. A slot
// doesn't hold its run, but only where the run first appears, which is enough to compare it.
import ./corpus { Word }
import ./span { Span }

pub type RunSize = Int where 2 <= it <= 1 << 32

const initial_slots = 64
const prefetch_distance = 16

// This is 2^64 over the golden ratio.
const hash_factor: u64 = 0x9e37_79b9_7f4a_7c15

// A slot is empty if its count is 0. Four of them fit in a cache line.
data Slot {
  hash: u32 = 0,
  first: u32 = 0,       // the position of the run's first appearance
  count: u32 = 0,       // how many responses have the run
  counted_in: u32 = 0,  // the start of the last of those
}

// The number of slots is a power of two, and at least a quarter of them are empty.
pub type RunTable { run_size: RunSize, slots: List<Slot>, used: Size = 0, hashes: List<u32> = [] }
  where slots.size > 0

pub fn RunTable.new(run_size: RunSize) -> RunTable {
  RunTable { run_size, slots: List.filled(initial_slots, Slot {}) }
}

// Counts a response's runs. For the run that starts at each position, it sets firsts[position] to
// where that run first appears. Add each response once, in order, always with the same words.
pub fn RunTable.add(edit self, words: [Word], response: Span, edit firsts: [u32]) {
  hash_runs(words[response.start..response.end], @run_size, edit @hashes)
  while 4 * (@used + @hashes.size) > 3 * @slots.size { @grow() }

  for i, hash in @hashes {
    // A large table isn't in the cache, so start fetching a later slot while this one is handled.
    if @hashes.get(i + prefetch_distance) is some(later) {
      @slots.prefetch(home_slot(@slots, later))
    }

    position = response.start + i
    index = find_slot(@slots, hash, words, words[position..position + @run_size])
    edit slot = @slots[index]
    if slot.count == 0 {
      slot = Slot { hash, first: u32(position), count: 1, counted_in: u32(response.start) }
      @used += 1
    } else {
      slot.count_once(u32(response.start))
    }

    firsts[position] = slot.first
  }
}

// Calls visit with each run's first position, and the number of responses that have it.
pub inline fn RunTable.each_run(self, visit: fn(u32, u32)) {
  for slot in @slots {
    if slot.count > 0 { visit(slot.first, slot.count) }
  }
}

inline fn Slot.count_once(edit self, response_start: u32) {
  @count += u32(@counted_in != response_start)
  @counted_in = response_start
}

fn RunTable.grow(edit self) {
  var larger = List.filled(2 * @slots.size, Slot {})
  for slot in @slots {
    if slot.count == 0 { continue }
    var index = home_slot(larger, slot.hash)
    while larger[index].count > 0 { index = (index + 1) & (larger.size - 1) }
    larger[index] = slot
  }

  @slots = larger
}

// Returns the slot that has this run, or else the empty one where it belongs. Equal hashes aren't
// trusted, since a collision would make someone's own words look shared.
inline fn find_slot(slots: [Slot], hash: u32, words: [Word], run: [Word]) -> Int {
  var index = home_slot(slots, hash)
  loop {
    slot = slots[index]
    if slot.count == 0 { return index }
    if slot.hash == hash and words[slot.first..Int(slot.first) + run.size] == run { return index }
    index = (index + 1) & (slots.size - 1)
  }
}

// This takes the hash's top bits, so growing the table reads and writes it in order.
inline fn home_slot(slots: [Slot], hash: u32) -> Int {
  Int((u64(hash) << 32).mul_high(u64(slots.size)))
}

// Replaces the hashes with one for each run. They roll, so a run's size doesn't affect the time.
fn hash_runs(words: [Word], run_size: RunSize, edit hashes: List<u32>) {
  hashes.clear()
  if words.size < run_size { return }

  var rolling: u64 = 0, oldest_weight: u64 = 1
  for word in words[..run_size - 1] {
    rolling = rolling *% hash_factor +% u64(word)
    oldest_weight = oldest_weight *% hash_factor
  }

  for i, newest in words[run_size - 1..] {
    rolling = rolling *% hash_factor +% u64(newest)
    hashes.push(u32(((rolling ^ (rolling >> 32)) *% hash_factor) >> 32))
    rolling = rolling -% u64(words[i]) *% oldest_weight
  }
}
