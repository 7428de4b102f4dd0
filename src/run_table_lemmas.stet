// Why the table counts exactly, even when hashes collide and as it grows.
part of run_table

// What has been counted: some whole responses, and the runs of one more from `start` up to `next`.
spec data Counted { words: List<Word>, run_size: Int, added: List<Span>, start: Int, next: Int }

spec fn RunTable.counted(self, words: [Word], start: Int, next: Int) -> Counted {
  Counted { words, run_size: @run_size, added: @added, start, next }
}

spec fn Counted.run_of(self, slot: Slot) -> [Word] { run_at(@words, @run_size, slot.first) }

spec fn Counted.has_now(self, run: [Word]) -> Bool {
  starts_within(@words, @run_size, @start, @next, run)
}

spec fn Counted.count(self, run: [Word]) -> Int {
  count_with_run(@words, @run_size, @added, run) + Int(@has_now(run))
}

spec fn are_exact(slots: [Slot], counted: Counted) -> Bool {
  are_right = every slot in slots { slot.count == 0 or is_right(slot, counted) }
  are_all = every run: List<Word> {
    if counted.count(run) > 0 {
      any slot in slots { slot.count > 0 and counted.run_of(slot) == run }
    }
  }

  are_different = every i, a in slots {
    every j, b in slots {
      i == j or a.count == 0 or b.count == 0 or counted.run_of(a) != counted.run_of(b)
    }
  }

  are_reachable(slots) and are_right and are_all and are_different
}

spec fn is_right(slot: Slot, counted: Counted) -> Bool {
  run = counted.run_of(slot)
  slot.count == counted.count(run)
    and slot.first + counted.run_size <= counted.words.size
    and slot.hash == hash_of(run)
    and if counted.has_now(run) {
      slot.counted_in == counted.start
    } else {
      slot.counted_in < counted.start
    }
}

// A search for any slot's hash gets to it before an empty one.
spec fn are_reachable(slots: [Slot]) -> Bool {
  every index, slot in slots { slot.count == 0 or is_full_up_to(slots, slot.hash, index) }
}

spec fn is_full_up_to(slots: [Slot], hash: u32, index: Int) -> Bool {
  every passed, slot in slots {
    if is_probed_before(slots.size, hash, passed, index) { slot.count > 0 }
  }
}

spec fn is_probed_before(slot_count: Int, hash: u32, passed: Int, index: Int) -> Bool {
  home = home_of(slot_count, hash)
  if home <= index { home <= passed < index } else { home <= passed or passed < index }
}

spec fn home_of(slot_count: Int, hash: u32) -> Int {
  opaque
  if Size.of(slot_count) is some(size) { home_slot(size, hash) } else { 0 }
}

spec fn holds(slot: Slot, hash: u32, words: [Word], run: [Word]) -> Bool {
  slot.count > 0 and slot.hash == hash and run_at(words, run.size, slot.first) == run
}

spec fn is_slot_for(slots: [Slot], hash: u32, words: [Word], run: [Word], index: Int) -> Bool {
  0 <= index < slots.size
    and is_full_up_to(slots, hash, index)
    and (holds(slots[index], hash, words, run)
      or (slots[index].count == 0
        and if are_reachable(slots) {
          every slot in slots { not holds(slot, hash, words, run) }
        }))
}

// The same slots are in use, and none is there more often.
spec fn is_rearranged(before: [Slot], after: [Slot]) -> Bool {
  (every slot in before { slot.count == 0 or after.has(slot) })
    and (every slot in after { slot.count == 0 or before.has(slot) })
    and if has_no_copies(before) { has_no_copies(after) }
}

spec fn has_no_copies(slots: [Slot]) -> Bool {
  every i, a in slots {
    every j, b in slots { i == j or a.count == 0 or a != b }
  }
}

proof fn one_more_run(before: [Slot], after: [Slot], counted: Counted, index: Int) {
  require are_exact(before, counted),
    0 <= counted.start <= counted.next,
    0 < counted.run_size <= 1 << 32,
    counted.next + counted.run_size <= counted.words.size

  spec run = run_at(counted.words, counted.run_size, counted.next)

  require is_slot_for(before, hash_of(run), counted.words, run, index)
  require after.size == before.size
    and every i in 0..after.size { i == index or after[i] == before[i] }
  require after[index].hash == hash_of(run) and after[index].counted_in == counted.start
  require if before[index].count == 0 {
    after[index].first == counted.next and after[index].count == 1
  } else {
    after[index].first == before[index].first
      and after[index].count == before[index].count + Int(before[index].counted_in != counted.start)
  }

  claim are_exact(after, Counted { ..counted, next: counted.next + 1 })

  spec later = Counted { ..counted, next: counted.next + 1 }
  prove run.size == counted.run_size
  prove every other: List<Word> {
    later.has_now(other) == (counted.has_now(other) or other == run)
  }

  prove later.run_of(after[index]) == run and after[index].count > 0
  prove every i, slot in before { i == index or slot.count == 0 or counted.run_of(slot) != run }
  prove is_right(after[index], later)
  prove every slot in after { slot.count == 0 or is_right(slot, later) }
  prove are_reachable(after)
}

proof fn end_of_response(slots: [Slot], counted: Counted, response: Span) {
  require are_exact(slots, counted), counted.start == response.start, counted.run_size > 0
  require counted.next == max(response.start, response.end - counted.run_size + 1)

  spec later = Counted {
    ..counted,
    added: counted.added + [response],
    start: response.end,
    next: response.end,
  }

  claim are_exact(slots, later)
}

spec fn hash_of(run: [Word]) -> u32 {
  opaque
  mixed(rolled(run))
}

spec fn rolled(run: [Word]) -> u64 {
  last = run.last() else return 0
  rolled(run[..run.size - 1]) *% hash_factor +% u64(last)
}

spec fn weight(later_words: Int) -> u64 {
  if later_words <= 0 { 1 } else { weight(later_words - 1) *% hash_factor }
}

proof fn drop_oldest(run: [Word]) {
  require run.size > 0
  claim rolled(run) -% u64(run[0]) *% weight(run.size - 1) == rolled(run[1..])
  decreases run.size

  if run.size > 1 {
    rest = run[..run.size - 1]
    drop_oldest(rest)
    distributes(rolled(rest), u64(run[0]), weight(run.size - 2), u64(run[run.size - 1]))
  }
}

proof fn distributes(sum: u64, oldest: u64, its_weight: u64, newest: u64) {
  claim (sum *% hash_factor +% newest) -% oldest *% (its_weight *% hash_factor)
    == (sum -% oldest *% its_weight) *% hash_factor +% newest
}
