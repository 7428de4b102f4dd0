// Finds the parts of a draft that its holders agree on, by a tally of who has each word.
import ./align { are_apart, has_word }
import ./common_runs { CommonRuns }
import ./holders { Holder, are_distinct, count_with_word, min_passage_size }
import ./span { Span }
import ./stitch { two_thirds }

// How many holders have a word, and how many of those have the word before it too.
data Tally { holders: Int = 0, with_previous: Int = 0 }

// Returns the stretches in which every word has two thirds as many holders as the draft's most
// popular word. So a paragraph that's also in another large campaign becomes a passage of its own,
// and a word that the writers are divided on is in no passage.
//
// That goes by what was sent, so a passage keeps its first word even if a popular clause took it
// from some of the writers.
pub fn agreed_parts(
  common: CommonRuns,
  size: Size,
  found: [Holder],
  as_sent: [Holder],
) -> List<Span> {
  proved require are_distinct(found)
  claim every part in result {
    every offset in part.start..part.end { count_with_word(found, offset) >= common.min_supporters }
  }

  (free, tallies) = (tally_words(size, found), tally_words(size, as_sent))
  supporters = found.count(holder => holder.is_supporter)
  counts = tallies.map(tally => tally.holders).sorted()
  (median, peak) = (counts[size / 2], counts[size - 1])
  parts = held_by_two_thirds(common, free, tallies, max(peak, supporters))

  // Quotes that overlap can make a peak that's too narrow to be a passage.
  if parts.is_empty() {
    held_by_two_thirds(common, free, tallies, max(median, supporters))
  } else {
    parts
  }
}

fn held_by_two_thirds(common: CommonRuns, free: [Tally], tallies: [Tally], of: Int) -> List<Span> {
  claim every part in result {
    every offset in part.start..part.end {
      offset < free.size and free[offset].holders >= common.min_supporters
    }
  }

  needed = two_thirds(of)
  var parts = List<Span>(), start = 0
  for end in 0..=tallies.size {
    is_held = end < tallies.size
      and tallies[end].holders >= needed
      and free[end].holders >= common.min_supporters
    if is_held and (end == start or has_same_holders(tallies[end - 1], tallies[end])) { continue }
    if end - start >= min_passage_size(common.run_size) { parts.push(Span { start, end }) }
    start = if is_held { end } else { end + 1 }
  }

  parts
}

// Two paragraphs may be equally popular, but with different people.
fn has_same_holders(previous: Tally, next: Tally) -> Bool {
  next.with_previous >= two_thirds(max(previous.holders, next.holders))
}

// Returns how many of the holders have each of a draft's words.
pub fn holder_counts(size: Size, found: [Holder]) -> List<Int> {
  tally_words(size, found).map(tally => tally.holders)
}

fn tally_words(size: Size, found: [Holder]) -> List<Tally> {
  claim result.size == size
  claim if are_distinct(found) {
    every word in 0..size { result[word].holders == count_with_word(found, word) }
  }

  var tallies = List.filled(size, Tally {})
  for holder in found { tally_holder(edit tallies, holder) }

  tallies
}

fn tally_holder(edit tallies: [Tally], holder: Holder) {
  claim if are_apart(holder.matches) {
    every word in 0..tallies.size {
      tallies[word].holders
        == (old tallies)[word].holders + Int(any found in holder.matches { has_word(found, word) })
    }
  }

  var previous_end: Size? = none
  in_order = holder.matches.sorted_by(found => found.offset)
  for i, found in in_order {
    invariant if are_apart(in_order) {
      every word in 0..tallies.size {
        tallies[word].holders
          == (old tallies)[word].holders + Int(any j in 0..i { has_word(in_order[j], word) })
      }
    }

    span = found.in_passage()
    for offset in span.start..span.end {
      tallies[offset].holders += 1
      tallies[offset].with_previous += Int(offset > span.start or previous_end == offset)
    }

    previous_end = span.end
  }
}
