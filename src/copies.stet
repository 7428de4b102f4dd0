// Decides whether some words are a letter's, with just its blanks filled.
import ./align { Match, are_apart }
import ./corpus { Word }

// `limits` has the most words that may be filled in before each wanted word, and then after the
// last. Returns how many were filled in, in all, up to each of those points. If there's a choice,
// earlier blanks take fewer.
pub fn find(sent: [Word], wanted: [Word], limits: [Size]) -> List<Size>? {
  require limits.size == wanted.size + 1

  claim if result is some(shifts) { is_copy(sent, wanted, limits, shifts) }

  // No copy is missed, and none has any of the wanted words earlier.
  claim every other: List<Size> {
    if is_copy(sent, wanted, limits, other) {
      result is some(shifts) and every i in 0..shifts.size { shifts[i] <= other[i] }
    }
  }

  // Each shift is only raised when it has to be, so the first that all fit are the lowest.
  total = try Size.of(sent.size - wanted.size)
  var shifts: List<Size> = List.filled(limits.size, 0), at = 0
  shifts[wanted.size] = total
  while at < shifts.size {
    // The words before this one fit, and no copy has a lower shift anywhere.
    invariant every i in 0..at {
      shifts[i] <= total and fits_at(sent, wanted, limits, shifts, i)
    }

    invariant every other: List<Size> {
      if is_copy(sent, wanted, limits, other) {
        every i in 0..shifts.size { shifts[i] <= other[i] }
      }
    }

    before = if at == 0 { 0 } else { shifts[at - 1] }
    shifts[at] = max(shifts[at], before)
    if shifts[at] > total { return none }

    if shifts[at] - before > limits[at] {
      if at == 0 { return none }
      shifts[at - 1] = shifts[at] - limits[at]
      at -= 1
    } else if at < wanted.size and sent[at + shifts[at]] != wanted[at] {
      shifts[at] += 1
    } else {
      at += 1
    }
  }

  shifts
}

// Returns a match for each stretch of a copy's words, given where its two sides start.
pub fn matches(shifts: [Size], position: Size, offset: Size) -> List<Match> {
  claim are_apart(result) and (result.size > 0) == (shifts.size > 1)

  var stretches = List<Match>(), start = 0
  for end in 1..shifts.size {
    if end + 1 < shifts.size and shifts[end] == shifts[start] { continue }
    stretches.push(Match {
      position: position + start + shifts[start],
      offset: offset + start,
      size: end - start,
    })

    start = end
  }

  stretches
}

// The rest of this file defines the terms that the claims use.

// Each wanted word was sent, that much further on, and all of the other words are in blanks.
pub spec fn is_copy(sent: [Word], wanted: [Word], limits: [Size], shifts: [Size]) -> Bool {
  shifts.size == wanted.size + 1
    and wanted.size + shifts[wanted.size] == sent.size
    and every i in 0..shifts.size { fits_at(sent, wanted, limits, shifts, i) }
}

spec fn fits_at(sent: [Word], wanted: [Word], limits: [Size], shifts: [Size], i: Int) -> Bool {
  shift = shifts.get(i) else 0
  0 <= shift - (shifts.get(i - 1) else 0) <= (limits.get(i) else 0)
    and wanted.size + shift <= sent.size
    and (i == wanted.size or sent.get(i + shift) == wanted.get(i))
}
