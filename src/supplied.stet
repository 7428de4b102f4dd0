// Finds who holds each supplied letter. It looks at one response at a time, and at nothing that the
// others have, so they can't change the answer.
import ./align { Match, are_apart }
import ./contest
import ./copies
import ./corpus { Corpus, Letter }
import ./holders { Holder, are_distinct }
import ./letter_runs { LetterRuns }
import ./passages { Passage }
import ./run_table { RunSize }
import ./span { Span }
import ./templates { Template }

// Returns a passage for each letter. It marks the words that they take, that fill their blanks or
// that are a second copy of one.
pub fn find(
  corpus: Corpus,
  letters: [Letter],
  run_size: RunSize,
  edit taken: List<Bool>,
) -> List<Passage> {
  claim result.size == letters.size
  claim every number, passage in result {
    passage.is_shared_by(0) and passage.is_letter(letters[number])
  }

  if letters.is_empty() { return [] }
  runs = LetterRuns.new(letters.map(letter => Template.of_letter(corpus, letter)), run_size)
  nothing_taken = List.filled(taken.size, false)
  var all_holders = List.filled(letters.size, List<Holder>())
  for response in 0..corpus.responses.size {
    invariant all_holders.size == letters.size and every found in all_holders {
      are_distinct(found) and every holder in found { holder.response < response }
    }

    search = Search { corpus, runs, nothing_taken, response, span: corpus.responses[response].span }
    for letter, holder in search.held_letters(edit taken) { all_holders[letter].push(holder) }
  }

  List.filled_by(letters.size, number => Passage.of_letter(letters[number], all_holders[number]))
}

// It looks for the letters in one response.
pub data Search {
  corpus: read Corpus,
  runs: read LetterRuns,
  response: Size,
  span: Span,

  // This stands in for `taken` when a second copy is judged, since that has to see the words as
  // they were sent. It's as long as the corpus, so one list serves every response.
  nothing_taken: [Bool],
}

// Returns how the response holds each letter that it does.
fn Search.held_letters(self, edit taken: List<Bool>) -> Map<Size, Holder> {
  claim every _, holder in result { @is_holder(holder) }

  // Whoever sent a letter with just its blanks filled supports one letter that they copied. No
  // other letter or passage can have any of their words.
  claim every copied: Int {
    if @is_copy_of(copied) {
      result.size == 1
        and (every letter, holder in result { holder.is_supporter and @is_copy_of(letter) })
        and every position in @span.start..@span.end { taken[position] }
    }
  }

  (letter, matches) = @whole_copy() else return contest.choose_letters(self, edit taken)
  taken[@span.start..@span.end].fill(true)
  var held = Map<Size, Holder>()
  held[letter] = Holder { response: @response, is_supporter: true, matches }
  held
}

// Returns the longest letter that the whole response copies, blanks aside, or the earliest of
// those.
fn Search.whole_copy(self) -> (Size, List<Match>)? {
  claim if result is some((_, matches)) { matches.size > 0 and are_apart(matches) }
  claim if result is some((letter, _)) { @is_copy_of(letter) }
  claim every letter: Int {
    if @is_copy_of(letter) { result is not none }
  }

  sent = @corpus.words_of(@span)
  var best: (Size, List<Match>)? = none, best_size = 0
  for letter, template in @runs.templates {
    invariant if best is some((found, matches)) {
      @is_copy_of(found) and matches.size > 0 and are_apart(matches)
    } else {
      best_size == 0
    }

    if template.words.size <= best_size { continue }
    shifts = copies.find(sent, template.words, template.limits) else continue
    best = (letter, copies.matches(shifts, @span.start, 0))
    best_size = template.words.size
  }

  best
}

// Words that fill a blank are the writer's own, so no later letter or passage may have them.
pub fn take_fills(response: Span, template: Template, matches: [Match], edit taken: [Bool]) {
  response_end = Match { position: response.end, offset: template.words.size, size: 0 }
  var position = response.start, offset = 0
  for next in matches + [response_end] {
    edit between = taken[position..next.position]
    if next.offset == offset and between.size <= template.limits[offset] and not between.has(true) {
      between.fill(true)
    }

    (position, offset) = (next.in_response().end, next.in_passage().end)
  }
}

// The rest of this file defines the terms that the claims use.

spec fn Search.is_copy_of(self, letter: Int) -> Bool {
  @span.end <= @corpus.words.size
    and @runs.templates.get(letter) is some(template)
    and template.words.size > 0
    and any shifts: List<Size> {
      copies.is_copy(@corpus.words[@span.start..@span.end], template.words, template.limits, shifts)
    }
}

pub spec fn Search.is_holder(self, holder: Holder) -> Bool {
  holder.response == @response and holder.matches.size > 0 and are_apart(holder.matches)
}
