// Finds who holds each supplied letter. It looks at one response at a time, and at nothing that the
// others have, so they can't change the answer.
import ./align { Match, are_apart }
import ./copies
import ./corpus { Corpus, Letter }
import ./holders { Holder, are_distinct }
import ./letter_runs { LetterRuns, Template }
import ./passages { Passage }
import ./run_table { RunSize }
import ./span { Span }

// Returns a passage for each letter. It marks the words that they take, that fill their blanks or
// that are a second copy of one.
pub fn find(
  corpus: Corpus,
  letters: [Letter],
  run_size: RunSize,
  edit taken: [Bool],
) -> List<Passage> {
  claim result.size == letters.size
  claim every number, passage in result {
    passage.is_shared_by(0) and passage.is_letter(letters[number])
  }

  if letters.is_empty() { return [] }
  runs = LetterRuns.new(letters.map(letter => Template.of(corpus, letter)), run_size)
  untaken = List.filled(taken.size, false)
  var all_holders = List.filled(letters.size, List<Holder>())
  for response in 0..corpus.responses.size {
    invariant all_holders.size == letters.size and every found in all_holders {
      are_distinct(found) and every holder in found { holder.response < response }
    }

    search = Search { corpus, runs, untaken, response, span: corpus.responses[response].span }
    for letter, holder in search.take_words(edit taken) { all_holders[letter].push(holder) }
  }

  List.filled_by(letters.size, number => Passage.of_letter(letters[number], all_holders[number]))
}

type Search {
  corpus: read Corpus,
  runs: read LetterRuns,
  untaken: [Bool],
  response: Size,
  span: Span,
}

// Each letter's anchors, in the response's order.
type Anchors = Map<Size, List<Match>>

// How the response would hold a letter, as things stood when this many others had been chosen.
data Offer { letter: Size, letter_size: Size, holder: Holder, words: Int, chosen_before: Size }

fn goes_first(a: Offer, b: Offer) -> Bool {
  (-a.words, a.letter_size, a.letter) < (-b.words, b.letter_size, b.letter)
}

// Returns how the response holds each letter that it does.
fn Search.take_words(self, edit taken: [Bool]) -> Map<Size, Holder> {
  claim every _, holder in result { @is_holder(holder) }

  // Whoever sent a letter with just its blanks filled supports one letter that they copied. No
  // other letter or passage can have any of their words.
  claim every copied: Int {
    if @is_copy_of(copied) {
      result.size == 1
        and (every letter, holder in result { holder.is_supporter and @is_copy_of(letter) })
        and every position in @span.start..@span.end { taken[position] }
    }
  }

  var chosen = Map<Size, Holder>()
  if @whole_copy() is some((letter, matches)) {
    taken[@span.start..@span.end].fill(true)
    chosen[letter] = Holder { response: @response, is_supporter: true, matches }
    return chosen
  }

  anchors = @runs.anchors_in(@corpus, @span)
  first_offers = anchors.filter_map((letter, found) => @offer(letter, @span, found, taken, 0))
  var offers = Heap.of(first_offers, goes_first), second_copies = List<Match>()
  while offers.pop(goes_first) is some(best) {
    invariant every offer in offers.unordered() { @is_holder(offer.holder) }

    if best.chosen_before != chosen.size {
      if @offer(best.letter, @span, anchors[best.letter], taken, chosen.size) is some(offer) {
        offers.push(offer, goes_first)
      }

      continue
    }

    holder = match @second_copy(best, chosen, anchors, taken) {
      none => best.holder
      some(again) => {
        second_copies.extend(again.holder.matches)
        @own_copy(best, chosen, anchors, taken) else continue
      }
    }

    align.mark_taken(holder.matches, edit taken)
    if holder.is_supporter {
      take_fills(@span, @runs.templates[best.letter], holder.matches, edit taken)
    }

    chosen[best.letter] = holder
  }

  align.mark_taken(second_copies, edit taken)
  chosen
}

// Returns what a letter that the writer already supports would take in this offer's place, if
// that's as many words. They're then a second copy of it, as in a quoted e-mail.
fn Search.second_copy(
  self,
  offer: Offer,
  chosen: Map<Size, Holder>,
  anchors: Anchors,
  taken: [Bool],
) -> Offer? {
  matches = offer.holder.matches
  (start, end) = (matches[0].position, matches[matches.size - 1].in_response().end)
  for letter, holder in chosen {
    if not holder.is_supporter { continue }
    (all, size) = (anchors[letter][..], @runs.templates[letter].words.size)
    first = all.partition_point(found => found.position + size <= start)
    nearby = all[first..all.partition_point(found => found.position < end)].filter(
      found => start < found.in_response().end
    )

    // It gets room for all of its words, but no more, or it could borrow from yet another copy.
    longest = nearby.min_by(found => -found.size) else continue
    opening = longest.position - longest.offset
    within = @part(min(opening, start), max(opening + size, end))
    again = @offer(letter, within, nearby, taken, chosen.size) else continue
    if again.words >= offer.words or @are_all_in(matches, letter) { return again }
  }

  none
}

// Returns whether a letter has all of the matched words, in their order. An edit can cut off a
// word for one letter and not for the other, and that mustn't decide between them.
fn Search.are_all_in(self, matches: [Match], letter: Size) -> Bool {
  var rest = @runs.templates[letter].words[..]
  for found in matches.sorted_by(found => found.offset) {
    for word in @corpus.words_of(found.in_response()) {
      at = rest.find(word) else return false
      rest = rest[at + 1..]
    }
  }

  true
}

// An offer may be for a second copy though the writer sent its own letter too, since letters that
// are alike get lined up with each other's words. So this looks at each place as it was sent, and
// returns how the response holds the letter if it's more than a second copy anywhere.
fn Search.own_copy(
  self,
  offer: Offer,
  chosen: Map<Size, Holder>,
  anchors: Anchors,
  taken: [Bool],
) -> Holder? {
  claim if @is_holder(offer.holder) and result is some(holder) { @is_holder(holder) }

  template = @runs.templates[offer.letter]
  reach = template.words.size + template.limits.sum()
  var tried = List<Match>()
  for anchor in anchors[offer.letter] {
    if tried.any(found => found.contains(anchor)) { continue }
    within = @part(anchor.position - reach, anchor.in_response().end + reach)
    as_sent = @offer(offer.letter, within, [anchor], @untaken, chosen.size) else continue
    if @second_copy(as_sent, chosen, anchors, @untaken) is none {
      free = @offer(offer.letter, within, [anchor], taken, chosen.size) else return offer.holder
      return if free.words >= offer.words { free.holder } else { offer.holder }
    }

    tried = as_sent.holder.matches
  }

  none
}

// Returns those of these words that are in the response.
fn Search.part(self, start: Int, end: Int) -> Span {
  Span { start: max(start, @span.start), end: min(end, @span.end) }
}

// Words that fill a blank are the writer's own, so no later letter or passage may have them.
pub fn take_fills(response: Span, template: Template, matches: [Match], edit taken: [Bool]) {
  response_end = Match { position: response.end, offset: template.words.size, size: 0 }
  var position = response.start, offset = 0
  for next in matches + [response_end] {
    edit between = taken[position..next.position]
    if next.offset == offset and between.size <= template.limits[offset] and not between.has(true) {
      between.fill(true)
    }

    (position, offset) = (next.in_response().end, next.in_passage().end)
  }
}

// Returns the longest letter that the whole response copies, blanks aside, or the earliest of
// those.
fn Search.whole_copy(self) -> (Size, List<Match>)? {
  claim if result is some((_, matches)) { matches.size > 0 and are_apart(matches) }
  claim if result is some((letter, _)) { @is_copy_of(letter) }
  claim every letter: Int {
    if @is_copy_of(letter) { result is not none }
  }

  sent = @corpus.words_of(@span)
  var best: (Size, List<Match>)? = none, best_size = 0
  for letter, template in @runs.templates {
    invariant if best is some((found, matches)) {
      @is_copy_of(found) and matches.size > 0 and are_apart(matches)
    } else {
      best_size == 0
    }

    if template.words.size <= best_size { continue }
    shifts = copies.find(sent, template.words, template.limits) else continue
    best = (letter, copies.matches(shifts, @span.start, 0))
    best_size = template.words.size
  }

  best
}

fn Search.offer(
  self,
  letter: Size,
  within: Span,
  anchors: [Match],
  taken: [Bool],
  chosen_before: Size,
) -> Offer? {
  claim if result is some(offer) { @is_holder(offer.holder) }

  template = @runs.templates[letter]
  matches = align.align_letter(@corpus, taken, within, template, anchors, @runs.run_size)
  holder = try Holder.of(@response, matches, template.words.size, @runs.run_size)
  words = holder.matches.sum(found => found.size)
  Offer { letter, letter_size: template.words.size, holder, words, chosen_before }
}

// The rest of this file defines the terms that the claims use.

spec fn Search.is_copy_of(self, letter: Int) -> Bool {
  @span.end <= @corpus.words.size
    and @runs.templates.get(letter) is some(template)
    and template.words.size > 0
    and any shifts: List<Size> {
      copies.is_copy(@corpus.words[@span.start..@span.end], template.words, template.limits, shifts)
    }
}

spec fn Search.is_holder(self, holder: Holder) -> Bool {
  holder.response == @response and holder.matches.size > 0 and are_apart(holder.matches)
}
