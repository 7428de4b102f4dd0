// Keeps a second copy of one letter, as in a quoted e-mail, from counting for a letter that's like
// it.
//
// Further words only count toward another letter if it takes more of them than a letter that the
// writer already supports would. Otherwise they're a second copy, and are left as an addition.
part of contest

// Returns how the response holds the offer's letter, or none if all that it has of that letter is
// second copies of others.
fn Contest.unless_second_copy(edit self, offer: Offer) -> Holder? {
  claim if @search.is_holder(offer.holder) and result is some(holder) { @search.is_holder(holder) }

  again = @as_second_copy(offer, :free_words) else return offer.holder
  @second_copies.extend(again.holder.matches)
  @own_copy(offer)
}

// Returns the offer of a letter that the writer already supports, if it would take as many of this
// offer's words.
fn Contest.as_second_copy(self, offer: Offer, among: Among) -> Offer? {
  for letter, holder in @chosen {
    if not holder.is_supporter { continue }
    again = @offer_instead(letter, offer, among) else continue
    if again.words >= offer.words or @are_all_in(offer.holder.matches, letter) { return again }
  }

  none
}

// Returns a letter's offer for the part of the response that another offer is for.
fn Contest.offer_instead(self, letter: Size, other: Offer, among: Among) -> Offer? {
  matches = other.holder.matches
  (start, end) = (matches[0].position, matches[matches.size - 1].in_response().end)
  (all, size) = (@anchors[letter][..], @search.runs.templates[letter].words.size)
  first = all.partition_point(found => found.position + size <= start)
  nearby = all[first..all.partition_point(found => found.position < end)].filter(
    found => start < found.in_response().end
  )

  // It gets room for all of its words, but no more, or it could borrow from yet another copy.
  longest = try nearby.min_by(found => -found.size)
  opening = longest.position - longest.offset
  @offer_within(@part(min(opening, start), max(opening + size, end)), letter, nearby, among)
}

// Returns whether a letter has all of the matched words, in their order. An edit can cut off a
// word for one letter and not for the other, and that mustn't decide between them.
fn Contest.are_all_in(self, matches: [Match], letter: Size) -> Bool {
  var rest = @search.runs.templates[letter].words[..]
  for found in matches.sorted_by(found => found.offset) {
    for word in @search.corpus.words_of(found.in_response()) {
      at = rest.find(word) else return false
      rest = rest[at + 1..]
    }
  }

  true
}

// An offer may be for a second copy though the writer sent its own letter too, since letters that
// are alike get lined up with each other's words. So this looks at each of the letter's anchors
// among all of the words, even those that a chosen letter took. It returns how the response holds
// the letter if it's more than a second copy at any of them.
fn Contest.own_copy(self, offer: Offer) -> Holder? {
  claim if @search.is_holder(offer.holder) and result is some(holder) { @search.is_holder(holder) }

  template = @search.runs.templates[offer.letter]
  reach = template.words.size + template.limits.sum()
  var tried = List<Match>()
  for anchor in @anchors[offer.letter] {
    if tried.any(found => found.contains(anchor)) { continue }
    part = @part(anchor.position - reach, anchor.in_response().end + reach)
    as_sent = @offer_within(part, offer.letter, [anchor], :all_words) else continue
    if @as_second_copy(as_sent, :all_words) is none {
      free = @offer_within(part, offer.letter, [anchor], :free_words) else return offer.holder
      return if free.words >= offer.words { free.holder } else { offer.holder }
    }

    tried = as_sent.holder.matches
  }

  none
}

// Returns those of these words that are in the response.
fn Contest.part(self, start: Int, end: Int) -> Span {
  Span { start: max(start, @search.span.start), end: min(end, @search.span.end) }
}
