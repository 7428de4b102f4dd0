// Chooses among the supplied letters that could take the words of one response. Each letter makes
// an offer, and the best takes its words. The others then offer again for those that are left.
import ./align { Match }
import ./holders { Holder }
import ./span { Span }
import ./supplied { Search, take_fills }

part second_copies

type Contest {
  search: read Search,
  anchors: Map<Size, List<Match>>,  // each letter's, in the response's order
  taken: List<Bool>,
  chosen: Map<Size, Holder> = Map(),
  second_copies: List<Match> = [],
}
  claim every _, holder in @chosen { @search.is_holder(holder) }

// How the response would hold a letter, as things stood when this many others had been chosen.
data Offer { letter: Size, letter_size: Size, holder: Holder, words: Int, chosen_before: Size }

fn goes_first(a: Offer, b: Offer) -> Bool {
  (-a.words, a.letter_size, a.letter) < (-b.words, b.letter_size, b.letter)
}

// An offer can have just the words that aren't taken yet, or any that were sent.
type Among = free_words | all_words

// Returns how the response holds each letter that it does, and marks the words that those take.
pub fn choose_letters(search: Search, edit taken: List<Bool>) -> Map<Size, Holder> {
  claim every _, holder in result { search.is_holder(holder) }

  anchors = search.runs.anchors_in(search.corpus, search.span)
  var contest = Contest { search, anchors, taken: replace(edit taken, []) }
  contest.run()
  taken = take contest.taken

  // No passage may be found in a second copy, however many send one.
  align.mark_taken(contest.second_copies, edit taken)
  take contest.chosen
}

fn Contest.run(edit self) {
  var offers = Heap.of(@anchors.filter_map((letter, _) => @offer(letter)), goes_first)
  while offers.pop(goes_first) is some(best) {
    invariant every offer in offers.unordered() { @search.is_holder(offer.holder) }

    is_out_of_date = best.chosen_before != @chosen.size
    if is_out_of_date {
      if @offer(best.letter) is some(offer) { offers.push(offer, goes_first) }
    } else if @unless_second_copy(best) is some(holder) {
      @choose(best.letter, holder)
    }
  }
}

fn Contest.choose(edit self, letter: Size, take holder: Holder) {
  proved require @search.is_holder(holder)

  align.mark_taken(holder.matches, edit @taken)
  if holder.is_supporter {
    take_fills(@search.span, @search.runs.templates[letter], holder.matches, edit @taken)
  }

  @chosen[letter] = holder
}

// Returns the letter's offer for all that's left of the response.
fn Contest.offer(self, letter: Size) -> Offer? {
  claim if result is some(offer) { @search.is_holder(offer.holder) }

  @offer_within(@search.span, letter, @anchors[letter], :free_words)
}

fn Contest.offer_within(self, part: Span, letter: Size, anchors: [Match], among: Among) -> Offer? {
  claim if result is some(offer) { @search.is_holder(offer.holder) }

  (template, run_size) = (@search.runs.templates[letter], @search.runs.run_size)
  taken = match among {
    :free_words => @taken[..]
    :all_words => @search.nothing_taken
  }

  matches = align.align_letter(@search.corpus, taken, part, template, anchors, run_size)
  holder = try Holder.of(@search.response, matches, template.words.size, run_size)
  words = holder.matches.sum(found => found.size)
  Offer { letter, letter_size: template.words.size, holder, words, chosen_before: @chosen.size }
}
