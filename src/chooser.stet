// Finds the passages among the responses, most popular first. Each takes the words that it matches,
// so a later one can't use them. That's why a word that many writers inserted stays an addition:
// the words on either side are already taken, and it's too short to be a passage by itself.
import ./agreement
import ./align { are_apart }
import ./common_runs { CommonRuns, Run }
import ./corpus { Corpus, Word }
import ./holders {
  Holder, HolderSearch, are_distinct, count_with_word, long_quotes, min_passage_size,
}
import ./passages { Passage }
import ./run_table { RunSize }
import ./span { Span }
import ./spelling
import ./stitch { Draft, two_thirds }

part stock

// A passage has at least this many words beyond the phrases that others have too.
const min_own_words = 3

// A run to start a draft from, and how many responses had it free when that was last counted.
data Seed { run: Run, count: Int }

type Chooser {
  corpus: read Corpus,
  common: read CommonRuns,
  search: HolderSearch,
  taken: List<Bool>,
  stock: StockPhrases,
  passages: List<Passage> = [],
  with_stock: List<(Size, Draft)> = [],  // the passages that have a stock phrase
}
  claim every passage in @passages {
    passage.is_shared_by(@common.min_supporters) and passage.letter is none
  }

// Returns the passages among the words that aren't taken yet, starting with the one that has the
// most supporters. With no list, none are.
pub fn find(corpus: Corpus, common: CommonRuns, take taken: List<Bool> = []) -> List<Passage> {
  // Nothing is shared for being repeated within one response, since that's still one holder.
  claim every passage in result {
    passage.is_shared_by(common.min_supporters) and passage.letter is none
  }

  taken.grow_to(corpus.words.size, false)
  (search, stock) = (HolderSearch.new(corpus), StockPhrases.new(common.run_size))
  var chooser = Chooser { corpus, common, search, taken, stock }

  chooser.try_every_seed()
  chooser.find_stock_quotes()
  var passages = take chooser.passages
  passages.sort_by_int(passage => -passage.supporter_count)
  passages
}

fn Chooser.try_every_seed(edit self) {
  all_seeds = List.filled_by(@common.count(), run => {
    Seed { run: u32(run), count: @common.occurrences(u32(run)).size }
  })

  var seeds = Heap.of(all_seeds, goes_first), is_spent = List.filled(@common.count(), false)
  while seeds.pop(goes_first) is some(seed) {
    if is_spent[seed.run] { continue }
    occurrences = stitch.free_occurrences(@common, @taken, seed.run)
    if occurrences.size < @common.min_supporters { continue }
    if occurrences.size < seed.count {
      seeds.push(Seed { ..seed, count: occurrences.size }, goes_first)
      continue
    }

    draft = stitch.draft(@corpus, @common, @taken, occurrences)
    if draft.words.size < min_passage_size(@common.run_size) { continue }
    if @try_draft(draft, seed) {
      seeds.push(seed, goes_first)  // It may be in a part of the draft that was dropped.
    } else {
      // Each of these would lead to the same draft again, which would take quadratic time.
      for run in draft.runs { is_spent[run] = true }
    }
  }
}

fn goes_first(a: Seed, b: Seed) -> Bool { (-a.count, a.run) < (-b.count, b.run) }

// Returns whether any passage came of it.
fn Chooser.try_draft(edit self, draft: Draft, seed: Seed) -> Bool {
  if is_mostly_commonplace(@common, draft, seed.count) { return false }

  // If several campaigns' texts have the seed, or one has it twice, the writers are at different
  // words and outvote each other. The draft may then be half of a text, so try again from one of
  // its own runs.
  own = stitch.free_occurrences(@common, @taken, draft.typical_run(@common))
  if own.size >= @common.min_supporters {
    second = stitch.draft(@corpus, @common, @taken, own)
    is_better = own.size < two_thirds(seed.count) or second.runs.count(run => run == seed.run) > 1
    if is_better and @settle(second) { return true }
  }

  @settle(draft)
}

// A draft that's mostly commonplace runs would be lined up with everyone who has those, which have
// already been tried as seeds themselves.
fn is_mostly_commonplace(common: CommonRuns, draft: Draft, writers: Int) -> Bool {
  common.occurrences(draft.typical_run(common)).size > holders.commonplace_factor * writers
}

// Cuts the draft down to the parts that its holders agree on, and makes each of them a passage.
// Returns false if there are none.
fn Chooser.settle(edit self, take whole: Draft) -> Bool {
  passages_before = @passages.size
  var drafts: List<Draft> = [whole]
  while @next_agreed(edit drafts, may_learn: true) is some((draft, found)) { @accept(draft, found) }
  @passages.size > passages_before
}

// Returns whether any passage would come of settling these words, which are a part of a draft that
// has this many holders. It takes no words.
fn Chooser.would_give_passage(edit self, part: Draft, holder_count: Int) -> Bool {
  is_too_short = part.words.size < min_passage_size(@common.run_size)
  if is_too_short or is_mostly_commonplace(@common, part, holder_count) { return false }

  var drafts: List<Draft> = [part]
  @next_agreed(edit drafts, may_learn: false) is not none
}

// Works through a stack of drafts, replacing each with the parts that its holders agree on, until
// one is fit to be a passage as it is. Returns that one with its holders. With `may_learn`, a draft
// is tried again whole if a new stock phrase is what divided it.
fn Chooser.next_agreed(
  edit self,
  edit drafts: List<Draft>,
  may_learn: Bool,
) -> (Draft, List<Holder>)? {
  claim if result is some((draft, found)) {
    are_distinct(found)
      and found.count(holder => holder.is_supporter) >= @common.min_supporters
      and every offset in 0..draft.words.size {
        count_with_word(found, offset) >= @common.min_supporters
      }
  }

  while drafts.pop() is some(draft) {
    found = @find_writers(draft)
    parts = @parts_of(draft, found)
    if parts == [draft.whole()] {
      if @is_genuine(draft, found) { return (draft, found) }
    } else if may_learn and @learn_stock_phrases(draft, found, parts) {
      drafts.push(draft)
    } else {
      for part in reverse parts { drafts.push(draft.part(part)) }
    }
  }

  none
}

// Returns the holders who have a say in the draft.
fn Chooser.find_writers(edit self, draft: Draft) -> List<Holder> {
  claim are_distinct(result)

  // Or else everyone with a stock phrase would be lined up again, for each draft that has it.
  if @stock.covers(draft) { return [] }
  @stock.writers(draft, @search.find(@corpus, @common, @taken, draft))
}

fn Chooser.parts_of(self, draft: Draft, found: [Holder]) -> List<Span> {
  proved require are_distinct(found)

  as_sent = holders.with_taken_ends(@corpus, @taken, draft, found)
  agreement.agreed_parts(@common, draft.words.size, found, as_sent)
}

fn Chooser.is_genuine(self, draft: Draft, found: [Holder]) -> Bool {
  found.count(holder => holder.is_supporter) >= @common.min_supporters
    and (not is_minority_wording(@common, draft, found)
      or stands_on_its_own(@corpus, @common, draft, found))
}

// A popular text may fail to be a passage, as when it's too short. The few who inserted a word in
// it mustn't then have their version taken for the shared one. That shows in the draft's runs,
// which many more responses have than hold the draft. If it's only just long enough, one run is a
// sign.
fn is_minority_wording(common: CommonRuns, draft: Draft, found: [Holder]) -> Bool {
  counts = draft.sorted_counts(common)
  is_barely_long_enough = draft.words.size <= min_passage_size(common.run_size) + 1
  rank = if is_barely_long_enough { counts.size - 1 } else { counts.size / 2 }
  found.size < two_thirds(counts[rank])
}

// A short draft may have more popular runs just because it opens with "I am writing to object".
// It's then sent as whole sentences, and has more words of its own than an inserted "do not" is.
fn stands_on_its_own(corpus: Corpus, common: CommonRuns, draft: Draft, found: [Holder]) -> Bool {
  var popular_words = Set<Word>()
  for offset, run in draft.runs {
    if found.size < two_thirds(common.occurrences(run).size) {
      popular_words.extend(draft.words[offset..offset + common.run_size])
    }
  }

  as_sentences = found.count(holder => {
    sent = holder.matches[0].in_response()
    sent.size() == draft.words.size
      and (sent.start == 0 or corpus.ends_sentence(sent.start - 1))
      and corpus.ends_sentence(sent.end - 1)
  })

  own_words = draft.words.count(word => not popular_words.has(word))
  own_words >= min_own_words and as_sentences >= common.min_supporters
}

fn Chooser.accept(edit self, draft: Draft, take found: List<Holder>) {
  proved require are_distinct(found)
  proved require found.count(holder => holder.is_supporter) >= @common.min_supporters
  proved require every offset in 0..draft.words.size {
    count_with_word(found, offset) >= @common.min_supporters
  }

  for holder in found { align.mark_taken(holder.matches, edit @taken) }
  if @stock.is_in(draft) { @with_stock.push((@passages.size, draft)) }
  sources = spelling.usual_sources(@corpus, draft.words.size, found)
  supporter_count = found.count(holder => holder.is_supporter)
  @passages.push(Passage { sources, holders: found, supporter_count })
}
