// Chooses the shared passages, most popular first. Each takes the words that it matches, so a later
// one can't use them. That's why a word that many writers inserted stays an addition: the words on
// either side are already taken, and it's too short to be a passage by itself.
import ./agreement
import ./align { Match, are_apart, has_word }
import ./common_runs { CommonRuns, Run }
import ./corpus { Corpus, Letter, Word }
import ./holders { Holder, HolderSearch, are_distinct, count_with_word, min_passage_size }
import ./span { Span }
import ./spelling
import ./stitch { Draft, two_thirds }
import ./stock { StockPhrases, min_own_words }

// A passage holds no text. For each of its words, `sources` has a position in the corpus. It only
// has a `letter` if it was supplied.
pub data Passage {
  sources: List<Size>,
  holders: List<Holder>,
  supporter_count: Int,
  letter: Letter? = none,
}

pub fn Passage.of_letter(take letter: Letter, take found: List<Holder>) -> Passage {
  sources: List<Size> = List.filled_by(letter.span.size(), offset => letter.span.start + offset)
  supporter_count = found.count(holder => holder.is_supporter)
  Passage { sources, holders: found, supporter_count, letter }
}

// It has just the letter's own words, whatever its holders sent.
pub spec fn Passage.is_letter(self, letter: Letter) -> Bool {
  @letter == letter
    and @sources.size == letter.span.end - letter.span.start
    and every offset, source in @sources { source == letter.span.start + offset }
}

// This many different responses support the passage, and as many have each one of its words.
pub spec fn Passage.is_shared_by(self, responses: Int) -> Bool {
  are_distinct(@holders)
    and @supporter_count == @holders.count(holder => holder.is_supporter)
    and @supporter_count >= responses
    and every offset in 0..@sources.size { count_with_word(@holders, offset) >= responses }
}

// Gives a holder other matches, if those have all of the passage's words that it had. Returns
// whether they do.
pub fn Passage.rematch(edit self, holder: Size, take matches: List<Match>) -> Bool {
  proved require are_apart(matches)
  claim @is_rematched(old self)

  loses_nothing = offsets_in(matches).has_all(offsets_in(@holders[holder].matches))
  prove if loses_nothing and are_distinct(@holders) {
    any found in matches { has_word(found, @holders[holder].matches[0].offset) }
  }

  if loses_nothing { @holders[holder].matches = matches }
  loses_nothing
}

// Adds those who aren't holders yet, and marks the words that they take.
fn Passage.add_holders(edit self, found: [Holder], edit taken: [Bool]) {
  proved require are_distinct(found)
  claim @letter == old @letter
  claim every responses: Int {
    if (old self).is_shared_by(responses) { @is_shared_by(responses) }
  }

  known = Set.of(@holders.map(holder => holder.response))
  added = found.filter(holder => not known.has(holder.response))
  take_words(added, edit taken)
  @supporter_count += added.count(holder => holder.is_supporter)
  @holders.append(added)
  @holders.sort_by_int(holder => holder.response)
}

// A supplied letter stays as it was typed.
pub fn Passage.respell(edit self, corpus: Corpus) {
  claim @is_rematched(old self)

  if @letter is none {
    @sources = spelling.usual_sources(corpus, @sources.size, @holders)
  }
}

fn offsets_in(matches: [Match]) -> Set<Int> {
  claim every offset: Int {
    result.has(offset) == any found in matches { has_word(found, offset) }
  }

  var offsets = Set<Int>()
  for found in matches {
    for offset in found.offset..found.offset + found.size { offsets.add(offset) }
  }

  offsets
}

// It's the earlier passage, with as many supporters, and none of its words has fewer holders.
pub spec fn Passage.is_rematched(self, earlier: Passage) -> Bool {
  @letter == earlier.letter
    and @sources.size == earlier.sources.size
    and (@letter is none or @sources == earlier.sources)
    and @supporter_count == earlier.supporter_count
    and @holders.count(holder => holder.is_supporter)
      == earlier.holders.count(holder => holder.is_supporter)
    and (if are_distinct(earlier.holders) { are_distinct(@holders) })
    and every offset: Int {
      count_with_word(@holders, offset) >= count_with_word(earlier.holders, offset)
    }
}

pub fn Passage.whole(self) -> Span { Span { start: 0, end: @sources.size } }

pub fn Passage.text_of(self, corpus: Corpus, span: Span) -> Text {
  var text = ""
  for source in @sources[span.start..span.end] { text.add(corpus.word_text(source)) }
  text.truncate(text.trim_end().size)
  text
}

// Unlike `text_of`, this leaves out a blank that's before or after the words.
pub fn Passage.citation(self, corpus: Corpus, span: Span) -> Text {
  if @letter is some(letter) { corpus.citation(letter, span) } else { @text_of(corpus, span) }
}

// A run to start a draft from, and how many responses had it free when that was last counted.
data Seed { run: Run, count: Int }

type Chooser {
  corpus: read Corpus,
  common: read CommonRuns,
  search: HolderSearch,
  taken: List<Bool>,
  stock: StockPhrases,
  passages: List<Passage> = [],
  with_stock: List<(Size, Draft)> = [],  // the passages that have a stock phrase
}
  claim every passage in @passages {
    passage.is_shared_by(@common.min_supporters) and passage.letter is none
  }

// Returns the passages among the words that aren't taken yet, starting with the one that has the
// most supporters. With no list, none are.
pub fn find(corpus: Corpus, common: CommonRuns, take taken: List<Bool> = []) -> List<Passage> {
  // Nothing is shared for being repeated within one response, since that's still one holder.
  claim every passage in result {
    passage.is_shared_by(common.min_supporters) and passage.letter is none
  }

  taken.grow_to(corpus.words.size, false)
  (search, stock) = (HolderSearch.new(corpus), StockPhrases.new(common.run_size))
  var chooser = Chooser { corpus, common, search, taken, stock }

  chooser.try_every_seed()
  chooser.find_stock_quotes()
  var passages = take chooser.passages
  passages.sort_by_int(passage => -passage.supporter_count)
  passages
}

fn Chooser.try_every_seed(edit self) {
  all_seeds = List.filled_by(@common.count(), run => {
    Seed { run: u32(run), count: @common.occurrences(u32(run)).size }
  })

  var seeds = Heap.of(all_seeds, goes_first), is_spent = List.filled(@common.count(), false)
  while seeds.pop(goes_first) is some(seed) {
    if is_spent[seed.run] { continue }
    occurrences = stitch.free_occurrences(@common, @taken, seed.run)
    if occurrences.size < @common.min_supporters { continue }
    if occurrences.size < seed.count {
      seeds.push(Seed { ..seed, count: occurrences.size }, goes_first)
      continue
    }

    draft = stitch.draft(@corpus, @common, @taken, occurrences)
    if draft.words.size < min_passage_size(@common.run_size) { continue }
    if @try_draft(draft, seed) {
      seeds.push(seed, goes_first)  // It may be in a part of the draft that was dropped.
    } else {
      // Each of these would lead to the same draft again, which would take quadratic time.
      for run in draft.runs { is_spent[run] = true }
    }
  }
}

fn goes_first(a: Seed, b: Seed) -> Bool { (-a.count, a.run) < (-b.count, b.run) }

// Returns whether any passage came of it.
fn Chooser.try_draft(edit self, draft: Draft, seed: Seed) -> Bool {
  if is_mostly_stock(@common, draft, seed.count) { return false }

  // If several letters have the seed, or one has it twice, the writers are at different places and
  // outvote each other. The draft may then be half of a letter, so try again from one of its own
  // runs.
  own = stitch.free_occurrences(@common, @taken, draft.typical_run(@common))
  if own.size >= @common.min_supporters {
    second = stitch.draft(@corpus, @common, @taken, own)
    is_better = own.size < two_thirds(seed.count) or second.runs.count(run => run == seed.run) > 1
    if is_better and @settle(second) { return true }
  }

  @settle(draft)
}

// A draft that's mostly stock phrases would be lined up with everyone who has those, which have
// already been tried as seeds themselves.
fn is_mostly_stock(common: CommonRuns, draft: Draft, writers: Int) -> Bool {
  common.occurrences(draft.typical_run(common)).size > holders.stock_phrase_factor * writers
}

// Cuts the draft down to the parts that its holders agree on, and makes each of them a passage.
// Returns false if there are none.
fn Chooser.settle(edit self, take whole: Draft) -> Bool {
  passages_before = @passages.size
  var drafts: List<Draft> = [whole]
  while drafts.pop() is some(draft) {
    found = @find_writers(draft)
    parts = @parts_of(draft, found)
    if parts == [draft.whole()] {
      if @is_genuine(draft, found) { @accept(draft, found) }
    } else if @learn_stock_phrases(draft, found, parts) {
      drafts.push(draft)
    } else {
      for part in reverse parts { drafts.push(draft.part(part)) }
    }
  }

  @passages.size > passages_before
}

fn Chooser.find_writers(edit self, draft: Draft) -> List<Holder> {
  claim are_distinct(result)

  // Or else everyone with the phrase would be lined up again, for each letter that has it.
  if @stock.covers(draft) { return [] }
  @stock.writers(draft, @search.find(@corpus, @common, @taken, draft))
}

fn Chooser.parts_of(self, draft: Draft, found: [Holder]) -> List<Span> {
  proved require are_distinct(found)

  as_sent = holders.with_taken_ends(@corpus, @taken, draft, found)
  agreement.agreed_parts(@common, draft.words.size, found, as_sent)
}

// Looks for stock phrases that divide the draft into these parts, and returns whether it kept any.
// They're only kept if that makes the draft whole, or if it would otherwise be lost.
fn Chooser.learn_stock_phrases(edit self, draft: Draft, found: [Holder], parts: [Span]) -> Bool {
  proved require are_distinct(found)

  var phrase = @dividing_phrase(draft, found, parts) else return false
  is_lost = not parts.any(part => @would_give_passage(draft.part(part), found.size))
  var learned = List<Run>()
  loop {
    learned.append(@stock.add(phrase))
    writers = @stock.writers(draft, copy found)
    remaining = @parts_of(draft, writers)
    if remaining == [draft.whole()] { return true }
    phrase = @dividing_phrase(draft, writers, remaining) else break
  }

  if not is_lost { @stock.forget(learned) }
  is_lost
}

// If passers-by are what divides the draft into these parts, returns the words that most of them
// have, unless those are a passage themselves.
fn Chooser.dividing_phrase(edit self, draft: Draft, found: [Holder], parts: [Span]) -> Draft? {
  proved require are_distinct(found)

  passers_by = found.filter(holder => @stock.is_passer_by(draft, holder))
  counts = agreement.holder_counts(draft.words.size, passers_by)
  phrase = draft.part(try @stock.next_candidate(draft, counts))

  // A stock phrase is much more popular than the letter that has it.
  popularity = try phrase.sorted_counts(@common).last()
  if found.size - passers_by.size >= two_thirds(popularity) { return none }

  undisturbed = @parts_of(draft, found.filter(holder => not @stock.is_passer_by(draft, holder)))
  if undisturbed.is_empty() or undisturbed == parts { return none }

  if @would_give_passage(phrase, found.size) { none } else { phrase }
}

// Returns whether any passage would come of settling these words, which are a part of a draft that
// has this many holders. It takes no words.
fn Chooser.would_give_passage(edit self, whole: Draft, holder_count: Int) -> Bool {
  is_too_short = whole.words.size < min_passage_size(@common.run_size)
  if is_too_short or is_mostly_stock(@common, whole, holder_count) { return false }

  var drafts: List<Draft> = [whole]
  while drafts.pop() is some(draft) {
    found = @find_writers(draft)
    parts = @parts_of(draft, found)
    if parts != [draft.whole()] {
      for part in parts { drafts.push(draft.part(part)) }
    } else if @is_genuine(draft, found) {
      return true
    }
  }

  false
}

// Whoever only has a passage's stock phrase quotes it. That waits until every passage has been
// chosen, since the phrase may be a part of their own letter.
fn Chooser.find_stock_quotes(edit self) {
  var searched = Set<Run>()
  for (number, draft) in replace(edit @with_stock, []) {
    unsearched = Set.of(draft.runs.filter(run => not searched.has(run)))
    searched.add_all(unsearched)
    found = @search.find(@corpus, @common, @taken, draft, unsearched)
    @passages[number].add_holders(found, edit @taken)
  }
}

fn Chooser.is_genuine(self, draft: Draft, found: [Holder]) -> Bool {
  found.count(holder => holder.is_supporter) >= @common.min_supporters
    and (not is_minority_wording(@common, draft, found)
      or is_letter_with_stock_phrase(@corpus, @common, draft, found))
}

// A popular text may fail to be a passage, as when it's too short. The few who inserted a word in
// it mustn't then have their version taken for the shared one. That shows in the draft's runs,
// which many more responses have than hold the draft. If it's only just long enough, one run is a
// sign.
fn is_minority_wording(common: CommonRuns, draft: Draft, found: [Holder]) -> Bool {
  counts = draft.sorted_counts(common)
  is_barely_long_enough = draft.words.size <= min_passage_size(common.run_size) + 1
  rank = if is_barely_long_enough { counts.size - 1 } else { counts.size / 2 }
  found.size < two_thirds(counts[rank])
}

// A short letter may have popular runs just because it opens with "I am writing to object". It's
// then sent as whole sentences, and has more words of its own than an inserted "do not" would be.
fn is_letter_with_stock_phrase(
  corpus: Corpus,
  common: CommonRuns,
  draft: Draft,
  found: [Holder],
) -> Bool {
  var stock_words = Set<Word>()
  for offset, run in draft.runs {
    if found.size < two_thirds(common.occurrences(run).size) {
      stock_words.extend(draft.words[offset..offset + common.run_size])
    }
  }

  as_sentences = found.count(holder => {
    sent = holder.matches[0].in_response()
    sent.size() == draft.words.size
      and (sent.start == 0 or corpus.ends_sentence(sent.start - 1))
      and corpus.ends_sentence(sent.end - 1)
  })

  own_words = draft.words.count(word => not stock_words.has(word))
  own_words >= min_own_words and as_sentences >= common.min_supporters
}

fn Chooser.accept(edit self, draft: Draft, take found: List<Holder>) {
  proved require are_distinct(found)
  proved require found.count(holder => holder.is_supporter) >= @common.min_supporters
  proved require every offset in 0..draft.words.size {
    count_with_word(found, offset) >= @common.min_supporters
  }

  take_words(found, edit @taken)
  if @stock.is_in(draft) { @with_stock.push((@passages.size, draft)) }
  sources = spelling.usual_sources(@corpus, draft.words.size, found)
  supporter_count = found.count(holder => holder.is_supporter)
  @passages.push(Passage { sources, holders: found, supporter_count })
}

fn take_words(found: [Holder], edit taken: [Bool]) {
  for holder in found {
    for each_match in holder.matches {
      taken[each_match.position..each_match.position + each_match.size].fill(true)
    }
  }
}
