// Learns the stock phrases, and keeps them from splitting the passages that have them.
//
// A stock phrase is one that many quote but that has turned out to be no passage, such as "I am
// writing to object to the proposed closure of". Those who only have such a phrase are passers-by,
// and get no say in a draft that has it too.
part of chooser

type StockPhrases { run_size: RunSize, runs: Set<Run> = Set() }

// Looks for stock phrases that divide the draft into these parts, and returns whether it kept any.
// They're only kept if that makes the draft whole, or if it would otherwise be lost.
fn Chooser.learn_stock_phrases(edit self, draft: Draft, found: [Holder], parts: [Span]) -> Bool {
  proved require are_distinct(found)

  var phrase = @dividing_phrase(draft, found, parts) else return false
  is_lost = not parts.any(part => @would_give_passage(draft.part(part), found.size))
  var learned = List<Run>()
  loop {
    learned.append(@stock.add(phrase))
    writers = @stock.writers(draft, copy found)
    remaining = @parts_of(draft, writers)
    if remaining == [draft.whole()] { return true }
    phrase = @dividing_phrase(draft, writers, remaining) else break
  }

  if not is_lost { @stock.forget(learned) }
  is_lost
}

// If passers-by are what divides the draft into these parts, returns the words that most of them
// have, unless those are a passage themselves.
fn Chooser.dividing_phrase(edit self, draft: Draft, found: [Holder], parts: [Span]) -> Draft? {
  proved require are_distinct(found)

  passers_by = found.filter(holder => @stock.is_passer_by(draft, holder))
  counts = agreement.holder_counts(draft.words.size, passers_by)
  phrase = draft.part(try @stock.next_candidate(draft, counts))

  // A stock phrase is much more popular than the passage that has it.
  popularity = try phrase.sorted_counts(@common).last()
  if found.size - passers_by.size >= two_thirds(popularity) { return none }

  undisturbed = @parts_of(draft, found.filter(holder => not @stock.is_passer_by(draft, holder)))
  if undisturbed.is_empty() or undisturbed == parts { return none }

  if @would_give_passage(phrase, found.size) { none } else { phrase }
}

// Whoever only has a passage's stock phrase quotes it. That waits until every passage has been
// chosen, since the phrase may be a part of a passage of their own.
fn Chooser.find_stock_quotes(edit self) {
  var searched = Set<Run>()
  for (number, draft) in replace(edit @with_stock, []) {
    unsearched = Set.of(draft.runs.filter(run => not searched.has(run)))
    searched.add_all(unsearched)
    found = @search.find(@corpus, @common, @taken, draft, unsearched)
    @passages[number].add_holders(found, edit @taken)
  }
}

fn StockPhrases.new(run_size: RunSize) -> StockPhrases { StockPhrases { run_size } }

// Returns the runs that are new.
fn StockPhrases.add(edit self, phrase: Draft) -> List<Run> {
  phrase.runs.filter(run => @runs.add(run))
}

fn StockPhrases.forget(edit self, runs: [Run]) {
  for run in runs { @runs.swap_remove(run) }
}

fn StockPhrases.is_in(self, draft: Draft) -> Bool { draft.runs.any(run => @runs.has(run)) }

fn StockPhrases.covers(self, draft: Draft) -> Bool {
  @is_in(draft) and @own_words(draft).count(is_own => is_own) < min_own_words
}

// Returns the holders who have more of the draft than its stock phrases.
fn StockPhrases.writers(self, draft: Draft, take found: List<Holder>) -> List<Holder> {
  proved require are_distinct(found)
  claim are_distinct(result)

  if not @is_in(draft) { return found }
  own = @own_words(draft)
  found.retain(holder => {
    holder.matches.sum(sent => own[sent.offset..][..sent.size].count(is_own => is_own))
      >= min_own_words
  })

  found
}

// Someone who only has a passage's worth here and there may never have seen the rest. That goes
// for a supporter too, since a stock phrase can be half of a short draft.
fn StockPhrases.is_passer_by(self, draft: Draft, holder: Holder) -> Bool {
  proved require are_apart(holder.matches)

  holder.matches.sum(sent => sent.size) < two_thirds(draft.words.size)
    and long_quotes(holder.matches, min_passage_size(@run_size)) == holder.matches
}

// Returns the words that are most popular, given how many have each, if they make a run. Known
// stock phrases can be a part of them, but not all.
fn StockPhrases.next_candidate(self, draft: Draft, counts: [Int]) -> Span? {
  own = @own_words(draft)
  peak =
    try List.filled_by(counts.size, i => if own[i] { counts[i] } else { 0 }).find_max_by(n => n)
  if not own[peak] or counts[peak] == 0 { return none }

  needed = two_thirds(counts[peak])
  start = counts[..peak].find_last_where(count => count < needed).map(at => at + 1) else 0
  end = counts[peak..].find_where(count => count < needed).map(at => peak + at) else counts.size
  if end - start >= @run_size { Span { start, end } } else { none }
}

// Returns whether each of the draft's words is outside the stock phrases.
fn StockPhrases.own_words(self, draft: Draft) -> List<Bool> {
  var own = List.filled(draft.words.size, true)
  for offset, run in draft.runs {
    if @runs.has(run) { own[offset..offset + @run_size].fill(false) }
  }

  own
}
