// Keeps track of the stock phrases that are long enough to quote, such as "I am writing to object
// to the proposed closure of", but have turned out to be no passage. Those who only have such a
// phrase get no say in a letter that has it too.
import ./align { are_apart }
import ./common_runs { Run }
import ./holders { Holder, are_distinct, long_quotes, min_passage_size }
import ./run_table { RunSize }
import ./span { Span }
import ./stitch { Draft, two_thirds }

// A letter has at least this many words that aren't in its stock phrases.
pub const min_own_words = 3

pub type StockPhrases { run_size: RunSize, runs: Set<Run> = Set() }

pub fn StockPhrases.new(run_size: RunSize) -> StockPhrases { StockPhrases { run_size } }

// Returns the runs that are new.
pub fn StockPhrases.add(edit self, phrase: Draft) -> List<Run> {
  phrase.runs.filter(run => @runs.add(run))
}

pub fn StockPhrases.forget(edit self, runs: [Run]) {
  for run in runs { @runs.swap_remove(run) }
}

pub fn StockPhrases.is_in(self, draft: Draft) -> Bool { draft.runs.any(run => @runs.has(run)) }

pub fn StockPhrases.covers(self, draft: Draft) -> Bool {
  @is_in(draft) and @own_words(draft).count(is_own => is_own) < min_own_words
}

// Returns the holders who have more of the draft than its stock phrases.
pub fn StockPhrases.writers(self, draft: Draft, take found: List<Holder>) -> List<Holder> {
  proved require are_distinct(found)
  claim are_distinct(result)

  if not @is_in(draft) { return found }
  own = @own_words(draft)
  found.retain(holder => {
    holder.matches.sum(sent => own[sent.offset..][..sent.size].count(is_own => is_own))
      >= min_own_words
  })

  found
}

// Someone who only has a passage's worth here and there may never have seen the letter. That goes
// for a supporter too, since a stock phrase can be half of a short letter.
pub fn StockPhrases.is_passer_by(self, draft: Draft, holder: Holder) -> Bool {
  proved require are_apart(holder.matches)

  holder.matches.sum(sent => sent.size) < two_thirds(draft.words.size)
    and long_quotes(holder.matches, min_passage_size(@run_size)) == holder.matches
}

// Returns the words that are most popular, given how many have each, if they make a run. Known
// stock phrases can be a part of them, but not all.
pub fn StockPhrases.next_candidate(self, draft: Draft, counts: [Int]) -> Span? {
  own = @own_words(draft)
  peak =
    try List.filled_by(counts.size, i => if own[i] { counts[i] } else { 0 }).find_max_by(n => n)
  if not own[peak] or counts[peak] == 0 { return none }

  needed = two_thirds(counts[peak])
  start = counts[..peak].find_last_where(count => count < needed).map(at => at + 1) else 0
  end = counts[peak..].find_where(count => count < needed).map(at => peak + at) else counts.size
  if end - start >= @run_size { Span { start, end } } else { none }
}

// Returns whether each of the draft's words is outside the stock phrases.
fn StockPhrases.own_words(self, draft: Draft) -> List<Bool> {
  var own = List.filled(draft.words.size, true)
  for offset, run in draft.runs {
    if @runs.has(run) { own[offset..offset + @run_size].fill(false) }
  }

  own
}
