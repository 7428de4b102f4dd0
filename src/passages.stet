// A text that's reported as shared, with the responses that hold it. It's either a supplied letter,
// or was found among the responses.
import ./align { Match, are_apart, has_word }
import ./corpus { Corpus, Letter }
import ./holders { Holder, are_distinct, count_with_word }
import ./span { Span }
import ./spelling
import ./templates { Template }

// A passage holds no text. For each of its words, `sources` has a position in the corpus. It only
// has a `letter` if it was supplied.
pub data Passage {
  sources: List<Size>,
  holders: List<Holder>,
  supporter_count: Int,
  letter: Letter? = none,
}

pub fn Passage.of_letter(take letter: Letter, take found: List<Holder>) -> Passage {
  sources: List<Size> = List.filled_by(letter.span.size(), offset => letter.span.start + offset)
  supporter_count = found.count(holder => holder.is_supporter)
  Passage { sources, holders: found, supporter_count, letter }
}

// It has just the letter's own words, whatever its holders sent.
pub spec fn Passage.is_letter(self, letter: Letter) -> Bool {
  @letter == letter
    and @sources.size == letter.span.end - letter.span.start
    and every offset, source in @sources { source == letter.span.start + offset }
}

// This many different responses support the passage, and as many have each one of its words.
pub spec fn Passage.is_shared_by(self, responses: Int) -> Bool {
  are_distinct(@holders)
    and @supporter_count == @holders.count(holder => holder.is_supporter)
    and @supporter_count >= responses
    and every offset in 0..@sources.size { count_with_word(@holders, offset) >= responses }
}

// Gives a holder other matches, if those have all of the passage's words that it had. Returns
// whether they do.
pub fn Passage.rematch(edit self, holder: Size, take matches: List<Match>) -> Bool {
  proved require are_apart(matches)
  claim @is_rematched(old self)

  loses_nothing = offsets_in(matches).has_all(offsets_in(@holders[holder].matches))
  prove if loses_nothing and are_distinct(@holders) {
    any found in matches { has_word(found, @holders[holder].matches[0].offset) }
  }

  if loses_nothing { @holders[holder].matches = matches }
  loses_nothing
}

// Adds those who aren't holders yet, and marks the words that they take.
pub fn Passage.add_holders(edit self, found: [Holder], edit taken: [Bool]) {
  proved require are_distinct(found)
  claim @letter == old @letter
  claim every responses: Int {
    if (old self).is_shared_by(responses) { @is_shared_by(responses) }
  }

  known = Set.of(@holders.map(holder => holder.response))
  added = found.filter(holder => not known.has(holder.response))
  for holder in added { align.mark_taken(holder.matches, edit taken) }
  @supporter_count += added.count(holder => holder.is_supporter)
  @holders.append(added)
  @holders.sort_by_int(holder => holder.response)
}

// A supplied letter stays as it was typed.
pub fn Passage.respell(edit self, corpus: Corpus) {
  claim @is_rematched(old self)

  if @letter is none {
    @sources = spelling.usual_sources(corpus, @sources.size, @holders)
  }
}

fn offsets_in(matches: [Match]) -> Set<Int> {
  claim every offset: Int {
    result.has(offset) == any found in matches { has_word(found, offset) }
  }

  var offsets = Set<Int>()
  for found in matches {
    for offset in found.offset..found.offset + found.size { offsets.add(offset) }
  }

  offsets
}

// It's the earlier passage, with as many supporters, and none of its words has fewer holders.
pub spec fn Passage.is_rematched(self, earlier: Passage) -> Bool {
  @letter == earlier.letter
    and @sources.size == earlier.sources.size
    and (@letter is none or @sources == earlier.sources)
    and @supporter_count == earlier.supporter_count
    and @holders.count(holder => holder.is_supporter)
      == earlier.holders.count(holder => holder.is_supporter)
    and (if are_distinct(earlier.holders) { are_distinct(@holders) })
    and every offset: Int {
      count_with_word(@holders, offset) >= count_with_word(earlier.holders, offset)
    }
}

pub fn Passage.whole(self) -> Span { Span { start: 0, end: @sources.size } }

pub fn Passage.template(self, corpus: Corpus) -> Template {
  if @letter is some(letter) { return Template.of_letter(corpus, letter) }
  Template.without_blanks(@sources.map(source => corpus.words[source]))
}

pub fn Passage.text_of(self, corpus: Corpus, span: Span) -> Text {
  var text = ""
  for source in @sources[span.start..span.end] { text.add(corpus.word_text(source)) }
  text.truncate(text.trim_end().size)
  text
}

// Unlike `text_of`, this leaves out a blank that's before or after the words.
pub fn Passage.citation(self, corpus: Corpus, span: Span) -> Text {
  if @letter is some(letter) { corpus.citation(letter, span) } else { @text_of(corpus, span) }
}
