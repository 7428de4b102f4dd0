// Finds the citations and the blanks' labels that could mean more than one place in a response.
import ./accounts { Account, Excerpt }
import ./changes { Change }
import ./citations { citation_size }
import ./corpus { Corpus, Word }
import ./fills { Fill }
import ./lines { one_line }
import ./passages { Passage }
import ./span { Span }

// A citation's words. A short one is padded with a number that no word has.
type Phrase = [Word; citation_size]

// The passage that has a phrase or a label, once for each time that it does, in order.
type Uses = List<Size>

data Numbered { number: Size, label: Text }

pub type Repeats {
  phrases: Map<Phrase, Uses> = Map(),  // just those that are cited
  labels: Map<Text, Uses> = Map(),
  blanks: Map<Fill, Numbered> = Map(),
}

pub fn Repeats.find(corpus: Corpus, passages: [Passage], all_changes: [List<Change>]) -> Repeats {
  var repeats = Repeats {}, sizes = Set<Size>()
  for listed in all_changes {
    for change in listed {
      (before, after) = change.placed_by()
      (previous, next) = citations.beside(before, after)
      for citation in [previous, next] {
        cited = citation else continue
        _ = repeats.phrases.get_or_insert(phrase(corpus, passages, cited), [])
        sizes.add(cited.span.size())
      }
    }
  }

  for number, passage in passages {
    for size in sizes {
      for end in size..=passage.sources.size {
        excerpt = Excerpt { passage: number, span: Span { start: end - size, end } }
        edit uses = repeats.phrases.get(phrase(corpus, passages, excerpt)) else continue
        uses.push(number)
      }
    }

    letter = passage.letter else continue
    for i, MapEntry { key: offset, value: blank } in letter.blanks.entry_list() {
      label = one_line(blank.label)
      repeats.labels.get_or_insert(label, []).push(number)
      repeats.blanks[Fill { passage: number, offset }] = Numbered { number: i + 1, label }
    }
  }

  repeats
}

// Returns the passages that the response has words of, in order.
pub fn held_passages(account: Account) -> List<Size> {
  var held = account.pieces.filter_map(piece => piece.copy_of?.passage).sorted()
  held.dedup()
  held
}

// Returns whether the held passages have a citation's words more than once.
pub fn Repeats.is_ambiguous(
  self,
  corpus: Corpus,
  passages: [Passage],
  cited: Excerpt,
  held: [Size],
) -> Bool {
  uses = @phrases.get(phrase(corpus, passages, cited)) else panic("every citation was looked for")
  are_several_among(uses, held)
}

// Returns a blank's number in its letter, if the supported letters have another with its label.
pub fn Repeats.blank_number(self, fill: Fill, supported: [Size]) -> Size? {
  blank = @blanks.get(fill) else panic("only a blank is filled")
  uses = @labels.get(blank.label) else panic("every label was listed")
  if are_several_among(uses, supported) { blank.number } else { none }
}

fn phrase(corpus: Corpus, passages: [Passage], excerpt: Excerpt) -> Phrase {
  var words: Phrase = [u32.max_value(); citation_size]
  for i, source in passages[excerpt.passage].sources[excerpt.span.start..excerpt.span.end] {
    words[i] = corpus.words[source]
  }

  words
}

// Thousands of passages may open alike, and one response may have thousands. So this steps through
// both lists by binary search.
fn are_several_among(uses: [Size], passages: [Size]) -> Bool {
  var at = 0, count = 0
  while count < 2 and uses.get(at) is some(used) {
    next = passages.get(passages.partition_point(passage => passage < used)) else break
    if next == used {
      count += 1
      at += 1
    } else {
      at = uses.partition_point(other => other < next)
    }
  }

  count == 2
}
