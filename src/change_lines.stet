// Puts each of a response's changes into words, as one line of the report.
import ./accounts { Excerpt }
import ./changes { Change }
import ./citations
import ./corpus { Corpus }
import ./fills { Fill }
import ./lines { one_line }
import ./passages { Passage }
import ./repeats { Repeats, held_passages }
import ./separation { Separation }

// It writes the lines of one response.
pub type LineWriter {
  corpus: read Corpus,
  passages: [Passage],
  repeats: read Repeats,
  supported: [Size],
  held: List<Size>,
}

pub fn LineWriter.new(
  corpus: Corpus,
  separation: Separation,
  repeats: Repeats,
  response: Size,
) -> LineWriter {
  LineWriter {
    corpus,
    passages: separation.passages,
    repeats,
    supported: separation.accounts[response].supported,
    held: held_passages(separation.accounts[response]),
  }
}

pub fn LineWriter.line(self, change: Change) -> Text {
  // Whatever a writer typed, a change is just one line, and an addition's ends with their words.
  claim result.size > 6
    and result[result.size - 1] == '\n'
    and is_printable(result.bytes[..result.size - 1])
  claim if change is :added(own, _, _) | :filled(own, _) {
    result.ends_with(": {one_line(@corpus.text_of(own))}\n")
  }

  "      {@describe(change)}\n"
}

fn LineWriter.describe(self, change: Change) -> Text {
  match change {
    :added(own, before, after) =>
      "{@introduce_own(before, after)}: {one_line(@corpus.text_of(own))}"
    :filled(own, fill) => "filled in {@blank(fill)}: {one_line(@corpus.text_of(own))}"
    :inserted(excerpt, before, after) => @added_from(excerpt, before, after)
    :joined(excerpt, join) => @added_from(excerpt, join.before, join.after)
    :left_out(excerpt) => "left out of {@cite(excerpt)}"
    :moved(excerpt) => "moved within {@cite(excerpt)}"
    :quoted(excerpt) => "quoted from {@cite(excerpt)}"
  }
}

fn LineWriter.blank(self, fill: Fill) -> Text {
  label = one_line(fill.label(@passages))
  number = @repeats.blank_number(fill, @supported) else return label
  "{label} (passage {fill.passage + 1}, blank {number})"
}

fn LineWriter.introduce_own(self, before: Excerpt?, after: Excerpt?) -> Text {
  if before is none and after is none { "wrote" } else { "added {@cite_beside(before, after)}" }
}

fn LineWriter.added_from(self, excerpt: Excerpt, before: Excerpt?, after: Excerpt?) -> Text {
  "added from {reference(excerpt)}, {@cite_beside(before, after)}: {@abridged(excerpt)}"
}

// Says where an addition is by the shared words beside it, and by a word's number if those aren't
// enough.
fn LineWriter.cite_beside(self, before: Excerpt?, after: Excerpt?) -> Text {
  cited = citations.beside(before, after)
  by_words = match cited {
    (none, none) => panic("an addition has shared words beside it")
    (none, some(next)) => "before “{@words(next)}”"
    (some(previous), none) => "after “{@words(previous)}”"
    (some(previous), some(next)) => "between “{@words(previous)}” and “{@words(next)}”"
  }

  if @is_unique(cited.0) or @is_unique(cited.1) { return by_words }
  if before is some(previous) {
    return "{by_words} (passage {previous.passage + 1}, after word {previous.span.end})"
  }

  next = after else panic("an addition has shared words beside it")
  "{by_words} (passage {next.passage + 1}, before word {next.span.start + 1})"
}

fn LineWriter.is_unique(self, cited: Excerpt?) -> Bool {
  cited is some(excerpt) and not @repeats.is_ambiguous(@corpus, @passages, excerpt, @held)
}

fn LineWriter.cite(self, excerpt: Excerpt) -> Text { "{reference(excerpt)}: {@abridged(excerpt)}" }

fn reference(excerpt: Excerpt) -> Text {
  span = excerpt.span
  numbers = if span.size() == 1 { "word {span.end}" } else { "words {span.start + 1}-{span.end}" }
  "passage {excerpt.passage + 1}, {numbers}"
}

fn LineWriter.abridged(self, excerpt: Excerpt) -> Text {
  (first, last) = citations.ends_of(excerpt) else return @words(excerpt)
  "{@words(first)} […] {@words(last)}"
}

fn LineWriter.words(self, excerpt: Excerpt) -> Text {
  one_line(@passages[excerpt.passage].citation(@corpus, excerpt.span))
}

// The rest of this file defines the terms that the claims use.

spec fn is_printable(text: [u8]) -> Bool {
  every byte in text { byte >= ' ' and byte != 127 }
}
