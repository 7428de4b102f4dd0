// The report for officials: each passage once, and then each group with what its writers changed.
import printf
import unicode
import ./accounts { Excerpt }
import ./changes { Change }
import ./corpus { Corpus }
import ./passages { Passage }
import ./separation { Group, Separation }
import ./span { Span }

// This many of a passage's words are enough to find a place in it.
const context_size = 4
const names_per_line = 10

pub fn write<E>(corpus: Corpus, separation: Separation, add: fn(Str) fails E) {
  shared = separation.shared_word_count()
  add("{counted(corpus.responses.size, "response")}, {counted(corpus.words.size, "word")}: ")
  add("{shared.with_commas()} shared and {(corpus.words.size - shared).with_commas()} individual\n")

  for index, passage in separation.passages {
    add("\nPASSAGE {index + 1}: {support(separation, passage)}\n")
    for line in passage.text_of(corpus, passage.whole()).lines() {
      add(if line.is_blank() { "\n" } else { "    {one_line(line)}\n" })
    }
  }

  describer = Describer { corpus, passages: separation.passages }
  for index, group in separation.groups {
    add("\nGROUP {index + 1}: {counted(group.responses.size, "response")} with {contents(group)}\n")

    // Responses with the same changes are listed together, so that those are only read once.
    var by_description = Map<Text, List<Size>>()
    for response in group.responses {
      description = describer.describe_all(separation.changes[response], group)
      by_description.get_or_insert(description, []).push(response)
    }

    var entries = by_description.into_list()
    entries.sort_by_int(((_, responses)) => -responses.size)
    for (description, responses) in entries {
      add(list_names(corpus, responses))
      add(description)
    }
  }
}

fn support(separation: Separation, passage: Passage) -> Text {
  supporters = passage.supporter_count()
  unchanged = separation.unchanged_count(passage)
  quoters = passage.holders.size - supporters
  text = "{counted(supporters, "supporter")}, {unchanged.with_commas()} word for word and "
    + "{(supporters - unchanged).with_commas()} with changes"
  if quoters == 0 { text } else { "{text}; quoted in part by {quoters.with_commas()} more" }
}

fn contents(group: Group) -> Text {
  numbers = group.passages.map(index => "{index + 1}").join(", ")
  match group.passages.size {
    0 => "no passage"
    1 => "passage {numbers}"
    else => "passages {numbers}"
  }
}

fn list_names(corpus: Corpus, responses: [Size]) -> Text {
  var text = if responses.size > 1 { "  {counted(responses.size, "response")}: " } else { "  " }
  for i, response in responses {
    if i > 0 {
      text.add(if i % names_per_line == 0 { ",\n  " } else { ", " })
    }

    text.add(one_line(corpus.responses[response].name))
  }

  text + "\n"
}

type Describer { corpus: read Corpus, passages: [Passage] }

fn Describer.describe_all(self, changes: [Change], group: Group) -> Text {
  if changes.is_empty() {
    return if group.passages.is_empty() { "      blank\n" } else { "      word for word\n" }
  }

  changes.map(change => "      {@describe(change)}\n").join("")
}

fn Describer.describe(self, change: Change) -> Text {
  match change {
    :added(own, before, after) => "{@place(before, after)}: {one_line(@corpus.text_of(own))}"
    :inserted(excerpt, before, after) =>
      "added from {reference(excerpt)}, {@between(before, after)}: {@abridged(excerpt)}"
    :left_out(excerpt) => "left out of {@cite(excerpt)}"
    :moved(excerpt) => "moved within {@cite(excerpt)}"
    :quoted(excerpt) => "quoted from {@cite(excerpt)}"
  }
}

fn Describer.place(self, before: Excerpt?, after: Excerpt?) -> Text {
  match (before, after) {
    (none, none) => "wrote"
    (none, some(next)) => "added before “{@first_words(next)}”"
    (some(previous), none) => "added after “{@last_words(previous)}”"
    (some(previous), some(next)) => "added {@between(previous, next)}"
  }
}

fn Describer.between(self, before: Excerpt, after: Excerpt) -> Text {
  "between “{@last_words(before)}” and “{@first_words(after)}”"
}

fn Describer.cite(self, excerpt: Excerpt) -> Text { "{reference(excerpt)}: {@abridged(excerpt)}" }

fn reference(excerpt: Excerpt) -> Text {
  span = excerpt.span
  numbers = if span.size() == 1 { "word {span.end}" } else { "words {span.start + 1}-{span.end}" }
  "passage {excerpt.passage + 1}, {numbers}"
}

// The passage has already been printed, so a long excerpt is only given by its ends.
fn Describer.abridged(self, excerpt: Excerpt) -> Text {
  if excerpt.span.size() > 3 * context_size {
    "{@first_words(excerpt)} […] {@last_words(excerpt)}"
  } else {
    @words(excerpt, excerpt.span.start, excerpt.span.end)
  }
}

fn Describer.first_words(self, excerpt: Excerpt) -> Text {
  @words(excerpt, excerpt.span.start, min(excerpt.span.start + context_size, excerpt.span.end))
}

fn Describer.last_words(self, excerpt: Excerpt) -> Text {
  @words(excerpt, max(excerpt.span.end - context_size, excerpt.span.start), excerpt.span.end)
}

fn Describer.words(self, excerpt: Excerpt, start: Size, end: Size) -> Text {
  one_line(@passages[excerpt.passage].text_of(@corpus, Span { start, end }))
}

// The public writes this text, so it mustn't be able to add lines to the report or control a
// terminal.
fn one_line(text: Str) -> Text { printf.replace_control_chars(unicode.words(text).join(" ")) }

fn counted(count: Int, noun: Str) -> Text {
  "{count.with_commas()} {noun}{if count == 1 { "" } else { "s" }}"
}
