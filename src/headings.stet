// Words the parts of the report that aren't changes: the totals, each passage, the headings and the
// lists of names.
import ./corpus { Corpus }
import ./lines { one_line }
import ./passages { Passage }
import ./separation { Group, Separation }

const names_per_line = 10

pub fn totals(corpus: Corpus, separation: Separation) -> Text {
  (words, shared) = (corpus.response_word_count(), separation.shared_word_count())
  "{counted(corpus.responses.size, "response")}, {counted(words, "word")}: "
    + "{shared.with_commas()} shared and {(words - shared).with_commas()} individual\n"
}

pub fn passage_text(corpus: Corpus, separation: Separation, index: Size, passage: Passage) -> Text {
  name = if passage.letter is some(letter) { " ({one_line(letter.name)})" } else { "" }
  var text = "\nPASSAGE {index + 1}{name}: {support(separation, passage)}\n"
  for line in passage.text_of(corpus, passage.whole()).lines() {
    text.add(if line.is_blank() { "\n" } else { "    {one_line(line)}\n" })
  }

  text
}

fn support(separation: Separation, passage: Passage) -> Text {
  supporters = passage.supporter_count
  (unchanged, filled_in) =
    (separation.unchanged_count(passage), separation.filled_in_count(passage))
  quoters = passage.holders.size - supporters
  text = "{counted(supporters, "supporter")}, {unchanged.with_commas()} word for word"
    + (if filled_in == 0 { "" } else { ", {filled_in.with_commas()} only filled in" })
    + " and {(supporters - unchanged - filled_in).with_commas()} with changes"
  if quoters == 0 { text } else { "{text}; quoted in part by {quoters.with_commas()} more" }
}

pub fn of_group(index: Size, group: Group) -> Text {
  "\nGROUP {index + 1}: {counted(group.responses.size, "response")} with {contents(group)}\n"
}

fn contents(group: Group) -> Text {
  numbers = group.passages.map(index => "{index + 1}").join(", ")
  match group.passages.size {
    0 => "no passage"
    1 => "passage {numbers}"
    else => "passages {numbers}"
  }
}

pub fn only_filled_in(responses: Int) -> Text {
  "  ONLY FILLED IN: {counted(responses, "response")}\n"
}

pub fn list_names(corpus: Corpus, responses: [Size]) -> Text {
  claim every response in responses { result.contains(one_line(corpus.responses[response].name)) }

  var text = if responses.size > 1 { "  {counted(responses.size, "response")}: " } else { "  " }
  for i, response in responses {
    invariant every done in responses[..i] { text.contains(one_line(corpus.responses[done].name)) }

    comma = if i == 0 { "" } else if i % names_per_line == 0 { ",\n  " } else { ", " }
    append_name(edit text, comma, one_line(corpus.responses[response].name))
  }

  text + "\n"
}

fn append_name(edit text: Text, comma: Str, name: Str) {
  claim text.contains(name)
  claim every earlier: Text {
    if (old text).contains(earlier) { text.contains(earlier) }
  }

  text.add(comma)
  text.add(name)
}

fn counted(count: Int, noun: Str) -> Text {
  "{count.with_commas()} {noun}{if count == 1 { "" } else { "s" }}"
}
