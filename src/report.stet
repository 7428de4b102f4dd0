// The report for officials: each passage once, and then each group with what its writers changed.
import ./accounts { Excerpt }
import ./brief { ShortSize }
import ./changes { Change, are_only_fills }
import ./corpus { Corpus }
import ./fills { Fill }
import ./lines { one_line }
import ./passages { Passage }
import ./places { Place }
import ./repeats { Repeats, context_size, first_words, held_passages, last_words }
import ./separation { Group, Separation, are_groups_of }

const names_per_line = 10
const shortened_line = "      short additions not shown\n"

// A stretch of the report, and the responses that it lists. A heading or a passage lists none.
pub data Block { responses: List<Size> = [], text: Text }

// Returns the report, in the order that it's printed. It's a brief one if it's given a short size.
pub fn blocks(
  corpus: Corpus,
  separation: Separation,
  short_size: ShortSize? = none,
) -> List<Block> {
  proved require are_groups_of(separation.groups, separation.accounts)

  // Every response is listed exactly once, above the description of its own changes.
  claim every response: Int {
    times_listed(result, response) == Int(0 <= response < separation.accounts.size)
  }

  claim if Repeats.find(corpus, separation.passages, separation.changes) returns found {
    every block in result {
      every response in block.responses {
        if describe_response(corpus, separation, found, short_size, response) returns description {
          if list_names(corpus, block.responses) returns names { block.text == names + description }
        }
      }
    }
  }

  // Responses are only listed together if their changes are at the same places too.
  claim every block in result {
    have_same_places(corpus, separation, short_size, block.responses)
  }

  repeats = Repeats.find(corpus, separation.passages, separation.changes)
  var report: List<Block> = [Block { text: totals(corpus, separation) }]
  for index, passage in separation.passages {
    report.push(Block { text: passage_text(corpus, separation, index, passage) })
  }

  for index, group in separation.groups {
    invariant every response: Int {
      times_listed(report, response) == separation.groups[..index].sum(
        done => done.responses.count(member => member == response)
      )
    }

    members = counted(group.responses.size, "response")
    report.push(Block { text: "\nGROUP {index + 1}: {members} with {contents(group)}\n" })
    report.append(group_entries(corpus, separation, repeats, short_size, group.responses))
  }

  report
}

// Those who only filled in blanks come last, so that they don't bury the real changes.
fn group_entries(
  corpus: Corpus,
  separation: Separation,
  repeats: Repeats,
  short_size: ShortSize?,
  responses: [Size],
) -> List<Block> {
  claim every response: Int {
    times_listed(result, response) == responses.count(member => member == response)
  }

  claim every block in result {
    every response in block.responses {
      if describe_response(corpus, separation, repeats, short_size, response) returns description {
        if list_names(corpus, block.responses) returns names { block.text == names + description }
      }
    }
  }

  claim every block in result {
    have_same_places(corpus, separation, short_size, block.responses)
  }

  var others = List<Size>(), filled_in = List<Size>()
  for response in responses {
    if are_only_fills(separation.changes[response]) {
      filled_in.push(response)
    } else {
      others.push(response)
    }
  }

  var listed = entries(corpus, separation, repeats, short_size, others)
  if not filled_in.is_empty() {
    listed.push(Block { text: "  ONLY FILLED IN: {counted(filled_in.size, "response")}\n" })
    listed.append(entries(corpus, separation, repeats, short_size, filled_in))
  }

  listed
}

// Responses with the same changes at the same places are listed together, so that those are only
// read once.
fn entries(
  corpus: Corpus,
  separation: Separation,
  repeats: Repeats,
  short_size: ShortSize?,
  responses: [Size],
) -> List<Block> {
  claim every response: Int {
    times_listed(result, response) == responses.count(member => member == response)
  }

  claim every block in result {
    every response in block.responses {
      if describe_response(corpus, separation, repeats, short_size, response) returns description {
        if list_names(corpus, block.responses) returns names { block.text == names + description }
      }
    }
  }

  claim every block in result {
    have_same_places(corpus, separation, short_size, block.responses)
  }

  var by_changes = Map<(Text, List<Place>), List<Size>>()
  for i, response in responses {
    invariant every other: Int {
      by_changes.values().sum(members => members.count(member => member == other))
        == responses[..i].count(member => member == other)
    }

    invariant every key, members in by_changes {
      every member in members {
        (if describe_response(corpus, separation, repeats, short_size, member) returns own {
          own == key.0
        })
          and (if places_shown(corpus, separation, short_size, member) returns own { own == key.1 })
      }
    }

    description = describe_response(corpus, separation, repeats, short_size, response)
    where_made = places_shown(corpus, separation, short_size, response)
    by_changes.get_or_insert((description, where_made), []).push(response)
  }

  var listed = by_changes.map(((description, _), members) => {
    Block { responses: members, text: list_names(corpus, members) + description }
  })

  prove every response: Int {
    times_listed(listed, response)
      == by_changes.values().sum(members => members.count(member => member == response))
  }

  listed.sort_by_int(block => -block.responses.size)
  listed
}

fn places_shown(
  corpus: Corpus,
  separation: Separation,
  short_size: ShortSize?,
  response: Size,
) -> List<Place> {
  (account, changes) = (separation.accounts[response], separation.changes[response])
  size = short_size else return places.of_changes(account, changes)
  places.of_changes(account, brief.shown(corpus, account, changes, size))
}

fn totals(corpus: Corpus, separation: Separation) -> Text {
  (words, shared) = (corpus.response_word_count(), separation.shared_word_count())
  "{counted(corpus.responses.size, "response")}, {counted(words, "word")}: "
    + "{shared.with_commas()} shared and {(words - shared).with_commas()} individual\n"
}

fn passage_text(corpus: Corpus, separation: Separation, index: Size, passage: Passage) -> Text {
  name = if passage.letter is some(letter) { " ({one_line(letter.name)})" } else { "" }
  var text = "\nPASSAGE {index + 1}{name}: {support(separation, passage)}\n"
  for line in passage.text_of(corpus, passage.whole()).lines() {
    text.add(if line.is_blank() { "\n" } else { "    {one_line(line)}\n" })
  }

  text
}

fn support(separation: Separation, passage: Passage) -> Text {
  supporters = passage.supporter_count
  (unchanged, filled_in) =
    (separation.unchanged_count(passage), separation.filled_in_count(passage))
  quoters = passage.holders.size - supporters
  text = "{counted(supporters, "supporter")}, {unchanged.with_commas()} word for word"
    + (if filled_in == 0 { "" } else { ", {filled_in.with_commas()} only filled in" })
    + " and {(supporters - unchanged - filled_in).with_commas()} with changes"
  if quoters == 0 { text } else { "{text}; quoted in part by {quoters.with_commas()} more" }
}

fn contents(group: Group) -> Text {
  numbers = group.passages.map(index => "{index + 1}").join(", ")
  match group.passages.size {
    0 => "no passage"
    1 => "passage {numbers}"
    else => "passages {numbers}"
  }
}

fn list_names(corpus: Corpus, responses: [Size]) -> Text {
  claim every response in responses { result.contains(one_line(corpus.responses[response].name)) }

  var text = if responses.size > 1 { "  {counted(responses.size, "response")}: " } else { "  " }
  for i, response in responses {
    invariant every done in responses[..i] { text.contains(one_line(corpus.responses[done].name)) }

    comma = if i == 0 { "" } else if i % names_per_line == 0 { ",\n  " } else { ", " }
    append_name(edit text, comma, one_line(corpus.responses[response].name))
  }

  text + "\n"
}

fn append_name(edit text: Text, comma: Str, name: Str) {
  claim text.contains(name)
  claim every earlier: Text {
    if (old text).contains(earlier) { text.contains(earlier) }
  }

  text.add(comma)
  text.add(name)
}

fn describe_response(
  corpus: Corpus,
  separation: Separation,
  repeats: Repeats,
  short_size: ShortSize?,
  response: Size,
) -> Text {
  // Each of its changes is a line, in order, and there are no others.
  claim if short_size is none and separation.changes[response].size > 0 {
    result
      == separation.changes[response]
        .map(change => Describer.new(corpus, separation, repeats, response).line(change))
        .join("")
  }

  // A brief report has a line for each change that it shows, and then one more if it left any out.
  claim if short_size is some(size) and separation.changes[response].size > 0 {
    shown = brief.shown(corpus, separation.accounts[response], separation.changes[response], size)
    result
      == shown
          .map(change => Describer.new(corpus, separation, repeats, response).line(change))
          .join("")
        + if shown.size < separation.changes[response].size { shortened_line } else { "" }
  }

  // Only a supporter who changed nothing is called word for word.
  claim (result == "      word for word\n")
    == (separation.changes[response].is_empty()
      and separation.accounts[response].supported.size > 0)

  changes = separation.changes[response]
  if changes.is_empty() {
    is_blank = separation.accounts[response].supported.is_empty()
    return if is_blank { "      blank\n" } else { "      word for word\n" }
  }

  describer = Describer.new(corpus, separation, repeats, response)
  if short_size is some(size) {
    shown = brief.shown(corpus, separation.accounts[response], changes, size)
    if shown.size < changes.size {
      return shown.map(change => describer.line(change)).join("") + shortened_line
    }
  }

  changes.map(change => describer.line(change)).join("")
}

// It describes the changes of one response.
type Describer {
  corpus: read Corpus,
  passages: [Passage],
  repeats: read Repeats,
  supported: [Size],
  held: List<Size>,
}

fn Describer.new(
  corpus: Corpus,
  separation: Separation,
  repeats: Repeats,
  response: Size,
) -> Describer {
  Describer {
    corpus,
    passages: separation.passages,
    repeats,
    supported: separation.accounts[response].supported,
    held: held_passages(separation.accounts[response]),
  }
}

fn Describer.line(self, change: Change) -> Text {
  // Whatever a writer typed, a change is just one line, and an addition's ends with their words.
  claim result.size > 6
    and result[result.size - 1] == '\n'
    and is_printable(result.bytes[..result.size - 1])
  claim if change is :added(own, _, _) | :filled(own, _) {
    result.ends_with(": {one_line(@corpus.text_of(own))}\n")
  }

  "      {@describe(change)}\n"
}

fn Describer.describe(self, change: Change) -> Text {
  match change {
    :added(own, before, after) =>
      "{@introduce_own(before, after)}: {one_line(@corpus.text_of(own))}"
    :filled(own, fill) => "filled in {@blank(fill)}: {one_line(@corpus.text_of(own))}"
    :inserted(excerpt, before, after) => @added_from(excerpt, before, after)
    :joined(excerpt, join) => @added_from(excerpt, join.before, join.after)
    :left_out(excerpt) => "left out of {@cite(excerpt)}"
    :moved(excerpt) => "moved within {@cite(excerpt)}"
    :quoted(excerpt) => "quoted from {@cite(excerpt)}"
  }
}

fn Describer.blank(self, fill: Fill) -> Text {
  label = one_line(fill.label(@passages))
  number = @repeats.blank_number(fill, @supported) else return label
  "{label} (passage {fill.passage + 1}, blank {number})"
}

fn Describer.introduce_own(self, before: Excerpt?, after: Excerpt?) -> Text {
  if before is none and after is none { "wrote" } else { "added {@place(before, after)}" }
}

fn Describer.added_from(self, excerpt: Excerpt, before: Excerpt?, after: Excerpt?) -> Text {
  "added from {reference(excerpt)}, {@place(before, after)}: {@abridged(excerpt)}"
}

fn Describer.place(self, before: Excerpt?, after: Excerpt?) -> Text {
  cited = (before.map(last_words), after.map(first_words))
  by_words = match cited {
    (none, none) => panic("an addition has shared words beside it")
    (none, some(next)) => "before “{@words(next)}”"
    (some(previous), none) => "after “{@words(previous)}”"
    (some(previous), some(next)) => "between “{@words(previous)}” and “{@words(next)}”"
  }

  if @is_unique(cited.0) or @is_unique(cited.1) { return by_words }
  if before is some(previous) {
    return "{by_words} (passage {previous.passage + 1}, after word {previous.span.end})"
  }

  next = after else panic("an addition has shared words beside it")
  "{by_words} (passage {next.passage + 1}, before word {next.span.start + 1})"
}

fn Describer.is_unique(self, cited: Excerpt?) -> Bool {
  cited is some(excerpt) and not @repeats.is_ambiguous(@corpus, @passages, excerpt, @held)
}

fn Describer.cite(self, excerpt: Excerpt) -> Text { "{reference(excerpt)}: {@abridged(excerpt)}" }

fn reference(excerpt: Excerpt) -> Text {
  span = excerpt.span
  numbers = if span.size() == 1 { "word {span.end}" } else { "words {span.start + 1}-{span.end}" }
  "passage {excerpt.passage + 1}, {numbers}"
}

// The passage has already been printed, so a long excerpt is only given by its ends.
fn Describer.abridged(self, excerpt: Excerpt) -> Text {
  if excerpt.span.size() > 3 * context_size {
    "{@words(first_words(excerpt))} […] {@words(last_words(excerpt))}"
  } else {
    @words(excerpt)
  }
}

fn Describer.words(self, excerpt: Excerpt) -> Text {
  one_line(@passages[excerpt.passage].citation(@corpus, excerpt.span))
}

fn counted(count: Int, noun: Str) -> Text {
  "{count.with_commas()} {noun}{if count == 1 { "" } else { "s" }}"
}

// The rest of this file defines the terms that the claims use.

pub spec fn times_listed(report: [Block], response: Int) -> Int {
  report.sum(block => block.responses.count(member => member == response))
}

spec fn have_same_places(
  corpus: Corpus,
  separation: Separation,
  short_size: ShortSize?,
  responses: [Size],
) -> Bool {
  every a in responses {
    every b in responses {
      if places_shown(corpus, separation, short_size, a) returns first {
        if places_shown(corpus, separation, short_size, b) returns second { first == second }
      }
    }
  }
}

spec fn is_printable(text: [u8]) -> Bool {
  every byte in text { byte >= ' ' and byte != 127 }
}
