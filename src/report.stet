// The report for officials: each passage once, and then each group with what its writers changed.
import ./brief { ShortSize }
import ./change_lines { LineWriter }
import ./changes { are_only_fills }
import ./corpus { Corpus }
import ./headings { list_names }
import ./places { Place }
import ./repeats { Repeats }
import ./separation { Separation, are_groups_of }

const shortened_line = "      short additions not shown\n"

// A stretch of the report, and the responses that it lists. A heading or a passage lists none.
pub data Block { responses: List<Size> = [], text: Text }

// Returns the report, in the order that it's printed. It's a brief one if it's given a short size.
pub fn blocks(
  corpus: Corpus,
  separation: Separation,
  short_size: ShortSize? = none,
) -> List<Block> {
  proved require are_groups_of(separation.groups, separation.accounts)

  // Every response is listed exactly once, above the description of its own changes.
  claim every response: Int {
    times_listed(result, response) == Int(0 <= response < separation.accounts.size)
  }

  claim if Repeats.find(corpus, separation.passages, separation.changes) returns found {
    every block in result {
      every response in block.responses {
        if describe_response(corpus, separation, found, short_size, response) returns description {
          if list_names(corpus, block.responses) returns names { block.text == names + description }
        }
      }
    }
  }

  // Responses are only listed together if their changes are at the same places too.
  claim every block in result {
    have_same_places(corpus, separation, short_size, block.responses)
  }

  repeats = Repeats.find(corpus, separation.passages, separation.changes)
  var report: List<Block> = [Block { text: headings.totals(corpus, separation) }]
  for index, passage in separation.passages {
    report.push(Block { text: headings.passage_text(corpus, separation, index, passage) })
  }

  for index, group in separation.groups {
    invariant every response: Int {
      times_listed(report, response) == separation.groups[..index].sum(
        done => done.responses.count(member => member == response)
      )
    }

    report.push(Block { text: headings.of_group(index, group) })
    report.append(group_entries(corpus, separation, repeats, short_size, group.responses))
  }

  report
}

// Those who only filled in blanks come last, so that they don't bury the real changes.
fn group_entries(
  corpus: Corpus,
  separation: Separation,
  repeats: Repeats,
  short_size: ShortSize?,
  responses: [Size],
) -> List<Block> {
  claim every response: Int {
    times_listed(result, response) == responses.count(member => member == response)
  }

  claim every block in result {
    every response in block.responses {
      if describe_response(corpus, separation, repeats, short_size, response) returns description {
        if list_names(corpus, block.responses) returns names { block.text == names + description }
      }
    }
  }

  claim every block in result {
    have_same_places(corpus, separation, short_size, block.responses)
  }

  var others = List<Size>(), filled_in = List<Size>()
  for response in responses {
    if are_only_fills(separation.changes[response]) {
      filled_in.push(response)
    } else {
      others.push(response)
    }
  }

  var listed = entries(corpus, separation, repeats, short_size, others)
  if not filled_in.is_empty() {
    listed.push(Block { text: headings.only_filled_in(filled_in.size) })
    listed.append(entries(corpus, separation, repeats, short_size, filled_in))
  }

  listed
}

// Responses with the same changes at the same places are listed together, so that those are only
// read once.
fn entries(
  corpus: Corpus,
  separation: Separation,
  repeats: Repeats,
  short_size: ShortSize?,
  responses: [Size],
) -> List<Block> {
  claim every response: Int {
    times_listed(result, response) == responses.count(member => member == response)
  }

  claim every block in result {
    every response in block.responses {
      if describe_response(corpus, separation, repeats, short_size, response) returns description {
        if list_names(corpus, block.responses) returns names { block.text == names + description }
      }
    }
  }

  claim every block in result {
    have_same_places(corpus, separation, short_size, block.responses)
  }

  var by_changes = Map<(Text, List<Place>), List<Size>>()
  for i, response in responses {
    invariant every other: Int {
      by_changes.values().sum(members => members.count(member => member == other))
        == responses[..i].count(member => member == other)
    }

    invariant every key, members in by_changes {
      every member in members {
        (if describe_response(corpus, separation, repeats, short_size, member) returns own {
          own == key.0
        })
          and (if places_shown(corpus, separation, short_size, member) returns own { own == key.1 })
      }
    }

    description = describe_response(corpus, separation, repeats, short_size, response)
    where_made = places_shown(corpus, separation, short_size, response)
    by_changes.get_or_insert((description, where_made), []).push(response)
  }

  var listed = by_changes.map(((description, _), members) => {
    Block { responses: members, text: list_names(corpus, members) + description }
  })

  prove every response: Int {
    times_listed(listed, response)
      == by_changes.values().sum(members => members.count(member => member == response))
  }

  listed.sort_by_int(block => -block.responses.size)
  listed
}

fn places_shown(
  corpus: Corpus,
  separation: Separation,
  short_size: ShortSize?,
  response: Size,
) -> List<Place> {
  (account, changes) = (separation.accounts[response], separation.changes[response])
  size = short_size else return places.of_changes(account, changes)
  places.of_changes(account, brief.shown(corpus, account, changes, size))
}

fn describe_response(
  corpus: Corpus,
  separation: Separation,
  repeats: Repeats,
  short_size: ShortSize?,
  response: Size,
) -> Text {
  // Each of its changes is a line, in order, and there are no others.
  claim if short_size is none and separation.changes[response].size > 0 {
    result
      == separation.changes[response]
        .map(change => LineWriter.new(corpus, separation, repeats, response).line(change))
        .join("")
  }

  // A brief report has a line for each change that it shows, and then one more if it left any out.
  claim if short_size is some(size) and separation.changes[response].size > 0 {
    shown = brief.shown(corpus, separation.accounts[response], separation.changes[response], size)
    result
      == shown
          .map(change => LineWriter.new(corpus, separation, repeats, response).line(change))
          .join("")
        + if shown.size < separation.changes[response].size { shortened_line } else { "" }
  }

  // Only a supporter who changed nothing is called word for word.
  claim (result == "      word for word\n")
    == (separation.changes[response].is_empty()
      and separation.accounts[response].supported.size > 0)

  changes = separation.changes[response]
  if changes.is_empty() {
    is_blank = separation.accounts[response].supported.is_empty()
    return if is_blank { "      blank\n" } else { "      word for word\n" }
  }

  writer = LineWriter.new(corpus, separation, repeats, response)
  if short_size is some(size) {
    shown = brief.shown(corpus, separation.accounts[response], changes, size)
    if shown.size < changes.size {
      return shown.map(change => writer.line(change)).join("") + shortened_line
    }
  }

  changes.map(change => writer.line(change)).join("")
}

// The rest of this file defines the terms that the claims use.

pub spec fn times_listed(report: [Block], response: Int) -> Int {
  report.sum(block => block.responses.count(member => member == response))
}

spec fn have_same_places(
  corpus: Corpus,
  separation: Separation,
  short_size: ShortSize?,
  responses: [Size],
) -> Bool {
  every a in responses {
    every b in responses {
      if places_shown(corpus, separation, short_size, a) returns first {
        if places_shown(corpus, separation, short_size, b) returns second { first == second }
      }
    }
  }
}
