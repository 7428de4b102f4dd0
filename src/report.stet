// Arranges the report for officials: each passage once, and then each group's entries.
import ./brief { ShortSize }
import ./changes { are_only_fills }
import ./corpus { Corpus }
import ./descriptions { Describer, Description }
import ./headings { list_names }
import ./repeats { Repeats }
import ./separation { Separation, are_groups_of }

// A stretch of the report, and the responses that it lists. A heading or a passage lists none.
pub data Block { responses: List<Size> = [], text: Text }

// Returns the report, in the order that it's printed. It's a brief one if it's given a short size.
pub fn blocks(
  corpus: Corpus,
  separation: Separation,
  short_size: ShortSize? = none,
) -> List<Block> {
  proved require are_groups_of(separation.groups, separation.accounts)

  // Every response is listed exactly once, above the description of its own changes. Responses are
  // only listed together if their changes are at the same places too.
  claim every response: Int {
    times_listed(result, response) == Int(0 <= response < separation.accounts.size)
  }

  claim if Repeats.find(corpus, separation.passages, separation.changes) returns found {
    every block in result {
      is_true_entry(block, Describer { corpus, separation, repeats: found, short_size })
    }
  }

  repeats = Repeats.find(corpus, separation.passages, separation.changes)
  describer = Describer { corpus, separation, repeats, short_size }
  var report: List<Block> = [Block { text: headings.totals(corpus, separation) }]
  for index, passage in separation.passages {
    report.push(Block { text: headings.passage_text(corpus, separation, index, passage) })
  }

  for index, group in separation.groups {
    invariant every response: Int {
      times_listed(report, response) == separation.groups[..index].sum(
        done => done.responses.count(member => member == response)
      )
    }

    report.push(Block { text: headings.of_group(index, group) })
    report.append(group_entries(describer, group.responses))
  }

  report
}

// Those who only filled in blanks come last, so that they don't bury the real changes.
fn group_entries(describer: Describer, responses: [Size]) -> List<Block> {
  claim every response: Int {
    times_listed(result, response) == responses.count(member => member == response)
  }

  claim every block in result { is_true_entry(block, describer) }

  var others = List<Size>(), filled_in = List<Size>()
  for response in responses {
    if are_only_fills(describer.separation.changes[response]) {
      filled_in.push(response)
    } else {
      others.push(response)
    }
  }

  var listed = entries(describer, others)
  if not filled_in.is_empty() {
    listed.push(Block { text: headings.only_filled_in(filled_in.size) })
    listed.append(entries(describer, filled_in))
  }

  listed
}

// Responses with the same changes at the same places are listed together, so that those are only
// read once.
fn entries(describer: Describer, responses: [Size]) -> List<Block> {
  claim every response: Int {
    times_listed(result, response) == responses.count(member => member == response)
  }

  claim every block in result { is_true_entry(block, describer) }

  var by_description = Map<Description, List<Size>>()
  for i, response in responses {
    invariant every other: Int {
      by_description.values().sum(members => members.count(member => member == other))
        == responses[..i].count(member => member == other)
    }

    invariant every description, members in by_description {
      every member in members {
        if describer.describe(member) returns own { own == description }
      }
    }

    by_description.get_or_insert(describer.describe(response), []).push(response)
  }

  var listed = by_description.map((description, members) => {
    Block { responses: members, text: list_names(describer.corpus, members) + description.lines }
  })

  prove every response: Int {
    times_listed(listed, response)
      == by_description.values().sum(members => members.count(member => member == response))
  }

  listed.sort_by_int(block => -block.responses.size)
  listed
}

// The rest of this file defines the terms that the claims use.

pub spec fn times_listed(report: [Block], response: Int) -> Int {
  report.sum(block => block.responses.count(member => member == response))
}

// The block is its responses' names and then the lines of each one of them, and they all have the
// same places.
spec fn is_true_entry(block: Block, describer: Describer) -> Bool {
  every response in block.responses {
    if describer.describe(response) returns own {
      (if list_names(describer.corpus, block.responses) returns names {
        block.text == names + own.lines
      })
        and every other in block.responses {
          if describer.describe(other) returns theirs { own.places == theirs.places }
        }
    }
  }
}
