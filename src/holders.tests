import ./samples { corpus_of }

const letter = "a b c d e f g h i j k l m n o p q r s t"

// Returns how a response holds the letter, with runs of three words.
fn holding(response: Str) -> Text {
  corpus = corpus_of([letter, letter, letter, "{response}"])
  common = CommonRuns.find(corpus, 3, 2)
  taken = List.filled(corpus.words.size, false)
  draft = stitch.draft(corpus, common, taken, common.occurrences(0))
  var search = HolderSearch.new(corpus)
  holders = search.find(corpus, common, taken, draft)
  expect search.find(corpus, common, taken, draft) == holders

  holder = holders.first_where(holder => holder.response == 3) else return "nothing"
  parts = holder.matches.map(found => "{corpus.text_of(found.in_response()).trim()}")
  "{if holder.is_supporter { "supports" } else { "quotes" }}: {parts.join(" | ")}"
}

test "a supporter has at least half of the draft" {
  expect holding("a b c d e not f g h i j") == "supports: a b c d e | f g h i j"
  expect holding("a b c d e f g h i") == "quotes: a b c d e f g h i"
}

test "a quote may have a word inserted" {
  expect holding("so c d e not f g h yes") == "quotes: c d e | f g h"
}

test "scattered phrases aren't a quote" { expect holding("a b c u v w x y z k l m n") == "nothing" }

test "a short passage takes three quarters" {
  expect supports(8, 10, 10) and not supports(7, 10, 10)
}
