import ./report { blocks, report_on }
import ./samples { corpus_of, sent }

test "a passage keeps its paragraphs" {
  expect report_on(sent([(3, "a b c\r\n\r\nd e f")])).contains("\n    a b c\n\n    d e f\n")
}

test "a letter's name can't forge a line" {
  var corpus = corpus_of([])
  forged = corpus.add_letter("A\nGROUP 1\u{1b}", "a b c")
  expect blocks(corpus, separation.separate(corpus, 3, 3, [forged]))[1].text
    .starts_with("\nPASSAGE 1 (A GROUP 1\u{fffd}): 0 supporters")
}
