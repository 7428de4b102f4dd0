import ./samples { corpus_of, sent }

const letter = "a b c d e f g h i j k l m n o p q r s t u v w x y z aa bb"

// Runs have three words.
fn report_on(texts: [Text]) -> Text {
  corpus = corpus_of(texts)
  var report = ""
  write(corpus, separation.separate(corpus, 3, 3), text => report.add(text))
  report
}

test "a word that many inserted is one addition, with all of their names" {
  expect report_on(sent([(3, "a b c not d e f"), (4, "a b c d e f")])) == """
    7 responses, 45 words: 42 shared and 3 individual

    PASSAGE 1: 7 supporters, 4 word for word and 3 with changes
        a b c d e f

    GROUP 1: 7 responses with passage 1
      4 responses: r3, r4, r5, r6
          word for word
      3 responses: r0, r1, r2
          added between “a b c” and “d e f”: not

    """
}

test "quotes, moves and long omissions refer to the passage" {
  others: List<Text> = [
    "They say c d e f g h i. Nonsense!",
    "a b c d e f g h i j k l m n o",
    "e f g h i j k l m n o p q r s t u v w x y z aa bb a b c d",
    "",
  ]

  report = report_on(others + sent([(11, letter)]))
  expect report.contains(
    "13 supporters, 11 word for word and 2 with changes; quoted in part by 1 more"
  )
  expect report.ends_with("""
      11 responses: r4, r5, r6, r7, r8, r9, r10, r11, r12, r13,
      r14
          word for word
      r1
          left out of passage 1, words 16-28: p q r s […] y z aa bb
      r2
          moved within passage 1, words 1-4: a b c d

    GROUP 2: 2 responses with no passage
      r0
          added before “c d e f”: They say
          quoted from passage 1, words 3-9: c d e f g h i
          added after “f g h i”: Nonsense!
      r3
          blank

    """)
}

test "a passage keeps its paragraphs" {
  expect report_on(sent([(3, "a b c\r\n\r\nd e f")])).contains("\n    a b c\n\n    d e f\n")
}

test "a response can't forge a line or control the terminal" {
  expect report_on(["Hi\nPASSAGE 1:\u{2028}x \u{1b}[2J"])
    .ends_with("  r0\n      wrote: Hi PASSAGE 1: x \u{fffd}[2J\n")
}
