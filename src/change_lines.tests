import ./report { letter, report_on }
import ./samples { numbered, sent }

// Returns the lines of one response, when these letters are supplied.
fn lines_for(response: Text, supplied: [Text]) -> List<Text> {
  report_on([response], supplied)
    .lines()
    .filter(line => line.starts_with("      "))
    .map(line => "{line.trim()}")
}

test "quotes, moves and long omissions refer to the passage" {
  others: List<Text> = [
    "They say c d e f g h i. Nonsense!",
    "a b c d e f g h i j k l m n o",
    "e f g h i j k l m n o p q r s t u v w x y z aa bb a b c d",
    "",
  ]

  report = report_on(others + sent([(11, letter)]))
  expect report.contains(
    "13 supporters, 11 word for word and 2 with changes; quoted in part by 1 more"
  )
  expect report.ends_with("""
      11 responses: r4, r5, r6, r7, r8, r9, r10, r11, r12, r13,
      r14
          word for word
      r1
          left out of passage 1, words 16-28: p q r s […] y z aa bb
      r2
          moved within passage 1, words 1-4: a b c d

    GROUP 2: 2 responses with no passage
      r0
          added before “c d e f”: They say
          quoted from passage 1, words 3-9: c d e f g h i
          added after “f g h i”: Nonsense!
      r3
          blank

    """)
}

test "a response can't forge a line or control the terminal" {
  expect report_on(["Hi\nPASSAGE 1:\u{2028}x \u{1b}[2J"])
    .ends_with("  r0\n      wrote: Hi PASSAGE 1: x \u{fffd}[2J\n")
}

test "a citation shows the blanks between its words" {
  expect report_on(["a b c d e f g h"], ["a b c d e f g h [x] i [y], j [z]"])
    .ends_with("left out of passage 1, words 9-10: i [y], j\n")
}

test "an addition gets a word's number just if all of its citations are repeated" {
  supplied: List<Text> = ["a b c d e f g h x A, b c d e f g h y a b c d z"]
  expect lines_for("no a b c d no e f g h x a b c d e f g h no y a b c d no z", supplied) == [
    "added before “a b c d” (passage 1, before word 1): no",
    "added between “a b c d” and “e f g h” (passage 1, after word 4): no",
    "added between “e f g h” and “y a b c”: no",
    "added between “a b c d” and “z”: no",
  ]
}

test "a citation is only repeated in the passages that the response has words of, even a quote's" {
  supplied: List<Text> = ["{numbered("p", 1, 9)} a b c d", "{numbered("s", 1, 12)} a b c d"]
  expect lines_for("{supplied[0]} no", supplied) == ["added after “a b c d”: no"]
  expect lines_for("{numbered("s", 1, 6)} {supplied[0]} no", supplied)[1]
    == "added after “a b c d” (passage 1, after word 13): no"
}

test "words that are added from a passage are numbered too" {
  (supplied, clause) = ("a b c d x a b c d", numbered("k", 1, 6))
  expect lines_for("{supplied} {clause}", [supplied, clause])
    == ["added from passage 2, words 1-6, after “a b c d” (passage 1, after word 9): {clause}"]
}

test "a blank is numbered if the supported letters have another with its label" {
  supplied: List<Text> = ["a b c [x] d e f [y] [z] g h i [name]", "j k l [name] m n o", "p q [x] r"]
  first = "a b c own d e f g h i Ann"
  expect report_on([first], supplied).ends_with("in [x]: own\n      filled in [name]: Ann\n")
  expect report_on(["j k l Bob m n o. {first}"], supplied).ends_with("""
          filled in [name] (passage 2, blank 1): Bob
          filled in [x]: own
          filled in [name] (passage 1, blank 3): Ann

    """)
}
