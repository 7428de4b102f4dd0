import ./report { letter, report_on }
import ./samples { numbered, sent }

test "a blank holds ten words for each pair of brackets, at the start, in the middle or at the end" {
  (pairs, extra, at) = (each(1, 2), each(0, 1), each(0, 3, 6))
  (start, end, own) =
    (numbered("a", 1, at), numbered("a", at + 1, 6), numbered("own", 1, 10 * pairs + extra))
  label = ["[x]", "[y]"][..pairs].join(" ")
  report = report_on(["{start} {own} {end}"], ["{start} {label} {end}"])
  expect report.ends_with(": {own}\n")
  expect report.contains("ONLY FILLED IN: 1 response\n  r0\n      filled in {label}: ")
    == (extra == 0)
}

test "words that fill a blank are individual, though many send them or they're another letter" {
  (own, added) = (numbered("b", 1, 8), each("", "not"))
  supplied: List<Text> = [letter.replace(" n ", " [x] n "), each(own, "other text here")]
  report = report_on(sent([(4, "{added} {letter.replace(" n ", " {own} n ")}")]), supplied)
  expect report.ends_with("      filled in [x]: {own}\n")
  expect report.contains("(L2): 0 supporters") and not report.contains("PASSAGE 3")
}

test "words aren't filled in if they're in a quote, or the letter's word beside them is missing" {
  supplied = [letter.replace(" d ", " [x] d ")]
  for response in [
    "a b c own d e f",
    letter.replace(" c ", " own "),
    letter.replace(" d ", " own "),
  ] {
    report = report_on([response], supplied)
    expect report.contains("”: own\n") and not report.contains("filled in")
  }
}
