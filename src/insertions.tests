// What becomes of a letter when many of its writers insert the same words, as the report shows it.
import ./report { report_on }
import ./samples { numbered, sent }

// Any number below two thirds of the writers insert it. If others send it alone, it's chosen first.
test "a shared clause is an addition at its place, and its writers aren't word for word" {
  (at, inserters, others) = (each(1..30), each(3..=13), each(0, 20))
  clause = numbered("b", 1, 6)
  changed = "{numbered("a", 1, at)} {clause} {numbered("a", at + 1, 30)}"
  report = report_on(sent([(7, numbered("a", 1, 30)), (inserters, changed), (others, clause)]))
  expect report.contains(
    "{7 + inserters} supporters, 7 word for word and {inserters} with changes\n"
      + "    {numbered("a", 1, 30)}\n"
  )

  (before, after) = (numbered("a", max(at - 3, 1), at), numbered("a", at + 1, min(at + 4, 30)))
  expect report.contains(", words 1-6, between “{before}” and “{after}”: {clause}\n")
  expect not report.contains("left out of passage")
}

test "a clause is an addition below two thirds of the writers, and then it's the letter" {
  (start, clause, end) = (numbered("a", 1, 6), numbered("b", 1, 6), numbered("a", 7, 12))
  inserters = each(3..=9)
  report =
    report_on(sent([(12 - inserters, "{start} {end}"), (inserters, "{start} {clause} {end}")]))
  expect report.contains(match inserters {
    3..=7 => "added from passage 2, words 1-6, between “a3 a4 a5 a6” and “a7 a8 a9 a10”: {clause}"
    else => "left out of passage 1, words 7-12: {clause}"
  })
}

test "nobody is word for word who put one clause after the first word of several letters" {
  clause = numbered("b", 1, 6)
  rests = ["x", "y", "z"].map(name => numbered(name, 1, 20))
  report = report_on(rests.flat_map(rest => sent([(7, "I {rest}"), (5, "I {clause} {rest}")])))
  for rest in rests {
    expect report.contains("12 supporters, 7 word for word and 5 with changes\n    I {rest}\n")
  }
}

test "a letter stays whole if over a third send it as it is, whatever the others insert there" {
  (at, nots, nevers) = (each(1..8), each(0..=7), each(0..=7))
  if nots + nevers >= 8 { return }
  (start, end) = (numbered("a", 1, at), numbered("a", at + 1, 8))
  texts = sent([(nots, "{start} not {end}"), (nevers, "{start} never {end}"), (4, "{start} {end}")])
  expect report_on(texts)
    .contains(", 4 word for word and {nots + nevers} with changes\n    {start} {end}\n")
}

test "a letter that repeats a phrase stays whole, wherever fewer than two thirds insert a word" {
  original = "{each("", "x y z ")}we urge you a b c d we urge you e f g h"
  var words = original.words().map(word => "{word}")
  words.insert(each(1..words.size), "not")
  inserters = each(3..=13)
  expect report_on(sent([(7, original), (inserters, words.join(" "))]))
    .contains(", 7 word for word and {inserters} with changes\n    {original}\n")
}

test "a word that most insert before a phrase's second copy doesn't split the letter" {
  (start, end) = ("we urge you a b c d", "we urge you e f g h")
  expect report_on(sent([(7, "{start} {end}"), (9, "{start} not {end}")]))
    .contains(", 7 word for word and 9 with changes\n    {start} {end}\n")
}

// The clause is chosen first, and takes those words.
test "a letter keeps its first or last words, though a more popular clause has them too" {
  (at, inserters) = (each(1, 2, 28, 29), each(3..=6))
  (start, clause, end) = (numbered("a", 1, at), numbered("b", 1, 6), numbered("a", at + 1, 30))
  (popular, lost) = if at < 15 { ("{start} {clause}", start) } else { ("{clause} {end}", end) }
  texts = sent([(7, "{start} {end}"), (inserters, "{start} {clause} {end}"), (20, popular)])
  report = report_on(texts)
  expect report.contains(
    "{7 + inserters} supporters, 7 word for word and {inserters} with changes\n    {start} {end}\n"
  )

  left_out = report.lines().filter(line => line.contains("left out of passage 2"))
  expect left_out.size == 1 and left_out[0].ends_with(": {lost}")
}

test "a letter is split where more than a third replace a word with the same clause" {
  rest = numbered("a", 2, 20)
  clause = "{each("", "frankly a1")} {numbered("b", 1, 6)}"  // That a1 could be there by chance.
  replacers = each(3..=6)
  report = report_on(sent([(7, "a1 {rest}"), (replacers, "{clause} {rest}")]))
  unchanged = if replacers == 3 { 7 } else { 0 }
  expect report.contains("PASSAGE 1: {7 + replacers} supporters, {unchanged} word for word")
  expect report.contains("added before “a2 a3 a4 a5”: a1\n") == (replacers > 3)
}
