import ./chooser { find, found_in }
import ./common_runs { CommonRuns }
import ./samples { corpus_of, sent }

// Each stock phrase is just long enough to be a quote. It's no passage, since many lack one word.
table Stock | core: Str        | lead: Bool {
  opening   | "o1 o2 o3 o4 o5" | false
  middle    | "m1 m2 m3 m4 m5" | false
  closing   | "c1 c2 c3 c4 c5" | true
}

type Variant = of | at
data Phrases { opening: Variant?, middle: Variant?, closing: Variant? }
type Letters = List<Phrases> where 1 <= it.size <= 4
type Senders = Int where 3 <= it <= 6
type Crowd = Int where 1 <= it <= 120
type Crowds = List<(Crowd, Phrases)> where it.size <= 4

fn Stock.text(self, variant: Variant?) -> Text {
  word = variant?.name else return ""
  if @lead { "{word} {@core}" } else { "{@core} {word}" }
}

// There are twenty words of the writer's own between the phrases.
fn Phrases.text(self, writer: Str) -> Text {
  halves = ["a", "b"].map(half => List.filled_by(10, i => "{writer}{half}{i}").join(" "))
  [
    Stock.opening.text(@opening),
    halves[0],
    Stock.middle.text(@middle),
    halves[1],
    Stock.closing.text(@closing),
  ]
    .filter(part => part != "")
    .join(" ")
}

test "letters are found whole, whoever else has their stock phrases" (
  letters: Letters,
  senders: Senders,
  crowds: Crowds,
  is_reversed: Bool,
) {
  texts = List.filled_by(letters.size, i => letters[i].text("letter{i}"))
  individuals = crowds.flat_map(((count, phrases)) => List.filled(count, phrases))
  var batches = texts.map(text => (Int(senders), text))
  for i, phrases in individuals { batches.push((1, phrases.text("writer{i}"))) }
  for stock in Stock.all {
    batches.push((senders * letters.size + individuals.size, stock.core))
  }

  if is_reversed { batches.reverse() }

  expect found_in(batches).sorted() == texts.map(text => "{senders}: {text}").sorted()
}

const rest_of_letter = "a b c d e f g h i j k l m n"

test "a stock opening is split from a letter just if it's a passage itself" {
  (opening, lacking) = (Stock.opening.text(:of), each(0..=9))
  texts = [(3, "{opening} {rest_of_letter}"), (3, opening), (lacking, "{Stock.opening.core}")]
  expect found_in(texts)
    == if lacking <= 3 {
      ["{6 + lacking}: {opening}", "3: {rest_of_letter}"]
    } else {
      ["3: {opening} {rest_of_letter}"]
    }
}

test "everyone who has just a letter's stock phrase quotes it, however many they are" {
  (opening, quoters) = (Stock.opening.text(:of), each(2, 200))
  letter = "{opening} {rest_of_letter}"
  corpus = corpus_of(sent([(quoters, opening), (3, letter), (300, "{Stock.opening.core}")]))
  [passage] = find(corpus, CommonRuns.find(corpus, 3, 3)) else panic("there should be one passage")
  expect (passage.supporter_count, passage.holders.size) == (3, 3 + quoters)
}

test "a letter keeps words that overlapping quotes have, if they're too few to be a passage" {
  letter: Text = "p q r s t u v {rest_of_letter}"
  expect found_in([(3, letter), (3, "p q r s t u"), (3, "q r s t u v"), (9, "q r s t u")])
    == ["3: {letter}"]
}

// This is one of README.md's limits.
test "a stock phrase that's half of a letter makes a supporter, unless it's in their own letter" {
  opening = Stock.opening.text(:of)
  (first, second) = ("{opening} a b c d e f", "{opening} u v w x y z")
  expect found_in([(3, first), (3, second), (2, opening), (9, "{Stock.opening.core}")])
    == ["5: {first}", "3: {second}"]
}
