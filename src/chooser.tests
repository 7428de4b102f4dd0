import ./samples { corpus_of, sent }

// Lists each passage with its supporters. Runs have three words, so a passage has at least six.
pub fn found_in(batches: [(Int, Text)]) -> List<Text> {
  corpus = corpus_of(sent(batches))
  find(corpus, CommonRuns.find(corpus, 3, 3)).map(passage => {
    words = passage.sources.map(position => "{corpus.word_text(position).trim()}")
    "{passage.supporter_count}: {words.join(" ")}"
  })
}

test "each letter is one passage, with the most popular first" {
  expect found_in([(3, "a b c d e f"), (4, "u v w x y z"), (2, "k l m n o p")])
    == ["4: u v w x y z", "3: a b c d e f"]
}

test "a stock phrase isn't a passage, and doesn't join two letters" {
  expect found_in([
    (5, "a b c as you know d e f"),
    (4, "u v w as you know x y z"),
    (9, "as you know"),
  ]) == ["5: a b c as you know d e f", "4: u v w as you know x y z"]
}

// Each letter has one of two words just before the phrase, and one of two just after it.
test "letters that have a phrase in common are found whole, however their writers divide" {
  letters = ["a", "b", "c"].map(x => {
    phrase = "{each("of", "to")} as you know {each("we", "it")}"
    (each(3, 4, 7), "{x}1 {x}2 {x}3 {x}4 {x}5 {phrase} {x}6 {x}7 {x}8 {x}9")
  })

  expect found_in(letters).sorted() == letters.map(((count, text)) => "{count}: {text}").sorted()
}

test "a short letter is a passage, wherever it has a stock phrase, if three words are its own" {
  (size, start, stock_size, others) = (each(6..=9), each(0..=6), each(3..=4), each(3, 40))
  if start + stock_size > size or size - stock_size < 3 { return }
  words = List.filled_by(size, i => "a{i}")
  expect found_in([(4, words.join(" ")), (others, words[start..start + stock_size].join(" "))])
    == ["4: {words.join(" ")}"]
}

test "a stock phrase doesn't become a passage when a few go on alike in mid-sentence" {
  alike = ["x", "y", "z"].map(end => (1, "as you know it is a {end}"))
  expect found_in(alike + [(9, "as you know")]).is_empty()
}

// Each stock phrase is just long enough to be a quote. It's no passage, since many lack one word.
table Stock | core: Str        | lead: Bool {
  opening   | "o1 o2 o3 o4 o5" | false
  middle    | "m1 m2 m3 m4 m5" | false
  closing   | "c1 c2 c3 c4 c5" | true
}

type Variant = of | at
data Phrases { opening: Variant?, middle: Variant?, closing: Variant? }
type Letters = List<Phrases> where 1 <= it.size <= 4
type Senders = Int where 3 <= it <= 6
type Crowd = Int where 1 <= it <= 120
type Crowds = List<(Crowd, Phrases)> where it.size <= 4

fn Stock.text(self, variant: Variant?) -> Text {
  word = variant?.name else return ""
  if @lead { "{word} {@core}" } else { "{@core} {word}" }
}

// There are twenty words of the writer's own between the phrases.
fn Phrases.text(self, writer: Str) -> Text {
  halves = ["a", "b"].map(half => List.filled_by(10, i => "{writer}{half}{i}").join(" "))
  [
    Stock.opening.text(@opening),
    halves[0],
    Stock.middle.text(@middle),
    halves[1],
    Stock.closing.text(@closing),
  ]
    .filter(part => part != "")
    .join(" ")
}

test "letters are found whole, whoever else has their stock phrases" (
  letters: Letters,
  senders: Senders,
  crowds: Crowds,
  is_reversed: Bool,
) {
  texts = List.filled_by(letters.size, i => letters[i].text("letter{i}"))
  individuals = crowds.flat_map(((count, phrases)) => List.filled(count, phrases))
  var batches = texts.map(text => (Int(senders), text))
  for i, phrases in individuals { batches.push((1, phrases.text("writer{i}"))) }
  for stock in Stock.all {
    batches.push((senders * letters.size + individuals.size, stock.core))
  }

  if is_reversed { batches.reverse() }

  expect found_in(batches).sorted() == texts.map(text => "{senders}: {text}").sorted()
}

const rest_of_letter = "a b c d e f g h i j k l m n"

test "a stock opening is split from a letter just if it's a passage itself" {
  (opening, lacking) = (Stock.opening.text(:of), each(0..=9))
  texts = [(3, "{opening} {rest_of_letter}"), (3, opening), (lacking, "{Stock.opening.core}")]
  expect found_in(texts)
    == if lacking <= 3 {
      ["{6 + lacking}: {opening}", "3: {rest_of_letter}"]
    } else {
      ["3: {opening} {rest_of_letter}"]
    }
}

test "everyone who has just a letter's stock phrase quotes it, however many they are" {
  (opening, quoters) = (Stock.opening.text(:of), each(2, 200))
  letter = "{opening} {rest_of_letter}"
  corpus = corpus_of(sent([(quoters, opening), (3, letter), (300, "{Stock.opening.core}")]))
  [passage] = find(corpus, CommonRuns.find(corpus, 3, 3)) else panic("there should be one passage")
  expect (passage.supporter_count, passage.holders.size) == (3, 3 + quoters)
}

test "a letter keeps words that overlapping quotes have, if they're too few to be a passage" {
  letter: Text = "p q r s t u v {rest_of_letter}"
  expect found_in([(3, letter), (3, "p q r s t u"), (3, "q r s t u v"), (9, "q r s t u")])
    == ["3: {letter}"]
}

// This is one of README.md's limits.
test "a stock phrase that's half of a letter makes a supporter, unless it's in their own letter" {
  opening = Stock.opening.text(:of)
  (first, second) = ("{opening} a b c d e f", "{opening} u v w x y z")
  expect found_in([(3, first), (3, second), (2, opening), (9, "{Stock.opening.core}")])
    == ["5: {first}", "3: {second}"]
}

test "an inserted word can't make a short text long enough to be a passage" {
  expect found_in([(3, "a b c not d e"), (3, "a b c d e")]).is_empty()
  expect found_in([(3, "a not a a a a"), (4, "a a a a a")]).is_empty()
}

// This is one of README.md's limits.
test "a text that's too short can become a passage when three words are inserted" {
  expect found_in([(9, "a b c d"), (3, "a really do not b c d")]) == ["3: a really do not b c d"]
}
