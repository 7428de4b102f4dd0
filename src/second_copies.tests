import ./report { report_on }
import ./samples { sent }
import ./supplied { held }

// The letters differ by one word at each of the offsets that are drawn.
type Side = yes | no | maybe
type Differences = List<Offset> where 1 <= it.size <= 3
type Offset = Int where 0 <= it < 16
data Copy { side: Side, inserts_at: Offset? }
type Copies = List<Copy> where 1 <= it.size <= 5

fn Side.letter(self, differences: [Offset], blank: Offset?) -> List<Text> {
  var words = List.filled_by(16, i => if differences.has(i) { "{@name}{i}" } else { "w{i}" })
  if blank is some(at) { words[at].add(" [x]") }
  words
}

test "a response holds just the letters that it has copies of, however many times" (
  differences: Differences,
  blank: Offset?,
  sent: Copies,
) {
  texts = List.filled_by(sent.size, i => {
    var words = sent[i].side.letter(differences, blank)
    if sent[i].inserts_at is some(at) { words.insert(at, "own{i}") }
    words.join(" ").replace("[x]", "fill{i}") + "."
  })

  supplied = Side.all.map(side => side.letter(differences, blank).join(" "))
  holdings = held(supplied, texts.join("\n")).map(line => "{line.cut(':').0}")
  sides = Side.all.filter(side => sent.any(one => one.side == side))

  // An insertion can cut off the word that tells the letters apart, even in a single copy.
  if sent.all(one => one.inserts_at is none) {
    expect holdings == sides.map(side => "supports {Int(side) + 1}")
  } else if sides.size == 1 {
    expect holdings.size == 1
  }
}

test "a second copy is no other letter's, though an edit near a blank is lined up unevenly" {
  (rest, letters) = ("d e f g h i j k", ["yes", "no"].map(side => "{side} b c [x] d e f g h i j k"))
  expect held(letters, "yes b c 1 {rest}. yes b own c 2 {rest}.")
    == ["supports 1: yes b c | {rest}."]
}

test "both letters are supported, though the first takes the words that they share from the second" {
  rest = "c d e f g h i j k l m n o p"
  both = "a yes {rest.replace("i", "own i")}. a no {rest}."
  expect held(["a yes {rest}", "a no {rest}"], both).map(line => "{line.cut(':').0}")
    == ["supports 1", "supports 2"]
}

test "further words are another letter's just if it takes more of them, even as a quote" {
  rest = "b c d e f g h i j k l m n o p q"
  (letters, first) = (["yes {rest}", "no {rest}"], "supports 1: yes {rest}.")
  expect held(letters, "yes {rest}. {each("yes", "maybe")} {each(rest, "b c d e f g")}") == [first]
  expect held(letters, "yes {rest}. no b c d e f g") == [first, "quotes 2: no b c d e f g"]
}

// This is one of README.md's limits.
test "a letter that only lacks words of one that's supported is a second copy of that" {
  expect held(["a b c not d e f", "a b c d e f"], "a b c not d e f. a b c d e f.")
    == ["supports 1: a b c not d e f."]
}

test "a second copy of a supplied letter is an addition, however many send two" {
  expect report_on(sent([(4, "a b c d e f a b c d e f")]), ["a b c d e f"])
    .ends_with("r3\n      added after “c d e f”: a b c d e f\n")
}
