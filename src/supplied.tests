import ./samples { corpus_of, letters_of }

// Shows how one response holds each letter. Runs have three words.
pub fn held(texts: [Text], response: Str) -> List<Text> {
  var corpus = corpus_of(["{response}"])
  letters = letters_of(texts, edit corpus)
  var taken = List.filled(corpus.words.size, false), shown = List<Text>()
  for number, passage in find(corpus, letters, 3, edit taken) {
    for holder in passage.holders {
      parts = holder.matches.map(found => "{corpus.text_of(found.in_response()).trim()}")
      verb = if holder.is_supporter { "supports" } else { "quotes" }
      shown.push("{verb} {number + 1}: {parts.join(" | ")}")
    }
  }

  shown
}

test "one response can support or quote a letter, by the rules for any passage" {
  letter: Text = "a b c d e f g h i j k l m n o p q r s t"
  expect held([letter], "a b c d e not f g h i j") == ["supports 1: a b c d e | f g h i j"]
  expect held([letter], "so c d e not f g h yes") == ["quotes 1: c d e | f g h"]
  expect held([letter], "a b c u v w x y z k l m n").is_empty()
}

test "a letter may be as short as a run, and then takes three quarters" {
  expect held(["a b c"], "so a b c") == ["supports 1: a b c"]
  expect held(["a b c d"], "a b c") == ["supports 1: a b c"]
  expect held(["a b c d e"], "a b c").is_empty()
}

test "a letter that the whole response copies goes first, though another takes more words" {
  expect held(["a b c d e f g h", "a b c [x]"], "a b c d e f g") == ["supports 2: a b c"]
  expect held(["a b c [x]", "[x] d e f g", "a b [x] f g"], "a b c d e f g")
    == ["supports 2: d e f g"]
}

test "the letter that takes more words goes first, then the shorter, then the earlier" {
  expect held(["a b c d e f", "a b c d e f g h"], "so a b c d e f g")
    == ["supports 2: a b c d e f g"]
  expect held(["a b c d e f g h", "a b c d e f x"], "so a b c d e f") == ["supports 2: a b c d e f"]
  expect held(["a b c d e f y", "a b c d e f x"], "so a b c d e f") == ["supports 1: a b c d e f"]
}

test "a later letter is lined up again with the words that are left" {
  expect held(["a b c d e f g h i j", "h i j k l m n o p"], "a b c d e f g h i j k l m n o p")
    == ["supports 1: a b c d e f g h i j", "supports 2: k l m n o p"]
}

test "two letters that open and close alike each get their own words" {
  letters: List<Text> = ["p q r [x] a b c d [x] s t u", "p q r [x] e f g h i [x] s t u"]
  (first, second) = ("p q r 1 a b c d 2 s t u", "p q r 3 e f g h i 4 s t u")
  var corpus = corpus_of([each("{first} {second}", "{second} {first}")])
  supplied = letters_of(letters, edit corpus)
  var taken = List.filled(corpus.words.size, false)
  for passage in find(corpus, supplied, 3, edit taken) {
    [opening, _, closing] = passage.holders[0].matches else panic("each stretch is a match")
    expect closing.in_response().end - opening.position == passage.sources.size + 2
  }
}

test "an empty blank doesn't break a match" {
  expect held(["a b c [x] d e f"], "{each("", "so")} a b c d e f") == ["supports 1: a b c d e f"]
}
