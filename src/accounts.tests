import ./chooser
import ./common_runs { CommonRuns }
import ./samples { corpus_of, sent }

// Shows each response with its own words in brackets. Runs have three words.
fn marked(texts: [Text]) -> List<Text> {
  corpus = corpus_of(texts)
  of_responses(corpus, chooser.find(corpus, CommonRuns.find(corpus, 3, 3))).map(account => {
    account.pieces
      .map(piece => {
        text = corpus.text_of(piece.span).trim()
        if piece.copy_of is none { "[{text}]" } else { "{text}" }
      })
      .join(" ")
  })
}

test "a response is divided into shared words and its own" {
  texts = sent([(3, "a b c d e f"), (1, "Hello. a b c not d e f. Bye!"), (1, "just me"), (1, "")])
  expect marked(texts)[2..]
    == ["a b c d e f", "[Hello.] a b c [not] d e f. [Bye!]", "[just me]", ""]
}

// With so few words, responses overlap in every way. The check in of_responses runs on them too.
type Token = a | b | c
type Copies = Int where 1 <= it <= 4

test "every word is accounted for once, in order" (drawn: List<(Copies, List<Token>)>) {
  texts =
    sent(drawn.map(((copies, words)) => (Int(copies), words.map(word => word.name).join(" "))))
  expect marked(texts).map(text => text.replace("[", "").replace("]", "")) == texts
}

test "repeating a phrase never makes it shared" (words: List<Token>, times: u8) {
  phrase = words.map(word => "{word.name} ").join("") + "end "
  repeated = phrase.repeat(times % 20 + 1)

  // Two responses are one short of the threshold.
  expect marked(sent([(2, repeated)])) == sent([(2, "[{repeated.trim()}]")])
}

test "an inserted word is an addition, wherever it is and however many insert it" {
  letter = "we do want a park and we do not want a road or more traffic here"
  var words = letter.words().map(word => "{word}")
  words.insert(each(0..=words.size), "not")
  changed = sent([(each(1, 3, 6, 11), words.join(" "))])
  unchanged = sent([(6, letter)])
  texts = if each(true, false) { changed + unchanged } else { unchanged + changed }

  own_nots = marked(texts).map(text => own_count(text, "not"))

  for i, text in texts {
    if text != letter { expect own_nots[i] > own_nots[texts.find(letter) else 0] }
  }
}

test "an inserted word is an addition, even in a letter that's full of that word" (
  letter: List<Token>,
  inserted: Token,
  at: u8,
  inserters: Copies,
) {
  expect shows_insertion(
    letter.map(word => "{word.name}"),
    at % (letter.size + 1),
    inserted.name,
    inserters,
  )
}

test "an inserted word is an addition in every short letter of two different words" {
  for size in 5..=8 {
    for bits in 0..1 << (size - 1) {
      letter = List
        .filled_by(size, i => if (bits >> i) & 1 == 1 { "b" } else { "a" })
        .map(word => "{word}")
      for at in 0..=size {
        for inserted in Token.all { expect shows_insertion(letter, at, inserted.name, 3) }
      }
    }
  }
}

test "an inserted word is an addition in letters that are hard to line up" {
  expect shows_insertion("a ".repeat(15).words().map(word => "{word}"), 10, "not", 4)
  expect shows_insertion("a b a a a b a a b a a a".words().map(word => "{word}"), 4, "not", 3)
}

test "a word that most inserted is an addition, though another passage has it at the letter's end" {
  (start, end) = ("we do want a new park", "and a road is what we want not")
  shown = marked(sent([(7, "{start} not {end}"), (6, "{start} {end}")]))
  expect (shown[0], shown[7]) == ("{start} [not] {end}", "{start} {end}")
}

test "words that several writers insert close together don't become a passage" {
  texts = sent([(3, "a not b not c not d e f g h"), (8, "a b c d e f g h")])
  expect marked(texts)[0] == "a [not] b [not] c [not] d e f g h"
}

// Four writers send the letter as it is.
fn shows_insertion(letter: [Text], at: Int, word: Str, inserters: Int) -> Bool {
  var changed = copy letter
  changed.insert(at, word)
  shown = marked(sent([(inserters, changed.join(" ")), (4, letter.join(" "))]))
  own_count(shown[0], word) > own_count(shown[inserters], word)
}

// Returns how many times a word is shown as the writer's own.
fn own_count(marked_text: Str, word: Str) -> Int {
  marked_text.split_text("[")[1..].sum(own => own.cut(']').0.words().list().count(w => w == word))
}

test "the check refuses words that aren't the passage's" {
  corpus = corpus_of(["a b c", "a x c"])
  passage = Passage { sources: [0, 1, 2], holders: [], supporter_count: 0 }
  expect is_copy(corpus, Span { start: 5, end: 6 }, passage, Span { start: 2, end: 3 })
  expect not is_copy(corpus, Span { start: 3, end: 6 }, passage, Span { start: 0, end: 3 })
}
