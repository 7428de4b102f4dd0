import ./report
import ./separation
import ./samples { corpus_of, sent }

// With so few words, passages overlap in every way.
type Token = a | b | c
type Copies = Int where 1 <= it <= 4

// The proofs end before the JSON and the report's totals, so this goes by what's printed alone.
test "what's printed gives back every response, and its numbers add up" (
  drawn: List<(Copies, List<Token>)>,
) {
  texts =
    sent(drawn.map(((copies, words)) => (Int(copies), words.map(word => word.name).join(" "))))
  corpus = corpus_of(texts)
  found = separation.separate(corpus, 2, 3)
  var lines = List<Text>()
  write(corpus, found, line => lines.push(line))

  first_response = lines.count(line => line.starts_with(`{"passage"`))
  passages = lines[..first_response].map(line => json.decode<PassageLine>(line))
  responses = lines[first_response..].map(line => json.decode<ResponseLine>(line))
  expect responses.size == texts.size

  var shared_words = 0
  for i, text in texts {
    line = responses.first_where(line => line.response == "r{i}") else panic("r{i} is missing")
    expect line.parts.map(part => part.text).join("").trim() == text
    for at, part in line.parts {
      expect part.joined
        == (joined_to(line, passages, at, at - 1) else joined_to(line, passages, at, at + 1))
      expect part.words == words_of(part.text).size
      number = part.passage else continue
      start = (part.first_word else panic("a shared part has a place")) - 1
      expect words_of(part.text) == words_of(passages[number - 1].text)[start..start + part.words]
      shared_words += part.words
    }
  }

  for passage in passages {
    supporters = responses.filter(line => line.supports.has(passage.passage))
    expect passage.supporters == supporters.size
    expect passage.word_for_word == supporters.count(line => {
      is_whole_passages(line, passages) and line.parts.all(part => part.joined is none)
    })
  }

  own_words = texts.sum(text => words_of(text).size) - shared_words
  expect report.blocks(corpus, found)[0].text
    .ends_with(": {shared_words.with_commas()} shared and {own_words.with_commas()} individual\n")
}

// Returns whether its words are those of the passages that it supports, in some order of those.
fn is_whole_passages(line: ResponseLine, passages: [PassageLine]) -> Bool {
  sent_words = line.parts.flat_map(part => {
    List.filled_by(part.words, i => (part.passage, (part.first_word else 0) + i))
  })

  in_order = Set.of(line.parts.filter_map(part => part.passage)).keys()
  in_order.sorted() == line.supports.sorted()
    and sent_words == in_order.flat_map(number => {
      List.filled_by(passages[number - 1].words, i => (some(number), i + 1))
    })
}

// Returns the other part's passage, if this part is joined to it. No drawn sentence ends.
fn joined_to(line: ResponseLine, passages: [PassageLine], at: Int, beside: Int) -> Int? {
  parts = [line.parts[at], try line.parts.get(beside)]
  (own, other) = (passages[(try parts[0].passage) - 1], passages[(try parts[1].passage) - 1])
  is_joined = line.supports.has(own.passage)
    and line.supports.has(other.passage)
    and parts.all(part => part.inside is none)
    and other.supporters > own.supporters
    and other.words > own.words
  if is_joined { other.passage } else { none }
}

test "a part that's joined at both ends gives the earlier passage" {
  (a, b, clause) = ("a1 a2 a3 a4 a5", "b1 b2 b3 b4 b5", "c1 c2 c3 c4")
  (text, joined) = each(("{a} {clause} {b}", 1), ("{b} {clause} {a}", 2), ("{a}. {clause} {b}", 2))
  corpus = corpus_of(sent([(1, text), (7, "{a}"), (6, "{b}"), (3, "{clause}")]))
  found = separation.separate(corpus, 2, 3)
  expect parts(corpus, found.accounts[0], found.passages).map(part => part.joined)
    == [none, joined, none]
}

fn words_of(text: Str) -> List<Str> { text.words().list() }
