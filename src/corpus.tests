import ./samples { corpus_of }

test "the same word has the same number in every response" {
  corpus = corpus_of(["Keep it open", "", "OPEN it, keep"])
  expect corpus.words == [0, 1, 2, 2, 1, 0]
  expect corpus.responses.map(response => response.span.size()) == [3, 0, 3]
}

test "punctuation goes with the word that it touches" {
  corpus = corpus_of([`"No" (never), at -5 - ever.`])
  expect List.filled_by(6, i => corpus.word_text(i))
    == [`"No" `, "(never), ", "at ", "-", "5 - ", "ever.\n"]
}

test "a response with only punctuation is one word" { expect corpus_of(["? ?!"]).words.size == 1 }

test "a response's words hold all of its text" (texts: List<Text>) {
  corpus = corpus_of(texts)
  for i, response in corpus.responses {
    expect corpus.text_of(response.span).trim() == unicode.trim(texts[i])
  }
}

test "every shape of apostrophe gives the same words" {
  mark = each("’", "‘", "ʼ", "´", "`", "′", "＇")
  words = corpus_of(["'Don't' l'été", "{mark}Don{mark}t{mark} l{mark}été"]).words
  expect words == [0, 1, 0, 1]
}

test "a sentence ends between two words, wherever the mark stands between them" {
  mark = each(".", "!", "?", "。", "！", "？", "\n", "\r\n", "\r", "\u{b}", "\u{2028}")
  between = "{each("", " ", "” ")}{mark}{each("", " ", " (")}"
  expect corpus_of(["a b{between}c d"]).is_mid_sentence == [false, true, false, true]
}

test "no other mark ends a sentence, and none goes on into the next response" {
  between = each(" ", ", ", "; ", ": ", " - ", "…", "\t", ") “")
  expect corpus_of(["...a{between}b", "???", "c"]).is_mid_sentence == [false, true, false, false]
}

test "a letter has the responses' words, and is kept as it was typed, but isn't a response" {
  var corpus = corpus_of(["Keep it open"])
  _ = corpus.add_letter("Empty", "[nothing]")
  letter = corpus.add_letter("Pool", " [name]: OPEN the [place]!\n")
  expect corpus.words_of(letter.span) == [2, 3]
  expect corpus.text_of(letter.span) == "[name]: OPEN the [place]!\n"
  expect corpus.text_of(corpus.responses[0].span) == "Keep it open\n"
  expect (corpus.responses.size, corpus.response_word_count()) == (1, 3)
}

test "a citation shows just the blanks between its words" {
  var corpus = Corpus.new()
  letter = corpus.add_letter("Pool", `[name], of "([street])" says: £[sum]. No. [a]'s [b]`)
  cited = [(0, 1), (0, 2), (1, 3), (2, 4), (3, 4)].map(((start, end)) => {
    corpus.citation(letter, Span { start, end }).trim()
  })

  expect cited == ["of", `of "([street])" says:`, "says: £", "£[sum]. No.", "No."]
}
