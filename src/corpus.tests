import ./samples { corpus_of }

test "the same word has the same number in every response" {
  corpus = corpus_of(["Keep it open", "", "OPEN it, keep"])
  expect corpus.words == [0, 1, 2, 2, 1, 0]
  expect corpus.responses.map(response => response.span.size()) == [3, 0, 3]
}

test "punctuation goes with the word that it touches" {
  corpus = corpus_of([`"No" (never), at -5 - ever.`])
  expect List.filled_by(6, i => corpus.word_text(i))
    == [`"No" `, "(never), ", "at ", "-", "5 - ", "ever.\n"]
}

test "a response with only punctuation is one word" { expect corpus_of(["? ?!"]).words.size == 1 }

test "a response's words hold all of its text" (texts: List<Text>) {
  corpus = corpus_of(texts)
  for i, response in corpus.responses {
    expect corpus.text_of(response.span).trim() == unicode.trim(texts[i])
  }
}

test "every shape of apostrophe gives the same words" {
  mark = each("’", "‘", "ʼ", "´", "`", "′", "＇")
  words = corpus_of(["'Don't' l'été", "{mark}Don{mark}t{mark} l{mark}été"]).words
  expect words == [0, 1, 0, 1]
}

test "a sentence ends between two words, wherever the mark stands between them" {
  mark = each(".", "!", "?", "。", "！", "？", "\n", "\r\n", "\r", "\u{b}", "\u{2028}")
  between = "{each("", " ", "” ")}{mark}{each("", " ", " (")}"
  expect corpus_of(["a b{between}c d"]).is_mid_sentence == [false, true, false, true]
}

test "no other mark ends a sentence, and none goes on into the next response" {
  between = each(" ", ", ", "; ", ": ", " - ", "…", "\t", ") “")
  expect corpus_of(["...a{between}b", "???", "c"]).is_mid_sentence == [false, true, false, false]
}
