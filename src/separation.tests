import ./samples { corpus_of, sent }

table Paragraph | text: Str {
  library       | "keep our library open every evening"
  buses         | "run more buses to the hospital please"
  trees         | "plant trees along each new cycle lane"
}

test "responses are grouped by the passages that they contain" {
  (library, buses) = (Paragraph.library.text, Paragraph.buses.text)
  texts = sent([(1, "just me"), (3, "{library}"), (4, "{buses} {library}"), (2, "{buses} not")])
  expect separate(corpus_of(texts), 3, 3).groups == [
    Group { passages: [1, 0], responses: [4, 5, 6, 7] },
    Group { passages: [0], responses: [1, 2, 3] },
    Group { passages: [1], responses: [8, 9] },
    Group { passages: [], responses: [0] },
  ]
}

// Each writer picks paragraphs from a campaign's menu, and puts a word of their own after each.
test "each paragraph is found once, with the writers who picked it" (picks: List<List<Paragraph>>) {
  texts = List.filled_by(picks.size, i => {
    List.filled_by(picks[i].size, j => "{picks[i][j].text} own{i}x{j}").join(" ")
  })

  corpus = corpus_of(texts)
  separation = separate(corpus, 3, 3)
  found = separation.passages.map(passage => {
    text = passage.sources.map(source => "{corpus.word_text(source)}").join("")
    ("{text.trim()}", passage.holders.map(holder => Int(holder.response)))
  })

  everyone = List.filled_by(picks.size, i => i)
  expected = Paragraph.all
    .map(paragraph => ("{paragraph.text}", everyone.filter(i => picks[i].has(paragraph))))
    .filter(((_, writers)) => writers.size >= 3)
  expect found.sorted() == expected.sorted()
  expect separation.groups.flat_map(group => group.responses.map(i => Int(i))).sorted() == everyone
}
