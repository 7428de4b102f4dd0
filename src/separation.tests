import ./samples { corpus_of, letters_of, sent }

table Paragraph | text: Str {
  library       | "keep our library open every evening"
  buses         | "run more buses to the hospital please"
  trees         | "plant trees along each new cycle lane"
}

test "responses are grouped by the passages that they contain" {
  (library, buses) = (Paragraph.library.text, Paragraph.buses.text)
  texts = sent([(1, "just me"), (3, "{library}"), (4, "{buses} {library}"), (2, "{buses} not")])
  expect separate(corpus_of(texts), 3, 3).groups == [
    Group { passages: [1, 0], responses: [4, 5, 6, 7] },
    Group { passages: [0], responses: [1, 2, 3] },
    Group { passages: [1], responses: [8, 9] },
    Group { passages: [], responses: [0] },
  ]
}

// Each writer picks paragraphs from a campaign's menu, and puts a word of their own after each.
test "each paragraph is found once, with the writers who picked it" (picks: List<List<Paragraph>>) {
  texts = List.filled_by(picks.size, i => {
    List.filled_by(picks[i].size, j => "{picks[i][j].text} own{i}x{j}").join(" ")
  })

  corpus = corpus_of(texts)
  separation = separate(corpus, 3, 3)
  found = separation.passages.map(passage => {
    text = passage.sources.map(source => "{corpus.word_text(source)}").join("")
    ("{text.trim()}", passage.holders.map(holder => Int(holder.response)))
  })

  everyone = List.filled_by(picks.size, i => i)
  expected = Paragraph.all
    .map(paragraph => ("{paragraph.text}", everyone.filter(i => picks[i].has(paragraph))))
    .filter(((_, writers)) => writers.size >= 3)
  expect found.sorted() == expected.sorted()
  expect separation.groups.flat_map(group => group.responses.map(i => Int(i))).sorted() == everyone
}

// These letters have words in common, including "not".
table Campaign | senders: Int | text: Str {
  park         | 15           | "we do want a park and we do not want a road or more traffic"
  pool         | 14           | "please do not close the pool where all of our children learn to swim"
  road         | 13           | "the road is not wide enough for a bus lane as well as parking"
}

table Extra | text: Str {
  negation  | "not"
  article   | "the"
  noun      | "road"
  unused    | "never"
}

type Insertions = List<(u8, Extra)> where it.size <= 3
type Copies = Int where 1 <= it <= 4

// Some writers send the same letters, one after another, with the same words inserted.
data Version { writers: Copies, letters: List<(Campaign, Insertions)> }
type Versions = List<Version> where it.size <= 3

// A second copy of a letter would be an addition as a whole, so it isn't sent.
fn Version.sent_letters(self) -> List<(Campaign, Insertions)> { Map.of_pairs(@letters).into_list() }

fn Version.inserted(self) -> List<Extra> {
  @sent_letters().flat_map(((_, insertions)) => insertions.map(((_, extra)) => extra))
}

fn Version.text(self) -> Text {
  @sent_letters()
    .map(((campaign, insertions)) => {
      var words = campaign.text.words().map(word => "{word}")
      for (at, extra) in insertions { words.insert(at % (words.size + 1), extra.text) }
      words.join(" ")
    })
    .join(" ")
}

fn Version.has_letter(self, campaign: Campaign) -> Bool {
  @letters.any(letter => letter.0 == campaign)
}

// No sentence ends between letters, so these are joined to a neighbor unless a word comes between.
fn Version.outweighed_letters(self, changed: [Version]) -> List<Campaign> {
  in_order = @sent_letters().map(letter => letter.0)
  var outweighed = List<Campaign>()
  for i, own in in_order {
    neighbors = in_order[max(i - 1, 0)..].first_items(if i == 0 { 2 } else { 3 })
    is_outweighed = neighbors.any(other => {
      supporters(other, changed) > supporters(own, changed)
        and other.text.words().count() > own.text.words().count()
    })

    if is_outweighed { outweighed.push(own) }
  }

  outweighed
}

fn supporters(campaign: Campaign, changed: [Version]) -> Int {
  campaign.senders + changed.count(version => version.has_letter(campaign))
}

test "words that are inserted in several letters at once are all additions" (versions: Versions) {
  changed = versions.flat_map(version => List.filled(version.writers, version))
  unchanged = sent(Campaign.all.map(campaign => (campaign.senders, "{campaign.text}")))
  corpus = corpus_of(changed.map(version => version.text()) + unchanged)
  separation = separate(corpus, 4, 3)

  expect separation.passages.size == Campaign.all.size
  for campaign in Campaign.all {
    passage = separation.passages.first_where(passage => {
      passage.text_of(corpus, passage.whole()).words().list() == campaign.text.words().list()
    }) else panic("each letter should be a passage")

    expect passage.supporter_count == supporters(campaign, changed)
    expect separation.unchanged_count(passage)
      == campaign.senders + changed.count(version => {
        version.has_letter(campaign)
          and version.inserted().is_empty()
          and version.outweighed_letters(changed).is_empty()
      })
  }

  for response, version in changed {
    outweighed = version.outweighed_letters(changed).map(campaign => campaign.text.words().list())
    changes = separation.changes[response].map(change => match change {
      :added(own, _, _) => corpus.text_of(own)
      :joined(excerpt, _) => {
        passage = separation.passages[excerpt.passage]
        expect outweighed.has(passage.text_of(corpus, passage.whole()).words().list())
        ""
      }
      else => "something else"
    })

    expect changes.join(" ").words().list().sorted()
      == version.inserted().map(extra => extra.text).sorted()
  }
}

test "an inserted word isn't taken for a later letter's first word" {
  both = "the {Campaign.pool.text} {Campaign.road.text.replace("the road", "the road road")}"
  corpus = corpus_of([both] + sent([(14, "{Campaign.pool.text}"), (15, "{Campaign.road.text}")]))
  [:added(first, _, _), :added(second, _, _)] =
    separate(corpus, 4, 3).changes[0] else panic("there should be two additions")
  expect (corpus.text_of(first), corpus.text_of(second)) == ("the ", "road ")
}

// This is one of README.md's limits. The test above can find it in a long search.
test "a letter's opening is lost where over a third insert its first word further on" {
  road = Campaign.road.text
  texts = sent([
    (4, "road {road.replace("is not", "is the not")}"),
    (4, road.replace("is not", "is never the not")),
    (13, "{road}"),
  ])

  corpus = corpus_of(texts)
  separation = separate(corpus, 4, 3)
  [passage] = separation.passages else panic("there should be one passage")
  expect passage.text_of(corpus, passage.whole()) == road.replace("road is ", "")
  expect passage.supporter_count == 21 and separation.unchanged_count(passage) == 0
}

// With so few words, letters, fills and found passages overlap in every way.
table Token | text: Str {
  a         | "a"
  b         | "b"
  c         | "c"
  c_stop    | "c."
  blank     | "[x]"
}

type Tokens = List<Token> where it.size <= 12
type Drawn = List<Tokens> where it.size <= 3

// A stretch of a response: some words, or one of the letters with each blank filled with them.
data Scrap { letter: u8?, words: Tokens }

fn text_of(tokens: [Token]) -> Text { tokens.map(token => token.text).join(" ") }

fn own_text(tokens: [Token]) -> Text { text_of(tokens).replace("[x]", "own") }

// Each has at least a run of two words.
fn letter_texts(drawn: [Tokens]) -> List<Text> {
  drawn.filter(tokens => tokens.count(token => token != :blank) >= 2).map(tokens => text_of(tokens))
}

fn Scrap.text(self, supplied: [Text]) -> Text {
  if @letter is some(number) and supplied.size > 0 {
    supplied[number % supplied.size].replace("[x]", own_text(@words))
  } else {
    own_text(@words)
  }
}

type Verdict = word_for_word | only_filled_in | with_changes

// Returns each response's verdict for each supplied letter that it supports.
fn verdicts(texts: [Text], supplied: [Text]) -> List<List<(Size, Verdict)>> {
  var corpus = corpus_of(texts)
  letters = letters_of(supplied, edit corpus)
  separation = separate(corpus, 2, 2, letters)
  List.filled_by(texts.size, response => {
    listed = separation.changes[response]
    verdict: Verdict = if listed.is_empty() {
      :word_for_word
    } else if are_only_fills(listed) {
      :only_filled_in
    } else {
      :with_changes
    }

    supported = separation.accounts[response].supported.filter(passage => passage < letters.size)
    supported.map(letter => (letter, verdict))
  })
}

test "how a response counts for a supplied letter never depends on the others" (
  drawn: Drawn,
  responses: List<(Copies, List<Scrap>)>,
) {
  supplied = letter_texts(drawn)
  texts = sent(responses.map(((copies, scraps)) => {
    (Int(copies), scraps.first_items(4).map(scrap => scrap.text(supplied)).join(" "))
  }))

  expect verdicts(texts, supplied) == texts.map(text => verdicts([text], supplied)[0])
}

test "a blank that's only filled once an opening is mended doesn't depend on the others" {
  supplied: List<Text> = ["a [x] b c d e f g h", "a i j k l m n o"]
  texts = sent([(1, "a i j k l m n o a p q r s b c d e f g h"), (each(0, 3), "p q r s")])
  expect verdicts(texts, supplied)[0] == [(0, :only_filled_in), (1, :only_filled_in)]
}

test "a letter with just its blanks filled has no other change, and its own words are shown" (
  letter: Tokens,
  fills: List<Tokens>,
  others: Drawn,
  copies: Copies,
) {
  supplied = letter_texts(others + [letter])
  if letter_texts([letter]).is_empty() { return }
  text = List
    .filled_by(letter.size, i => {
      if letter[i] == :blank {
        own_text((fills.get(i) else []).first_items(10))
      } else {
        letter[i].text
      }
    })
    .join(" ")

  var corpus = corpus_of(sent([(Int(copies), text)]))
  letters = letters_of(supplied, edit corpus)
  separation = separate(corpus, 2, 2, letters)
  [supported] = separation.accounts[0].supported else panic("it should support one letter")
  shown = separation.changes[0].map(change => {
    :filled(own, _) = change else panic("it should only be filled in")
    own
  })

  unshown = List
    .filled_by(corpus.responses[0].span.size(), position => position)
    .filter(position => not shown.any(own => own.start <= position < own.end))
  expect unshown.map(position => corpus.words[position]) == corpus.words_of(letters[supported].span)
  expect unshown.size >= letters[letters.size - 1].span.size()
}

test "a filled copy is never with changes, whatever marks or words touch its blank" {
  marks = ["", " ", "\n", "-", " -", " -£", "£", "<", " + ", "'s", "x", "5", ".", "%", "-5", " -5"]
  (before, line_start) = (each(marks), each(" ", "\n"))
  for after in marks {
    letter = "a b{line_start}{before}[blank]{after} c d"
    texts = ["", "Ann", "5", "-5", "Oak Lane", "£5"].map(fill => letter.replace("[blank]", fill))
    for found in verdicts(texts, [letter]) {
      expect found.size == 1 and found[0].1 != :with_changes
    }
  }
}
