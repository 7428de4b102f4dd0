import ./samples { corpus_of, letters_of, numbered, sent }

pub const letter = "a b c d e f g h i j k l m n o p q r s t u v w x y z aa bb"

// Runs have three words.
pub fn report_on(texts: [Text], supplied: [Text] = []) -> Text {
  var corpus = corpus_of(texts)
  letters = letters_of(supplied, edit corpus)
  blocks(corpus, separation.separate(corpus, 3, 3, letters)).map(block => block.text).join("")
}

test "a word that many inserted is one addition, with all of their names" {
  expect report_on(sent([(3, "a b c not d e f"), (4, "a b c d e f")])) == """
    7 responses, 45 words: 42 shared and 3 individual

    PASSAGE 1: 7 supporters, 4 word for word and 3 with changes
        a b c d e f

    GROUP 1: 7 responses with passage 1
      4 responses: r3, r4, r5, r6
          word for word
      3 responses: r0, r1, r2
          added between “a b c” and “d e f”: not

    """
}

test "those who only filled in blanks come last in their group, listed as others are" {
  texts = sent([(1, "a b c Ann"), (2, "a b c Raj"), (1, "a b c"), (1, "not a b c Eve")])
  expect report_on(texts, ["a b c [your\tname]"]) == """
    5 responses, 20 words: 15 shared and 5 individual

    PASSAGE 1 (L1): 5 supporters, 1 word for word, 3 only filled in and 1 with changes
        a b c [your name]

    GROUP 1: 5 responses with passage 1
      r3
          word for word
      r4
          added before “a b c”: not
          filled in [your name]: Eve
      ONLY FILLED IN: 3 responses
      2 responses: r1, r2
          filled in [your name]: Raj
      r0
          filled in [your name]: Ann

    """
}

// Returns the responses in each entry, when these letters are supplied.
fn entries_of(texts: [Text], supplied: [Text], short_size: ShortSize? = none) -> List<List<Size>> {
  var corpus = corpus_of(texts)
  letters = letters_of(supplied, edit corpus)
  blocks(corpus, separation.separate(corpus, 3, 9, letters), short_size)
    .map(block => block.responses)
    .filter(responses => not responses.is_empty())
}

test "a \"not\" before either of two letters that open alike is listed apart" {
  supplied: List<Text> = ["p q r s t u.", "we want you to shut it.", "we want you to keep it."]
  [plain, shut, keep] = supplied else panic("there are three")
  texts: List<Text> = [
    "{plain} Not {shut} {keep}",
    "{plain} Not {keep} {shut}",
    "{keep} {plain} Not {shut}",
  ]

  expect entries_of(texts, supplied, each(none, 3)) == [[0, 2], [1]]
}

test "a paragraph that's moved to different places is listed apart" {
  (a, b, c) = (numbered("a", 1, 6), numbered("b", 1, 6), numbered("c", 1, 6))
  expect entries_of(["{b} {a} {c}", "{b} {c} {a}", "{b} {a} {c}"], ["{a} {b} {c}"]) == [[0, 2], [1]]
}

test "two orders in which the same words come after the letter's end are listed apart" {
  (a, b, c) = ("a1 a2 a3 not a4 a5 a6", numbered("b", 1, 6), numbered("c", 1, 6))
  supplied = ["{numbered("a", 1, 6)} {b} {c}"]
  expect entries_of(["{b} {c} {a}", "{c} {a} {b}"], supplied) == [[0], [1]]
}

// The sentences are parallel, and the blanks' labels print alike.
const parallel_sentences: List<Text> = [
  "we say that you must go and shut a1 [ ] a2 a3 a4.",
  "we say that you must go and shut b1 [ ] b2 b3 b4.",
  "we say that you must go and shut c1 [  ] c2 c3 c4.",
  "d1 d2 d3 d4 d5 d6 d7 d8.",
]

type Sentence = Int where 0 <= it < 4
type Gap = Int where 0 <= it <= 12
type Words = own | clause | quote
type Edit = insert(Sentence, Gap, Words) | tick(Sentence) | move(Sentence, Sentence)
type Edits = List<Edit> where it.size <= 2

fn edited(edits: [Edit]) -> Text {
  var sentences = parallel_sentences.map(text => text.replace("[ ]", "_").replace("[  ]", "_"))
  for change in edits {
    match change {
      :insert(sentence, gap, inserted) => {
        var words = sentences[sentence].words().map(word => "{word}")
        words.insert(min(gap, words.size), match inserted {
          :own => "not"
          :clause => numbered("k", 1, 6)
          :quote => numbered("q", 1, 6)
        })

        sentences[sentence] = words.join(" ")
      }
      :tick(sentence) => sentences[sentence] = sentences[sentence].replace("_", "x")
      :move(from, to) => {
        moved = sentences.remove(from)
        sentences.insert(to, moved)
      }
    }
  }

  sentences.join(" ")
}

// They all make the drawn edits, and then each makes a different one more.
test "responses to one letter are only listed together if they have the same words" (edits: Edits) {
  var last_edits = List<Edit>()
  for sentence in 0..4 {
    last_edits.push(:tick(sentence))
    for to in 0..4 { last_edits.push(:move(sentence, to)) }
    for gap in [0, 4, 12] {
      for words in Words.all { last_edits.push(:insert(sentence, gap, words)) }
    }
  }

  var corpus = corpus_of(last_edits.map(last => edited(edits + [last])))
  supplied = [parallel_sentences.join(" "), numbered("k", 1, 6), numbered("q", 1, 20)]
  letters = letters_of(supplied, edit corpus)
  for block in blocks(corpus, separation.separate(corpus, 3, 1000, letters)) {
    // A whole letter that's before or after the other is no change to it.
    texts = block.responses.map(response => {
      words = corpus.text_of(corpus.responses[response].span).replace("_", "").words().list()
      words.join(" ").trim_prefix("{supplied[1]} ").trim_suffix(" {supplied[1]}").replace(".", "")
    })

    expect Set.of(texts).size <= 1
  }
}

type Limit = Int where 1 <= it <= 3

// A response's place in a report: the headings that it's under, and its lines.
data Listing { headings: Text, lines: List<Text> }

fn is_heading(line: Str) -> Bool { line.starts_with("GROUP") or line.starts_with("  ONLY") }

// Reads back a report, and checks that nobody is in it twice.
fn listings(report: Str) -> Map<Text, Listing> {
  var by_name = Map<Text, Listing>(), headings = "", names = List<Text>(), has_lines = false
  for line in report.lines() {
    if is_heading(line) {
      headings = (if line.starts_with("GROUP") { "" } else { headings }) + line
    } else if line.starts_with("      ") {
      for name in names {
        (by_name.get(name) else panic("it was added")).lines.push(line.trim())
      }

      has_lines = true
    } else if line.starts_with("  ") and headings != "" {
      if replace(edit has_lines, false) { names.clear() }
      for name in (line.cut(':').1 else line).replace(",", "").words() {
        expect not by_name.has(name)
        by_name[name] = Listing { headings, lines: [] }
        names.push(name)
      }
    }
  }

  by_name
}

// A writer may add this many words before a letter, in it, in its blank and after it. Those before
// and after may be on lines of their own.
type Few = Int where 0 <= it <= 3
data Signed { before: Few, inside: Few, fill: Few, after: Few, is_supplied: Bool, has_lines: Bool }

fn Signed.text(self) -> Text {
  name = if @is_supplied { "s" } else { "f" }
  (opening, gap, closing) = if @has_lines { ("hello", "\n", "ann") } else { ("never", " ", "if") }
  "{numbered(opening, 1, @before)}{gap}{numbered(name, 1, 4)} {numbered("not", 1, @inside)} "
    + "{numbered(name, 5, 8)} {numbered("oak", 1, @fill)} {numbered(name, 9, 12)}{gap}"
    + numbered(closing, 1, @after)
}

test "a brief report is the full one, without the short greetings and signatures" (
  writers: List<Signed>,
  size: Limit,
) {
  plain = sent([(2 * writers.size + 3, numbered("f", 1, 12)), (1, "no thanks"), (1, "")])
  var corpus = corpus_of(writers.map(writer => writer.text()) + plain)
  letters = letters_of(["{numbered("s", 1, 8)} [x] {numbered("s", 9, 12)}"], edit corpus)
  found = separation.separate(corpus, 3, 3, letters)
  full = blocks(corpus, found).map(block => block.text).join("")
  shortened = blocks(corpus, found, Int(size)).map(block => block.text).join("")

  var expected = listings(full)
  for _, edit listing in expected {
    kept = listing.lines.filter(line => {
      is_on_own_line = line.contains(": hello") or line.contains(": ann")
      not (is_on_own_line and (line.cut(':').1 else "").words().count() <= size)
    })

    if kept != listing.lines { listing.lines = kept + ["short additions not shown"] }
  }

  expect expected.size == corpus.responses.size and listings(shortened) == expected
  expect shortened.cut_text("\nGROUP").0 == full.cut_text("\nGROUP").0
}
