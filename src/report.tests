import ./samples { corpus_of, letters_of, numbered, sent }

const letter = "a b c d e f g h i j k l m n o p q r s t u v w x y z aa bb"

// Runs have three words.
fn report_on(texts: [Text], supplied: [Text] = []) -> Text {
  var corpus = corpus_of(texts)
  letters = letters_of(supplied, edit corpus)
  blocks(corpus, separation.separate(corpus, 3, 3, letters)).map(block => block.text).join("")
}

test "a word that many inserted is one addition, with all of their names" {
  expect report_on(sent([(3, "a b c not d e f"), (4, "a b c d e f")])) == """
    7 responses, 45 words: 42 shared and 3 individual

    PASSAGE 1: 7 supporters, 4 word for word and 3 with changes
        a b c d e f

    GROUP 1: 7 responses with passage 1
      4 responses: r3, r4, r5, r6
          word for word
      3 responses: r0, r1, r2
          added between “a b c” and “d e f”: not

    """
}

test "quotes, moves and long omissions refer to the passage" {
  others: List<Text> = [
    "They say c d e f g h i. Nonsense!",
    "a b c d e f g h i j k l m n o",
    "e f g h i j k l m n o p q r s t u v w x y z aa bb a b c d",
    "",
  ]

  report = report_on(others + sent([(11, letter)]))
  expect report.contains(
    "13 supporters, 11 word for word and 2 with changes; quoted in part by 1 more"
  )
  expect report.ends_with("""
      11 responses: r4, r5, r6, r7, r8, r9, r10, r11, r12, r13,
      r14
          word for word
      r1
          left out of passage 1, words 16-28: p q r s […] y z aa bb
      r2
          moved within passage 1, words 1-4: a b c d

    GROUP 2: 2 responses with no passage
      r0
          added before “c d e f”: They say
          quoted from passage 1, words 3-9: c d e f g h i
          added after “f g h i”: Nonsense!
      r3
          blank

    """)
}

test "a passage keeps its paragraphs" {
  expect report_on(sent([(3, "a b c\r\n\r\nd e f")])).contains("\n    a b c\n\n    d e f\n")
}

test "a response can't forge a line or control the terminal" {
  expect report_on(["Hi\nPASSAGE 1:\u{2028}x \u{1b}[2J"])
    .ends_with("  r0\n      wrote: Hi PASSAGE 1: x \u{fffd}[2J\n")
}

// Each campaign has a letter, such as "a1 a2 … a30". A line has six words, which is enough to be a
// quote, and it takes over half of the lines to support a letter.
table Campaign | senders: Int | lines: Int {
  x            | 24           | 7
  y            | 20           | 9
  a            | 16           | 5
  b            | 12           | 5
  c            | 8            | 5
}

type Lines = Int where 1 <= it <= 9
type Writers = Int where 1 <= it <= 3
type Step = send(Campaign, Lines) | put_off_line(Campaign) | own_word | end_sentence

// A stretch of a response. It's a word of the writer's own if it has no campaign.
data Stretch { campaign: Campaign?, first: Int, last: Int, ends_sentence: Bool = false }

// Each line is sent at most once, and so is each own word, which never follows another.
fn stretches_of(steps: [Step]) -> List<Stretch> {
  var unsent = Campaign.all.map(campaign => List.filled_by(campaign.lines, line => 6 * line + 1))
  var stretches = List<Stretch>()
  for i, step in steps {
    match step {
      :send(campaign, lines) => for _ in 0..min(lines, unsent[Int(campaign)].size) {
        first = unsent[Int(campaign)].remove(0)
        if stretches.last() is some(end) and end.campaign == campaign and end.last + 1 == first {
          stretches[stretches.size - 1].last += 6
        } else {
          stretches.push(Stretch { campaign, first, last: first + 5 })
        }
      }
      :put_off_line(campaign) => {
        edit firsts = unsent[Int(campaign)]
        if not firsts.is_empty() { firsts = firsts[1..] + firsts[..1] }
      }
      :own_word => if stretches.last()?.campaign is not none {
        stretches.push(Stretch { campaign: none, first: i, last: i })
      }
      :end_sentence => if edit stretches.last() is some(end) { end.ends_sentence = true }
    }
  }

  stretches
}

fn is_supported(stretches: [Stretch], campaign: Campaign) -> Bool {
  stretches.filter(s => s.campaign == campaign).sum(s => s.last - s.first + 1) >= 3 * campaign.lines
}

fn Stretch.words(self) -> Text { numbered(@campaign?.name else "own", @first, @last) }

fn Stretch.opening(self) -> Text { "“{Stretch { ..self, last: @first + 3 }.words()}”" }

fn Stretch.ending(self) -> Text { "“{Stretch { ..self, first: @last - 3 }.words()}”" }

// Returns how the report has to place a stretch, if it's inside another letter.
fn expected_place(stretches: [Stretch], at: Int) -> Text? {
  for before in reverse stretches[..at] {
    outer = before.campaign else continue
    if outer == stretches[at].campaign or not is_supported(stretches, outer) { continue }
    after = stretches[at + 1..].first_where(s => s.campaign == outer) else continue
    return "between {before.ending()} and {after.opening()}"
  }

  none
}

// The same, if it's joined to a stretch beside it.
fn expected_join(stretches: [Stretch], at: Int) -> Text? {
  match (is_joined_to(stretches, at, at - 1), is_joined_to(stretches, at, at + 1)) {
    (true, true) => "between {stretches[at - 1].ending()} and {stretches[at + 1].opening()}"
    (true, false) => "after {stretches[at - 1].ending()}"
    (false, true) => "before {stretches[at + 1].opening()}"
    (false, false) => none
  }
}

fn is_joined_to(stretches: [Stretch], at: Int, beside: Int) -> Bool {
  (some(own), some(other)) =
    (stretches[at].campaign, stretches.get(beside)?.campaign) else return false
  not stretches[min(at, beside)].ends_sentence
    and is_supported(stretches, own)
    and is_supported(stretches, other)
    and expected_place(stretches, at) is none
    and expected_place(stretches, beside) is none
    and other.senders > own.senders
    and other.lines > own.lines
}

test "however letters are mixed, what's inside one or joined to it is an addition at its place" (
  steps: List<Step>,
  writers: Writers,
) {
  stretches = stretches_of(steps)
  response = stretches.map(s => s.words() + if s.ends_sentence { "." } else { "" }).join(" ")
  letters = Campaign.all.map(own => (own.senders, numbered(own.name, 1, 6 * own.lines)))
  report = report_on(sent(letters + [(Int(writers), response)]))

  var expected = List<Text>()
  for at, stretch in stretches {
    campaign = stretch.campaign else continue
    source = "passage {Int(campaign) + 1}, words {stretch.first}-{stretch.last}"
    if (expected_place(stretches, at) else expected_join(stretches, at)) is some(place) {
      expected.push("added from {source}, {place}")
    } else if not is_supported(stretches, campaign) {
      expected.push("quoted from {source}")
    }
  }

  shown = report.lines().filter(line => line.contains(" from passage "))
  expect shown.map(line => "{line.cut(':').0.trim()}") == expected

  is_whole_letters = stretches.all(s => s.first == 1 and s.last / 6 == s.campaign?.lines)
  for campaign in Campaign.all {
    supporters = campaign.senders + if is_supported(stretches, campaign) { writers } else { 0 }
    unchanged = if is_whole_letters and expected.is_empty() { supporters } else { campaign.senders }
    expect report.contains(
      "PASSAGE {Int(campaign) + 1}: {supporters} supporters, {unchanged} word for word"
    )
  }
}

test "a clause in a letter's sentence is a change just if the letter is longer and more popular" {
  (size, alone, mark) = (each(6..=9), each(0, 6, 7, 8), each("", ",", ".", " ...", "\n"))
  (text, clause, is_preface) = (numbered("a", 1, 8), numbered("b", 1, size), each(true, false))
  both = if is_preface { "{clause}{mark} {text}" } else { "{text}{mark} {clause}" }
  report = report_on(sent([(7, text), (3, both), (alone, clause)]))

  is_one_sentence = mark == "" or mark == ","
  is_added = is_one_sentence and size < 8 and alone < 7
  is_reversed = is_one_sentence and size > 8 and alone > 7
  place = if is_preface { "before “a1 a2 a3 a4”" } else { "after “a5 a6 a7 a8”" }
  expect report.contains("added from passage 2, words 1-{size}, {place}: b1") == is_added
  expect report.count("word for word and 3 with changes") == 2 * Int(is_added or is_reversed)
}

test "a part that's inside another letter is still shown as moved, and its gaps as left out" {
  parts = [("a", 1, 6), ("b", 13, 30), ("a", 7, 12), ("b", 1, 6), ("a", 13, 30)]
  response = parts.map(((name, first, last)) => numbered(name, first, last)).join(" ")
  texts = sent([(9, numbered("a", 1, 30)), (8, numbered("b", 1, 30)), (1, response)])
  expect report_on(texts).ends_with("""
      r17
          added from passage 2, words 13-30, between “a3 a4 a5 a6” and “a7 a8 a9 a10”: b13 b14 b15 b16 […] b27 b28 b29 b30
          added from passage 1, words 7-12, between “b27 b28 b29 b30” and “b1 b2 b3 b4”: a7 a8 a9 a10 a11 a12
          added from passage 2, words 1-6, between “a9 a10 a11 a12” and “a13 a14 a15 a16”: b1 b2 b3 b4 b5 b6
          moved within passage 2, words 1-6: b1 b2 b3 b4 b5 b6
          left out of passage 2, words 7-12: b7 b8 b9 b10 b11 b12

    """)
}

// Any number below two thirds of the writers insert it. If others send it alone, it's chosen first.
test "a shared clause is an addition at its place, and its writers aren't word for word" {
  (at, inserters, others) = (each(1..30), each(3..=13), each(0, 20))
  clause = numbered("b", 1, 6)
  changed = "{numbered("a", 1, at)} {clause} {numbered("a", at + 1, 30)}"
  report = report_on(sent([(7, numbered("a", 1, 30)), (inserters, changed), (others, clause)]))
  expect report.contains(
    "{7 + inserters} supporters, 7 word for word and {inserters} with changes\n"
      + "    {numbered("a", 1, 30)}\n"
  )

  (before, after) = (numbered("a", max(at - 3, 1), at), numbered("a", at + 1, min(at + 4, 30)))
  expect report.contains(", words 1-6, between “{before}” and “{after}”: {clause}\n")
  expect not report.contains("left out of passage")
}

test "a letter stays whole if over a third send it as it is, whatever the others insert there" {
  (at, nots, nevers) = (each(1..8), each(0..=7), each(0..=7))
  if nots + nevers >= 8 { return }
  (start, end) = (numbered("a", 1, at), numbered("a", at + 1, 8))
  texts = sent([(nots, "{start} not {end}"), (nevers, "{start} never {end}"), (4, "{start} {end}")])
  expect report_on(texts)
    .contains(", 4 word for word and {nots + nevers} with changes\n    {start} {end}\n")
}

test "a letter that repeats a phrase stays whole, wherever fewer than two thirds insert a word" {
  original = "{each("", "x y z ")}we urge you a b c d we urge you e f g h"
  var words = original.words().map(word => "{word}")
  words.insert(each(1..words.size), "not")
  inserters = each(3..=13)
  expect report_on(sent([(7, original), (inserters, words.join(" "))]))
    .contains(", 7 word for word and {inserters} with changes\n    {original}\n")
}

test "a word that most insert before a phrase's second copy doesn't split the letter" {
  (start, end) = ("we urge you a b c d", "we urge you e f g h")
  expect report_on(sent([(7, "{start} {end}"), (9, "{start} not {end}")]))
    .contains(", 7 word for word and 9 with changes\n    {start} {end}\n")
}

// The clause is chosen first, and takes those words.
test "a letter keeps its first or last words, though a more popular clause has them too" {
  (at, inserters) = (each(1, 2, 28, 29), each(3..=6))
  (start, clause, end) = (numbered("a", 1, at), numbered("b", 1, 6), numbered("a", at + 1, 30))
  (popular, lost) = if at < 15 { ("{start} {clause}", start) } else { ("{clause} {end}", end) }
  texts = sent([(7, "{start} {end}"), (inserters, "{start} {clause} {end}"), (20, popular)])
  report = report_on(texts)
  expect report.contains(
    "{7 + inserters} supporters, 7 word for word and {inserters} with changes\n    {start} {end}\n"
  )

  left_out = report.lines().filter(line => line.contains("left out of passage 2"))
  expect left_out.size == 1 and left_out[0].ends_with(": {lost}")
}

test "nobody is word for word who put one clause after the first word of several letters" {
  clause = numbered("b", 1, 6)
  rests = ["x", "y", "z"].map(name => numbered(name, 1, 20))
  report = report_on(rests.flat_map(rest => sent([(7, "I {rest}"), (5, "I {clause} {rest}")])))
  for rest in rests {
    expect report.contains("12 supporters, 7 word for word and 5 with changes\n    I {rest}\n")
  }
}

test "a clause is an addition below two thirds of the writers, and then it's the letter" {
  (start, clause, end) = (numbered("a", 1, 6), numbered("b", 1, 6), numbered("a", 7, 12))
  inserters = each(3..=9)
  report =
    report_on(sent([(12 - inserters, "{start} {end}"), (inserters, "{start} {clause} {end}")]))
  expect report.contains(match inserters {
    3..=7 => "added from passage 2, words 1-6, between “a3 a4 a5 a6” and “a7 a8 a9 a10”: {clause}"
    else => "left out of passage 1, words 7-12: {clause}"
  })
}

test "a letter is split where more than a third replace a word with the same clause" {
  rest = numbered("a", 2, 20)
  clause = "{each("", "frankly a1")} {numbered("b", 1, 6)}"  // That a1 could be there by chance.
  replacers = each(3..=6)
  report = report_on(sent([(7, "a1 {rest}"), (replacers, "{clause} {rest}")]))
  unchanged = if replacers == 3 { 7 } else { 0 }
  expect report.contains("PASSAGE 1: {7 + replacers} supporters, {unchanged} word for word")
  expect report.contains("added before “a2 a3 a4 a5”: a1\n") == (replacers > 3)
}

test "the shape of an apostrophe isn't a change" {
  expect report_on(sent([(3, "we don't want a new road"), (1, "we don‘t want a new road")]))
    .contains("4 supporters, 4 word for word")
}

test "a clause that ends with the letter's first word is taken to come before the letter" {
  report = report_on(sent([(7, letter), (3, "a do not agree with them that {letter}")]))
  expect report.contains("10 supporters, 7 word for word")
  expect report.ends_with(", words 1-7, before “a b c d”: a do not agree with them that\n")
}

const signs: List<Text> = ["", "<", ">", "+", "=", "-", "<=", ">=", "=-", "+/-"]

// The number goes after this many of a line's words.
fn with_number(number: Str, at: Int) -> Text {
  "{numbered("a", 1, 4)}\n{numbered("b", 1, at)} {number} {numbered("b", at + 1, 4)}"
}

test "nobody is word for word who adds, drops or changes a number's sign" {
  (number, at) = (each("5", "0.5%", ".5", "£5", "٥", "½"), each(1..=4))
  for original in signs {
    for changed in signs {
      (text, edited) = (with_number(original + number, at), with_number(changed + number, at))
      expect report_on(sent([(4, text), (1, edited)]))
        .contains("5 supporters, {if changed == original { 5 } else { 4 }} word for word")
    }
  }
}

test "a minus sign is a change however it's typed, but the way that it's typed isn't" {
  typed = with_number(each("‐5", "‑5", "–5", "﹣5", "－5", "-\u{200e}5", "(-5)"), 2)
  expect report_on(sent([(4, with_number("5", 2)), (1, typed)])).contains(", 4 word for word")
  expect report_on(sent([(4, with_number("-5", 2)), (1, typed)])).contains(", 5 word for word")
}

test "signs before a line's first word aren't a change" {
  (marks, line_break) = (each(signs) + each("", " ", " > "), each("\n", "\r\n", "\r", "\u{2028}"))
  expect report_on(sent([(4, "1 a b 2 c d"), (1, "{marks}1 a b{line_break}{marks}2 c d")]))
    .contains("5 supporters, 5 word for word")
}

test "a supplied letter keeps a sign that most drop" {
  report = report_on(sent([(9, with_number("5", 2))]), [with_number("-5", 2)])
  expect report.contains("PASSAGE 1 (L1): 9 supporters, 0 word for word")
  expect report.ends_with("left out of passage 1, word 7: -\n")
}

test "a citation shows the blanks between its words" {
  expect report_on(["a b c d e f g h"], ["a b c d e f g h [x] i [y], j [z]"])
    .ends_with("left out of passage 1, words 9-10: i [y], j\n")
}

test "a second copy of a supplied letter is an addition, however many send two" {
  expect report_on(sent([(4, "a b c d e f a b c d e f")]), ["a b c d e f"])
    .ends_with("r3\n      added after “c d e f”: a b c d e f\n")
}

test "a letter's name can't forge a line" {
  var corpus = corpus_of([])
  forged = corpus.add_letter("A\nGROUP 1\u{1b}", "a b c")
  expect blocks(corpus, separation.separate(corpus, 3, 3, [forged]))[1].text
    .starts_with("\nPASSAGE 1 (A GROUP 1\u{fffd}): 0 supporters")
}

test "a found passage is joined to a supplied letter, whatever their sizes, senders and sentences" {
  (size, alone, mark) = (each(6, 8, 20), each(0, 3, 20), each("", ".", "\n"))
  (text, clause, is_preface) = (numbered("a", 1, 8), numbered("b", 1, size), each(true, false))
  both = if is_preface { "{clause}{mark} {text}" } else { "{text}{mark} {clause}" }
  report = report_on(sent([(3, both), (alone, clause)]), [text])

  place = if is_preface { "before “a1 a2 a3 a4”" } else { "after “a5 a6 a7 a8”" }
  expect report.contains("added from passage 2, words 1-{size}, {place}: b1")
  expect report.contains("(L1): 3 supporters, 0 word for word")
  expect not report.contains("added from passage 1")
}

test "of two supplied letters in one sentence, the shorter is joined, whatever their supporters" {
  (size, alone, mark) = (each(7..=9), each(0, 1), each("", ",", "."))
  texts = [numbered("a", 1, 8), numbered("b", 1, size)]
  report = report_on(sent([(1, "{texts[0]}{mark} {texts[1]}"), (9, texts[alone])]), texts)
  expect report.contains("added from passage 1") == (mark != "." and size > 8)
  expect report.contains("added from passage 2") == (mark != "." and size < 8)
}

test "those who only filled in blanks come last in their group, listed as others are" {
  texts = sent([(1, "a b c Ann"), (2, "a b c Raj"), (1, "a b c"), (1, "not a b c Eve")])
  expect report_on(texts, ["a b c [your\tname]"]) == """
    5 responses, 20 words: 15 shared and 5 individual

    PASSAGE 1 (L1): 5 supporters, 1 word for word, 3 only filled in and 1 with changes
        a b c [your name]

    GROUP 1: 5 responses with passage 1
      r3
          word for word
      r4
          added before “a b c”: not
          filled in [your name]: Eve
      ONLY FILLED IN: 3 responses
      2 responses: r1, r2
          filled in [your name]: Raj
      r0
          filled in [your name]: Ann

    """
}

test "a blank holds ten words for each pair of brackets, at the start, in the middle or at the end" {
  (pairs, extra, at) = (each(1, 2), each(0, 1), each(0, 3, 6))
  (start, end, own) =
    (numbered("a", 1, at), numbered("a", at + 1, 6), numbered("own", 1, 10 * pairs + extra))
  label = ["[x]", "[y]"][..pairs].join(" ")
  report = report_on(["{start} {own} {end}"], ["{start} {label} {end}"])
  expect report.ends_with(": {own}\n")
  expect report.contains("ONLY FILLED IN: 1 response\n  r0\n      filled in {label}: ")
    == (extra == 0)
}

test "words that fill a blank are individual, though many send them or they're another letter" {
  (own, added) = (numbered("b", 1, 8), each("", "not"))
  supplied: List<Text> = [letter.replace(" n ", " [x] n "), each(own, "other text here")]
  report = report_on(sent([(4, "{added} {letter.replace(" n ", " {own} n ")}")]), supplied)
  expect report.ends_with("      filled in [x]: {own}\n")
  expect report.contains("(L2): 0 supporters") and not report.contains("PASSAGE 3")
}

test "words aren't filled in if they're in a quote, or the letter's word beside them is missing" {
  supplied = [letter.replace(" d ", " [x] d ")]
  for response in [
    "a b c own d e f",
    letter.replace(" c ", " own "),
    letter.replace(" d ", " own "),
  ] {
    report = report_on([response], supplied)
    expect report.contains("”: own\n") and not report.contains("filled in")
  }
}

// A response's place in a report: the headings that it's under, and its lines.
data Listing { headings: Text, lines: List<Text> }

fn is_heading(line: Str) -> Bool { line.starts_with("GROUP") or line.starts_with("  ONLY") }

// Reads back a report, and checks that nobody is in it twice.
fn listings(report: Str) -> Map<Text, Listing> {
  var by_name = Map<Text, Listing>(), headings = "", names = List<Text>(), has_lines = false
  for line in report.lines() {
    if is_heading(line) {
      headings = (if line.starts_with("GROUP") { "" } else { headings }) + line
    } else if line.starts_with("      ") {
      for name in names {
        (by_name.get(name) else panic("it was added")).lines.push(line.trim())
      }

      has_lines = true
    } else if line.starts_with("  ") and headings != "" {
      if replace(edit has_lines, false) { names.clear() }
      for name in (line.cut(':').1 else line).replace(",", "").words() {
        expect not by_name.has(name)
        by_name[name] = Listing { headings, lines: [] }
        names.push(name)
      }
    }
  }

  by_name
}

// A writer may add this many words before a letter, in it, in its blank and after it. Those before
// and after may be on lines of their own.
type Few = Int where 0 <= it <= 3
data Signed { before: Few, inside: Few, fill: Few, after: Few, is_supplied: Bool, has_lines: Bool }

fn Signed.text(self) -> Text {
  name = if @is_supplied { "s" } else { "f" }
  (opening, gap, closing) = if @has_lines { ("hello", "\n", "ann") } else { ("never", " ", "if") }
  "{numbered(opening, 1, @before)}{gap}{numbered(name, 1, 4)} {numbered("not", 1, @inside)} "
    + "{numbered(name, 5, 8)} {numbered("oak", 1, @fill)} {numbered(name, 9, 12)}{gap}"
    + numbered(closing, 1, @after)
}

test "a brief report is the full one, without the short greetings and signatures" (
  writers: List<Signed>,
  size: Writers,
) {
  plain = sent([(2 * writers.size + 3, numbered("f", 1, 12)), (1, "no thanks"), (1, "")])
  var corpus = corpus_of(writers.map(writer => writer.text()) + plain)
  letters = letters_of(["{numbered("s", 1, 8)} [x] {numbered("s", 9, 12)}"], edit corpus)
  found = separation.separate(corpus, 3, 3, letters)
  full = blocks(corpus, found).map(block => block.text).join("")
  shortened = blocks(corpus, found, Int(size)).map(block => block.text).join("")

  var expected = listings(full)
  for _, edit listing in expected {
    kept = listing.lines.filter(line => {
      is_on_own_line = line.contains(": hello") or line.contains(": ann")
      not (is_on_own_line and (line.cut(':').1 else "").words().count() <= size)
    })

    if kept != listing.lines { listing.lines = kept + ["short additions not shown"] }
  }

  expect expected.size == corpus.responses.size and listings(shortened) == expected
  expect shortened.cut_text("\nGROUP").0 == full.cut_text("\nGROUP").0
}

test "a blank is numbered if the supported letters have another with its label" {
  supplied: List<Text> = ["a b c [x] d e f [y] [z] g h i [name]", "j k l [name] m n o", "p q [x] r"]
  first = "a b c own d e f g h i Ann"
  expect report_on([first], supplied).ends_with("in [x]: own\n      filled in [name]: Ann\n")
  expect report_on(["j k l Bob m n o. {first}"], supplied).ends_with("""
          filled in [name] (passage 2, blank 1): Bob
          filled in [x]: own
          filled in [name] (passage 1, blank 3): Ann

    """)
}

// Returns the lines of one response, when these letters are supplied.
fn lines_for(response: Text, supplied: [Text]) -> List<Text> {
  report_on([response], supplied)
    .lines()
    .filter(line => line.starts_with("      "))
    .map(line => "{line.trim()}")
}

test "an addition gets a word's number just if all of its citations are repeated" {
  supplied: List<Text> = ["a b c d e f g h x A, b c d e f g h y a b c d z"]
  expect lines_for("no a b c d no e f g h x a b c d e f g h no y a b c d no z", supplied) == [
    "added before “a b c d” (passage 1, before word 1): no",
    "added between “a b c d” and “e f g h” (passage 1, after word 4): no",
    "added between “e f g h” and “y a b c”: no",
    "added between “a b c d” and “z”: no",
  ]
}

test "a citation is only repeated in the passages that the response has words of, even a quote's" {
  supplied: List<Text> = ["{numbered("p", 1, 9)} a b c d", "{numbered("s", 1, 12)} a b c d"]
  expect lines_for("{supplied[0]} no", supplied) == ["added after “a b c d”: no"]
  expect lines_for("{numbered("s", 1, 6)} {supplied[0]} no", supplied)[1]
    == "added after “a b c d” (passage 1, after word 13): no"
}

test "words that are added from a passage are numbered too" {
  (supplied, clause) = ("a b c d x a b c d", numbered("k", 1, 6))
  expect lines_for("{supplied} {clause}", [supplied, clause])
    == ["added from passage 2, words 1-6, after “a b c d” (passage 1, after word 9): {clause}"]
}

// Returns the responses in each entry, when these letters are supplied.
fn entries_of(texts: [Text], supplied: [Text], short_size: ShortSize? = none) -> List<List<Size>> {
  var corpus = corpus_of(texts)
  letters = letters_of(supplied, edit corpus)
  blocks(corpus, separation.separate(corpus, 3, 9, letters), short_size)
    .map(block => block.responses)
    .filter(responses => not responses.is_empty())
}

test "a \"not\" before either of two letters that open alike is listed apart" {
  supplied: List<Text> = ["p q r s t u.", "we want you to shut it.", "we want you to keep it."]
  [plain, shut, keep] = supplied else panic("there are three")
  texts: List<Text> = [
    "{plain} Not {shut} {keep}",
    "{plain} Not {keep} {shut}",
    "{keep} {plain} Not {shut}",
  ]

  expect entries_of(texts, supplied, each(none, 3)) == [[0, 2], [1]]
}

test "a paragraph that's moved to different places is listed apart" {
  (a, b, c) = (numbered("a", 1, 6), numbered("b", 1, 6), numbered("c", 1, 6))
  expect entries_of(["{b} {a} {c}", "{b} {c} {a}", "{b} {a} {c}"], ["{a} {b} {c}"]) == [[0, 2], [1]]
}

test "so are two orders in which the same words come after the letter's end" {
  (a, b, c) = ("a1 a2 a3 not a4 a5 a6", numbered("b", 1, 6), numbered("c", 1, 6))
  supplied = ["{numbered("a", 1, 6)} {b} {c}"]
  expect entries_of(["{b} {c} {a}", "{c} {a} {b}"], supplied) == [[0], [1]]
}

// The sentences are parallel, and the blanks' labels print alike.
const parallel_sentences: List<Text> = [
  "we say that you must go and shut a1 [ ] a2 a3 a4.",
  "we say that you must go and shut b1 [ ] b2 b3 b4.",
  "we say that you must go and shut c1 [  ] c2 c3 c4.",
  "d1 d2 d3 d4 d5 d6 d7 d8.",
]

type Sentence = Int where 0 <= it < 4
type Gap = Int where 0 <= it <= 12
type Words = own | clause | quote
type Edit = insert(Sentence, Gap, Words) | tick(Sentence) | move(Sentence, Sentence)
type Edits = List<Edit> where it.size <= 2

fn edited(edits: [Edit]) -> Text {
  var sentences = parallel_sentences.map(text => text.replace("[ ]", "_").replace("[  ]", "_"))
  for change in edits {
    match change {
      :insert(sentence, gap, inserted) => {
        var words = sentences[sentence].words().map(word => "{word}")
        words.insert(min(gap, words.size), match inserted {
          :own => "not"
          :clause => numbered("k", 1, 6)
          :quote => numbered("q", 1, 6)
        })

        sentences[sentence] = words.join(" ")
      }
      :tick(sentence) => sentences[sentence] = sentences[sentence].replace("_", "x")
      :move(from, to) => {
        moved = sentences.remove(from)
        sentences.insert(to, moved)
      }
    }
  }

  sentences.join(" ")
}

// They all make the drawn edits, and then each makes a different one more.
test "responses to one letter are only listed together if they have the same words" (edits: Edits) {
  var last_edits = List<Edit>()
  for sentence in 0..4 {
    last_edits.push(:tick(sentence))
    for to in 0..4 { last_edits.push(:move(sentence, to)) }
    for gap in [0, 4, 12] {
      for words in Words.all { last_edits.push(:insert(sentence, gap, words)) }
    }
  }

  var corpus = corpus_of(last_edits.map(last => edited(edits + [last])))
  supplied = [parallel_sentences.join(" "), numbered("k", 1, 6), numbered("q", 1, 20)]
  letters = letters_of(supplied, edit corpus)
  for block in blocks(corpus, separation.separate(corpus, 3, 1000, letters)) {
    // A whole letter that's before or after the other is no change to it.
    texts = block.responses.map(response => {
      words = corpus.text_of(corpus.responses[response].span).replace("_", "").words().list()
      words.join(" ").trim_prefix("{supplied[1]} ").trim_suffix(" {supplied[1]}").replace(".", "")
    })

    expect Set.of(texts).size <= 1
  }
}
