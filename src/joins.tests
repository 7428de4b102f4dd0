// Shared words that are inside another passage, or joined to one, as the report shows them.
import ./report { letter, report_on }
import ./samples { numbered, sent }

// Each campaign has a letter, such as "a1 a2 … a30". A line has six words, which is enough to be a
// quote, and it takes over half of the lines to support a letter.
table Campaign | senders: Int | lines: Int {
  x            | 24           | 7
  y            | 20           | 9
  a            | 16           | 5
  b            | 12           | 5
  c            | 8            | 5
}

type Lines = Int where 1 <= it <= 9
type Writers = Int where 1 <= it <= 3
type Step = send(Campaign, Lines) | put_off_line(Campaign) | own_word | end_sentence

// A stretch of a response. It's a word of the writer's own if it has no campaign.
data Stretch { campaign: Campaign?, first: Int, last: Int, ends_sentence: Bool = false }

// Each line is sent at most once, and so is each own word, which never follows another.
fn stretches_of(steps: [Step]) -> List<Stretch> {
  var unsent = Campaign.all.map(campaign => List.filled_by(campaign.lines, line => 6 * line + 1))
  var stretches = List<Stretch>()
  for i, step in steps {
    match step {
      :send(campaign, lines) => for _ in 0..min(lines, unsent[Int(campaign)].size) {
        first = unsent[Int(campaign)].remove(0)
        if stretches.last() is some(end) and end.campaign == campaign and end.last + 1 == first {
          stretches[stretches.size - 1].last += 6
        } else {
          stretches.push(Stretch { campaign, first, last: first + 5 })
        }
      }
      :put_off_line(campaign) => {
        edit firsts = unsent[Int(campaign)]
        if not firsts.is_empty() { firsts = firsts[1..] + firsts[..1] }
      }
      :own_word => if stretches.last()?.campaign is not none {
        stretches.push(Stretch { campaign: none, first: i, last: i })
      }
      :end_sentence => if edit stretches.last() is some(end) { end.ends_sentence = true }
    }
  }

  stretches
}

fn is_supported(stretches: [Stretch], campaign: Campaign) -> Bool {
  stretches.filter(s => s.campaign == campaign).sum(s => s.last - s.first + 1) >= 3 * campaign.lines
}

fn Stretch.words(self) -> Text { numbered(@campaign?.name else "own", @first, @last) }

fn Stretch.opening(self) -> Text { "“{Stretch { ..self, last: @first + 3 }.words()}”" }

fn Stretch.ending(self) -> Text { "“{Stretch { ..self, first: @last - 3 }.words()}”" }

// Returns how the report has to place a stretch, if it's inside another letter.
fn expected_place(stretches: [Stretch], at: Int) -> Text? {
  for before in reverse stretches[..at] {
    outer = before.campaign else continue
    if outer == stretches[at].campaign or not is_supported(stretches, outer) { continue }
    after = stretches[at + 1..].first_where(s => s.campaign == outer) else continue
    return "between {before.ending()} and {after.opening()}"
  }

  none
}

// The same, if it's joined to a stretch beside it.
fn expected_join(stretches: [Stretch], at: Int) -> Text? {
  match (is_joined_to(stretches, at, at - 1), is_joined_to(stretches, at, at + 1)) {
    (true, true) => "between {stretches[at - 1].ending()} and {stretches[at + 1].opening()}"
    (true, false) => "after {stretches[at - 1].ending()}"
    (false, true) => "before {stretches[at + 1].opening()}"
    (false, false) => none
  }
}

fn is_joined_to(stretches: [Stretch], at: Int, beside: Int) -> Bool {
  (some(own), some(other)) =
    (stretches[at].campaign, stretches.get(beside)?.campaign) else return false
  not stretches[min(at, beside)].ends_sentence
    and is_supported(stretches, own)
    and is_supported(stretches, other)
    and expected_place(stretches, at) is none
    and expected_place(stretches, beside) is none
    and other.senders > own.senders
    and other.lines > own.lines
}

test "however letters are mixed, what's inside one or joined to it is an addition at its place" (
  steps: List<Step>,
  writers: Writers,
) {
  stretches = stretches_of(steps)
  response = stretches.map(s => s.words() + if s.ends_sentence { "." } else { "" }).join(" ")
  letters = Campaign.all.map(own => (own.senders, numbered(own.name, 1, 6 * own.lines)))
  report = report_on(sent(letters + [(Int(writers), response)]))

  var expected = List<Text>()
  for at, stretch in stretches {
    campaign = stretch.campaign else continue
    source = "passage {Int(campaign) + 1}, words {stretch.first}-{stretch.last}"
    if (expected_place(stretches, at) else expected_join(stretches, at)) is some(place) {
      expected.push("added from {source}, {place}")
    } else if not is_supported(stretches, campaign) {
      expected.push("quoted from {source}")
    }
  }

  shown = report.lines().filter(line => line.contains(" from passage "))
  expect shown.map(line => "{line.cut(':').0.trim()}") == expected

  is_whole_letters = stretches.all(s => s.first == 1 and s.last / 6 == s.campaign?.lines)
  for campaign in Campaign.all {
    supporters = campaign.senders + if is_supported(stretches, campaign) { writers } else { 0 }
    unchanged = if is_whole_letters and expected.is_empty() { supporters } else { campaign.senders }
    expect report.contains(
      "PASSAGE {Int(campaign) + 1}: {supporters} supporters, {unchanged} word for word"
    )
  }
}

test "a part that's inside another letter is still shown as moved, and its gaps as left out" {
  parts = [("a", 1, 6), ("b", 13, 30), ("a", 7, 12), ("b", 1, 6), ("a", 13, 30)]
  response = parts.map(((name, first, last)) => numbered(name, first, last)).join(" ")
  texts = sent([(9, numbered("a", 1, 30)), (8, numbered("b", 1, 30)), (1, response)])
  expect report_on(texts).ends_with("""
      r17
          added from passage 2, words 13-30, between “a3 a4 a5 a6” and “a7 a8 a9 a10”: b13 b14 b15 b16 […] b27 b28 b29 b30
          added from passage 1, words 7-12, between “b27 b28 b29 b30” and “b1 b2 b3 b4”: a7 a8 a9 a10 a11 a12
          added from passage 2, words 1-6, between “a9 a10 a11 a12” and “a13 a14 a15 a16”: b1 b2 b3 b4 b5 b6
          moved within passage 2, words 1-6: b1 b2 b3 b4 b5 b6
          left out of passage 2, words 7-12: b7 b8 b9 b10 b11 b12

    """)
}

test "a clause in a letter's sentence is a change just if the letter is longer and more popular" {
  (size, alone, mark) = (each(6..=9), each(0, 6, 7, 8), each("", ",", ".", " ...", "\n"))
  (text, clause, is_preface) = (numbered("a", 1, 8), numbered("b", 1, size), each(true, false))
  both = if is_preface { "{clause}{mark} {text}" } else { "{text}{mark} {clause}" }
  report = report_on(sent([(7, text), (3, both), (alone, clause)]))

  is_one_sentence = mark == "" or mark == ","
  is_added = is_one_sentence and size < 8 and alone < 7
  is_reversed = is_one_sentence and size > 8 and alone > 7
  place = if is_preface { "before “a1 a2 a3 a4”" } else { "after “a5 a6 a7 a8”" }
  expect report.contains("added from passage 2, words 1-{size}, {place}: b1") == is_added
  expect report.count("word for word and 3 with changes") == 2 * Int(is_added or is_reversed)
}

test "a clause that ends with the letter's first word is taken to come before the letter" {
  report = report_on(sent([(7, letter), (3, "a do not agree with them that {letter}")]))
  expect report.contains("10 supporters, 7 word for word")
  expect report.ends_with(", words 1-7, before “a b c d”: a do not agree with them that\n")
}

test "a found passage is joined to a supplied letter, whatever their sizes, senders and sentences" {
  (size, alone, mark) = (each(6, 8, 20), each(0, 3, 20), each("", ".", "\n"))
  (text, clause, is_preface) = (numbered("a", 1, 8), numbered("b", 1, size), each(true, false))
  both = if is_preface { "{clause}{mark} {text}" } else { "{text}{mark} {clause}" }
  report = report_on(sent([(3, both), (alone, clause)]), [text])

  place = if is_preface { "before “a1 a2 a3 a4”" } else { "after “a5 a6 a7 a8”" }
  expect report.contains("added from passage 2, words 1-{size}, {place}: b1")
  expect report.contains("(L1): 3 supporters, 0 word for word")
  expect not report.contains("added from passage 1")
}

test "of two supplied letters in one sentence, the shorter is joined, whatever their supporters" {
  (size, alone, mark) = (each(7..=9), each(0, 1), each("", ",", "."))
  texts = [numbered("a", 1, 8), numbered("b", 1, size)]
  report = report_on(sent([(1, "{texts[0]}{mark} {texts[1]}"), (9, texts[alone])]), texts)
  expect report.contains("added from passage 1") == (mark != "." and size > 8)
  expect report.contains("added from passage 2") == (mark != "." and size < 8)
}
