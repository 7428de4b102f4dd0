// Which texts are found as passages, and who supports them.
import server/scenarios
import ../main { output_of }
import ./texts { bypass, mill_road, plan }

const objection = "I am writing to object to the proposed closure"

test "a lower --run and --min find a short text that two send" with scenarios {
  bus: Text = "Give us back the number 9 bus."
  expect output_of([(1, bus), (1, "Plant more trees."), (1, bus)], "--run 3 --min 2") == """
    3 responses, 17 words: 14 shared and 3 individual

    PASSAGE 1: 2 supporters, 2 word for word and 0 with changes
        {bus}

    GROUP 1: 2 responses with passage 1
      2 responses: 0, 2
          word for word

    GROUP 2: 1 response with no passage
      1
          wrote: Plant more trees.

    """
}

test "a sentence that two writers each repeat three times isn't shared" with scenarios {
  thrice = "I {plan} I {plan} I {plan}"
  expect output_of([(2, thrice)]) == """
    2 responses, 66 words: 0 shared and 66 individual

    GROUP 1: 2 responses with no passage
      2 responses: 0, 1
          wrote: {thrice}

    """
}

test "whole passages, one after another, are word for word" with scenarios {
  expect output_of([(7, mill_road), (3, "{mill_road} {bypass}")]) == """
    10 responses, 323 words: 323 shared and 0 individual

    PASSAGE 1: 10 supporters, 10 word for word and 0 with changes
        {mill_road}

    PASSAGE 2: 3 supporters, 3 word for word and 0 with changes
        {bypass}

    GROUP 1: 7 responses with passage 1
      7 responses: 0, 1, 2, 3, 4, 5, 6
          word for word

    GROUP 2: 3 responses with passages 1, 2
      3 responses: 7, 8, 9
          word for word

    """
}

test "letters that have a phrase in common are each word for word" with scenarios {
  topic = "the plan to close Mill Road"
  parents = "Dear councillors, I write in support of {topic} to all through traffic."
  shops = "Our shops will not survive the effects of {topic} and we ask you to think again."
  riders = "Nobody who rides the bus was asked about {topic} before it was drawn up."
  expect output_of([(4, parents), (3, shops), (3, riders)]) == """
    10 responses, 188 words: 188 shared and 0 individual

    PASSAGE 1: 4 supporters, 4 word for word and 0 with changes
        {parents}

    PASSAGE 2: 3 supporters, 3 word for word and 0 with changes
        {shops}

    PASSAGE 3: 3 supporters, 3 word for word and 0 with changes
        {riders}

    GROUP 1: 4 responses with passage 1
      4 responses: 0, 1, 2, 3
          word for word

    GROUP 2: 3 responses with passage 2
      3 responses: 4, 5, 6
          word for word

    GROUP 3: 3 responses with passage 3
      3 responses: 7, 8, 9
          word for word

    """
}

test "a long title that two campaigns share isn't a change" with scenarios {
  title =
    "the proposed Mill Road Low Traffic Neighbourhood Experimental Traffic Regulation Order 2027"
  parents = "Dear councillors, as a parent at the primary school I am writing in support of"
  school = "because it will make the walk to school safer for our children."
  traders = "To the highways committee, on behalf of the traders of this street we object to"
  shops =
    "since our shops cannot survive without passing trade, and the closure should not go ahead."
  expect output_of([(7, "{parents} {title} {school}"), (5, "{traders} {title} {shops}")]) == """
    12 responses, 483 words: 483 shared and 0 individual

    PASSAGE 1: 12 supporters, 12 word for word and 0 with changes
        {title}

    PASSAGE 2: 7 supporters, 7 word for word and 0 with changes
        {parents}

    PASSAGE 3: 7 supporters, 7 word for word and 0 with changes
        {school}

    PASSAGE 4: 5 supporters, 5 word for word and 0 with changes
        {traders}

    PASSAGE 5: 5 supporters, 5 word for word and 0 with changes
        {shops}

    GROUP 1: 7 responses with passages 2, 1, 3
      7 responses: 0, 1, 2, 3, 4, 5, 6
          word for word

    GROUP 2: 5 responses with passages 4, 1, 5
      5 responses: 7, 8, 9, 10, 11
          word for word

    """
}

test "a one-line letter is a passage, though others open as it does" with scenarios {
  one_line = "I am writing to object to the closure of Mill Road."
  expect output_of([(4, one_line), (3, "I am writing to object.")]) == """
    7 responses, 59 words: 44 shared and 15 individual

    PASSAGE 1: 4 supporters, 4 word for word and 0 with changes
        {one_line}

    GROUP 1: 4 responses with passage 1
      4 responses: 0, 1, 2, 3
          word for word

    GROUP 2: 3 responses with no passage
      3 responses: 4, 5, 6
          wrote: I am writing to object.

    """
}

test "a letter is found whole, though individuals open as it does" with scenarios {
  letter = "{objection} of our library. It is the only warm place where pensioners can meet, and "
    + "children do their homework there. The nearest other branch is two buses away. Please think "
    + "again and keep it open for all of us."
  batches: List<(Int, Text)> = [
    (3, letter),
    (1, "{objection} of a branch that my late mother helped to found."),
    (1, "{objection} of somewhere so useful, when councillors have just raised their allowances."),
    (1, "{objection}. Where else can a jobseeker print anything?"),
    (1, "{objection}. My twins learned to read at story time."),
    (1, "{objection}. Sell the mayor's car instead."),
  ]

  expect output_of(batches) == """
    8 responses, 227 words: 161 shared and 66 individual

    PASSAGE 1: 3 supporters, 3 word for word and 0 with changes; quoted in part by 2 more
        {letter}

    GROUP 1: 3 responses with passage 1
      3 responses: 0, 1, 2
          word for word

    GROUP 2: 5 responses with no passage
      3
          quoted from passage 1, words 1-10: {objection} of
          added after “the proposed closure of”: a branch that my late mother helped to found.
      4
          quoted from passage 1, words 1-10: {objection} of
          added after “the proposed closure of”: somewhere so useful, when councillors have just raised their allowances.
      5
          wrote: {objection}. Where else can a jobseeker print anything?
      6
          wrote: {objection}. My twins learned to read at story time.
      7
          wrote: {objection}. Sell the mayor's car instead.

    """
}

test "a letter is found whole, though individuals close as it does" with scenarios {
  thanks = "you for taking the time to read this."
  letter = "Our village needs its evening bus. Nurses and shop workers cannot get home without it, "
    + "and taxis cost a day's wages. We ask you to restore the service, and thank {thanks}"
  batches: List<(Int, Text)> = [
    (3, letter),
    (1, "Fares are far too high, and thank {thanks}"),
    (1, "My stop has no shelter, and thank {thanks}"),
    (1, "Timetables confuse me. Thank {thanks}"),
    (1, "Drivers were always kind. Thank {thanks}"),
    (1, "I cycle instead. Thank {thanks}"),
  ]

  expect output_of(batches) == """
    8 responses, 181 words: 134 shared and 47 individual

    PASSAGE 1: 3 supporters, 3 word for word and 0 with changes; quoted in part by 2 more
        {letter}

    GROUP 1: 3 responses with passage 1
      3 responses: 0, 1, 2
          word for word

    GROUP 2: 5 responses with no passage
      3
          added before “and thank you for”: Fares are far too high,
          quoted from passage 1, words 29-38: and thank {thanks}
      4
          added before “and thank you for”: My stop has no shelter,
          quoted from passage 1, words 29-38: and thank {thanks}
      5
          wrote: Timetables confuse me. Thank {thanks}
      6
          wrote: Drivers were always kind. Thank {thanks}
      7
          wrote: I cycle instead. Thank {thanks}

    """
}

// This is one of README.md's limits.
test "a stock opening that's half of a short letter makes a supporter" with scenarios {
  rest = "our library. Please keep it open for all of us."
  batches: List<(Int, Text)> = [
    (5, "{objection} of {rest}"),
    (1, "{objection} of the swimming pool, where my kids swim."),
    (1, "{objection} of a day centre that my mum attends."),
    (1, "{objection}. No."),
    (1, "{objection}. Shame."),
    (1, "{objection}. Why?"),
    (1, "{objection}. Stop."),
  ]

  expect output_of(batches) == """
    11 responses, 174 words: 120 shared and 54 individual

    PASSAGE 1: 7 supporters, 5 word for word and 2 with changes
        {objection} of {rest}

    GROUP 1: 7 responses with passage 1
      5 responses: 0, 1, 2, 3, 4
          word for word
      5
          left out of passage 1, words 11-20: {rest}
          added after “the proposed closure of”: the swimming pool, where my kids swim.
      6
          left out of passage 1, words 11-20: {rest}
          added after “the proposed closure of”: a day centre that my mum attends.

    GROUP 2: 4 responses with no passage
      7
          wrote: {objection}. No.
      8
          wrote: {objection}. Shame.
      9
          wrote: {objection}. Why?
      10
          wrote: {objection}. Stop.

    """
}
