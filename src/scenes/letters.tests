// Letters that are supplied by --letters: who supports each, their blanks, and second copies.
import server/scenarios
import ../main { output_of }
import ./texts { approval, bypass, mill_road, plan, reasons, salutation, trade }

test "a supplied letter is printed as typed, however few send it and whatever they change"
    with scenarios {
  letters: List<(Str, Text)> = [
    ("Parents", mill_road),
    ("Traders", trade),
    ("Postcard", "Give us back the number 9 bus."),
  ]
  batches: List<(Int, Text)> = [
    (1, trade),
    (3, trade.replace(" not", "")),
    (1, "GIVE US BACK THE NUMBER 9 BUS."),
    (1, "Fix the potholes first."),
  ]

  expect output_of(batches, letters: letters) == """
    6 responses, 64 words: 60 shared and 4 individual

    PASSAGE 1 (Parents): 0 supporters, 0 word for word and 0 with changes
        {mill_road}

    PASSAGE 2 (Traders): 4 supporters, 1 word for word and 3 with changes
        {trade}

    PASSAGE 3 (Postcard): 1 supporter, 1 word for word and 0 with changes
        Give us back the number 9 bus.

    GROUP 1: 4 responses with passage 2
      3 responses: 1, 2, 3
          left out of passage 2, word 12: not
      0
          word for word

    GROUP 2: 1 response with passage 3
      4
          word for word

    GROUP 3: 1 response with no passage
      5
          wrote: Fix the potholes first.

    """
}

test "letters that differ by a word each get their own supporters" with scenarios {
  letter = "Dear councillors, I support the plan to close Mill Road to through traffic this year."
  against = letter.replace("support", "oppose")
  batches: List<(Int, Text)> = [
    (1, letter),
    (2, against),
    (1, letter.replace("support", "strongly oppose")),
    (1, letter.replace("support", "question")),
  ]

  expect output_of(batches, letters: [("For", letter), ("Against", against)]) == """
    5 responses, 76 words: 74 shared and 2 individual

    PASSAGE 1 (For): 2 supporters, 1 word for word and 1 with changes
        {letter}

    PASSAGE 2 (Against): 3 supporters, 2 word for word and 1 with changes
        {against}

    GROUP 1: 3 responses with passage 2
      2 responses: 1, 2
          word for word
      3
          added between “Dear councillors, I” and “oppose the plan to”: strongly

    GROUP 2: 2 responses with passage 1
      0
          word for word
      4
          left out of passage 1, word 4: support
          added between “Dear councillors, I” and “the plan to close”: question

    """
}

test "a letter's paragraphs are left out or quoted, as any passage's are" with scenarios {
  opening = "I object to the closure of Mill Road, for the reasons that follow."
  deliveries = "Deliveries would take twice as long, and small firms cannot bear the cost."
  ambulances = "Ambulances would have to go round by the ring road at rush hour."
  residents = "Nobody asked the residents before these drawings were published last spring."
  letter = [opening, deliveries, ambulances, residents].join("\n\n")
  batches: List<(Int, Text)> = [
    (1, [opening, deliveries, residents].join("\n\n")),
    (1, [opening, ambulances, residents].join("\n\n")),
    (1, [opening, deliveries, residents].join("\n\n")),
    (1, "My father is ill. {ambulances}"),
  ]

  expect output_of(batches, letters: [("Pick your reasons", letter)]) == """
    4 responses, 128 words: 124 shared and 4 individual

    PASSAGE 1 (Pick your reasons): 3 supporters, 0 word for word and 3 with changes; quoted in part by 1 more
        {opening}

        {deliveries}

        {ambulances}

        {residents}

    GROUP 1: 3 responses with passage 1
      2 responses: 0, 2
          left out of passage 1, words 27-39: Ambulances would have to […] road at rush hour.
      1
          left out of passage 1, words 14-26: Deliveries would take twice […] cannot bear the cost.

    GROUP 2: 1 response with no passage
      3
          added before “Ambulances would have to”: My father is ill.
          quoted from passage 1, words 27-39: Ambulances would have to […] road at rush hour.

    """
}

test "a found passage beside a supplied letter is an addition" with scenarios {
  batches: List<(Int, Text)> = [(1, mill_road), (3, "{mill_road} {bypass}"), (4, trade)]
  expect output_of(batches, letters: [("Parents", mill_road)]) == """
    8 responses, 205 words: 205 shared and 0 individual

    PASSAGE 1 (Parents): 4 supporters, 1 word for word and 3 with changes
        {mill_road}

    PASSAGE 2: 4 supporters, 4 word for word and 0 with changes
        {trade}

    PASSAGE 3: 3 supporters, 0 word for word and 3 with changes
        {bypass}

    GROUP 1: 4 responses with passage 2
      4 responses: 4, 5, 6, 7
          word for word

    GROUP 2: 3 responses with passages 1, 3
      3 responses: 1, 2, 3
          added from passage 3, words 1-11, after “approve it this year.”: {bypass}

    GROUP 3: 1 response with passage 1
      0
          word for word

    """
}

test "those who only fill in a letter's blanks aren't with changes" with scenarios {
  letter = "{salutation} {plan} I have lived on [street] for [number] years, "
    + "and it has never been so busy.\n\nYours sincerely,\n[name]\n[address]"
  answers = [
    ("Oak Lane", "12", "Ann Webb", "4 Oak Lane"),
    ("Elm Street", "3", "Raj Patel", ""),
    ("", "", "", ""),
    (
      "the corner of Station Approach by the old town library",
      "nearly forty",
      "Mrs Joan Mary Clark",
      "Flat 2, The Old Library, 17 Station Approach",
    ),
  ]

  var texts = answers.map(((street, years, name, address)) => {
    letter
      .replace("[street]", street)
      .replace("[number]", years)
      .replace("[name]", name)
      .replace("[address]", address)
  })

  texts[1] = texts[1].replace("I support", "I do not support")
  expect output_of(texts.map(text => (1, text)), letters: [("Safer Streets", letter)]) == """
    4 responses, 151 words: 112 shared and 39 individual

    PASSAGE 1 (Safer Streets): 4 supporters, 1 word for word, 2 only filled in and 1 with changes
        {salutation} {plan} I have lived on [street] for [number] years, and it has never been so busy.

        Yours sincerely,
        [name]
        [address]

    GROUP 1: 4 responses with passage 1
      1
          added between “Dear councillors, I” and “support the plan to”: do not
          filled in [street]: Elm Street
          filled in [number]: 3
          filled in [name] [address]: Raj Patel
      2
          word for word
      ONLY FILLED IN: 2 responses
      0
          filled in [street]: Oak Lane
          filled in [number]: 12
          filled in [name] [address]: Ann Webb 4 Oak Lane
      3
          filled in [street]: the corner of Station Approach by the old town library
          filled in [number]: nearly forty
          filled in [name] [address]: Mrs Joan Mary Clark Flat 2, The Old Library, 17 Station Approach

    """
}

test "those who tick different boxes are listed apart, by the blank's number" with scenarios {
  (view, ballot) = ("My view on the plan to close Mill Road:", "[ ] Support [ ] Oppose")
  (yes, no) = ("{view} [x] Support [ ] Oppose\nSent by", "{view} [ ] Support [x] Oppose\nSent by")
  batches: List<(Int, Text)> = [(1, "{yes} Ann"), (2, "{no} Ann"), (1, "{yes} Bob")]
  expect output_of(batches, letters: [("Ballot", "{view} {ballot}\nSent by [name]")]) == """
    4 responses, 60 words: 52 shared and 8 individual

    PASSAGE 1 (Ballot): 4 supporters, 0 word for word, 4 only filled in and 0 with changes
        {view} {ballot}
        Sent by [name]

    GROUP 1: 4 responses with passage 1
      ONLY FILLED IN: 4 responses
      2 responses: 1, 2
          filled in [ ] (passage 1, blank 2): [x]
          filled in [name]: Ann
      0
          filled in [ ] (passage 1, blank 1): [x]
          filled in [name]: Ann
      3
          filled in [ ] (passage 1, blank 1): [x]
          filled in [name]: Bob

    """
}

test "a letter that's sent twice doesn't support its opposite" with scenarios {
  against = approval.replace("support", "oppose").replace("approve", "reject")
  texts: List<Text> = [
    approval,
    "{approval}\n\n{approval}",
    against,
    "{approval}\n\n{against}",
    "{against}\n\n> {against}",
  ]

  letters: List<(Str, Text)> = [("For", approval), ("Against", against)]
  expect output_of(texts.map(text => (1, text)), letters: letters) == """
    5 responses, 216 words: 162 shared and 54 individual

    PASSAGE 1 (For): 3 supporters, 2 word for word and 1 with changes
        {approval}

    PASSAGE 2 (Against): 3 supporters, 2 word for word and 1 with changes
        {against}

    GROUP 1: 2 responses with passage 1
      0
          word for word
      1
          added after “approve it this year.”: {approval}

    GROUP 2: 2 responses with passage 2
      2
          word for word
      4
          added after “reject it this year.”: {against}

    GROUP 3: 1 response with passages 1, 2
      3
          word for word

    """
}

// This is one of README.md's limits.
test "someone who sends a letter with and without its \"not\" supports just the longer"
    with scenarios {
  against = "I do not {plan} {reasons}"
  batches: List<(Int, Text)> = [(1, approval), (1, "{against}\n\n> {approval}")]
  expect output_of(batches, letters: [("For", approval), ("Against", against)]) == """
    2 responses, 83 words: 56 shared and 27 individual

    PASSAGE 1 (For): 1 supporter, 1 word for word and 0 with changes
        {approval}

    PASSAGE 2 (Against): 1 supporter, 0 word for word and 1 with changes
        {against}

    GROUP 1: 1 response with passage 1
      0
          word for word

    GROUP 2: 1 response with passage 2
      1
          added after “approve it this year.”: {approval}

    """
}
