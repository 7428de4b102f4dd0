// What --brief leaves out of the report, and what it keeps.
import server/scenarios
import ../main { output_of }
import ./texts { approval, plan, reasons, trade }

test "--brief lists together those whose additions were all short" with scenarios {
  texts: List<Text> = [
    approval,
    "{approval}\nAnn Webb",
    "Hello!\n{approval}",
    approval,
    "Good morning.\n{approval}\nThanks, Bob Hill",
    "{approval} It took me ten minutes to cross on Monday.",
  ]

  expect output_of(texts.map(text => (1, text)), "--brief 3") == """
    6 responses, 179 words: 162 shared and 17 individual

    PASSAGE 1: 6 supporters, 2 word for word and 4 with changes
        {approval}

    GROUP 1: 6 responses with passage 1
      3 responses: 1, 2, 4
          short additions not shown
      2 responses: 0, 3
          word for word
      5
          added after “approve it this year.”: It took me ten minutes to cross on Monday.

    """
}

test "--brief keeps a longer addition, and says after it that others were left out" with scenarios {
  baker = "I run the bakery at number 12."
  batches: List<(Int, Text)> = [
    (3, trade),
    (1, "{trade}\nCy Park, The Bakery"),
    (1, "{trade}\nDi Shaw, 12 Mill Road"),
    (1, "{baker} {trade}\nEd Cole"),
    (1, "{baker} {trade}"),
    (1, "{baker} {trade}\nFlo Cole"),
  ]

  expect output_of(batches, "--brief 4") == """
    8 responses, 146 words: 112 shared and 34 individual

    PASSAGE 1: 8 supporters, 3 word for word and 5 with changes
        {trade}

    GROUP 1: 8 responses with passage 1
      3 responses: 0, 1, 2
          word for word
      2 responses: 5, 7
          added before “Our shops cannot survive”: {baker}
          short additions not shown
      3
          short additions not shown
      4
          added after “should not go ahead.”: Di Shaw, 12 Mill Road
      6
          added before “Our shops cannot survive”: {baker}

    """
}

test "--brief keeps an inserted \"not\"" with scenarios {
  against = approval.replace("I support", "I do not support")
  expect output_of([(4, approval), (1, "{against}\nAnn Webb")], "--brief 3") == """
    5 responses, 139 words: 135 shared and 4 individual

    PASSAGE 1: 5 supporters, 4 word for word and 1 with changes
        {approval}

    GROUP 1: 5 responses with passage 1
      4 responses: 0, 1, 2, 3
          word for word
      4
          added between “I” and “support the plan to”: do not
          short additions not shown

    """
}

test "--brief keeps \"do not\" where the writers are divided on the first word" with scenarios {
  rest = "{plan} {reasons}"
  expect output_of([(4, "I {rest}"), (4, "We {rest}"), (1, "I do not {rest}")], "--brief 3") == """
    9 responses, 245 words: 234 shared and 11 individual

    PASSAGE 1: 9 supporters, 0 word for word and 9 with changes
        {rest}

    GROUP 1: 9 responses with passage 1
      4 responses: 0, 1, 2, 3
          added before “support the plan to”: I
      4 responses: 4, 5, 6, 7
          added before “support the plan to”: We
      8
          added before “support the plan to”: I do not

    """
}

test "--brief keeps what's in a whole letter's first or last sentence" with scenarios {
  demand = "Mill Road to through traffic before the new school opens next September please"
  letter = "Close {demand}."
  texts: List<Text> = [
    letter,
    "{letter}\nAnn Webb",
    "{letter} Bob Hill",
    "Do not close {demand}.",
    "Hello! {letter}",
    "Close {demand} - NOT!",
    "Never close {demand}.\nCy Park",
  ]

  expect output_of(texts.map(text => (1, text)), "--brief 3", letters: [("Parents", letter)]) == """
    7 responses, 109 words: 98 shared and 11 individual

    PASSAGE 1 (Parents): 7 supporters, 1 word for word and 6 with changes
        {letter}

    GROUP 1: 7 responses with passage 1
      3 responses: 1, 2, 4
          short additions not shown
      0
          word for word
      3
          added before “Close Mill Road to”: Do not
      5
          added after “opens next September please.”: NOT!
      6
          added before “Close Mill Road to”: Never
          short additions not shown

    """
}

test "--brief keeps what's in a quote's sentence" with scenarios {
  batches: List<(Int, Text)> = [(4, approval), (1, "We don't {plan}"), (1, "{approval}\nDi Shaw")]
  expect output_of(batches, "--brief 3") == """
    6 responses, 149 words: 145 shared and 4 individual

    PASSAGE 1: 5 supporters, 4 word for word and 1 with changes; quoted in part by 1 more
        {approval}

    GROUP 1: 5 responses with passage 1
      4 responses: 0, 1, 2, 3
          word for word
      5
          short additions not shown

    GROUP 2: 1 response with no passage
      4
          added before “support the plan to”: We don't
          quoted from passage 1, words 2-11: {plan}

    """
}

test "--brief keeps words that were added from a passage" with scenarios {
  condition = "only if the bus route is put back first, as was promised."
  run_on = "{approval.trim_suffix(".")}, {condition}"
  expect output_of([(7, approval), (2, run_on), (1, "{run_on}\nAnn Webb")], "--brief 20") == """
    10 responses, 308 words: 306 shared and 2 individual

    PASSAGE 1: 10 supporters, 7 word for word and 3 with changes
        {approval}

    PASSAGE 2: 3 supporters, 0 word for word and 3 with changes
        {condition}

    GROUP 1: 7 responses with passage 1
      7 responses: 0, 1, 2, 3, 4, 5, 6
          word for word

    GROUP 2: 3 responses with passages 1, 2
      2 responses: 7, 8
          added from passage 2, words 1-12, after “approve it this year.”: {condition}
      9
          added from passage 2, words 1-12, after “approve it this year.”: {condition}
          short additions not shown

    """
}

test "--brief keeps what was left out, and a short response of the writer's own" with scenarios {
  cut = "I {plan} Please approve it this year."
  batches: List<(Int, Text)> = [
    (5, approval),
    (1, "{cut}\nAnn Webb"),
    (1, cut),
    (1, "No thanks."),
    (1, ""),
  ]
  expect output_of(batches, "--brief 5") == """
    9 responses, 171 words: 167 shared and 4 individual

    PASSAGE 1: 7 supporters, 5 word for word and 2 with changes
        {approval}

    GROUP 1: 7 responses with passage 1
      5 responses: 0, 1, 2, 3, 4
          word for word
      5
          left out of passage 1, words 12-22: It will make the walk to school safer for our children.
          short additions not shown
      6
          left out of passage 1, words 12-22: It will make the walk to school safer for our children.

    GROUP 2: 2 responses with no passage
      7
          wrote: No thanks.
      8
          blank

    """
}

test "--brief keeps what was filled in, and a signer isn't only filled in" with scenarios {
  letter = "I support the plan to close Mill Road. I have lived on [street] for years. Please approve it this year."
  (oak, elm) = (letter.replace("[street]", "Oak Lane"), letter.replace("[street]", "Elm Street"))
  batches: List<(Int, Text)> = [
    (1, oak),
    (1, "{oak}\nAnn Webb"),
    (1, "{elm}\nThanks!"),
    (1, "Hello!\n{oak}"),
  ]
  expect output_of(batches, "--brief 2", letters: [("Safer Streets", letter)]) == """
    4 responses, 88 words: 76 shared and 12 individual

    PASSAGE 1 (Safer Streets): 4 supporters, 0 word for word, 1 only filled in and 3 with changes
        {letter}

    GROUP 1: 4 responses with passage 1
      2 responses: 1, 3
          filled in [street]: Oak Lane
          short additions not shown
      2
          filled in [street]: Elm Street
          short additions not shown
      ONLY FILLED IN: 1 response
      0
          filled in [street]: Oak Lane

    """
}
