// Shared words that are put inside a passage, or joined to one, are an addition.
import server/scenarios
import ../main { output_of }
import ./texts { bypass, denial, mill_road, plan, reasons, salutation }

test "a clause that three writers insert is an addition" with scenarios {
  expect output_of([(7, mill_road), (3, "{salutation} {denial} {plan} {reasons}")]) == """
    10 responses, 320 words: 320 shared and 0 individual

    PASSAGE 1: 10 supporters, 7 word for word and 3 with changes
        {mill_road}

    PASSAGE 2: 3 supporters, 0 word for word and 3 with changes
        {denial}

    GROUP 1: 7 responses with passage 1
      7 responses: 0, 1, 2, 3, 4, 5, 6
          word for word

    GROUP 2: 3 responses with passages 1, 2
      3 responses: 7, 8, 9
          added from passage 2, words 1-10, between “Dear councillors, I” and “support the plan to”: {denial}

    """
}

test "a clause that five of twelve put after the first word is an addition" with scenarios {
  expect output_of([(7, "I {plan} {reasons}"), (5, "I {denial} {plan} {reasons}")]) == """
    12 responses, 374 words: 374 shared and 0 individual

    PASSAGE 1: 12 supporters, 7 word for word and 5 with changes
        I {plan} {reasons}

    PASSAGE 2: 5 supporters, 0 word for word and 5 with changes
        {denial}

    GROUP 1: 7 responses with passage 1
      7 responses: 0, 1, 2, 3, 4, 5, 6
          word for word

    GROUP 2: 5 responses with passages 1, 2
      5 responses: 7, 8, 9, 10, 11
          added from passage 2, words 1-10, between “I” and “support the plan to”: {denial}

    """
}

test "a clause that half of the writers insert is an addition" with scenarios {
  expect output_of([(6, mill_road), (6, "{salutation} {denial} {plan} {reasons}")]) == """
    12 responses, 408 words: 408 shared and 0 individual

    PASSAGE 1: 12 supporters, 6 word for word and 6 with changes
        {mill_road}

    PASSAGE 2: 6 supporters, 0 word for word and 6 with changes
        {denial}

    GROUP 1: 6 responses with passage 1
      6 responses: 0, 1, 2, 3, 4, 5
          word for word

    GROUP 2: 6 responses with passages 1, 2
      6 responses: 6, 7, 8, 9, 10, 11
          added from passage 2, words 1-10, between “Dear councillors, I” and “support the plan to”: {denial}

    """
}

test "a clause is an addition, though it has the letter's first word near its end" with scenarios {
  clause = "not at all sure, as a driver, that I am"
  rest = "happy to {plan} {reasons}"
  expect output_of([(7, "I remain {rest}"), (3, "I remain {clause} {rest}")]) == """
    10 responses, 330 words: 330 shared and 0 individual

    PASSAGE 1: 10 supporters, 7 word for word and 3 with changes
        I remain {rest}

    PASSAGE 2: 3 supporters, 0 word for word and 3 with changes
        {clause}

    GROUP 1: 7 responses with passage 1
      7 responses: 0, 1, 2, 3, 4, 5, 6
          word for word

    GROUP 2: 3 responses with passages 1, 2
      3 responses: 7, 8, 9
          added from passage 2, words 1-10, between “I remain” and “happy to support the”: {clause}

    """
}

test "another letter that's put inside one is an addition, given by its ends" with scenarios {
  shops = "Our shops cannot survive without passing trade, and the closure should not go ahead."
  both = "{salutation} {plan} {shops} {reasons}"
  expect output_of([(4, mill_road), (3, "{shops}"), (1, both)]) == """
    8 responses, 201 words: 201 shared and 0 individual

    PASSAGE 1: 5 supporters, 4 word for word and 1 with changes
        {mill_road}

    PASSAGE 2: 4 supporters, 3 word for word and 1 with changes
        {shops}

    GROUP 1: 4 responses with passage 1
      4 responses: 0, 1, 2, 3
          word for word

    GROUP 2: 3 responses with passage 2
      3 responses: 4, 5, 6
          word for word

    GROUP 3: 1 response with passages 1, 2
      7
          added from passage 2, words 1-14, between “Road to through traffic.” and “It will make the”: Our shops cannot survive […] should not go ahead.

    """
}

test "a quote inside a passage is an addition" with scenarios {
  quote = "Buses on the number 9 route already run late every morning."
  buses = "{quote} A diversion along Station Lane would add twelve minutes. "
    + "Nobody has asked passengers what they think about that."
  batches: List<(Int, Text)> = [
    (6, mill_road),
    (5, buses),
    (1, "{salutation} {plan} {quote} {reasons}"),
  ]
  expect output_of(batches) == """
    12 responses, 359 words: 359 shared and 0 individual

    PASSAGE 1: 7 supporters, 6 word for word and 1 with changes
        {mill_road}

    PASSAGE 2: 5 supporters, 5 word for word and 0 with changes; quoted in part by 1 more
        {buses}

    GROUP 1: 7 responses with passage 1
      6 responses: 0, 1, 2, 3, 4, 5
          word for word
      11
          added from passage 2, words 1-11, between “Road to through traffic.” and “It will make the”: {quote}

    GROUP 2: 5 responses with passage 2
      5 responses: 6, 7, 8, 9, 10
          word for word

    """
}

test "shared words are placed by the enclosing passage, past a writer's own" with scenarios {
  inserted = "{salutation} {plan} {bypass} {reasons}"
  with_own = "{salutation} {plan} I cycle daily. {bypass} {reasons}"
  expect output_of([(7, mill_road), (2, inserted), (1, with_own)]) == """
    10 responses, 326 words: 323 shared and 3 individual

    PASSAGE 1: 10 supporters, 7 word for word and 3 with changes
        {mill_road}

    PASSAGE 2: 3 supporters, 0 word for word and 3 with changes
        {bypass}

    GROUP 1: 7 responses with passage 1
      7 responses: 0, 1, 2, 3, 4, 5, 6
          word for word

    GROUP 2: 3 responses with passages 1, 2
      2 responses: 7, 8
          added from passage 2, words 1-11, between “Road to through traffic.” and “It will make the”: {bypass}
      9
          added between “Road to through traffic.” and “But do not close”: I cycle daily.
          added from passage 2, words 1-11, between “Road to through traffic.” and “It will make the”: {bypass}

    """
}

test "a clause that five of twelve put in place of a word is an addition" with scenarios {
  start = "{salutation} {plan} It will make the walk to school"
  clause = "no better, and in the winter months probably a good deal worse,"
  end = "for our children. Please approve it this year. Thank you for taking the time to read this."
  expect output_of([(7, "{start} safer {end}"), (5, "{start} {clause} {end}")]) == """
    12 responses, 511 words: 504 shared and 7 individual

    PASSAGE 1: 12 supporters, 0 word for word and 12 with changes
        {start}

    PASSAGE 2: 12 supporters, 0 word for word and 12 with changes
        {end}

    PASSAGE 3: 5 supporters, 0 word for word and 5 with changes
        {clause}

    GROUP 1: 7 responses with passages 1, 2
      7 responses: 0, 1, 2, 3, 4, 5, 6
          added between “the walk to school” and “for our children. Please”: safer

    GROUP 2: 5 responses with passages 1, 3, 2
      5 responses: 7, 8, 9, 10, 11
          added from passage 3, words 1-12, between “the walk to school” and “for our children. Please”: {clause}

    """
}

test "a clause that leads into a letter's first sentence is an addition" with scenarios {
  expect output_of([(7, "I {plan} {reasons}"), (5, "Frankly I {denial} {plan} {reasons}")]) == """
    12 responses, 379 words: 372 shared and 7 individual

    PASSAGE 1: 12 supporters, 0 word for word and 12 with changes
        {plan} {reasons}

    PASSAGE 2: 5 supporters, 0 word for word and 5 with changes
        Frankly I {denial}

    GROUP 1: 7 responses with passage 1
      7 responses: 0, 1, 2, 3, 4, 5, 6
          added before “support the plan to”: I

    GROUP 2: 5 responses with passages 2, 1
      5 responses: 7, 8, 9, 10, 11
          added from passage 2, words 1-12, before “support the plan to”: Frankly I {denial}

    """
}

test "a clause that runs on from a letter's last sentence is an addition" with scenarios {
  condition = "if the bus route is put back first, and not otherwise."
  run_on = "{mill_road.trim_suffix(".")} only {condition}"
  expect output_of([(7, mill_road), (3, run_on), (1, "{mill_road} Only {condition}")]) == """
    11 responses, 367 words: 367 shared and 0 individual

    PASSAGE 1: 11 supporters, 8 word for word and 3 with changes
        {mill_road}

    PASSAGE 2: 4 supporters, 1 word for word and 3 with changes
        only {condition}

    GROUP 1: 7 responses with passage 1
      7 responses: 0, 1, 2, 3, 4, 5, 6
          word for word

    GROUP 2: 4 responses with passages 1, 2
      3 responses: 7, 8, 9
          added from passage 2, words 1-12, after “approve it this year.”: only {condition}
      10
          word for word

    """
}
