// How a writer's own changes are shown, and where they're said to be.
import server/scenarios
import ../main { output_of }
import ./texts { approval, plan, salutation }

test "a number's sign is a word, but a quoted e-mail's marks and a bullet aren't" with scenarios {
  (start, charge) =
    ("Please keep every through-road near a school at", "change the parking charge by")
  letter = "{start} <20 mph, and {charge} 5% a year."
  edits: List<Text> = [
    letter.replace("<", ">"),
    letter.replace("5%", "-5%"),
    letter.replace("<", "<="),
    letter.replace("<", "< "),
    "> " + letter.replace(", ", ",\n> > "),
    "+ " + letter.replace("-", " ").replace(",", " -"),
  ]

  expect output_of([(5, letter)] + edits.map(text => (1, text))) == """
    11 responses, 244 words: 241 shared and 3 individual

    PASSAGE 1: 11 supporters, 8 word for word and 3 with changes
        {letter}

    GROUP 1: 11 responses with passage 1
      8 responses: 0, 1, 2, 3, 4, 8, 9, 10
          word for word
      5
          left out of passage 1, word 10: <
          added between “near a school at” and “20 mph, and change”: >
      6
          added between “the parking charge by” and “5% a year.”: -
      7
          added between “a school at <” and “20 mph, and change”: =

    """
}

test "a sentence that's moved within a passage is shown" with scenarios {
  moved = "It will make the walk to school safer for our children. I {plan} "
    + "Please approve it this year."
  expect output_of([(5, approval), (1, moved)]) == """
    6 responses, 162 words: 162 shared and 0 individual

    PASSAGE 1: 6 supporters, 5 word for word and 1 with changes
        {approval}

    GROUP 1: 6 responses with passage 1
      5 responses: 0, 1, 2, 3, 4
          word for word
      5
          moved within passage 1, words 1-11: I {plan}

    """
}

test "a letter's last words aren't left out for a sentence that opens as they do" with scenarios {
  start = "{salutation} {plan} It will make the walk to school safer for our children."
  own = "{each("We", "I")} cycle there with my two sons every day of the week."
  streets = ["Oak Lane", "Elm Street", "Ash Grove", "Park Row", "King Square", "Queen Terrace"]
  letters = streets.map(street => (1, "{start} I have lived on {street}."))
  expect output_of(letters + [(1, "{start} {own} I have lived on Birch Close.")]) == """
    7 responses, 222 words: 196 shared and 26 individual

    PASSAGE 1: 7 supporters, 0 word for word and 7 with changes
        {start} I have lived on

    GROUP 1: 7 responses with passage 1
      0
          added after “I have lived on”: Oak Lane.
      1
          added after “I have lived on”: Elm Street.
      2
          added after “I have lived on”: Ash Grove.
      3
          added after “I have lived on”: Park Row.
      4
          added after “I have lived on”: King Square.
      5
          added after “I have lived on”: Queen Terrace.
      6
          added between “safer for our children.” and “I have lived on”: {own}
          added after “I have lived on”: Birch Close.

    """
}

test "a word before one letter isn't taken for the first of the next" with scenarios {
  pool = "please do not close the pool where all of our children learn to swim"
  road = "the road is not wide enough for a bus lane as well as parking"
  both = "the {pool} {road.replace("the road", "the main road")}"
  expect output_of([(1, both), (3, "{pool}"), (4, "{road}")]) == """
    8 responses, 128 words: 126 shared and 2 individual

    PASSAGE 1: 5 supporters, 4 word for word and 1 with changes
        {road}

    PASSAGE 2: 4 supporters, 3 word for word and 1 with changes
        {pool}

    GROUP 1: 4 responses with passage 1
      4 responses: 4, 5, 6, 7
          word for word

    GROUP 2: 3 responses with passage 2
      3 responses: 1, 2, 3
          word for word

    GROUP 3: 1 response with passages 2, 1
      0
          added before “please do not close”: the
          added between “the” and “road is not wide”: main

    """
}

test "a greeting before words that the passage repeats gets the word's number" with scenarios {
  opening = "I think that the council should go ahead and close"
  letter = "{opening} Mill Road. {opening} Oak Lane."
  expect output_of([(4, letter), (1, "Dear Sir, {letter}")]) == """
    5 responses, 122 words: 120 shared and 2 individual

    PASSAGE 1: 5 supporters, 4 word for word and 1 with changes
        {letter}

    GROUP 1: 5 responses with passage 1
      4 responses: 0, 1, 2, 3
          word for word
      4
          added before “I think that the” (passage 1, before word 1): Dear Sir,

    """
}

test "those who put \"not\" in parallel sentences are listed apart, by the word" with scenarios {
  (should, close) = ("I think that the council should", "go ahead and close")
  (mill, oak) = ("{should} {close} Mill Road.", "{should} {close} Oak Lane.")
  batches: List<(Int, Text)> = [
    (7, "{mill} {oak}"),
    (1, "{should} not {close} Mill Road. {oak}"),
    (1, "{mill} {should} not {close} Oak Lane."),
    (1, "{mill} {oak} Thank you."),
  ]

  expect output_of(batches) == """
    10 responses, 244 words: 240 shared and 4 individual

    PASSAGE 1: 10 supporters, 7 word for word and 3 with changes
        {mill} {oak}

    GROUP 1: 10 responses with passage 1
      7 responses: 0, 1, 2, 3, 4, 5, 6
          word for word
      7
          added between “that the council should” and “{close}” (passage 1, after word 6): not
      8
          added between “that the council should” and “{close}” (passage 1, after word 18): not
      9
          added after “and close Oak Lane.”: Thank you.

    """
}
