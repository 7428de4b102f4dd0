// These tests run the real main on a simulated machine.
import server/scenarios { CommandResult, run_command, start_command, write_file }
import ./samples { sent }

const example: Str = embed "../example/responses.csv"
const example_report: Str = embed "../example/report.txt"

fn with_tool(scene: fn()) {
  scenarios.run(main, autostart: false, files: [("in.csv", example)], scene)
}

test "it reports on a file or standard input" with scenarios {
  with_tool(() => {
    expect run_command("in.csv --id ref") == CommandResult { stdout: example_report }
    expect run_command("--id ref", input: example) == CommandResult { stdout: example_report }
    expect run_command("--text view", input: "view\n")
      == CommandResult { stdout: "0 responses, 0 words: 0 shared and 0 individual\n" }
  })
}

test "the options decide what counts as shared" with scenarios {
  with_tool(() => {
    input = "text\nKeep the pool open\nKeep the pool open\n"
    expect run_command("--run 2 --min 2", input: input).stdout.contains("8 shared")
    expect run_command("--run 2", input: input).stdout.contains("0 shared")
    expect run_command("--min 2", input: input).stdout.contains("0 shared")
    expect run_command("in.csv --min 1").exit_code == 2
  })
}

test "--json gives each passage, and then every part of every response" with scenarios {
  with_tool(() => {
    input = "text\nWe do want it.\nWe do want it.\nWe do NOT want it\n"
    whole = `"group":1,"supports":[1],"parts":[{"passage":1,"first_word":1,"words":4,`
      + `"text":"We do want it.\n"}]}`
    expect run_command("--json --run 2 --min 2", input: input).stdout.lines() == [
      `{"passage":1,"supporters":3,"word_for_word":2,"words":4,"text":"We do want it."}`,
      `{"response":"row 2",` + whole,
      `{"response":"row 3",` + whole,
      `{"response":"row 4","group":1,"supports":[1],"parts":[`
        + `{"passage":1,"first_word":1,"words":2,"text":"We do "},{"words":1,"text":"NOT "},`
        + `{"passage":1,"first_word":3,"words":2,"text":"want it\n"}]}`,
    ]
  })
}

test "bad input exits with 1, and a missing file with 2" with scenarios {
  with_tool(() => {
    expect run_command("in.csv --id name") == CommandResult {
      exit_code: 1,
      stderr: "formletters: there's no column \"name\" among: ref, text\n",
    }

    expect run_command("x")
      == CommandResult { exit_code: 2, stderr: "formletters: \"x\": no such file or folder\n" }
  })
}

test "a reader that goes away ends the tool with 141" with scenarios {
  with_tool(() => {
    process = start_command("in.csv")
    process.close_output()
    expect process.wait_for_exit(1m) == 141
  })
}

// Runs the tool on these responses, which are named from 0, and with any letters, which each have a
// name and a text. It has to succeed, and print no message.
fn output_of(batches: [(Int, Text)], options: Str = "", letters: [(Str, Text)] = []) -> Text {
  var input = "ref,text\n", command = "--id ref {options}", output = ""
  for i, text in sent(batches) { input.add("{i},\"{text}\"\n") }
  with_tool(() => {
    if not letters.is_empty() {
      rows = letters.map(((name, text)) => "\"{name}\",\"{text}\"\n")
      write_file("letters.csv", "name,text\n" + rows.join(""))
      command.add(" --letters letters.csv")
    }

    finished = run_command(command, input: input)
    expect finished == CommandResult { stdout: finished.stdout }
    output = finished.stdout
  })

  output
}

const salutation = "Dear councillors, I"
const plan = "support the plan to close Mill Road to through traffic."

const reasons =
  "It will make the walk to school safer for our children. Please approve it this year."

const mill_road: Text = "{salutation} {plan} {reasons}"
const denial = "do not think that anyone who lives near here could"
const bypass = "But do not close it until the new bypass has opened."

test "a clause that three writers insert is an addition" with scenarios {
  expect output_of([(7, mill_road), (3, "{salutation} {denial} {plan} {reasons}")]) == """
    10 responses, 320 words: 320 shared and 0 individual

    PASSAGE 1: 10 supporters, 7 word for word and 3 with changes
        {mill_road}

    PASSAGE 2: 3 supporters, 0 word for word and 3 with changes
        {denial}

    GROUP 1: 7 responses with passage 1
      7 responses: 0, 1, 2, 3, 4, 5, 6
          word for word

    GROUP 2: 3 responses with passages 1, 2
      3 responses: 7, 8, 9
          added from passage 2, words 1-10, between “Dear councillors, I” and “support the plan to”: {denial}

    """
}

test "a clause that five of twelve put after the first word is an addition" with scenarios {
  expect output_of([(7, "I {plan} {reasons}"), (5, "I {denial} {plan} {reasons}")]) == """
    12 responses, 374 words: 374 shared and 0 individual

    PASSAGE 1: 12 supporters, 7 word for word and 5 with changes
        I {plan} {reasons}

    PASSAGE 2: 5 supporters, 0 word for word and 5 with changes
        {denial}

    GROUP 1: 7 responses with passage 1
      7 responses: 0, 1, 2, 3, 4, 5, 6
          word for word

    GROUP 2: 5 responses with passages 1, 2
      5 responses: 7, 8, 9, 10, 11
          added from passage 2, words 1-10, between “I” and “support the plan to”: {denial}

    """
}

test "--json says which passage a part is inside" with scenarios {
  whole = `"group":1,"supports":[1],"parts":[{"passage":1,"first_word":1,"words":29,`
    + "\"text\":\"{mill_road}\\n\"}]}"
  broken = `"group":2,"supports":[1,2],"parts":[`
    + `{"passage":1,"first_word":1,"words":3,"text":"Dear councillors, I "},`
    + `{"passage":2,"first_word":1,"inside":1,"words":10,"text":"`
    + denial
    + ` "},`
    + `{"passage":1,"first_word":4,"words":26,"text":"`
    + "{plan} {reasons}"
    + `\n"}]}`
  expect output_of([(4, mill_road), (3, "{salutation} {denial} {plan} {reasons}")], "--json") == """
    \{"passage":1,"supporters":7,"word_for_word":4,"words":29,"text":"{mill_road}"}
    \{"passage":2,"supporters":3,"word_for_word":0,"words":10,"text":"{denial}"}
    \{"response":"0",{whole}
    \{"response":"1",{whole}
    \{"response":"2",{whole}
    \{"response":"3",{whole}
    \{"response":"4",{broken}
    \{"response":"5",{broken}
    \{"response":"6",{broken}

    """
}

test "another letter that's put inside one is an addition, given by its ends" with scenarios {
  shops = "Our shops cannot survive without passing trade, and the closure should not go ahead."
  both = "{salutation} {plan} {shops} {reasons}"
  expect output_of([(4, mill_road), (3, "{shops}"), (1, both)]) == """
    8 responses, 201 words: 201 shared and 0 individual

    PASSAGE 1: 5 supporters, 4 word for word and 1 with changes
        {mill_road}

    PASSAGE 2: 4 supporters, 3 word for word and 1 with changes
        {shops}

    GROUP 1: 4 responses with passage 1
      4 responses: 0, 1, 2, 3
          word for word

    GROUP 2: 3 responses with passage 2
      3 responses: 4, 5, 6
          word for word

    GROUP 3: 1 response with passages 1, 2
      7
          added from passage 2, words 1-14, between “Road to through traffic.” and “It will make the”: Our shops cannot survive […] should not go ahead.

    """
}

test "shared words are placed by the enclosing passage, past a writer's own" with scenarios {
  inserted = "{salutation} {plan} {bypass} {reasons}"
  with_own = "{salutation} {plan} I cycle daily. {bypass} {reasons}"
  expect output_of([(7, mill_road), (2, inserted), (1, with_own)]) == """
    10 responses, 326 words: 323 shared and 3 individual

    PASSAGE 1: 10 supporters, 7 word for word and 3 with changes
        {mill_road}

    PASSAGE 2: 3 supporters, 0 word for word and 3 with changes
        {bypass}

    GROUP 1: 7 responses with passage 1
      7 responses: 0, 1, 2, 3, 4, 5, 6
          word for word

    GROUP 2: 3 responses with passages 1, 2
      2 responses: 7, 8
          added from passage 2, words 1-11, between “Road to through traffic.” and “It will make the”: {bypass}
      9
          added between “Road to through traffic.” and “But do not close”: I cycle daily.
          added from passage 2, words 1-11, between “Road to through traffic.” and “It will make the”: {bypass}

    """
}

test "a quote inside a passage is an addition" with scenarios {
  quote = "Buses on the number 9 route already run late every morning."
  buses = "{quote} A diversion along Station Lane would add twelve minutes. "
    + "Nobody has asked passengers what they think about that."
  batches: List<(Int, Text)> = [
    (6, mill_road),
    (5, buses),
    (1, "{salutation} {plan} {quote} {reasons}"),
  ]
  expect output_of(batches) == """
    12 responses, 359 words: 359 shared and 0 individual

    PASSAGE 1: 7 supporters, 6 word for word and 1 with changes
        {mill_road}

    PASSAGE 2: 5 supporters, 5 word for word and 0 with changes; quoted in part by 1 more
        {buses}

    GROUP 1: 7 responses with passage 1
      6 responses: 0, 1, 2, 3, 4, 5
          word for word
      11
          added from passage 2, words 1-11, between “Road to through traffic.” and “It will make the”: {quote}

    GROUP 2: 5 responses with passage 2
      5 responses: 6, 7, 8, 9, 10
          word for word

    """
}

test "whole passages, one after another, are word for word" with scenarios {
  expect output_of([(7, mill_road), (3, "{mill_road} {bypass}")]) == """
    10 responses, 323 words: 323 shared and 0 individual

    PASSAGE 1: 10 supporters, 10 word for word and 0 with changes
        {mill_road}

    PASSAGE 2: 3 supporters, 3 word for word and 0 with changes
        {bypass}

    GROUP 1: 7 responses with passage 1
      7 responses: 0, 1, 2, 3, 4, 5, 6
          word for word

    GROUP 2: 3 responses with passages 1, 2
      3 responses: 7, 8, 9
          word for word

    """
}

test "a clause is an addition, though it has the letter's first word near its end" with scenarios {
  clause = "not at all sure, as a driver, that I am"
  rest = "happy to {plan} {reasons}"
  expect output_of([(7, "I remain {rest}"), (3, "I remain {clause} {rest}")]) == """
    10 responses, 330 words: 330 shared and 0 individual

    PASSAGE 1: 10 supporters, 7 word for word and 3 with changes
        I remain {rest}

    PASSAGE 2: 3 supporters, 0 word for word and 3 with changes
        {clause}

    GROUP 1: 7 responses with passage 1
      7 responses: 0, 1, 2, 3, 4, 5, 6
          word for word

    GROUP 2: 3 responses with passages 1, 2
      3 responses: 7, 8, 9
          added from passage 2, words 1-10, between “I remain” and “happy to support the”: {clause}

    """
}

test "a clause that half of the writers insert is an addition" with scenarios {
  expect output_of([(6, mill_road), (6, "{salutation} {denial} {plan} {reasons}")]) == """
    12 responses, 408 words: 408 shared and 0 individual

    PASSAGE 1: 12 supporters, 6 word for word and 6 with changes
        {mill_road}

    PASSAGE 2: 6 supporters, 0 word for word and 6 with changes
        {denial}

    GROUP 1: 6 responses with passage 1
      6 responses: 0, 1, 2, 3, 4, 5
          word for word

    GROUP 2: 6 responses with passages 1, 2
      6 responses: 6, 7, 8, 9, 10, 11
          added from passage 2, words 1-10, between “Dear councillors, I” and “support the plan to”: {denial}

    """
}

test "a one-line letter is a passage, though others open as it does" with scenarios {
  one_line = "I am writing to object to the closure of Mill Road."
  expect output_of([(4, one_line), (3, "I am writing to object.")]) == """
    7 responses, 59 words: 44 shared and 15 individual

    PASSAGE 1: 4 supporters, 4 word for word and 0 with changes
        {one_line}

    GROUP 1: 4 responses with passage 1
      4 responses: 0, 1, 2, 3
          word for word

    GROUP 2: 3 responses with no passage
      3 responses: 4, 5, 6
          wrote: I am writing to object.

    """
}

test "letters that have a phrase in common are each word for word" with scenarios {
  topic = "the plan to close Mill Road"
  parents = "Dear councillors, I write in support of {topic} to all through traffic."
  shops = "Our shops will not survive the effects of {topic} and we ask you to think again."
  riders = "Nobody who rides the bus was asked about {topic} before it was drawn up."
  expect output_of([(4, parents), (3, shops), (3, riders)]) == """
    10 responses, 188 words: 188 shared and 0 individual

    PASSAGE 1: 4 supporters, 4 word for word and 0 with changes
        {parents}

    PASSAGE 2: 3 supporters, 3 word for word and 0 with changes
        {shops}

    PASSAGE 3: 3 supporters, 3 word for word and 0 with changes
        {riders}

    GROUP 1: 4 responses with passage 1
      4 responses: 0, 1, 2, 3
          word for word

    GROUP 2: 3 responses with passage 2
      3 responses: 4, 5, 6
          word for word

    GROUP 3: 3 responses with passage 3
      3 responses: 7, 8, 9
          word for word

    """
}

test "a clause that five of twelve put in place of a word is an addition" with scenarios {
  start = "{salutation} {plan} It will make the walk to school"
  clause = "no better, and in the winter months probably a good deal worse,"
  end = "for our children. Please approve it this year. Thank you for taking the time to read this."
  expect output_of([(7, "{start} safer {end}"), (5, "{start} {clause} {end}")]) == """
    12 responses, 511 words: 504 shared and 7 individual

    PASSAGE 1: 12 supporters, 0 word for word and 12 with changes
        {start}

    PASSAGE 2: 12 supporters, 0 word for word and 12 with changes
        {end}

    PASSAGE 3: 5 supporters, 0 word for word and 5 with changes
        {clause}

    GROUP 1: 7 responses with passages 1, 2
      7 responses: 0, 1, 2, 3, 4, 5, 6
          added between “the walk to school” and “for our children. Please”: safer

    GROUP 2: 5 responses with passages 1, 3, 2
      5 responses: 7, 8, 9, 10, 11
          added from passage 3, words 1-12, between “the walk to school” and “for our children. Please”: {clause}

    """
}

test "a clause that leads into a letter's first sentence is an addition" with scenarios {
  expect output_of([(7, "I {plan} {reasons}"), (5, "Frankly I {denial} {plan} {reasons}")]) == """
    12 responses, 379 words: 372 shared and 7 individual

    PASSAGE 1: 12 supporters, 0 word for word and 12 with changes
        {plan} {reasons}

    PASSAGE 2: 5 supporters, 0 word for word and 5 with changes
        Frankly I {denial}

    GROUP 1: 7 responses with passage 1
      7 responses: 0, 1, 2, 3, 4, 5, 6
          added before “support the plan to”: I

    GROUP 2: 5 responses with passages 2, 1
      5 responses: 7, 8, 9, 10, 11
          added from passage 2, words 1-12, before “support the plan to”: Frankly I {denial}

    """
}

test "a clause that runs on from a letter's last sentence is an addition" with scenarios {
  condition = "if the bus route is put back first, and not otherwise."
  run_on = "{mill_road.trim_suffix(".")} only {condition}"
  expect output_of([(7, mill_road), (3, run_on), (1, "{mill_road} Only {condition}")]) == """
    11 responses, 367 words: 367 shared and 0 individual

    PASSAGE 1: 11 supporters, 8 word for word and 3 with changes
        {mill_road}

    PASSAGE 2: 4 supporters, 1 word for word and 3 with changes
        only {condition}

    GROUP 1: 7 responses with passage 1
      7 responses: 0, 1, 2, 3, 4, 5, 6
          word for word

    GROUP 2: 4 responses with passages 1, 2
      3 responses: 7, 8, 9
          added from passage 2, words 1-12, after “approve it this year.”: only {condition}
      10
          word for word

    """
}

test "--json says which passage a part is joined to" with scenarios {
  shops = "shops cannot survive without passing trade, and the closure should not go ahead."
  preface = "I do not agree with the people who keep saying that"
  alone = `"group":1,"supports":[1],"parts":[{"passage":1,"first_word":1,"words":14,`
    + "\"text\":\"Our {shops}\\n\"}]}"
  joined = `"group":2,"supports":[2,1],"parts":[{"passage":2,"first_word":1,"joined":1,"words":11,`
    + "\"text\":\"{preface} \"},"
    + `{"passage":1,"first_word":1,"words":14,`
    + "\"text\":\"our {shops}\\n\"}]}"
  expect output_of([(4, "Our {shops}"), (3, "{preface} our {shops}")], "--json") == """
    \{"passage":1,"supporters":7,"word_for_word":4,"words":14,"text":"Our {shops}"}
    \{"passage":2,"supporters":3,"word_for_word":0,"words":11,"text":"{preface}"}
    \{"response":"0",{alone}
    \{"response":"1",{alone}
    \{"response":"2",{alone}
    \{"response":"3",{alone}
    \{"response":"4",{joined}
    \{"response":"5",{joined}
    \{"response":"6",{joined}

    """
}

test "a long title that two campaigns share isn't a change" with scenarios {
  title =
    "the proposed Mill Road Low Traffic Neighbourhood Experimental Traffic Regulation Order 2027"
  parents = "Dear councillors, as a parent at the primary school I am writing in support of"
  school = "because it will make the walk to school safer for our children."
  traders = "To the highways committee, on behalf of the traders of this street we object to"
  shops =
    "since our shops cannot survive without passing trade, and the closure should not go ahead."
  expect output_of([(7, "{parents} {title} {school}"), (5, "{traders} {title} {shops}")]) == """
    12 responses, 483 words: 483 shared and 0 individual

    PASSAGE 1: 12 supporters, 12 word for word and 0 with changes
        {title}

    PASSAGE 2: 7 supporters, 7 word for word and 0 with changes
        {parents}

    PASSAGE 3: 7 supporters, 7 word for word and 0 with changes
        {school}

    PASSAGE 4: 5 supporters, 5 word for word and 0 with changes
        {traders}

    PASSAGE 5: 5 supporters, 5 word for word and 0 with changes
        {shops}

    GROUP 1: 7 responses with passages 2, 1, 3
      7 responses: 0, 1, 2, 3, 4, 5, 6
          word for word

    GROUP 2: 5 responses with passages 4, 1, 5
      5 responses: 7, 8, 9, 10, 11
          word for word

    """
}

test "a number's sign is a word, but a quoted e-mail's marks and a bullet aren't" with scenarios {
  (start, charge) =
    ("Please keep every through-road near a school at", "change the parking charge by")
  letter = "{start} <20 mph, and {charge} 5% a year."
  edits: List<Text> = [
    letter.replace("<", ">"),
    letter.replace("5%", "-5%"),
    letter.replace("<", "<="),
    letter.replace("<", "< "),
    "> " + letter.replace(", ", ",\n> > "),
    "+ " + letter.replace("-", " ").replace(",", " -"),
  ]

  expect output_of([(5, letter)] + edits.map(text => (1, text))) == """
    11 responses, 244 words: 241 shared and 3 individual

    PASSAGE 1: 11 supporters, 8 word for word and 3 with changes
        {letter}

    GROUP 1: 11 responses with passage 1
      8 responses: 0, 1, 2, 3, 4, 8, 9, 10
          word for word
      5
          left out of passage 1, word 10: <
          added between “near a school at” and “20 mph, and change”: >
      6
          added between “the parking charge by” and “5% a year.”: -
      7
          added between “a school at <” and “20 mph, and change”: =

    """
}

test "a letter's last words aren't left out for a sentence that opens as they do" with scenarios {
  start = "{salutation} {plan} It will make the walk to school safer for our children."
  own = "{each("We", "I")} cycle there with my two sons every day of the week."
  streets = ["Oak Lane", "Elm Street", "Ash Grove", "Park Row", "King Square", "Queen Terrace"]
  letters = streets.map(street => (1, "{start} I have lived on {street}."))
  expect output_of(letters + [(1, "{start} {own} I have lived on Birch Close.")]) == """
    7 responses, 222 words: 196 shared and 26 individual

    PASSAGE 1: 7 supporters, 0 word for word and 7 with changes
        {start} I have lived on

    GROUP 1: 7 responses with passage 1
      0
          added after “I have lived on”: Oak Lane.
      1
          added after “I have lived on”: Elm Street.
      2
          added after “I have lived on”: Ash Grove.
      3
          added after “I have lived on”: Park Row.
      4
          added after “I have lived on”: King Square.
      5
          added after “I have lived on”: Queen Terrace.
      6
          added between “safer for our children.” and “I have lived on”: {own}
          added after “I have lived on”: Birch Close.

    """
}

const trade = "Our shops cannot survive without passing trade, and the closure should not go ahead."

test "a supplied letter is printed as typed, however few send it and whatever they change"
    with scenarios {
  letters: List<(Str, Text)> = [
    ("Parents", mill_road),
    ("Traders", trade),
    ("Postcard", "Give us back the number 9 bus."),
  ]
  batches: List<(Int, Text)> = [
    (1, trade),
    (3, trade.replace(" not", "")),
    (1, "GIVE US BACK THE NUMBER 9 BUS."),
    (1, "Fix the potholes first."),
  ]

  expect output_of(batches, letters: letters) == """
    6 responses, 64 words: 60 shared and 4 individual

    PASSAGE 1 (Parents): 0 supporters, 0 word for word and 0 with changes
        {mill_road}

    PASSAGE 2 (Traders): 4 supporters, 1 word for word and 3 with changes
        {trade}

    PASSAGE 3 (Postcard): 1 supporter, 1 word for word and 0 with changes
        Give us back the number 9 bus.

    GROUP 1: 4 responses with passage 2
      3 responses: 1, 2, 3
          left out of passage 2, word 12: not
      0
          word for word

    GROUP 2: 1 response with passage 3
      4
          word for word

    GROUP 3: 1 response with no passage
      5
          wrote: Fix the potholes first.

    """
}

test "letters that differ by a word each get their own supporters" with scenarios {
  letter = "Dear councillors, I support the plan to close Mill Road to through traffic this year."
  against = letter.replace("support", "oppose")
  batches: List<(Int, Text)> = [
    (1, letter),
    (2, against),
    (1, letter.replace("support", "strongly oppose")),
    (1, letter.replace("support", "question")),
  ]

  expect output_of(batches, letters: [("For", letter), ("Against", against)]) == """
    5 responses, 76 words: 74 shared and 2 individual

    PASSAGE 1 (For): 2 supporters, 1 word for word and 1 with changes
        {letter}

    PASSAGE 2 (Against): 3 supporters, 2 word for word and 1 with changes
        {against}

    GROUP 1: 3 responses with passage 2
      2 responses: 1, 2
          word for word
      3
          added between “Dear councillors, I” and “oppose the plan to”: strongly

    GROUP 2: 2 responses with passage 1
      0
          word for word
      4
          left out of passage 1, word 4: support
          added between “Dear councillors, I” and “the plan to close”: question

    """
}

test "a letter's paragraphs are left out or quoted, as any passage's are" with scenarios {
  opening = "I object to the closure of Mill Road, for the reasons that follow."
  deliveries = "Deliveries would take twice as long, and small firms cannot bear the cost."
  ambulances = "Ambulances would have to go round by the ring road at rush hour."
  residents = "Nobody asked the residents before these drawings were published last spring."
  letter = [opening, deliveries, ambulances, residents].join("\n\n")
  batches: List<(Int, Text)> = [
    (1, [opening, deliveries, residents].join("\n\n")),
    (1, [opening, ambulances, residents].join("\n\n")),
    (1, [opening, deliveries, residents].join("\n\n")),
    (1, "My father is ill. {ambulances}"),
  ]

  expect output_of(batches, letters: [("Pick your reasons", letter)]) == """
    4 responses, 128 words: 124 shared and 4 individual

    PASSAGE 1 (Pick your reasons): 3 supporters, 0 word for word and 3 with changes; quoted in part by 1 more
        {opening}

        {deliveries}

        {ambulances}

        {residents}

    GROUP 1: 3 responses with passage 1
      2 responses: 0, 2
          left out of passage 1, words 27-39: Ambulances would have to […] road at rush hour.
      1
          left out of passage 1, words 14-26: Deliveries would take twice […] cannot bear the cost.

    GROUP 2: 1 response with no passage
      3
          added before “Ambulances would have to”: My father is ill.
          quoted from passage 1, words 27-39: Ambulances would have to […] road at rush hour.

    """
}

test "a mistake among the letters exits with 1, and a missing file of them with 2" with scenarios {
  with_tool(() => {
    write_file(
      "twice.csv",
      "name,text\nTraders,\"{trade}\"\nShops,\"{trade.upper_ascii()} [name]\"\n",
    )
    expect run_command("in.csv --letters twice.csv") == CommandResult {
      exit_code: 1,
      stderr: "formletters: twice.csv: line 3: the letter has the same words as \"Traders\"\n",
    }

    write_file("short.csv", "name,text\nSlogan,Save our shops now! [your name and address]\n")
    expect run_command("in.csv --letters short.csv") == CommandResult {
      exit_code: 1,
      stderr: "formletters: short.csv: line 2: the letter has fewer than 5 words, not counting its blanks\n",
    }

    expect run_command("in.csv --letters short.csv --run 4").exit_code == 0
    expect run_command("in.csv --letters x")
      == CommandResult { exit_code: 2, stderr: "formletters: \"x\": no such file or folder\n" }
  })
}

test "a header alone supplies no letters" with scenarios {
  with_tool(() => {
    write_file("letters.csv", "name,text\n")
    expect run_command("in.csv --id ref --letters letters.csv")
      == CommandResult { stdout: example_report }
  })
}

test "a found passage beside a supplied letter is an addition" with scenarios {
  batches: List<(Int, Text)> = [(1, mill_road), (3, "{mill_road} {bypass}"), (4, trade)]
  expect output_of(batches, letters: [("Parents", mill_road)]) == """
    8 responses, 205 words: 205 shared and 0 individual

    PASSAGE 1 (Parents): 4 supporters, 1 word for word and 3 with changes
        {mill_road}

    PASSAGE 2: 4 supporters, 4 word for word and 0 with changes
        {trade}

    PASSAGE 3: 3 supporters, 0 word for word and 3 with changes
        {bypass}

    GROUP 1: 4 responses with passage 2
      4 responses: 4, 5, 6, 7
          word for word

    GROUP 2: 3 responses with passages 1, 3
      3 responses: 1, 2, 3
          added from passage 3, words 1-11, after “approve it this year.”: {bypass}

    GROUP 3: 1 response with passage 1
      0
          word for word

    """
}

test "--json names a letter, and the blank that a part fills" with scenarios {
  (start, end) = (
    "Please put a zebra crossing outside",
    "before the winter term begins, as the council promised.",
  )
  long_ending = "Tom Hill. But do mend the lights on Park Road first."
  opening = `"group":1,"supports":[1],"parts":[{"passage":1,"first_word":1,"words":6,`
    + "\"text\":\"{start} \"}"
  middle = "\{\"passage\":1,\"first_word\":7,\"words\":9,\"text\":\"{end} \"}"
  batches: List<(Int, Text)> = [
    (1, "{start} St Luke's {end} Eve Ross"),
    (1, "{start} Hillside Infants {end} {long_ending}"),
  ]
  letters: List<(Str, Text)> = [("Crossing", "{start} [school] {end} [name]")]
  expect output_of(batches, "--json", letters: letters) == """
    \{"passage":1,"letter":"Crossing","supporters":2,"word_for_word":0,"filled_in":1,"words":15,"text":"{start} [school] {end} [name]"}
    \{"response":"0",{opening},\{"blank":"[school]","words":2,"text":"St Luke's "},{middle},\{"blank":"[name]","words":2,"text":"Eve Ross\\n"}]}
    \{"response":"1",{opening},\{"blank":"[school]","words":2,"text":"Hillside Infants "},{middle},\{"words":11,"text":"{long_ending}\\n"}]}

    """
}

test "those who only fill in a letter's blanks aren't with changes" with scenarios {
  letter = "{salutation} {plan} I have lived on [street] for [number] years, "
    + "and it has never been so busy.\n\nYours sincerely,\n[name]\n[address]"
  answers = [
    ("Oak Lane", "12", "Ann Webb", "4 Oak Lane"),
    ("Elm Street", "3", "Raj Patel", ""),
    ("", "", "", ""),
    (
      "the corner of Station Approach by the old town library",
      "nearly forty",
      "Mrs Joan Mary Clark",
      "Flat 2, The Old Library, 17 Station Approach",
    ),
  ]

  var texts = answers.map(((street, years, name, address)) => {
    letter
      .replace("[street]", street)
      .replace("[number]", years)
      .replace("[name]", name)
      .replace("[address]", address)
  })

  texts[1] = texts[1].replace("I support", "I do not support")
  expect output_of(texts.map(text => (1, text)), letters: [("Safer Streets", letter)]) == """
    4 responses, 151 words: 112 shared and 39 individual

    PASSAGE 1 (Safer Streets): 4 supporters, 1 word for word, 2 only filled in and 1 with changes
        {salutation} {plan} I have lived on [street] for [number] years, and it has never been so busy.

        Yours sincerely,
        [name]
        [address]

    GROUP 1: 4 responses with passage 1
      1
          added between “Dear councillors, I” and “support the plan to”: do not
          filled in [street]: Elm Street
          filled in [number]: 3
          filled in [name] [address]: Raj Patel
      2
          word for word
      ONLY FILLED IN: 2 responses
      0
          filled in [street]: Oak Lane
          filled in [number]: 12
          filled in [name] [address]: Ann Webb 4 Oak Lane
      3
          filled in [street]: the corner of Station Approach by the old town library
          filled in [number]: nearly forty
          filled in [name] [address]: Mrs Joan Mary Clark Flat 2, The Old Library, 17 Station Approach

    """
}

const approval: Text = "I {plan} {reasons}"

test "--brief lists together those whose additions were all short" with scenarios {
  texts: List<Text> = [
    approval,
    "{approval}\nAnn Webb",
    "Hello!\n{approval}",
    approval,
    "Good morning.\n{approval}\nThanks, Bob Hill",
    "{approval} It took me ten minutes to cross on Monday.",
  ]

  expect output_of(texts.map(text => (1, text)), "--brief 3") == """
    6 responses, 179 words: 162 shared and 17 individual

    PASSAGE 1: 6 supporters, 2 word for word and 4 with changes
        {approval}

    GROUP 1: 6 responses with passage 1
      3 responses: 1, 2, 4
          short additions not shown
      2 responses: 0, 3
          word for word
      5
          added after “approve it this year.”: It took me ten minutes to cross on Monday.

    """
}

test "--brief keeps a longer addition, and says after it that others were left out" with scenarios {
  baker = "I run the bakery at number 12."
  batches: List<(Int, Text)> = [
    (3, trade),
    (1, "{trade}\nCy Park, The Bakery"),
    (1, "{trade}\nDi Shaw, 12 Mill Road"),
    (1, "{baker} {trade}\nEd Cole"),
    (1, "{baker} {trade}"),
    (1, "{baker} {trade}\nFlo Cole"),
  ]

  expect output_of(batches, "--brief 4") == """
    8 responses, 146 words: 112 shared and 34 individual

    PASSAGE 1: 8 supporters, 3 word for word and 5 with changes
        {trade}

    GROUP 1: 8 responses with passage 1
      3 responses: 0, 1, 2
          word for word
      2 responses: 5, 7
          added before “Our shops cannot survive”: {baker}
          short additions not shown
      3
          short additions not shown
      4
          added after “should not go ahead.”: Di Shaw, 12 Mill Road
      6
          added before “Our shops cannot survive”: {baker}

    """
}

test "--brief keeps what was left out, and a short response of the writer's own" with scenarios {
  cut = "I {plan} Please approve it this year."
  batches: List<(Int, Text)> = [
    (5, approval),
    (1, "{cut}\nAnn Webb"),
    (1, cut),
    (1, "No thanks."),
    (1, ""),
  ]
  expect output_of(batches, "--brief 5") == """
    9 responses, 171 words: 167 shared and 4 individual

    PASSAGE 1: 7 supporters, 5 word for word and 2 with changes
        {approval}

    GROUP 1: 7 responses with passage 1
      5 responses: 0, 1, 2, 3, 4
          word for word
      5
          left out of passage 1, words 12-22: It will make the walk to school safer for our children.
          short additions not shown
      6
          left out of passage 1, words 12-22: It will make the walk to school safer for our children.

    GROUP 2: 2 responses with no passage
      7
          wrote: No thanks.
      8
          blank

    """
}

test "--brief keeps what was filled in, and a signer isn't only filled in" with scenarios {
  letter = "I support the plan to close Mill Road. I have lived on [street] for years. Please approve it this year."
  (oak, elm) = (letter.replace("[street]", "Oak Lane"), letter.replace("[street]", "Elm Street"))
  batches: List<(Int, Text)> = [
    (1, oak),
    (1, "{oak}\nAnn Webb"),
    (1, "{elm}\nThanks!"),
    (1, "Hello!\n{oak}"),
  ]
  expect output_of(batches, "--brief 2", letters: [("Safer Streets", letter)]) == """
    4 responses, 88 words: 76 shared and 12 individual

    PASSAGE 1 (Safer Streets): 4 supporters, 0 word for word, 1 only filled in and 3 with changes
        {letter}

    GROUP 1: 4 responses with passage 1
      2 responses: 1, 3
          filled in [street]: Oak Lane
          short additions not shown
      2
          filled in [street]: Elm Street
          short additions not shown
      ONLY FILLED IN: 1 response
      0
          filled in [street]: Oak Lane

    """
}

test "--brief keeps words that were added from a passage" with scenarios {
  condition = "only if the bus route is put back first, as was promised."
  run_on = "{approval.trim_suffix(".")}, {condition}"
  expect output_of([(7, approval), (2, run_on), (1, "{run_on}\nAnn Webb")], "--brief 20") == """
    10 responses, 308 words: 306 shared and 2 individual

    PASSAGE 1: 10 supporters, 7 word for word and 3 with changes
        {approval}

    PASSAGE 2: 3 supporters, 0 word for word and 3 with changes
        {condition}

    GROUP 1: 7 responses with passage 1
      7 responses: 0, 1, 2, 3, 4, 5, 6
          word for word

    GROUP 2: 3 responses with passages 1, 2
      2 responses: 7, 8
          added from passage 2, words 1-12, after “approve it this year.”: {condition}
      9
          added from passage 2, words 1-12, after “approve it this year.”: {condition}
          short additions not shown

    """
}

test "--brief keeps an inserted \"not\"" with scenarios {
  against = approval.replace("I support", "I do not support")
  expect output_of([(4, approval), (1, "{against}\nAnn Webb")], "--brief 3") == """
    5 responses, 139 words: 135 shared and 4 individual

    PASSAGE 1: 5 supporters, 4 word for word and 1 with changes
        {approval}

    GROUP 1: 5 responses with passage 1
      4 responses: 0, 1, 2, 3
          word for word
      4
          added between “I” and “support the plan to”: do not
          short additions not shown

    """
}

test "--json ignores --brief" with scenarios {
  whole = `"group":1,"supports":[1],"parts":[{"passage":1,"first_word":1,"words":14,`
    + "\"text\":\"{trade}\\n\"}"
  expect output_of([(2, trade), (1, "{trade}\nAnn Webb")], "--brief 2 --json") == """
    \{"passage":1,"supporters":3,"word_for_word":2,"words":14,"text":"{trade}"}
    \{"response":"0",{whole}]}
    \{"response":"1",{whole}]}
    \{"response":"2",{whole},\{"words":2,"text":"Ann Webb\\n"}]}

    """
}

test "--brief takes only a whole number from 1 up" with scenarios {
  with_tool(() => {
    for value in ["0", "-1", "2.5", "few", "", "0 --json"] {
      refused = run_command("in.csv --brief {value}")
      expect refused.exit_code == 2 and refused.stdout == "" and refused.stderr.contains("brief")
    }

    expect run_command("in.csv --brief 1").exit_code == 0
  })
}

test "a word before one letter isn't taken for the first of the next" with scenarios {
  pool = "please do not close the pool where all of our children learn to swim"
  road = "the road is not wide enough for a bus lane as well as parking"
  both = "the {pool} {road.replace("the road", "the main road")}"
  expect output_of([(1, both), (3, "{pool}"), (4, "{road}")]) == """
    8 responses, 128 words: 126 shared and 2 individual

    PASSAGE 1: 5 supporters, 4 word for word and 1 with changes
        {road}

    PASSAGE 2: 4 supporters, 3 word for word and 1 with changes
        {pool}

    GROUP 1: 4 responses with passage 1
      4 responses: 4, 5, 6, 7
          word for word

    GROUP 2: 3 responses with passage 2
      3 responses: 1, 2, 3
          word for word

    GROUP 3: 1 response with passages 2, 1
      0
          added before “please do not close”: the
          added between “the” and “road is not wide”: main

    """
}

const objection = "I am writing to object to the proposed closure"

test "a letter is found whole, though individuals open as it does" with scenarios {
  letter = "{objection} of our library. It is the only warm place where pensioners can meet, and "
    + "children do their homework there. The nearest other branch is two buses away. Please think "
    + "again and keep it open for all of us."
  batches: List<(Int, Text)> = [
    (3, letter),
    (1, "{objection} of a branch that my late mother helped to found."),
    (1, "{objection} of somewhere so useful, when councillors have just raised their allowances."),
    (1, "{objection}. Where else can a jobseeker print anything?"),
    (1, "{objection}. My twins learned to read at story time."),
    (1, "{objection}. Sell the mayor's car instead."),
  ]

  expect output_of(batches) == """
    8 responses, 227 words: 161 shared and 66 individual

    PASSAGE 1: 3 supporters, 3 word for word and 0 with changes; quoted in part by 2 more
        {letter}

    GROUP 1: 3 responses with passage 1
      3 responses: 0, 1, 2
          word for word

    GROUP 2: 5 responses with no passage
      3
          quoted from passage 1, words 1-10: {objection} of
          added after “the proposed closure of”: a branch that my late mother helped to found.
      4
          quoted from passage 1, words 1-10: {objection} of
          added after “the proposed closure of”: somewhere so useful, when councillors have just raised their allowances.
      5
          wrote: {objection}. Where else can a jobseeker print anything?
      6
          wrote: {objection}. My twins learned to read at story time.
      7
          wrote: {objection}. Sell the mayor's car instead.

    """
}

test "a letter is found whole, though individuals close as it does" with scenarios {
  thanks = "you for taking the time to read this."
  letter = "Our village needs its evening bus. Nurses and shop workers cannot get home without it, "
    + "and taxis cost a day's wages. We ask you to restore the service, and thank {thanks}"
  batches: List<(Int, Text)> = [
    (3, letter),
    (1, "Fares are far too high, and thank {thanks}"),
    (1, "My stop has no shelter, and thank {thanks}"),
    (1, "Timetables confuse me. Thank {thanks}"),
    (1, "Drivers were always kind. Thank {thanks}"),
    (1, "I cycle instead. Thank {thanks}"),
  ]

  expect output_of(batches) == """
    8 responses, 181 words: 134 shared and 47 individual

    PASSAGE 1: 3 supporters, 3 word for word and 0 with changes; quoted in part by 2 more
        {letter}

    GROUP 1: 3 responses with passage 1
      3 responses: 0, 1, 2
          word for word

    GROUP 2: 5 responses with no passage
      3
          added before “and thank you for”: Fares are far too high,
          quoted from passage 1, words 29-38: and thank {thanks}
      4
          added before “and thank you for”: My stop has no shelter,
          quoted from passage 1, words 29-38: and thank {thanks}
      5
          wrote: Timetables confuse me. Thank {thanks}
      6
          wrote: Drivers were always kind. Thank {thanks}
      7
          wrote: I cycle instead. Thank {thanks}

    """
}

test "--brief keeps \"do not\" where the writers are divided on the first word" with scenarios {
  rest = "{plan} {reasons}"
  expect output_of([(4, "I {rest}"), (4, "We {rest}"), (1, "I do not {rest}")], "--brief 3") == """
    9 responses, 245 words: 234 shared and 11 individual

    PASSAGE 1: 9 supporters, 0 word for word and 9 with changes
        {rest}

    GROUP 1: 9 responses with passage 1
      4 responses: 0, 1, 2, 3
          added before “support the plan to”: I
      4 responses: 4, 5, 6, 7
          added before “support the plan to”: We
      8
          added before “support the plan to”: I do not

    """
}

test "--brief keeps what's in a whole letter's first or last sentence" with scenarios {
  demand = "Mill Road to through traffic before the new school opens next September please"
  letter = "Close {demand}."
  texts: List<Text> = [
    letter,
    "{letter}\nAnn Webb",
    "{letter} Bob Hill",
    "Do not close {demand}.",
    "Hello! {letter}",
    "Close {demand} - NOT!",
    "Never close {demand}.\nCy Park",
  ]

  expect output_of(texts.map(text => (1, text)), "--brief 3", letters: [("Parents", letter)]) == """
    7 responses, 109 words: 98 shared and 11 individual

    PASSAGE 1 (Parents): 7 supporters, 1 word for word and 6 with changes
        {letter}

    GROUP 1: 7 responses with passage 1
      3 responses: 1, 2, 4
          short additions not shown
      0
          word for word
      3
          added before “Close Mill Road to”: Do not
      5
          added after “opens next September please.”: NOT!
      6
          added before “Close Mill Road to”: Never
          short additions not shown

    """
}

test "--brief keeps what's in a quote's sentence" with scenarios {
  batches: List<(Int, Text)> = [(4, approval), (1, "We don't {plan}"), (1, "{approval}\nDi Shaw")]
  expect output_of(batches, "--brief 3") == """
    6 responses, 149 words: 145 shared and 4 individual

    PASSAGE 1: 5 supporters, 4 word for word and 1 with changes; quoted in part by 1 more
        {approval}

    GROUP 1: 5 responses with passage 1
      4 responses: 0, 1, 2, 3
          word for word
      5
          short additions not shown

    GROUP 2: 1 response with no passage
      4
          added before “support the plan to”: We don't
          quoted from passage 1, words 2-11: {plan}

    """
}

test "those who tick different boxes are listed apart, by the blank's number" with scenarios {
  (view, ballot) = ("My view on the plan to close Mill Road:", "[ ] Support [ ] Oppose")
  (yes, no) = ("{view} [x] Support [ ] Oppose\nSent by", "{view} [ ] Support [x] Oppose\nSent by")
  batches: List<(Int, Text)> = [(1, "{yes} Ann"), (2, "{no} Ann"), (1, "{yes} Bob")]
  expect output_of(batches, letters: [("Ballot", "{view} {ballot}\nSent by [name]")]) == """
    4 responses, 60 words: 52 shared and 8 individual

    PASSAGE 1 (Ballot): 4 supporters, 0 word for word, 4 only filled in and 0 with changes
        {view} {ballot}
        Sent by [name]

    GROUP 1: 4 responses with passage 1
      ONLY FILLED IN: 4 responses
      2 responses: 1, 2
          filled in [ ] (passage 1, blank 2): [x]
          filled in [name]: Ann
      0
          filled in [ ] (passage 1, blank 1): [x]
          filled in [name]: Ann
      3
          filled in [ ] (passage 1, blank 1): [x]
          filled in [name]: Bob

    """
}

test "those who put \"not\" in parallel sentences are listed apart, by the word" with scenarios {
  (should, close) = ("I think that the council should", "go ahead and close")
  (mill, oak) = ("{should} {close} Mill Road.", "{should} {close} Oak Lane.")
  batches: List<(Int, Text)> = [
    (7, "{mill} {oak}"),
    (1, "{should} not {close} Mill Road. {oak}"),
    (1, "{mill} {should} not {close} Oak Lane."),
    (1, "{mill} {oak} Thank you."),
  ]

  expect output_of(batches) == """
    10 responses, 244 words: 240 shared and 4 individual

    PASSAGE 1: 10 supporters, 7 word for word and 3 with changes
        {mill} {oak}

    GROUP 1: 10 responses with passage 1
      7 responses: 0, 1, 2, 3, 4, 5, 6
          word for word
      7
          added between “that the council should” and “{close}” (passage 1, after word 6): not
      8
          added between “that the council should” and “{close}” (passage 1, after word 18): not
      9
          added after “and close Oak Lane.”: Thank you.

    """
}

test "a letter that's sent twice doesn't support its opposite" with scenarios {
  against = approval.replace("support", "oppose").replace("approve", "reject")
  texts: List<Text> = [
    approval,
    "{approval}\n\n{approval}",
    against,
    "{approval}\n\n{against}",
    "{against}\n\n> {against}",
  ]

  letters: List<(Str, Text)> = [("For", approval), ("Against", against)]
  expect output_of(texts.map(text => (1, text)), letters: letters) == """
    5 responses, 216 words: 162 shared and 54 individual

    PASSAGE 1 (For): 3 supporters, 2 word for word and 1 with changes
        {approval}

    PASSAGE 2 (Against): 3 supporters, 2 word for word and 1 with changes
        {against}

    GROUP 1: 2 responses with passage 1
      0
          word for word
      1
          added after “approve it this year.”: {approval}

    GROUP 2: 2 responses with passage 2
      2
          word for word
      4
          added after “reject it this year.”: {against}

    GROUP 3: 1 response with passages 1, 2
      3
          word for word

    """
}

test "a file with semicolons, another text column and no ids is listed by row" with scenarios {
  rows: List<Text> = [
    "ward;view",
    "North;{approval}",
    "South;",
    "North;{approval}",
    "East;I do not {plan} {reasons}",
    "West;Fix the potholes, please.",
    "South;{approval}",
  ]

  expected = """
    6 responses, 114 words: 108 shared and 6 individual

    PASSAGE 1: 4 supporters, 3 word for word and 1 with changes
        {approval}

    GROUP 1: 4 responses with passage 1
      3 responses: row 2, row 4, row 7
          word for word
      row 5
          added between “I” and “support the plan to”: do not

    GROUP 2: 2 responses with no passage
      row 3
          blank
      row 6
          wrote: Fix the potholes, please.

    """

  with_tool(() => {
    expect run_command("--text view", input: rows.join("\n") + "\n")
      == CommandResult { stdout: expected }
  })
}

test "a repeated id exits with 1, and gives its line" with scenarios {
  with_tool(() => {
    input = "ref,text\nA1,{approval}\nA2,{approval}\nA1,{approval}\n"
    expect run_command("--id ref", input: input) == CommandResult {
      exit_code: 1,
      stderr: "formletters: line 4: an earlier response also has the id \"A1\"\n",
    }
  })
}

test "a lower --run and --min find a short text that two send" with scenarios {
  bus: Text = "Give us back the number 9 bus."
  expect output_of([(1, bus), (1, "Plant more trees."), (1, bus)], "--run 3 --min 2") == """
    3 responses, 17 words: 14 shared and 3 individual

    PASSAGE 1: 2 supporters, 2 word for word and 0 with changes
        {bus}

    GROUP 1: 2 responses with passage 1
      2 responses: 0, 2
          word for word

    GROUP 2: 1 response with no passage
      1
          wrote: Plant more trees.

    """
}

test "a sentence that two writers each repeat three times isn't shared" with scenarios {
  thrice = "I {plan} I {plan} I {plan}"
  expect output_of([(2, thrice)]) == """
    2 responses, 66 words: 0 shared and 66 individual

    GROUP 1: 2 responses with no passage
      2 responses: 0, 1
          wrote: {thrice}

    """
}

test "a sentence that's moved within a passage is shown" with scenarios {
  moved = "It will make the walk to school safer for our children. I {plan} "
    + "Please approve it this year."
  expect output_of([(5, approval), (1, moved)]) == """
    6 responses, 162 words: 162 shared and 0 individual

    PASSAGE 1: 6 supporters, 5 word for word and 1 with changes
        {approval}

    GROUP 1: 6 responses with passage 1
      5 responses: 0, 1, 2, 3, 4
          word for word
      5
          moved within passage 1, words 1-11: I {plan}

    """
}

test "a greeting before words that the passage repeats gets the word's number" with scenarios {
  opening = "I think that the council should go ahead and close"
  letter = "{opening} Mill Road. {opening} Oak Lane."
  expect output_of([(4, letter), (1, "Dear Sir, {letter}")]) == """
    5 responses, 122 words: 120 shared and 2 individual

    PASSAGE 1: 5 supporters, 4 word for word and 1 with changes
        {letter}

    GROUP 1: 5 responses with passage 1
      4 responses: 0, 1, 2, 3
          word for word
      4
          added before “I think that the” (passage 1, before word 1): Dear Sir,

    """
}

// This is one of README.md's limits.
test "a stock opening that's half of a short letter makes a supporter" with scenarios {
  rest = "our library. Please keep it open for all of us."
  batches: List<(Int, Text)> = [
    (5, "{objection} of {rest}"),
    (1, "{objection} of the swimming pool, where my kids swim."),
    (1, "{objection} of a day centre that my mum attends."),
    (1, "{objection}. No."),
    (1, "{objection}. Shame."),
    (1, "{objection}. Why?"),
    (1, "{objection}. Stop."),
  ]

  expect output_of(batches) == """
    11 responses, 174 words: 120 shared and 54 individual

    PASSAGE 1: 7 supporters, 5 word for word and 2 with changes
        {objection} of {rest}

    GROUP 1: 7 responses with passage 1
      5 responses: 0, 1, 2, 3, 4
          word for word
      5
          left out of passage 1, words 11-20: {rest}
          added after “the proposed closure of”: the swimming pool, where my kids swim.
      6
          left out of passage 1, words 11-20: {rest}
          added after “the proposed closure of”: a day centre that my mum attends.

    GROUP 2: 4 responses with no passage
      7
          wrote: {objection}. No.
      8
          wrote: {objection}. Shame.
      9
          wrote: {objection}. Why?
      10
          wrote: {objection}. Stop.

    """
}

// This is one of README.md's limits.
test "someone who sends a letter with and without its \"not\" supports just the longer"
    with scenarios {
  against = "I do not {plan} {reasons}"
  batches: List<(Int, Text)> = [(1, approval), (1, "{against}\n\n> {approval}")]
  expect output_of(batches, letters: [("For", approval), ("Against", against)]) == """
    2 responses, 83 words: 56 shared and 27 individual

    PASSAGE 1 (For): 1 supporter, 1 word for word and 0 with changes
        {approval}

    PASSAGE 2 (Against): 1 supporter, 0 word for word and 1 with changes
        {against}

    GROUP 1: 1 response with passage 1
      0
          word for word

    GROUP 2: 1 response with passage 2
      1
          added after “approve it this year.”: {approval}

    """
}
