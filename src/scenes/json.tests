// What --json prints.
import server/scenarios { run_command }
import ../main { output_of, with_tool }
import ./texts { denial, mill_road, plan, reasons, salutation, trade }

test "--json gives each passage, and then every part of every response" with scenarios {
  with_tool(() => {
    input = "text\nWe do want it.\nWe do want it.\nWe do NOT want it\n"
    whole = `"group":1,"supports":[1],"parts":[{"passage":1,"first_word":1,"words":4,`
      + `"text":"We do want it.\n"}]}`
    expect run_command("--json --run 2 --min 2", input: input).stdout.lines() == [
      `{"passage":1,"supporters":3,"word_for_word":2,"words":4,"text":"We do want it."}`,
      `{"response":"row 2",` + whole,
      `{"response":"row 3",` + whole,
      `{"response":"row 4","group":1,"supports":[1],"parts":[`
        + `{"passage":1,"first_word":1,"words":2,"text":"We do "},{"words":1,"text":"NOT "},`
        + `{"passage":1,"first_word":3,"words":2,"text":"want it\n"}]}`,
    ]
  })
}

test "--json says which passage a part is inside" with scenarios {
  whole = `"group":1,"supports":[1],"parts":[{"passage":1,"first_word":1,"words":29,`
    + "\"text\":\"{mill_road}\\n\"}]}"
  broken = `"group":2,"supports":[1,2],"parts":[`
    + `{"passage":1,"first_word":1,"words":3,"text":"Dear councillors, I "},`
    + `{"passage":2,"first_word":1,"inside":1,"words":10,"text":"`
    + denial
    + ` "},`
    + `{"passage":1,"first_word":4,"words":26,"text":"`
    + "{plan} {reasons}"
    + `\n"}]}`
  expect output_of([(4, mill_road), (3, "{salutation} {denial} {plan} {reasons}")], "--json") == """
    \{"passage":1,"supporters":7,"word_for_word":4,"words":29,"text":"{mill_road}"}
    \{"passage":2,"supporters":3,"word_for_word":0,"words":10,"text":"{denial}"}
    \{"response":"0",{whole}
    \{"response":"1",{whole}
    \{"response":"2",{whole}
    \{"response":"3",{whole}
    \{"response":"4",{broken}
    \{"response":"5",{broken}
    \{"response":"6",{broken}

    """
}

test "--json says which passage a part is joined to" with scenarios {
  shops = "shops cannot survive without passing trade, and the closure should not go ahead."
  preface = "I do not agree with the people who keep saying that"
  alone = `"group":1,"supports":[1],"parts":[{"passage":1,"first_word":1,"words":14,`
    + "\"text\":\"Our {shops}\\n\"}]}"
  joined = `"group":2,"supports":[2,1],"parts":[{"passage":2,"first_word":1,"joined":1,"words":11,`
    + "\"text\":\"{preface} \"},"
    + `{"passage":1,"first_word":1,"words":14,`
    + "\"text\":\"our {shops}\\n\"}]}"
  expect output_of([(4, "Our {shops}"), (3, "{preface} our {shops}")], "--json") == """
    \{"passage":1,"supporters":7,"word_for_word":4,"words":14,"text":"Our {shops}"}
    \{"passage":2,"supporters":3,"word_for_word":0,"words":11,"text":"{preface}"}
    \{"response":"0",{alone}
    \{"response":"1",{alone}
    \{"response":"2",{alone}
    \{"response":"3",{alone}
    \{"response":"4",{joined}
    \{"response":"5",{joined}
    \{"response":"6",{joined}

    """
}

test "--json names a letter, and the blank that a part fills" with scenarios {
  (start, end) = (
    "Please put a zebra crossing outside",
    "before the winter term begins, as the council promised.",
  )
  long_ending = "Tom Hill. But do mend the lights on Park Road first."
  opening = `"group":1,"supports":[1],"parts":[{"passage":1,"first_word":1,"words":6,`
    + "\"text\":\"{start} \"}"
  middle = "\{\"passage\":1,\"first_word\":7,\"words\":9,\"text\":\"{end} \"}"
  batches: List<(Int, Text)> = [
    (1, "{start} St Luke's {end} Eve Ross"),
    (1, "{start} Hillside Infants {end} {long_ending}"),
  ]
  letters: List<(Str, Text)> = [("Crossing", "{start} [school] {end} [name]")]
  expect output_of(batches, "--json", letters: letters) == """
    \{"passage":1,"letter":"Crossing","supporters":2,"word_for_word":0,"filled_in":1,"words":15,"text":"{start} [school] {end} [name]"}
    \{"response":"0",{opening},\{"blank":"[school]","words":2,"text":"St Luke's "},{middle},\{"blank":"[name]","words":2,"text":"Eve Ross\\n"}]}
    \{"response":"1",{opening},\{"blank":"[school]","words":2,"text":"Hillside Infants "},{middle},\{"words":11,"text":"{long_ending}\\n"}]}

    """
}

test "--json ignores --brief" with scenarios {
  whole = `"group":1,"supports":[1],"parts":[{"passage":1,"first_word":1,"words":14,`
    + "\"text\":\"{trade}\\n\"}"
  expect output_of([(2, trade), (1, "{trade}\nAnn Webb")], "--brief 2 --json") == """
    \{"passage":1,"supporters":3,"word_for_word":2,"words":14,"text":"{trade}"}
    \{"response":"0",{whole}]}
    \{"response":"1",{whole}]}
    \{"response":"2",{whole},\{"words":2,"text":"Ann Webb\\n"}]}

    """
}
