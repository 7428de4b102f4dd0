// These tests run the real main on a simulated machine, to try its input, options and exit codes.
// Those in src/scenes try what it prints, by subject.
import server/scenarios { CommandResult, run_command, start_command, write_file }
import ./samples { sent }
import ./scenes/texts { approval, plan, reasons, trade }

const example: Str = embed "../example/responses.csv"
const example_report: Str = embed "../example/report.txt"

pub fn with_tool(scene: fn()) {
  scenarios.run(main, autostart: false, files: [("in.csv", example)], scene)
}

// Runs the tool on these responses, which are named from 0, and with any letters, which each have a
// name and a text. It has to succeed, and print no message.
pub fn output_of(batches: [(Int, Text)], options: Str = "", letters: [(Str, Text)] = []) -> Text {
  var input = "ref,text\n", command = "--id ref {options}", output = ""
  for i, text in sent(batches) { input.add("{i},\"{text}\"\n") }
  with_tool(() => {
    if not letters.is_empty() {
      rows = letters.map(((name, text)) => "\"{name}\",\"{text}\"\n")
      write_file("letters.csv", "name,text\n" + rows.join(""))
      command.add(" --letters letters.csv")
    }

    finished = run_command(command, input: input)
    expect finished == CommandResult { stdout: finished.stdout }
    output = finished.stdout
  })

  output
}

test "the tool reports on a file or standard input" with scenarios {
  with_tool(() => {
    expect run_command("in.csv --id ref") == CommandResult { stdout: example_report }
    expect run_command("--id ref", input: example) == CommandResult { stdout: example_report }
    expect run_command("--text view", input: "view\n")
      == CommandResult { stdout: "0 responses, 0 words: 0 shared and 0 individual\n" }
  })
}

test "a file with semicolons, another text column and no ids is listed by row" with scenarios {
  rows: List<Text> = [
    "ward;view",
    "North;{approval}",
    "South;",
    "North;{approval}",
    "East;I do not {plan} {reasons}",
    "West;Fix the potholes, please.",
    "South;{approval}",
  ]

  expected = """
    6 responses, 114 words: 108 shared and 6 individual

    PASSAGE 1: 4 supporters, 3 word for word and 1 with changes
        {approval}

    GROUP 1: 4 responses with passage 1
      3 responses: row 2, row 4, row 7
          word for word
      row 5
          added between “I” and “support the plan to”: do not

    GROUP 2: 2 responses with no passage
      row 3
          blank
      row 6
          wrote: Fix the potholes, please.

    """

  with_tool(() => {
    expect run_command("--text view", input: rows.join("\n") + "\n")
      == CommandResult { stdout: expected }
  })
}

test "a header alone supplies no letters" with scenarios {
  with_tool(() => {
    write_file("letters.csv", "name,text\n")
    expect run_command("in.csv --id ref --letters letters.csv")
      == CommandResult { stdout: example_report }
  })
}

test "the options decide what counts as shared" with scenarios {
  with_tool(() => {
    input = "text\nKeep the pool open\nKeep the pool open\n"
    expect run_command("--run 2 --min 2", input: input).stdout.contains("8 shared")
    expect run_command("--run 2", input: input).stdout.contains("0 shared")
    expect run_command("--min 2", input: input).stdout.contains("0 shared")
    expect run_command("in.csv --min 1").exit_code == 2
  })
}

test "bad input exits with 1, and a missing file with 2" with scenarios {
  with_tool(() => {
    expect run_command("in.csv --id name") == CommandResult {
      exit_code: 1,
      stderr: "formletters: there's no column \"name\" among: ref, text\n",
    }

    expect run_command("x")
      == CommandResult { exit_code: 2, stderr: "formletters: \"x\": no such file or folder\n" }
  })
}

test "a repeated id exits with 1, and gives its line" with scenarios {
  with_tool(() => {
    input = "ref,text\nA1,{approval}\nA2,{approval}\nA1,{approval}\n"
    expect run_command("--id ref", input: input) == CommandResult {
      exit_code: 1,
      stderr: "formletters: line 4: an earlier response also has the id \"A1\"\n",
    }
  })
}

test "a mistake among the letters exits with 1, and a missing file of them with 2" with scenarios {
  with_tool(() => {
    write_file(
      "twice.csv",
      "name,text\nTraders,\"{trade}\"\nShops,\"{trade.upper_ascii()} [name]\"\n",
    )
    expect run_command("in.csv --letters twice.csv") == CommandResult {
      exit_code: 1,
      stderr: "formletters: twice.csv: line 3: the letter has the same words as \"Traders\"\n",
    }

    write_file("short.csv", "name,text\nSlogan,Save our shops now! [your name and address]\n")
    expect run_command("in.csv --letters short.csv") == CommandResult {
      exit_code: 1,
      stderr: "formletters: short.csv: line 2: the letter has fewer than 5 words, not counting its blanks\n",
    }

    expect run_command("in.csv --letters short.csv --run 4").exit_code == 0
    expect run_command("in.csv --letters x")
      == CommandResult { exit_code: 2, stderr: "formletters: \"x\": no such file or folder\n" }
  })
}

test "--brief takes only a whole number from 1 up" with scenarios {
  with_tool(() => {
    for value in ["0", "-1", "2.5", "few", "", "0 --json"] {
      refused = run_command("in.csv --brief {value}")
      expect refused.exit_code == 2 and refused.stdout == "" and refused.stderr.contains("brief")
    }

    expect run_command("in.csv --brief 1").exit_code == 0
  })
}

test "a reader that goes away ends the tool with 141" with scenarios {
  with_tool(() => {
    process = start_command("in.csv")
    process.close_output()
    expect process.wait_for_exit(1m) == 141
  })
}
