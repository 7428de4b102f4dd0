// These tests run the real main on a simulated machine.
import server/scenarios { CommandResult, run_command, start_command }

const example: Str = embed "../example/responses.csv"
const example_report: Str = embed "../example/report.txt"

fn with_tool(scene: fn()) {
  scenarios.run(main, autostart: false, files: [("in.csv", example)], scene)
}

test "it reports on a file or standard input" with scenarios {
  with_tool(() => {
    expect run_command("in.csv --id ref") == CommandResult { stdout: example_report }
    expect run_command("--id ref", input: example) == CommandResult { stdout: example_report }
    expect run_command("--text view", input: "view\n")
      == CommandResult { stdout: "0 responses, 0 words: 0 shared and 0 individual\n" }
  })
}

test "the options decide what counts as shared" with scenarios {
  with_tool(() => {
    input = "text\nKeep the pool open\nKeep the pool open\n"
    expect run_command("--run 2 --min 2", input: input).stdout.contains("8 shared")
    expect run_command("--run 2", input: input).stdout.contains("0 shared")
    expect run_command("--min 2", input: input).stdout.contains("0 shared")
    expect run_command("in.csv --min 1").exit_code == 2
  })
}

test "--json gives each passage, and then every part of every response" with scenarios {
  with_tool(() => {
    input = "text\nWe do want it.\nWe do want it.\nWe do NOT want it\n"
    whole = `"group":1,"supports":[1],"parts":[{"passage":1,"first_word":1,"words":4,`
      + `"text":"We do want it.\n"}]}`
    expect run_command("--json --run 2 --min 2", input: input).stdout.lines() == [
      `{"passage":1,"supporters":3,"word_for_word":2,"words":4,"text":"We do want it."}`,
      `{"response":"row 2",` + whole,
      `{"response":"row 3",` + whole,
      `{"response":"row 4","group":1,"supports":[1],"parts":[`
        + `{"passage":1,"first_word":1,"words":2,"text":"We do "},{"words":1,"text":"NOT "},`
        + `{"passage":1,"first_word":3,"words":2,"text":"want it\n"}]}`,
    ]
  })
}

test "bad input exits with 1, and a missing file with 2" with scenarios {
  with_tool(() => {
    expect run_command("in.csv --id name") == CommandResult {
      exit_code: 1,
      stderr: "formletters: there's no column \"name\" among: ref, text\n",
    }

    expect run_command("x")
      == CommandResult { exit_code: 2, stderr: "formletters: \"x\": no such file or folder\n" }
  })
}

test "a reader that goes away ends the tool with 141" with scenarios {
  with_tool(() => {
    process = start_command("in.csv")
    process.close_output()
    expect process.wait_for_exit(1m) == 141
  })
}
