// These tests run the real main on a simulated machine.
import server/scenarios { CommandResult, run_command, start_command }

fn with_tool(scene: fn()) {
  scenarios.run(main, autostart: false, files: [("in.csv", "ref,text\nA,Keep it open\n")], scene)
}

test "it reads a file or standard input" with scenarios {
  with_tool(() => {
    expect run_command("in.csv") == CommandResult { stdout: "1 responses, 3 words\n" }
    expect run_command("--text view", input: "view\nNo\nYes\n")
      == CommandResult { stdout: "2 responses, 2 words\n" }
  })
}

test "bad input exits with 1, and a missing file with 2" with scenarios {
  with_tool(() => {
    expect run_command("in.csv --id name") == CommandResult {
      exit_code: 1,
      stderr: "formletters: there's no column \"name\" among: ref, text\n",
    }

    expect run_command("x")
      == CommandResult { exit_code: 2, stderr: "formletters: \"x\": no such file or folder\n" }
  })
}

test "a reader that goes away ends the tool with 141" with scenarios {
  with_tool(() => {
    process = start_command("in.csv")
    process.close_output()
    expect process.wait_for_exit(1m) == 141
  })
}
