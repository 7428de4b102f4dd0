// The examples in README.md run as they're shown.
import server/scenarios { run_command, write_file }
import ../main { with_tool }

const readme: Str = embed "../../README.md"
const examples = embed "../../example/"

// Returns the text in each of the page's blocks of this kind.
fn fenced(kind: Str) -> List<Text> {
  readme.split_text("```").filter_map(block => block.strip_prefix("{kind}\n").map(text => "{text}"))
}

test "each command in README.md begins its output as the page shows" with scenarios {
  commands = readme.lines().filter_map(line => line.strip_prefix("tmp/formletters "))
  outputs = fenced("text")
  expect commands.size > 0 and commands.size == outputs.size
  with_tool(() => {
    for (name, contents) in examples { write_file("example/{name}", contents) }
    for i, command in commands {
      finished = run_command(command)
      expect finished.exit_code == 0 and finished.stdout.starts_with(outputs[i])
    }
  })
}

test "the rows of CSV in README.md are from the example files" {
  rows = fenced("csv").flat_map(block => block.lines().map(row => "{row}"))
  expect rows.size > 0
  for row in rows {
    expect examples.any(((_, contents)) => contents.contains(row))
  }
}
