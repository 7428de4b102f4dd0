// formletters [FILE]
//
// Reads a consultation's responses, and separates the text that they share from what each writer
// added.
import cli
import io
import system
import ./brief { ShortSize }
import ./common_runs { Threshold }
import ./corpus { Corpus, Letter }
import ./input { InputError }
import ./json_report
import ./report { Block }
import ./run_table { RunSize }
import ./separation { separate }

// Groups the campaign letters in a CSV file of responses, and shows what each writer added.
data Options {
  file: cli.File?,                // the responses, or standard input if it's left out
  text_column: Text = "text",     // the column that holds each response
  id_column: Text?,               // the column that names each response, in place of its row number
  letters: cli.File?,             // the circulated letters, as CSV with the columns name and text
  run_size: RunSize = 5,          // the words in a run. A found passage has at least twice as many
  min_supporters: Threshold = 3,  // how many responses must have a text for it to be shared
  short_size: ShortSize?,         // leave out greetings and sign-offs of at most this many words
  json: Bool,                     // print JSON Lines, with every part of every response
}

Options is cli.Cli {
  file as "FILE"
  text_column as "--text COLUMN"
  id_column as "--id COLUMN"
  letters as "--letters FILE"
  run_size as "--run WORDS"
  min_supporters as "--min RESPONSES"
  short_size as "--brief WORDS"
}

fn main() -> u8 {
  options = cli.read<Options>("formletters") catch e { return cli.report(e) }
  var corpus = read_responses(options) catch e {
    return match e {
      InputError(problem) => report_error(1, problem.message())
      io.Error(reason) => report_error(2, "{reason}")
    }
  }

  var letters = List<Letter>()
  if options.letters is some(file) {
    letters = read_letters(file, options.run_size, edit corpus) catch e {
      return match e {
        InputError(problem) => report_error(1, "{file.path()}: {problem.message()}")
        io.Error(reason) => report_error(2, "{reason}")
      }
    }
  }

  separation = separate(corpus, options.run_size, options.min_supporters, letters)
  {
    if options.json {
      io.with_stdout(add => json_report.write(corpus, separation, text => add(text)))
    } else {
      print_blocks(report.blocks(corpus, separation, options.short_size))
    }
  } catch e {
    return report_error(3, "the report is incomplete: {e}")
  }

  0
}

fn print_blocks(blocks: [Block]) fails io.Error {
  // All of the report is printed, in order, and nothing else is.
  claim if succeeds { io.printed() == blocks.flat_map(block => block.text.bytes) }

  io.with_stdout(add => for block in blocks { add(block.text) })
}

fn read_responses(options: Options) -> Corpus {
  bytes = io.reader_or_stdin(options.file?.path()).read_all()
  input.read_corpus(bytes, options.text_column, options.id_column)
}

fn read_letters(file: cli.File, run_size: RunSize, edit corpus: Corpus) -> List<Letter> {
  input.read_letters(io.reader(file.path()).read_all(), run_size, edit corpus)
}

fn report_error(exit_code: u8, message: Str) -> u8 {
  io.report(exit_code, "formletters: {system.unquoted_line(message)}")
}
