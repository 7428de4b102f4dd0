// formletters [FILE]
//
// Reads a consultation's responses, and separates the text that they share from what each writer
// added.
import cli
import io
import system
import ./corpus { Corpus }
import ./input { InputError }

// Groups the campaign letters in a CSV file of responses, and shows what each writer added.
data Options {
  file: cli.File?,             // the responses, or standard input if it's left out
  text_column: Text = "text",  // the column that holds each response
  id_column: Text?,            // the column that names each response, in place of its row number
}

Options is cli.Cli {
  file as "FILE"
  text_column as "--text COLUMN"
  id_column as "--id COLUMN"
}

fn main() -> u8 {
  options = cli.read<Options>("formletters") catch e { return cli.report(e) }
  corpus = read_responses(options) catch e {
    return match e {
      InputError(problem) => report_error(1, problem.message())
      io.Error(reason) => report_error(2, "{reason}")
    }
  }

  Console.print("{corpus.responses.size} responses, {corpus.words.size} words")
  0
}

fn read_responses(options: Options) -> Corpus {
  bytes = io.reader_or_stdin(options.file?.path()).read_all()
  input.read_corpus(bytes, options.text_column, options.id_column)
}

fn report_error(exit_code: u8, message: Str) -> u8 {
  io.report(exit_code, "formletters: {system.unquoted_line(message)}")
}
