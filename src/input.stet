// Reads a consultation's CSV export, which has a header and then a row for each response.
import csv
import unicode
import ./corpus { Corpus, TooMuchText }

pub type InputError =
  | not_utf8(line: Int)
  | bad_csv(csv.ParseError)
  | no_column(name: Text, present: List<Text>)
  | blank_id(line: Int)
  | repeated_id(line: Int, id: Text)
  | too_much_text

pub fn InputError.message(self) -> Text {
  match self {
    :not_utf8(line) => "line {line} isn't UTF-8: save the file as \"CSV UTF-8\""
    :bad_csv(error) => "line {error.line}: {error.kind.message()}"
    :no_column(_, []) => "the input is empty"
    :no_column(name, present) => "there's no column \"{name}\" among: {present.join(", ")}"
    :blank_id(line) => "line {line}: the id is blank"
    :repeated_id(line, id) => "line {line}: an earlier response also has the id \"{id}\""
    :too_much_text => "the responses come to more than 4 GiB"
  }
}

// Without an id column, a response is named for the row that a spreadsheet shows it in.
pub fn read_corpus(bytes: [u8], text_column: Str, id_column: Str?) -> Corpus {
  text = bytes.utf8() else fail InputError.not_utf8(first_invalid_line(bytes))
  read_rows(text, text_column, id_column) catch e {
    fail match e {
      csv.ParseError(error) => InputError.bad_csv(error)
      TooMuchText(_) => InputError.too_much_text
      InputError(error) => error
    }
  }
}

fn read_rows(text: Str, text_column: Str, id_column: Str?) -> Corpus {
  // Prose is full of commas and semicolons, so only the header can say which is the separator.
  (header, _) = text.cut('\n')
  var rows = csv.named_reader(text, csv.guess_separator(header))
  text_index = column_index(rows.names, text_column)
  id_index: Int? = if id_column is some(name) { column_index(rows.names, name) } else { none }

  var corpus = Corpus.new(), ids = Set<Text>()
  while rows.next() {
    name = if id_index is some(index) {
      id = unicode.trim(rows.row[index])
      if id.is_empty() { fail InputError.blank_id(rows.line) }

      // Two rows from one writer would count as two supporters.
      if not ids.add(id) { fail InputError.repeated_id(rows.line, id) }
      "{id}"
    } else {
      "row {rows.row_number}"
    }

    corpus.add(name, rows.row[text_index])
  }

  corpus
}

fn column_index(names: [Text], name: Str) -> Int {
  names.find_where(each_name => each_name == name) else fail InputError.no_column(name, names)
}

fn first_invalid_line(bytes: [u8]) -> Int {
  var line = 1
  for part in bytes.split('\n') {
    if part.utf8() is none { break }
    line += 1
  }

  line
}
