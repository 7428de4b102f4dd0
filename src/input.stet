// Reads a consultation's CSV export, which has a header and then a row for each response.
import csv
import unicode
import ./corpus { Corpus, TooMuchText }

pub type InputError =
  | not_utf8(line: Int)
  | bad_csv(csv.ParseError)
  | no_column(name: Text, present: List<Text>)
  | blank_id(line: Int)
  | repeated_id(line: Int, id: Text)
  | too_much_text

pub fn InputError.message(self) -> Text {
  match self {
    :not_utf8(line) => "line {line} isn't UTF-8: save the file as \"CSV UTF-8\""
    :bad_csv(error) => "line {error.line}: {error.kind.message()}"
    :no_column(_, []) => "the input is empty"
    :no_column(name, present) => "there's no column \"{name}\" among: {present.join(", ")}"
    :blank_id(line) => "line {line}: the id is blank"
    :repeated_id(line, id) => "line {line}: an earlier response also has the id \"{id}\""
    :too_much_text => "the responses come to more than 4 GiB"
  }
}

// Without an id column, a response is named for the row that a spreadsheet shows it in.
pub fn read_corpus(bytes: [u8], text_column: Str, id_column: Str?) -> Corpus {
  text = bytes.utf8() else fail InputError.not_utf8(first_invalid_line(bytes))
  read_rows(text, text_column, id_column) catch e {
    fail match e {
      csv.ParseError(error) => InputError.bad_csv(error)
      TooMuchText(_) => InputError.too_much_text
      InputError(error) => error
    }
  }
}

fn read_rows(text: Str, text_column: Str, id_column: Str?) -> Corpus {
  var rows = csv.named_reader(text, find_separator(text, text_column))
  text_index = column_index(rows.names, text_column)
  id_index: Int? = if id_column is some(name) { column_index(rows.names, name) } else { none }

  var corpus = Corpus.new(), ids = Set<Text>()
  while rows.next() {
    name = if id_index is some(index) {
      id = unicode.trim(rows.row[index])
      if id.is_empty() { fail InputError.blank_id(rows.line) }

      // Two rows from one writer would count as two supporters.
      if not ids.add(id) { fail InputError.repeated_id(rows.line, id) }
      "{id}"
    } else {
      "row {rows.row_number}"
    }

    corpus.add(name, rows.row[text_index])
  }

  corpus
}

// Prose is full of commas and semicolons, so only the header can say which is the separator. Its
// questions may have them too, so this prefers one that gives it the text column.
fn find_separator(text: Str, text_column: Str) -> csv.Separator {
  likeliest = csv.guess_separator(text.cut('\n').0)
  separators: List<csv.Separator> = [likeliest, ',', ';', '\t', '|']
  for separator in separators {
    rows = csv.named_reader(text, separator) catch _ { continue }
    if rows.names.any(name => name == text_column) { return separator }
  }

  likeliest
}

fn column_index(names: [Text], name: Str) -> Int {
  names.find_where(each_name => each_name == name) else fail InputError.no_column(name, names)
}

fn first_invalid_line(bytes: [u8]) -> Int {
  var line = 1
  for part in bytes.split('\n') {
    if part.utf8() is none { break }
    line += 1
  }

  line
}
