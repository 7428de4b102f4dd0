// Reads a consultation's CSV export, which has a header and then a row for each response, and the
// file of supplied letters.
import csv
import unicode
import ./corpus { Corpus, Letter, TooMuchText, Word }

pub type InputError =
  | not_utf8(line: Int)
  | bad_csv(csv.ParseError)
  | no_column(name: Text, present: List<Text>)
  | blank_id(line: Int)
  | repeated_id(line: Int, id: Text)
  | too_much_text
  | no_letter_column(line: Int, name: Text)
  | blank_name(line: Int)
  | repeated_name(line: Int, name: Text)
  | short_letter(line: Int, run_size: Int)
  | repeated_letter(line: Int, earlier: Text)

pub fn InputError.message(self) -> Text {
  match self {
    :not_utf8(line) => "line {line} isn't UTF-8: save the file as \"CSV UTF-8\""
    :bad_csv(error) => "line {error.line}: {error.kind.message()}"
    :no_column(_, []) => "the input is empty"
    :no_column(name, present) => "there's no column \"{name}\" among: {present.join(", ")}"
    :blank_id(line) => "line {line}: the id is blank"
    :repeated_id(line, id) => "line {line}: an earlier response also has the id \"{id}\""
    :too_much_text => "the responses come to more than 4 GiB"
    :no_letter_column(line, name) => "line {line}: the header has no column \"{name}\""
    :blank_name(line) => "line {line}: the name is blank"
    :repeated_name(line, name) => "line {line}: an earlier letter also has the name \"{name}\""
    :short_letter(line, run_size) =>
      "line {line}: the letter has fewer than {run_size} words, not counting its blanks"
    :repeated_letter(line, earlier) => "line {line}: the letter has the same words as \"{earlier}\""
  }
}

// Without an id column, a response is named for the row that a spreadsheet shows it in.
pub fn read_corpus(bytes: [u8], text_column: Str, id_column: Str?) -> Corpus {
  read_csv(bytes, text => read_rows(text, text_column, id_column))
}

// Adds the letters' words to the corpus, and returns the letters in the file's order.
pub fn read_letters(bytes: [u8], run_size: Int, edit corpus: Corpus) -> List<Letter> {
  read_csv(bytes, text => read_letter_rows(text, run_size, edit corpus))
}

fn read_csv<T>(
  bytes: [u8],
  read: fn(Str) -> T fails csv.ParseError | TooMuchText | InputError,
) -> T {
  text = bytes.utf8() else fail InputError.not_utf8(first_invalid_line(bytes))
  read(text) catch e {
    fail match e {
      csv.ParseError(error) => InputError.bad_csv(error)
      TooMuchText(_) => InputError.too_much_text
      InputError(error) => error
    }
  }
}

fn read_rows(text: Str, text_column: Str, id_column: Str?) -> Corpus {
  var rows = csv.named_reader(text, find_separator(text, text_column))
  text_index = column_index(rows.names, text_column)
  id_index: Int? = if id_column is some(name) { column_index(rows.names, name) } else { none }

  var corpus = Corpus.new(), ids = Set<Text>()
  while rows.next() {
    name = if id_index is some(index) {
      id = unicode.trim(rows.row[index])
      if id.is_empty() { fail InputError.blank_id(rows.line) }

      // Two rows from one writer would count as two supporters.
      if not ids.add(id) { fail InputError.repeated_id(rows.line, id) }
      "{id}"
    } else {
      "row {rows.row_number}"
    }

    corpus.add(name, rows.row[text_index])
  }

  corpus
}

fn read_letter_rows(text: Str, run_size: Int, edit corpus: Corpus) -> List<Letter> {
  var rows = csv.named_reader(text, find_separator(text, "text"))
  (name_index, text_index) = (letter_column(rows, "name"), letter_column(rows, "text"))

  var letters = List<Letter>(), names = Set<Text>(), names_by_words = Map<List<Word>, Text>()
  while rows.next() {
    name = unicode.trim(rows.row[name_index])
    if name.is_empty() { fail InputError.blank_name(rows.line) }
    if not names.add(name) { fail InputError.repeated_name(rows.line, name) }

    letter = corpus.add_letter(name, rows.row[text_index])
    if letter.span.size() < run_size { fail InputError.short_letter(rows.line, run_size) }
    if names_by_words.put(corpus.words_of(letter.span), name) is some(earlier) {
      fail InputError.repeated_letter(rows.line, earlier)
    }

    letters.push(letter)
  }

  letters
}

fn letter_column(rows: csv.Reader, name: Str) -> Int {
  column_index(rows.names, name) catch _ { fail InputError.no_letter_column(rows.line, name) }
}

// Prose is full of commas and semicolons, so only the header can say which is the separator. Its
// questions may have them too, so this prefers one that gives it the text column.
fn find_separator(text: Str, text_column: Str) -> csv.Separator {
  likeliest = csv.guess_separator(text.cut('\n').0)
  separators: List<csv.Separator> = [likeliest, ',', ';', '\t', '|']
  for separator in separators {
    rows = csv.named_reader(text, separator) catch _ { continue }
    if rows.names.any(name => name == text_column) { return separator }
  }

  likeliest
}

fn column_index(names: [Text], name: Str) -> Int {
  names.find_where(each_name => each_name == name) else fail InputError.no_column(name, names)
}

fn first_invalid_line(bytes: [u8]) -> Int {
  var line = 1
  for part in bytes.split('\n') {
    if part.utf8() is none { break }
    line += 1
  }

  line
}
