fn names_and_texts(file: Str, id_column: Str? = none) -> List<(Text, Text)> {
  corpus = read_corpus(file, "text", id_column)
  corpus.responses.map(response => (response.name, "{corpus.text_of(response.span).trim()}"))
}

fn problem(file: [u8], id_column: Str? = none) -> Text {
  _ = read_corpus(file, "text", id_column) catch e { return e.message() }
  "none"
}

test "a spreadsheet's export is read, with its quotes and line breaks" {
  file = "\u{feff}ref,text\r\nA1,\"Yes, \"\"now\"\"\nplease\"\r\nA2,\r\n"
  expect names_and_texts(file) == [("row 2", "Yes, \"now\"\nplease"), ("row 3", "")]
  expect names_and_texts(file, "ref") == [("A1", "Yes, \"now\"\nplease"), ("A2", "")]
}

test "the header decides the separator" {
  expect names_and_texts("ref;text\n1;Yes, now, please\n") == [("row 2", "Yes, now, please")]
  expect names_and_texts("text\nYes; now\nNo; never\n")
    == [("row 2", "Yes; now"), ("row 3", "No; never")]
}

test "input that can't be trusted is refused, with its line" {
  expect problem("") == "the input is empty"
  expect problem("a,b\n") == `there's no column "text" among: a, b`
  expect problem("text\n", "ref") == `there's no column "ref" among: text`
  expect problem("text\nfine\n\"open") == "line 3: a quote isn't closed"
  expect problem(concat(["text\nfine\ncaf", [0xe9]])).starts_with("line 3 isn't UTF-8")
  expect problem("ref,text\n ,a\n", "ref") == "line 2: the id is blank"
  expect problem("ref,text\n7,a\n7,b\n", "ref") == `line 3: an earlier response also has the id "7"`
}

test "a no-break space doesn't hide a blank or repeated id" {
  expect problem("ref,text\n\u{a0},a\n", "ref") == "line 2: the id is blank"
  expect problem("ref,text\n7,a\n7\u{a0},a\n", "ref")
    == `line 3: an earlier response also has the id "7"`
}

test "a question with commas doesn't hide a header's semicolons" {
  expect problem("text;Do you live, work, or study here?\nYes;No\n") == "none"
}

test "a file is read with any separator, whatever its other column is called" {
  separator: csv.Separator = each(',', ';', '\t', '|')
  question = each("Why?", "a, b, c", "a; b; c", "a | b | c", "Q1\nWhy?", `Say "why"`)
  var file = csv.Writer.for_programs(separator)
  file.write_row(["{question}", "text"])
  file.write_row(["", "Yes, now; please"])
  expect names_and_texts(each("", "\u{feff}", "\n") + file.take_text()).map(row => row.1)
    == ["Yes, now; please"]
}

// Returns the letters' names, or what's wrong with the file. Runs have three words.
fn letters_in(file: [u8]) -> Text {
  var corpus = Corpus.new()
  letters = read_letters(file, 3, edit corpus) catch e { return e.message() }
  letters.map(letter => letter.name).join(", ")
}

test "letters are read as the responses are, and a header alone has none" {
  expect letters_in("\u{feff}text;from;name\r\n\"a, b\nc\";x; Pool \r\n\r\nd e f;y;Park\r\n")
    == "Pool, Park"
  expect letters_in("name,text\n") == ""
}

test "a mistake among the letters is refused, with its line" {
  (row, expected) = each(
    ("B,\"open", "line 4: a quote isn't closed"),
    ("\u{a0},d e f", "line 4: the name is blank"),
    (" A,d e f", `line 4: an earlier letter also has the name "A"`),
    ("B,d e [f g]", "line 4: the letter has fewer than 3 words, not counting its blanks"),
    ("B,", "line 4: the letter has fewer than 3 words, not counting its blanks"),
    ("B,A [x] b. C!", `line 4: the letter has the same words as "A"`),
  )

  expect letters_in("name,text\nA,\"a b\nc\"\n{row}\n") == expected
}

test "a file of letters is refused if it has the wrong header, or isn't UTF-8" {
  expect letters_in("") == `line 1: the header has no column "name"`
  expect letters_in("\nname,body\n") == `line 2: the header has no column "text"`
  expect letters_in(concat(["name,text\ncaf", [0xe9]])).starts_with("line 2 isn't UTF-8")
}
