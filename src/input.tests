fn names_and_texts(file: Str, id_column: Str? = none) -> List<(Text, Text)> {
  corpus = read_corpus(file, "text", id_column)
  corpus.responses.map(response => (response.name, "{corpus.text_of(response.span).trim()}"))
}

fn problem(file: [u8], id_column: Str? = none) -> Text {
  _ = read_corpus(file, "text", id_column) catch e { return e.message() }
  "none"
}

test "a spreadsheet's export is read, with its quotes and line breaks" {
  file = "\u{feff}ref,text\r\nA1,\"Yes, \"\"now\"\"\nplease\"\r\nA2,\r\n"
  expect names_and_texts(file) == [("row 2", "Yes, \"now\"\nplease"), ("row 3", "")]
  expect names_and_texts(file, "ref") == [("A1", "Yes, \"now\"\nplease"), ("A2", "")]
}

test "the header decides the separator" {
  expect names_and_texts("ref;text\n1;Yes, now, please\n") == [("row 2", "Yes, now, please")]
  expect names_and_texts("text\nYes; now\nNo; never\n")
    == [("row 2", "Yes; now"), ("row 3", "No; never")]
}

test "input that can't be trusted is refused, with its line" {
  expect problem("") == "the input is empty"
  expect problem("a,b\n") == `there's no column "text" among: a, b`
  expect problem("text\n", "ref") == `there's no column "ref" among: text`
  expect problem("text\nfine\n\"open") == "line 3: a quote isn't closed"
  expect problem(concat(["text\nfine\ncaf", [0xe9]])).starts_with("line 3 isn't UTF-8")
  expect problem("ref,text\n ,a\n", "ref") == "line 2: the id is blank"
  expect problem("ref,text\n7,a\n7,b\n", "ref") == `line 3: an earlier response also has the id "7"`
}

test "a no-break space doesn't hide a blank or repeated id" {
  expect problem("ref,text\n\u{a0},a\n", "ref") == "line 2: the id is blank"
  expect problem("ref,text\n7,a\n7\u{a0},a\n", "ref")
    == `line 3: an earlier response also has the id "7"`
}

test "a question with commas doesn't hide a header's semicolons" {
  expect problem("text;Do you live, work, or study here?\nYes;No\n") == "none"
}

test "a file is read with any separator, whatever its other column is called" {
  separator: csv.Separator = each(',', ';', '\t', '|')
  question = each("Why?", "a, b, c", "a; b; c", "a | b | c", "Q1\nWhy?", `Say "why"`)
  var file = csv.Writer.for_programs(separator)
  file.write_row(["{question}", "text"])
  file.write_row(["", "Yes, now; please"])
  expect names_and_texts(each("", "\u{feff}", "\n") + file.take_text()).map(row => row.1)
    == ["Yes, now; please"]
}
