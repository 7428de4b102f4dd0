// Lists a letter's words and blanks, and gives each blank's limit after its label.
fn laid_out(text: Str) -> Text {
  layout = lay_out(text)
  var parts = List<Text>()
  for offset in 0..=layout.words.size {
    if layout.blanks.get(offset) is some(blank) { parts.push("{blank.label}{blank.max_words}") }
    if layout.words.get(offset) is some(word) { parts.push(text[word.start..word.end]) }
  }

  parts.join(" ")
}

test "text in square brackets is a blank, and has no words" {
  expect laid_out("I live on [your street], at £[rent] a [période].")
    == "I live on [your street]10 at £ [rent]10 a [période]10"
  expect laid_out("[name] objects") == "[name]10 objects"
  expect laid_out("tick [] or [ ]") == "tick []10 or [ ]10"
}

test "blanks with no word between them are one, with ten words for each" {
  expect laid_out("Yours,{each("", "\n")}[name]{each("", ", ", "\n\n")}[address]")
    == "Yours [name] [address]20"
}

test "brackets aren't a blank across lines, or without a partner" {
  expect laid_out("a [b{each("\n", "\r", "\u{2028}")}c] d") == "a b c d"
  expect laid_out("a] [b [c] d") == "a b [c]10 d"
}

test "brackets inside brackets are one pair" {
  expect laid_out("a [[b]] c [d [e] f] g") == "a [[b]]10 c [d [e] f]10 g"
}

test "whatever would read differently once it's filled in is a part of the blank" {
  expect laid_out("at [name]'s on the [day]th of CB[code]")
    == "at [name]10 on the [day]10 of [code]10"
  expect laid_out("by -[n] or -£[n] or [n]-15") == "by [n]10 or [n]10 or [n]10 15"
  expect laid_out("Yours\n[name] <[e-mail]>") == "Yours [name] [e-mail]20"
}

test "a sign that doesn't depend on a blank is a word" {
  expect laid_out("by [a] -5 or <[b] or [c]%") == "by [a]10 - 5 or < [b]10 or [c]10 %"
  expect laid_out("[a] -5 [b]") == "[a]10 5 [b]10"
}

table Scrap | text: Str {
  open      | "["
  close     | "]"
  word      | "é"
  number    | "5"
  space     | " "
  line      | "\n"
  hyphen    | "-"
  sign      | "<"
  currency  | "£"
  stop      | "."
  quote     | "'"
}

test "every blank has a pair of brackets, and every pair is in a blank" (scraps: List<Scrap>) {
  text = scraps.map(scrap => scrap.text).join("")
  blanks = lay_out(text).blanks.values()
  expect blanks.all(blank => blank.max_words >= 10)
  expect blanks.sum(blank => blank.max_words) == 10 * bracket_pairs(text).size
}
