import ./report { report_on }
import ./samples { numbered, sent }

fn words_of(text: Str) -> List<Text> {
  var found = List<Text>()
  each_word(text, (start, end) => found.push(text[start..end]))
  found
}

test "spaces and punctuation separate words" {
  expect words_of("  Keep (Mill Road)\r\nopen—24/7!") == ["Keep", "Mill", "Road", "open", "24", "7"]
  expect words_of("do\u{a0}not") == ["do", "not"]
  expect words_of(" ?! ").is_empty()
}

test "an apostrophe is part of a word only between letters" {
  expect words_of("'can't' won’t residents'") == ["can't", "won’t", "residents"]
}

test "a symbol that can change the meaning is a word" {
  expect words_of("£5 is 10%👎") == ["£", "5", "is", "10", "%", "👎"]
}

test "a sign is a word, except before a line's first" {
  expect words_of("> a<=b+\n> + -5 >") == ["a", "<", "=", "b", "+", "5", ">"]
  expect words_of("£-5") == ["£", "-", "5"]
}

test "a hyphen is a word only just before a number, and not just after a letter or a digit" {
  expect words_of("by -5 (-£6) --7") == ["by", "-", "5", "-", "£", "6", "-", "7"]
  expect words_of("A-1 2-3 4–5 e\u{301}-6") == ["A", "1", "2", "3", "4", "5", "e\u{301}", "6"]
  expect words_of("so - 5 -six -£ -...7 —8 -") == ["so", "5", "six", "£", "7", "8"]
}

test "a script without spaces has a word for each character" {
  expect words_of("我不同意ok") == ["我", "不", "同", "意", "ok"]
}

test "other scripts' letters and digits join into words" {
  expect words_of("لا أوافق ٢٤") == ["لا", "أوافق", "٢٤"]
}

test "the ways to type one word have one key" {
  expect key("CAN’T") == key("can't")
  expect key("Cafe\u{301}") == key("café")
  expect key("coun\u{ad}cil") == key("council")
  expect key("can't") != key("cant") and key("café") != key("cafe")
}

test "every ASCII letter and digit is in exactly one word" (text: Text) {
  letters = text.bytes.filter(byte => byte.is_letter() or byte.is_digit())
  expect words_of(text).join("").bytes.filter(byte => byte.is_letter() or byte.is_digit())
    == letters
}

test "the shape of an apostrophe isn't a change" {
  expect report_on(sent([(3, "we don't want a new road"), (1, "we don‘t want a new road")]))
    .contains("4 supporters, 4 word for word")
}

const signs: List<Text> = ["", "<", ">", "+", "=", "-", "<=", ">=", "=-", "+/-"]

// The number goes after this many of a line's words.
fn with_number(number: Str, at: Int) -> Text {
  "{numbered("a", 1, 4)}\n{numbered("b", 1, at)} {number} {numbered("b", at + 1, 4)}"
}

test "nobody is word for word who adds, drops or changes a number's sign" {
  (number, at) = (each("5", "0.5%", ".5", "£5", "٥", "½"), each(1..=4))
  for original in signs {
    for changed in signs {
      (text, edited) = (with_number(original + number, at), with_number(changed + number, at))
      expect report_on(sent([(4, text), (1, edited)]))
        .contains("5 supporters, {if changed == original { 5 } else { 4 }} word for word")
    }
  }
}

test "a minus sign is a change however it's typed, but the way that it's typed isn't" {
  typed = with_number(each("‐5", "‑5", "–5", "﹣5", "－5", "-\u{200e}5", "(-5)"), 2)
  expect report_on(sent([(4, with_number("5", 2)), (1, typed)])).contains(", 4 word for word")
  expect report_on(sent([(4, with_number("-5", 2)), (1, typed)])).contains(", 5 word for word")
}

test "signs before a line's first word aren't a change" {
  (marks, line_break) = (each(signs) + each("", " ", " > "), each("\n", "\r\n", "\r", "\u{2028}"))
  expect report_on(sent([(4, "1 a b 2 c d"), (1, "{marks}1 a b{line_break}{marks}2 c d")]))
    .contains("5 supporters, 5 word for word")
}

test "a supplied letter keeps a sign that most drop" {
  report = report_on(sent([(9, with_number("5", 2))]), [with_number("-5", 2)])
  expect report.contains("PASSAGE 1 (L1): 9 supporters, 0 word for word")
  expect report.ends_with("left out of passage 1, word 7: -\n")
}
