fn words_of(text: Str) -> List<Text> {
  var found = List<Text>()
  each_word(text, (start, end) => found.push(text[start..end]))
  found
}

test "spaces and punctuation separate words" {
  expect words_of("  Keep (Mill Road)\r\nopen—24/7!") == ["Keep", "Mill", "Road", "open", "24", "7"]
  expect words_of("do\u{a0}not") == ["do", "not"]
  expect words_of(" ?! ").is_empty()
}

test "an apostrophe is part of a word only between letters" {
  expect words_of("'can't' won’t residents'") == ["can't", "won’t", "residents"]
}

test "a symbol that can change the meaning is a word" {
  expect words_of("£5 is 10%👎") == ["£", "5", "is", "10", "%", "👎"]
}

test "a sign is a word, except before a line's first" {
  expect words_of("> a<=b+\n> + -5 >") == ["a", "<", "=", "b", "+", "5", ">"]
  expect words_of("£-5") == ["£", "-", "5"]
}

test "a hyphen is a word only just before a number, and not just after a letter or a digit" {
  expect words_of("by -5 (-£6) --7") == ["by", "-", "5", "-", "£", "6", "-", "7"]
  expect words_of("A-1 2-3 4–5 e\u{301}-6") == ["A", "1", "2", "3", "4", "5", "e\u{301}", "6"]
  expect words_of("so - 5 -six -£ -...7 —8 -") == ["so", "5", "six", "£", "7", "8"]
}

test "a script without spaces has a word for each character" {
  expect words_of("我不同意ok") == ["我", "不", "同", "意", "ok"]
}

test "other scripts' letters and digits join into words" {
  expect words_of("لا أوافق ٢٤") == ["لا", "أوافق", "٢٤"]
}

test "the ways to type one word have one key" {
  expect key("CAN’T") == key("can't")
  expect key("Cafe\u{301}") == key("café")
  expect key("coun\u{ad}cil") == key("council")
  expect key("can't") != key("cant") and key("café") != key("cafe")
}

test "every ASCII letter and digit is in exactly one word" (text: Text) {
  letters = text.bytes.filter(byte => byte.is_letter() or byte.is_digit())
  expect words_of(text).join("").bytes.filter(byte => byte.is_letter() or byte.is_digit())
    == letters
}
