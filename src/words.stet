// What a word is, and when two words are the same.
import unicode

const ascii_letters = ascii_set_where(c => c is 'a'..='z' | 'A'..='Z' | '0'..='9')

type Kind =
  | letter      // This includes digits.
  | standalone  // A word by itself, such as an emoji, a currency sign or a Chinese character.
  | attached    // An accent or an invisible character, which belongs to the word before it.
  | sign        // A word by itself, unless it opens a line, as in a quoted e-mail or a list.
  | hyphen      // It's a sign too if it's a number's minus.
  | apostrophe
  | line_break
  | separator

// Calls visit with the byte offsets at which each word starts and ends.
pub inline fn each_word<E>(text: Str, visit: fn(Int, Int) fails E) {
  var at = 0, is_mid_line = false, letters_end = 0
  while at < text.size {
    start = at
    (kind, size) = kind_at(text, at)
    at += size
    match kind {
      :letter => {
        at = end_of_letters(text, at)
        letters_end = at
      }
      :standalone => at = end_of_attached(text, at)
      :sign | :hyphen => {
        at = end_of_attached(text, at)
        is_word = is_mid_line and (kind == :sign or (start != letters_end and is_number(text, at)))
        if not is_word { continue }
      }
      :line_break => {
        is_mid_line = false
        continue
      }
      :attached | :apostrophe | :separator => continue
    }

    is_mid_line = true
    visit(start, at)
  }
}

// Two words are the same if they have the same key. It ignores case, invisible characters, the
// shape of an apostrophe or a hyphen, and whether an accent was typed as a character of its own.
pub fn key(word: Str) -> Text {
  if word.bytes.is_ascii() { return word.lower_ascii().replace("`", "'") }
  var visible = ""
  for c in word.chars {
    if not unicode.is_default_ignorable(c) {
      visible.push_char(if is_apostrophe(c) { '\'' } else if is_hyphen(c) { '-' } else { c })
    }
  }

  unicode.name_key(visible)
}

pub fn is_line_break(c: Char) -> Bool {
  c is '\n' | '\r' | '\u{b}' | '\u{c}' | '\u{85}' | '\u{2028}' | '\u{2029}'
}

inline fn end_of_letters(text: Str, from: Int) -> Int {
  var at = from
  loop {
    at = text.bytes.skip(at, ascii_letters)
    if at == text.size { return at }
    (kind, size) = kind_at(text, at)
    continues = match kind {
      :letter | :attached => true
      :apostrophe => at + size < text.size and kind_at(text, at + size).0 == :letter
      :standalone | :sign | :hyphen | :line_break | :separator => false
    }

    if not continues { return at }
    at += size
  }
}

fn end_of_attached(text: Str, from: Int) -> Int {
  var at = from
  while at < text.size and kind_at(text, at) is (:attached, size) { at += size }
  at
}

// Returns whether a number starts here, such as 5, .5 or £5.
fn is_number(text: Str, from: Int) -> Bool {
  var at = from
  if text.bytes.decode_char(at) is some((c, size)) and unicode.category(c) == :currency_symbol {
    at += size
  }

  if text.get(at) == '.' { at += 1 }
  text.bytes.decode_char(at) is some((c, _))
    and unicode.category(c) is :decimal_number | :letter_number | :other_number
}

// Returns the kind of the character at a byte offset, and its size.
inline fn kind_at(text: Str, at: Int) -> (Kind, Int) {
  if text[at] < 0x80 { return (ascii_kind(text[at]), 1) }
  (c, size) = text.bytes.decode_char(at) else panic("a scan stops only between characters")
  (unicode_kind(c), size)
}

table ascii_kind(byte: u8) -> Kind {
  'a'..='z' or 'A'..='Z' or '0'..='9' => :letter
  '$' or '%' or '&'                   => :standalone
  '<' or '>' or '+' or '='            => :sign
  '-'                                 => :hyphen
  '\n'..='\r'                         => :line_break
  '\'' or '`'                         => :apostrophe
  else                                => :separator
}

fn unicode_kind(c: Char) -> Kind {
  if is_apostrophe(c) { return :apostrophe }
  if is_hyphen(c) { return :hyphen }
  if is_line_break(c) { return :line_break }
  match unicode.category(c) {
    :uppercase_letter | :lowercase_letter | :titlecase_letter | :modifier_letter => :letter
    :decimal_number | :letter_number | :other_number => :letter
    :other_letter => if is_written_without_spaces(c) { :standalone } else { :letter }
    :currency_symbol | :math_symbol | :other_symbol | :private_use | :unassigned => :standalone
    :nonspacing_mark | :spacing_mark | :enclosing_mark | :format => :attached
    else => :separator
  }
}

fn is_apostrophe(c: Char) -> Bool { c is '\'' | '`' | '’' | '‘' | 'ʼ' | '´' | '′' | '＇' }

// The en dash is here because word processors put it in place of a minus.
fn is_hyphen(c: Char) -> Bool { c is '-' | '‐' | '‑' | '–' | '﹣' | '－' }

fn is_written_without_spaces(c: Char) -> Bool {
  unicode.script(c) is :han | :hiragana | :katakana | :thai | :lao | :khmer | :myanmar
}
