// Splits the text of a supplied letter into its words and its blanks, such as "[street]".
import ./span { Span }
import ./words

const words_per_brackets = 10

// `typed` is where it stands in the text, in bytes.
pub data Blank { label: Text, max_words: Size, typed: Span }

// `words` are ranges of bytes. A blank's key is the number of words before it.
pub data Layout { words: List<Span> = [], blanks: Map<Size, Blank> = Map() }

// A word is only the letter's if it reads the same whether the blanks are empty or filled. Anything
// else is a part of a blank, or nobody who put "Ann" in "[name]'s" would have sent the word "s".
pub fn lay_out(text: Str) -> Layout {
  pairs = bracket_pairs(text)
  (empty, filled) = (Set.of(words_with(text, pairs, " ")), words_with(text, pairs, "0"))
  var layout = Layout {}, next_pair = 0
  for i, word in filled {
    if empty.has(word) and not is_after_blanks_sign(text, filled, empty, i) {
      layout.words.push(word)
      continue
    }

    edit blank =
      layout.blanks.get_or_insert(layout.words.size, Blank { label: "", max_words: 0, typed: word })
    blank.typed.end = word.end
    while pairs.get(next_pair) is some(pair) and pair.end <= word.end {
      if not blank.label.is_empty() { blank.label.push(' ') }
      blank.label.add(text[pair.start..pair.end])
      blank.max_words += words_per_brackets
      next_pair += 1
    }
  }

  layout
}

// In "-£[amount]", the hyphen is only a word once there's a number, so the £ goes with it.
fn is_after_blanks_sign(text: Str, filled: [Span], empty: Set<Span>, i: Int) -> Bool {
  filled.get(i - 1) is some(sign)
    and filled.get(i + 1) is some(number)
    and not (empty.has(sign) or empty.has(number))
    and sign.end == filled[i].start
    and text[filled[i].end..number.start] is "" | "."
    and words.key(text[sign.start..sign.end]) == "-"
}

// Returns the outermost pairs of square brackets that are within one line, in order.
fn bracket_pairs(text: Str) -> List<Span> {
  var pairs = List<Span>(), unclosed = List<Size>(), at = 0
  for c in text.chars {
    if c == '[' {
      unclosed.push(at)
    } else if c == ']' and unclosed.pop() is some(start) {
      while pairs.last() is some(inner) and inner.start > start { _ = pairs.pop() }
      pairs.push(Span { start, end: at + 1 })
    } else if words.is_line_break(c) {
      unclosed.clear()
    }

    at += c.utf8_size()
  }

  pairs
}

// Returns where the words would be if each byte of the pairs were the filler.
fn words_with(text: Str, pairs: [Span], filler: Str) -> List<Span> {
  var masked = ""
  for pair in pairs {
    masked.add(text[masked.size..pair.start])
    masked.add(filler.repeat(pair.size()))
  }

  masked.add(text[masked.size..])
  var found = List<Span>()
  words.each_word(masked, (start, end) => found.push(Span { start, end }))
  found
}
