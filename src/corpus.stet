// All of the responses, laid end to end, and then any letters that were supplied. This is the only
// copy of their text. Other modules refer to a word by its position here, and compare words by
// their numbers.
import unicode
import ./blanks { Blank }
import ./span { Span }
import ./words

const white_space = ascii_set(" \t\r\n")

// Words that are the same have the same number.
pub type Word = u32

pub data Response { name: Text, span: Span }

// Outside the tests, a letter is one that was supplied. A text that's found among the responses
// is only ever a draft or a passage.
pub data Letter {
  name: Text,
  span: Span,
  blanks: Map<Size, Blank>,  // by the number of the letter's words before each
  extents: List<Span>,       // the bytes of each word and its punctuation, without any blank
}

// Positions are stored in 32 bits, which limits the text to 4 GiB.
pub data TooMuchText {}

pub type Corpus {
  pub readonly responses: List<Response> = [],
  pub readonly words: List<Word> = [],

  // For each word of a response, whether it follows another with no sentence ending between the
  // two.
  pub readonly is_mid_sentence: List<Bool> = [],

  // Each response ends with a line feed here, so that any word can be printed before another.
  text: Text = "",

  // Where each word's text starts. It runs to the next word's, so it includes punctuation, and no
  // character of a response falls between two words.
  starts: List<u32> = [],
  vocabulary: Vocabulary = Vocabulary {},
  pub readonly letter_word_count: Size = 0,
}
  // The responses are end to end, so every word but the letters' is in exactly one of them.
  claim every i, response in @responses {
    response.span.start == if i == 0 { 0 } else { @responses[i - 1].span.end }
  }

  claim @words.size == (@responses.last()?.span.end else 0) + @letter_word_count

pub fn Corpus.new() -> Corpus { Corpus {} }

pub fn Corpus.add(edit self, take name: Text, response: Str) {
  require @letter_word_count == 0

  text = unicode.trim(response)
  if @text.size + text.size >= u32.max_value() { fail TooMuchText {} }

  first = @words.size
  var previous_end = 0
  words.each_word(text, (start, end) => {
    text_start = if previous_end == 0 { 0 } else { with_opening_marks(text, previous_end, start) }
    @starts.push(u32(@text.size + text_start))
    @words.push(@vocabulary.number(text[start..end]))
    @is_mid_sentence.push(previous_end > 0 and not has_sentence_end(text[previous_end..start]))
    previous_end = end
  })

  if not text.is_empty() {
    // A response such as "???" still has to be shown, so it counts as one word.
    if @words.size == first {
      @starts.push(u32(@text.size))
      @words.push(@vocabulary.number(text))
      @is_mid_sentence.push(false)
    }

    @text.add(text)
    @text.push('\n')
  }

  @responses.push(Response { name, span: Span { start: first, end: @words.size } })
}

// A letter's blanks have no words, so their text goes with a word's, as punctuation does.
pub fn Corpus.add_letter(edit self, take name: Text, letter: Str) -> Letter {
  text = unicode.trim(letter)
  if @text.size + text.size >= u32.max_value() { fail TooMuchText {} }

  (first, layout) = (@words.size, blanks.lay_out(text))
  var extents = List<Span>()
  for offset, word in layout.words {
    previous = layout.blanks.get(offset)?.typed else layout.words.get(offset - 1)
    next = layout.blanks.get(offset + 1)?.typed else layout.words.get(offset + 1)
    start = previous.map(before => with_opening_marks(text, before.end, word.start)) else 0
    end = next.map(after => with_opening_marks(text, word.end, after.start)) else text.size
    extents.push(Span { start, end })

    @starts.push(u32(@text.size + if offset == 0 { 0 } else { start }))
    @words.push(@vocabulary.number(text[word.start..word.end]))
    @letter_word_count += 1
  }

  if @words.size > first {
    @text.add(text)
    @text.push('\n')
  }

  Letter { name, span: Span { start: first, end: @words.size }, blanks: layout.blanks, extents }
}

pub fn Corpus.response_word_count(self) -> Size { @words.size - @letter_word_count }

pub fn Corpus.words_of(self, span: Span) -> [Word] { @words[span.start..span.end] }

// Returns some of a letter's words as they were typed, with only the blanks that are between them.
pub fn Corpus.citation(self, letter: Letter, cited: Span) -> Str {
  @text_of(letter.span)[letter.extents[cited.start].start..letter.extents[cited.end - 1].end]
}

// Returns these words as they were typed, with their punctuation and the space after them.
pub fn Corpus.text_of(self, span: Span) -> Str { @text[@offset(span.start)..@offset(span.end)] }

pub fn Corpus.word_text(self, position: Size) -> Str {
  @text_of(Span { start: position, end: position + 1 })
}

// Returns whether a sentence or a line ends after this word. It's a guess, which "Dr." fools. It
// goes by the word's own text, so unlike `is_mid_sentence` it takes the dots in "...so" to follow.
pub fn Corpus.ends_sentence(self, position: Size) -> Bool {
  @word_text(position).chars.any(c => is_stop(c) or c == '\n')
}

pub fn Corpus.ends_clause(self, position: Size) -> Bool {
  @ends_sentence(position)
    or @word_text(position).chars.any(c => c is ',' | ';' | ':' | '，' | '、' | '；' | '：')
}

fn Corpus.offset(self, position: Size) -> Int {
  if position == @starts.size { @text.size } else { @starts[position] }
}

inline fn has_sentence_end(between_words: Str) -> Bool {
  between_words != " " and between_words.chars.any(c => is_stop(c) or words.is_line_break(c))
}

fn is_stop(c: Char) -> Bool { c is '.' | '!' | '?' | '。' | '！' | '？' }

// Punctuation between a space and a word, such as an opening quote, goes with that word.
inline fn with_opening_marks(text: Str, previous_end: Int, start: Int) -> Int {
  for at in reverse previous_end..start {
    if white_space.has(text[at]) { return at + 1 }
  }

  start
}

// A key is slow to work out, so that's done only once for each spelling.
type Vocabulary { by_spelling: Map<Text, Word> = Map(), by_key: Map<Text, Word> = Map() }

fn Vocabulary.number(edit self, spelling: Str) -> Word {
  if @by_spelling.get(spelling) is some(known) { return known }
  unused = u32(@by_key.size)
  word: Word = @by_key.get_or_insert(words.key(spelling), unused)
  @by_spelling[spelling] = word
  word
}
