import printf
import unicode

// The public writes this text, so it mustn't be able to add lines to the report or control a
// terminal.
pub fn one_line(text: Str) -> Text { printf.replace_control_chars(unicode.words(text).join(" ")) }
