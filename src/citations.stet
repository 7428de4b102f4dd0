// Decides how much of a passage a line of the report cites.
import ./accounts { Excerpt }
import ./span { Span }

// This many of a passage's words are usually enough to find them in it.
pub const citation_size = 4

// Returns the words that are cited on each side of an addition, given the shared words there.
pub fn beside(before: Excerpt?, after: Excerpt?) -> (Excerpt?, Excerpt?) {
  (before.map(last_words), after.map(first_words))
}

// The passage has already been printed, so a long excerpt is only given by its ends. Returns none
// if it's short enough to give whole.
pub fn ends_of(excerpt: Excerpt) -> (Excerpt, Excerpt)? {
  is_long = excerpt.span.size() > 3 * citation_size
  if is_long { (first_words(excerpt), last_words(excerpt)) } else { none }
}

fn first_words(excerpt: Excerpt) -> Excerpt {
  Span { start, end } = excerpt.span
  Excerpt { ..excerpt, span: Span { start, end: min(start + citation_size, end) } }
}

fn last_words(excerpt: Excerpt) -> Excerpt {
  Span { start, end } = excerpt.span
  Excerpt { ..excerpt, span: Span { start: max(end - citation_size, start), end } }
}
