import ./chooser { found_in }
import ./samples { sent }

test "a passage is spelled as most of its writers spelled it" {
  expect found_in([(1, "A B C D E F?"), (3, "a b, c d e f.")]) == ["4: a b, c d e f."]
}

test "those who come first don't decide how a passage is spelled" {
  expect found_in([(16, "A B C D E F?"), (50, "a b, c d e f.")]) == ["66: a b, c d e f."]
}

test "the majority's spelling wins in any order" (drawn: List<(u8, Bool)>) {
  batches = drawn.first_items(6).map(((count, is_loud)) => {
    (Int(count), "{if is_loud { "A B C D E F?" } else { "a b c d e f." }}")
  })

  texts = sent(batches)
  (_, usual) =
    batches.first_where(((_, text)) => 2 * texts.count(t => t == text) > texts.size) else return
  if texts.size >= 3 { expect found_in(batches) == ["{texts.size}: {usual}"] }
}
