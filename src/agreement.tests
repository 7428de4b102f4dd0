import ./chooser { found_in }

test "a word that a few writers insert doesn't make another passage" {
  expect found_in([(3, "a b c d not e f g h"), (9, "a b c d e f g h")]) == ["12: a b c d e f g h"]
}

test "a word that the writers are divided on is in no passage" {
  expect found_in([(each(5, 6), "a b c d e f not u v w x y z"), (5, "a b c d e f u v w x y z")])
    .all(passage => not passage.contains("not"))
}

// This is one of README.md's limits.
test "a short letter has no passage if over a third replace a word in its middle" {
  expect found_in([(7, "a b c support d e f"), (5, "a b c oppose d e f")]).is_empty()
}

test "a paragraph that two campaigns use is one passage" {
  expect found_in([(5, "a b c d e f g h k l m n o p"), (4, "k l m n o p s t u v w x y z")])
    == ["9: k l m n o p", "5: a b c d e f g h", "4: s t u v w x y z"]
}

test "two paragraphs are separate passages if many send only one of them" {
  expect found_in([(4, "a b c d e f u v w x y z"), (3, "a b c d e f"), (3, "u v w x y z")])
    == ["7: a b c d e f", "7: u v w x y z"]
}

test "a few who quote a paragraph don't split the letter or count as its supporters" {
  expect found_in([(9, "a b c d e f g h k l m n o p"), (3, "k l m n o p")])
    == ["9: a b c d e f g h k l m n o p"]
}
