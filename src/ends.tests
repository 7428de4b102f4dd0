import ./samples { corpus_of, first_changes, sent }
import ./separation { separate }

const pool = "please do not close the pool where all of our children learn to swim"
const road = "the road is not wide enough for a bus lane as well as parking"

// Either letter may be the more popular, and either or both may be supplied. That decides whether
// one is joined to the other, so those changes are left out here.
fn changes_in_any_order(response: Text, first: Text = pool, second: Text = road) -> List<Text> {
  texts = sent([(1, response), (each(4, 6), first), (5, second)])
  supplied = [first, second].filter(_ => each(false, true))
  first_changes(texts, 5, if each(false, true) { supplied } else { supplied.reversed() })
    .filter(change => not change.starts_with("joined "))
}

test "a letter opens at the nearer of two words, if another letter is between them" {
  inserted = each("main", "very old and very busy main")
  expect changes_in_any_order("the {pool} {road.replace("the", "the {inserted}")}")
    == ["added the", "added {inserted}"]
}

test "a letter opens at the nearer of two phrases, though other additions are beside them" {
  edited = road.replace("the road", "the old road really")
  expect changes_in_any_order("the road {pool} and {edited}")
    == ["added the road", "added and", "added old", "added really"]
}

test "a letter closes at the nearer of two words, if another letter is between them" {
  expect changes_in_any_order("{road.replace("parking", "free parking")} {pool} parking")
    == ["added free", "added parking"]
}

test "a letter is still inside another that has no nearer first or last word" {
  expect changes_in_any_order(road.replace("the", "the {pool} main"))
    == ["inserted {pool}", "added main"]
  expect changes_in_any_order(road.replace("parking", "free {pool} parking"))
    == ["added free", "inserted {pool}"]
}

test "a clause that's only sent inside a letter stays there" {
  (clause, rest) = ("do not think that anyone who lives near here could", "support {road}")
  texts = sent([(1, "I {clause} as I do {rest}"), (3, "I {clause} {rest}"), (9, "I {rest}")])
  expect first_changes(texts, 5) == ["inserted {clause}", "added as I do"]
}

test "a text is a letter if it's sent beside the other, though never alone" {
  texts =
    sent([(1, "the {pool} {road.replace("the", "the main")}"), (3, "{road}. {pool}"), (9, road)])
  expect first_changes(texts, 5) == ["added the", "added main"]
}

test "a letter's blanks are still filled once its opening has moved" {
  letter = "{road} on [street] today"
  response = "the {pool} {letter.replace("the", "the main").replace("[street]", "Oak Lane")}"
  expect first_changes([response], 5, [pool, letter])
    == ["added the", "joined {pool}", "added main", "[street] Oak Lane"]
}

test "a word that was taken from the other letter is given back" {
  first = each(
    "the pool is where all of our children learn to swim in summer",
    "please keep it open, the pool is where all of our children learn to swim",
  )

  expect changes_in_any_order("{first} and {road.replace("the", "the main")}", first)
    == ["added and", "added main"]
}

test "a letter isn't printed with the spelling of the words that it gave up" {
  mistaken = ["main", "old", "new", "ring"].map(word => {
    "THE, {pool} {word} {road.replace("the", "the {word}")}"
  })

  corpus = corpus_of(mistaken + sent([(3, road), (2, pool)]))
  passage = separate(corpus, 5, 3).passages[0]
  expect passage.text_of(corpus, passage.whole()) == road
}
