import ./samples { corpus_of, sent }
import ./separation { separate }

const first = "a b c d e f. g h i j k l."
const second = "m n o p q r s t u v w x y z."

// Returns the writer's own words that are shown, when four others send each letter.
fn own_words_shown(response: Text, short_size: ShortSize) -> List<Text> {
  corpus = corpus_of([response] + sent([(4, first), (4, second)]))
  found = separate(corpus, 3, 3)
  shown(corpus, found.accounts[0], found.changes[0], short_size).filter_map(change => {
    :added(own, _, _) = change else return none
    "{corpus.text_of(own).trim()}"
  })
}

test "each addition is left out if it has at most that many words" {
  response = "Good morning. {first} Thanks, Bob Hill"
  expect own_words_shown(response, 1) == ["Good morning.", "Thanks, Bob Hill"]
  expect own_words_shown(response, 2) == ["Thanks, Bob Hill"]
  expect own_words_shown(response, 3).is_empty()
}

test "a response that's all the writer's own is shown" {
  expect own_words_shown("No thanks.", 9) == ["No thanks."]
}

test "a word that's inserted in a letter is shown, wherever it stands" {
  var words = first.words().map(word => "{word}")
  inserted = each("not", "No.")
  words.insert(each(1..words.size), inserted)
  expect own_words_shown("Hello! {words.join(" ")} Ann", 9) == [inserted]
}

test "an inserted word is shown in a quote, or beside a letter that's inside another" {
  expect own_words_shown("Well, m n o not p q r. Ann", 9) == ["Well,", "not"]
  expect own_words_shown("a b c d e f. Not {second} Ann. g h i j k l.", 9) == ["Not", "Ann."]
}

test "words between two passages are only shown if they're in a sentence with either" {
  expect own_words_shown("{first.trim_suffix(".")} not {second}", 9) == ["not"]
  expect own_words_shown("{first} Also, {second}", 9) == ["Also,"]
  expect own_words_shown("{first.trim_suffix(".")}, thanks. {second}", 9) == ["thanks."]
  expect own_words_shown("{first} Thanks. {second}", 9).is_empty()
}

test "words that replace a letter's first or last few are shown, but a signature isn't" {
  expect own_words_shown(first.replace("a b", "we do not"), 9) == ["we do not"]
  expect own_words_shown(first.replace("k l", "never"), 9) == ["never."]
  expect own_words_shown("a b c d e f. Ann Webb", 9).is_empty()
  expect own_words_shown("Hello! g h i j k l.", 9).is_empty()
  expect own_words_shown("Dear Sir,\n{first.trim_suffix(".")},\nthanks", 9).is_empty()
}

test "a greeting or a sign-off is shown if it runs into a whole letter" {
  expect own_words_shown("Dear Sir, {first.trim_suffix(".")}, thanks", 9) == ["Dear Sir,", "thanks"]
}

test "words beside any shared ones are hidden just if a sentence ends on each side that has those" {
  texts = ["", "a b c d e f g h i j k l", "c d e f g h i j"]
  (earlier, later) = (each(texts), each("", "m n o p q r s t u v w x y z", "p q r s t u"))
  if earlier == "" and later == "" { return }

  marks = [(" ", false), (", ", false), (" - ", false), (". ", true), ("?” ", true), ("\n", true)]
  ((opening, is_new_sentence), (closing, is_end)) = (each(marks), each(marks))
  is_apart = (earlier == "" or is_new_sentence) and (later == "" or is_end)
  expect own_words_shown("{earlier}{opening}not{closing}{later}", 1).size == Int(not is_apart)
}
