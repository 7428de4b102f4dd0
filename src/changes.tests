import ./samples { first_changes, numbered, numbered_words, sent }
import ./span { Direction }

const letter: List<Text> = [
  "a", "b", "c", "d", "e", "f", "g", "h", "i", "j", "k", "l", "m", "n", "o", "p",
]

// Returns how a response changes the letter, which nine others sent as it is.
fn changes_in(response: Str) -> List<Text> {
  first_changes(sent([(1, "{response}"), (9, letter.join(" "))]), run_size: 3)
}

test "case and punctuation aren't changes" {
  expect changes_in("A, B: c d e f g h i j k l m n o P!").is_empty()
}

test "one word that's inserted, left out or replaced is exactly what's shown" {
  at = each(0..letter.size)
  (before, after) = (letter[..at].join(" "), letter[at + 1..].join(" "))
  expect changes_in("{before} not {letter[at]} {after}") == ["added not"]
  expect changes_in("{before} {after}") == ["left out {letter[at]}"]
  expect changes_in("{before} not {after}").sorted() == ["added not", "left out {letter[at]}"]
}

test "a part that was moved is shown" {
  expect changes_in("a b c d k l m n o p e f g h i j") == ["moved e f g h i j"]
}

test "a word that's left out of a quote is shown" {
  expect changes_in("so c d e f h i j")
    == ["added so", "quoted c d e f", "left out g", "quoted h i j"]
}

type Edit = insert(at: u8, word: u8) | remove(at: u8) | rotate(at: u8)

test "a supporter has no changes only if they sent the letter word for word" (edits: List<Edit>) {
  var words = copy letter
  for change in edits.first_items(4) {
    match change {
      :insert(at, word) => words.insert(at % words.size, letter[word % letter.size])
      :remove(at) => _ = words.remove(at % words.size)
      :rotate(at) => words = words[at % words.size..] + words[..at % words.size]
    }
  }

  expect changes_in(words.join(" ")).is_empty() == (words == letter)
}

test "a writer who only inserts leaves nothing out, whichever word of the letter they use" {
  for at in 1..letter.size {
    for size in 1..=8 {
      for place in 0..size {
        for echo in letter {
          var clause: List<Text> = List.filled(size, "not")
          clause[place] = echo
          changes = changes_in((letter[..at] + clause + letter[at..]).join(" "))
          expect changes.all(change => change.starts_with("added "))
          expect changes.sum(change => change.count("not")) == size - 1
        }
      }
    }
  }
}

test "a greeting isn't an addition when the sentence after it is left out" {
  expect changes_in("a b, i j k l m n o p") == ["left out c d e f g h"]
}

// One word alone at an end of the letter could be there by chance.
test "a stretch that's left out is all that's shown, if two words stay on either side" {
  (start, end) = (each(2..=14), each(2..=14))
  if not (0 < end - start <= letter.size / 2) { return }
  expect changes_in((letter[..start] + letter[end..]).join(" "))
    == ["left out {letter[start..end].join(" ")}"]
}

// Returns a response and then nine copies of the original, each between a name and a street of its
// writer's own.
fn addressed(original: [Text], response: [Text]) -> List<Text> {
  versions = [response.join(" ")] + List.filled(9, original.join(" "))
  List.filled_by(10, i => "name{i} {versions[i]} street{i}")
}

fn sentence(words: [Text]) -> List<Text> { words[..words.size - 1] + ["{words[words.size - 1]}."] }

// Returns a letter's sentences before and after a place that's this many words from one of its
// ends, and a sentence to go there. That opens as the words after it do, or ends as those before.
fn with_echo(
  side: Direction,
  from_end: Int,
  echo: Int,
  own: [Text],
) -> (List<Text>, List<Text>, List<Text>) {
  (body, end) = (numbered_words("body", 1, 20), numbered_words("end", 1, from_end))
  match side {
    :forward => (sentence(body), sentence(end[..echo] + own), end)
    :backward => (sentence(end), sentence(own + end[from_end - echo..]), body)
  }
}

test "an inserted sentence is one addition, however it echoes a letter's first or last words" {
  (side, from_end, own_size) = (each(Direction.all), each(1..=8), each(1, 4, 12))
  for echo in 0..from_end {
    (before, middle, after) = with_echo(side, from_end, echo, numbered_words("own", 1, own_size))
    expect first_changes(addressed(before + after, before + middle + after), 5)
      == ["added name0", "added {middle.join(" ")}", "added street0"]
  }
}

test "a deleted sentence is all that's left out, however it echoes a letter's first or last words" {
  (side, from_end, own_size) = (each(Direction.all), each(2..=8), each(1, 4, 12))
  for echo in 0..from_end {
    (before, middle, after) = with_echo(side, from_end, echo, numbered_words("middle", 1, own_size))
    expect first_changes(addressed(before + middle + after, before + after), 5)
      == ["added name0", "left out {middle.join(" ")}", "added street0"]
  }
}

test "an echo doesn't hide the letter's words in mid-sentence, or in a letter that's cut short" {
  (from_end, kept, own_size) = (each(2..=8), each(2..=8), each(1, 2, 12))
  if kept > from_end { return }
  (body, end, mark) =
    (numbered_words("body", 1, 20), numbered_words("end", 1, from_end), each("", "."))
  start = body[..19] + ["{body[19]}{mark}"]
  for echo in 1..kept {
    left_out = [end[..echo], numbered_words("other", 1, echo)].map(opening => {
      own = opening + numbered_words("own", 1, own_size - 1) + ["last{mark}"]
      first_changes(addressed(start + end, start + own + end[..kept]), 5)
        .filter(change => change.starts_with("left out"))
        .sum(change => change.words().count() - 2)
    })

    // One word alone beyond a small edit could be there by chance, so it isn't matched.
    if kept == echo + 1 and kept < from_end and echo + own_size <= 4 {
      expect left_out[0] == left_out[1] + 1
    } else {
      expect left_out[0] <= left_out[1]
    }
  }
}

// Each of these has stretches between its blanks that are too short to be a run, and the last has
// no others.
const forms: List<Text> = [
  "a [x] b c d e f g h i j k l m [y] n [z] o p q r s t u v w [y] aa bb [z]",
  "[x] a b [y] c [z] d e f g h i j k l m n o p [x] q r s [y] t",
  "a b [x] c [y] d e f g [z] h i j [x] k l m n [y] o p",
]

// Splits a form into its words and blanks, and gives what's sent for each and what that's shown as.
fn filled_out(form: Str, size: Int) -> (List<Text>, List<Text>, List<Text?>) {
  parts = form.words().map(part => "{part}")
  own = List.filled_by(parts.size, i => numbered("own{i}x", 1, size))
  sent_parts =
    List.filled_by(parts.size, i => if parts[i].starts_with("[") { own[i] } else { parts[i] })
  lines = List.filled_by(parts.size, i => {
    if parts[i].starts_with("[") and size > 0 { some("{parts[i]} {own[i]}") } else { none }
  })

  (parts, sent_parts, lines)
}

test "one word that's inserted, left out or replaced is all that's shown beside the blanks" {
  (form, size) = (each(forms), each(0, 1, 4, 10))
  (parts, unedited, lines) = filled_out(form, size)
  for at in 1..parts.size - 1 {
    if parts[at - 1..at + 1].any(part => part.starts_with("[")) { continue }
    (before, after) = (lines[..at].filter_map(line => line), lines[at..].filter_map(line => line))
    (start, end) = (unedited[..at].join(" "), unedited[at + 1..].join(" "))
    expect first_changes(["{start} not {parts[at]} {end}"], 5, [form])
      == before + ["added not"] + after

    if parts[at + 1].starts_with("[") { continue }
    left_out = before + ["left out {parts[at]}"]
    expect first_changes(["{start} {end}"], 5, [form]) == left_out + after
    expect first_changes(["{start} not {end}"], 5, [form]) == left_out + ["added not"] + after
  }
}

test "a blank that's overfilled, or has lost the word beside it, doesn't affect the others" {
  (form, size) = (each(forms), each(1, 4, 10))
  (parts, unedited, lines) = filled_out(form, size)
  for at, part in parts {
    var edited = copy unedited
    if part.starts_with("[") {
      edited[at] = numbered("long", 1, each(11, 30))
      expect first_changes([edited.join(" ")], 5, [form])
        == (lines[..at] + [some("added {edited[at]}")] + lines[at + 1..]).filter_map(line => line)
    } else {
      edited[at] = "not"
      changes = first_changes([edited.join(" ")], 5, [form])
      expect changes.filter(change => change.starts_with("left out")) == ["left out {part}"]
      expect changes.filter(change => change.starts_with("["))
        == (lines[..max(at - 1, 0)] + lines[min(at + 2, lines.size)..]).filter_map(line => line)
    }
  }
}

test "an edit elsewhere doesn't change how blanks are filled, whatever words they repeat" {
  form = "a b c d e f g h i j k l [x] m [y] n o p q r. s"
  (x, y, shown) = each(
    ("u m v", "w", "[x] u | [y] v m w"),
    ("m 1 2 3 4 5 6", "7 8 9 10", "[x] m 1 2 3 4 5 6 | [y] 7 8 9 10"),
    ("k l", "n o.", "[x] k l | [y] n o."),
  )

  response = form.replace("[x]", x).replace("[y]", y)
  expect first_changes([response], 5, [form]).join(" | ") == shown
  expect first_changes([response.replace("f", "not f")], 5, [form]).join(" | ")
    == "added not | {shown}"
}

test "a writer's sentence isn't broken up by a word that's missing from after its blank" {
  start = "a b c d e f g h i j k l."
  expect first_changes(["{start} Every day I cycle."], 5, ["{start} [x] I urge you."])
    == ["left out I urge you.", "added Every day I cycle."]
}

test "a letter's last words are found beyond a blank and a sentence that's left out" {
  (start, middle) = ("a b c d e f g h i j k l", "m n o p q r.")
  form = "{start} [x]. {middle} Yours truly [y]"
  expect first_changes(["{start} own. Yours truly Ann"], 5, [form])
    == ["left out {middle}", "added own.", "[y] Ann"]
}
