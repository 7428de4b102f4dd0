# Form Letter Separator

A public consultation can draw fifty thousand responses, and many of them are copies of a few letters
that campaigns have circulated. `formletters` is a command for the officials who have to read them. It
prints each shared text once, counts its supporters, and shows what each writer added or left out.

## Running it
The input is a CSV file in UTF-8, with a header and then a row for each response. The response is in
a column called `text`, and another column may name it. These are two rows of
[example/responses.csv](example/responses.csv):

```csv
ref,text
A06,"Our shops cannot survive without passing trade, and the closure should not go ahead."
A09,"Our shops cannot survive without passing trade, and the closure should go ahead."
```

Build the program with the Stet toolchain, and then run it on that file. Every command on this page
is run from the project's top folder.

```sh
stet build -o tmp/formletters
tmp/formletters example/responses.csv --id ref
```

It prints [example/report.txt](example/report.txt), which begins like this:

```text
10 responses, 242 words: 200 shared and 42 individual

PASSAGE 1: 5 supporters, 3 word for word and 2 with changes
    Dear councillors, I support the plan to close Mill Road to through traffic. It will make the walk to school safer for our children. Please approve it this year.

PASSAGE 2: 4 supporters, 2 word for word and 2 with changes
    Our shops cannot survive without passing trade, and the closure should not go ahead.

GROUP 1: 5 responses with passage 1
  3 responses: A01, A02, A05
      word for word
  A03
      added between “Dear councillors, I” and “support the plan to”: do not
  A04
      added between “Road to through traffic.” and “It will make the”: It took me ten minutes to cross on Monday.
```

| Option | Meaning | Default |
|-|-|-|
| `--text COLUMN` | The column that holds the response | `text` |
| `--id COLUMN` | The column that names it. A blank or repeated id is refused | the row number |
| `--letters FILE` | The circulated letters, as a CSV file with the columns `name` and `text` | |
| `--min RESPONSES` | How many responses must have a text for it to be found | 3 |
| `--run WORDS` | The words in a *run*, which is the shortest phrase that the search compares | 5 |
| `--brief WORDS` | Leave out greetings and sign-offs of at most this many words | |
| `--json` | Print JSON in place of the report | |

If no file is named, it reads standard input. It exits with 1 for a mistake in the CSV, with 2 for a
wrong option or a file that can't be read, and with 3 if output was lost.

## Reading the report
- A *passage* is a text that responses share. The program finds those that are at least two runs long,
  which is ten words by default.
- A *supporter* is anyone who sent at least half of a passage, whatever they changed. **So read the
  changes:** A03 supports passage 1, but is against the plan. Someone who sent less of a passage may be
  shown as *quoting* it.
- A *group* has the responses that support the same passages. Within it, those that made the same
  changes at the same places are listed together, as one *entry*.
- Each line of an entry gives words that were added, left out, moved or quoted. A second copy of a
  passage, as in a quoted e-mail, is an addition.
- A supporter is *word for word* if their response is whole passages, one after another, with no such
  line. Read [the limits](#limits) before you skip those responses.

Case, punctuation and spacing aren't changes, but `<`, `>`, `+`, `=` and a number's minus count as words.
Before a line's first word they're punctuation, so that quoted e-mails and bullet points aren't changes.

Words that are put *inside* a passage are an addition even if others sent them too. If they're long
enough, they're then a passage as well, and the line says "added from passage 2". The same goes for a
shared clause that's *joined* to a longer, more popular passage, which means that it's beside that
passage and no sentence ends between them.

An addition is placed by the shared words beside it. If the response's passages have those words more
than once, the line gives a word's number too, as in "(passage 1, after word 18)".

A *stock phrase* is one that many people use but that's no passage itself, such as "I am writing to
object to the proposed closure of". It stays in a letter that has it, and individuals who use it are
shown as quoting that letter.

[NOTES.md](NOTES.md) has the finer rules.

## A brief report
Most people add only a greeting, a name or "Thanks". This command leaves out each addition of a writer's
own that has at most three words, so that those who added nothing more are listed together.

```sh
tmp/formletters example/signed.csv --id ref --brief 3
```

```text
7 responses, 131 words: 112 shared and 19 individual

PASSAGE 1: 7 supporters, 2 word for word and 5 with changes
    I support the plan to close Mill Road to through traffic. Please approve it this year.

GROUP 1: 7 responses with passage 1
  3 responses: A02, A03, A05
      short additions not shown
  2 responses: A01, A04
      word for word
  A06
      added after “approve it this year.”: It took me ten minutes to cross on Monday.
  A07
      added between “I” and “support the plan to”: do not
      short additions not shown
```

Words that were inserted in a passage, like A07's "do not", are shown however few they are. So are any
in one sentence with the shared words beside them, such as "Never" before a passage or a quote. The other
kinds of line all stay too, and the totals, passages and groups don't change.

## Supplying the letters
If you have the campaigns' letters, put them in a CSV file like [example/letters.csv](example/letters.csv).
That lifts many of the limits below. Text in square brackets is a *blank* for the writer to fill in.

```csv
name,text
Safer Streets,"I support the plan to close Mill Road. I have lived on [street] for years. [name]"
```

```sh
tmp/formletters example/filled_in.csv --id ref --letters example/letters.csv
```

```text
3 responses, 52 words: 42 shared and 10 individual

PASSAGE 1 (Safer Streets): 3 supporters, 0 word for word, 2 only filled in and 1 with changes
    I support the plan to close Mill Road. I have lived on [street] for years. [name]

GROUP 1: 3 responses with passage 1
  A03
      added between “I” and “support the plan to”: do not
      filled in [street]: Elm Street
  ONLY FILLED IN: 2 responses
  A01
      filled in [street]: Oak Lane
      filled in [name]: Ann Webb
  A02
      filled in [street]: Park Row
```

Each supplied letter is one passage, and is printed as typed, however few send it and whatever they
change. The letters are numbered first and take their words first, by the same rules for supporting,
quoting and changes. Other passages are then *found* among the words that are left. A found passage
that's beside a supplied letter is always an addition, even as sentences of its own.

A blank holds up to ten words for each pair of brackets. More are an addition, and an empty blank is
no change. Someone who filled in blanks and did nothing else is *only filled in*, and is listed last
in their group. If their letters have several blanks with one label, the line says which it was, as in
"filled in [ ] (passage 1, blank 2)".

The program exits with 1, and names the file and the line, if the letters have a mistake in the CSV, a
blank or repeated name, a letter with fewer than `--run` words, or two letters with the same words.

## JSON for other programs
With `--json`, the program prints a line for each passage, and then one for each response. A response
is divided into *parts*, each of which is either from one passage or the writer's own. `--brief` makes
no difference here.

```sh
tmp/formletters example/filled_in.csv --id ref --letters example/letters.csv --json
```

These are the first two lines:

```text
{"passage":1,"letter":"Safer Streets","supporters":3,"word_for_word":0,"filled_in":2,"words":14,"text":"I support the plan to close Mill Road. I have lived on [street] for years. [name]"}
{"response":"A01","group":1,"supports":[1],"parts":[{"passage":1,"first_word":1,"words":12,"text":"I support the plan to close Mill Road. I have lived on "},{"blank":"[street]","words":2,"text":"Oak Lane "},{"passage":1,"first_word":13,"words":2,"text":"for years. "},{"blank":"[name]","words":2,"text":"Ann Webb\n"}]}
```

Only a supplied letter's line has `letter`, its name, and `filled_in`, the number who are only filled
in. A part that fills a blank has `blank`, its label. A shared part that's inside another passage, or
joined to one, has that passage's number as `inside` or `joined`.

## Limits
These are grouped by what they mean for an official, with the worst first. A limit stays when the
letter is supplied, unless it says that supplying the letter lifts it.

### An opponent can be counted as word for word
- A shared text that's sent as sentences of its own, beside a letter, is still word for word, even if
  it says "But do not close it until the new bypass has opened." So is a clause in the same sentence,
  if neither passage is both longer and more popular. Read every passage in a group's heading.
  **Supplying the letter lifts this,** except that two supplied letters are still word for word as
  separate sentences, or if they're the same length.
- If over a third delete a word such as "not", the letter is printed without it. They're then word for
  word, and those who kept it are shown as adding it. With only the responses to go by, the wording of
  two thirds of the writers is the letter. So if that many insert the same words, those become part of
  the passage, and the others are shown as leaving them out. Both go for a number's sign too.
  **Supplying the letter lifts this.**
- Punctuation can change the meaning without counting as a change. ".5%" is word for word with "5%",
  "2-5" with "2.5", and "-US$5" with "US$5".

### Someone can be counted for the wrong letter
- A long shared e-mail footer can make an opponent a supporter. If a letter's writers all have the
  footer, it's part of the passage, and it may be over half. **Supplying the letter lifts this,** and
  the footer is then a passage of its own.
- If a stock phrase is half of a short letter, individuals who use it count as that letter's supporters,
  with changes.
- If a changed response fits two opposing supplied letters equally well, the order of the letters' file
  breaks the tie.
- Two supplied letters that are sent together can count for a third that has sentences of both.
- Someone who sends two supplied letters, of which one only lacks words of the other, supports just the
  longer. The shorter is shown as an addition.

### An opinion can be hidden, or hard to spot
- With `--brief`, a short sign-off can hold an opinion. Someone who ends a letter with "Actually, I
  disagree." is listed with those who only signed it. They're still counted as "with changes", but only
  the full report has their words.
- With `--brief`, a wrapped line can hide one too, since a line break ends a sentence. If "We do not" ends
  a line, and a passage opens the next with "support the plan", those three words are left out.
- A blank can hold a short opinion. Someone who fills a closing "[name]" with "Ann Webb. Actually, I am
  against this." is only filled in. Their words are all printed, so read those lines too.
- An inserted "do not" may be shown as other changes, if a parallel sentence of the letter also has it
  and the writer deletes that one. The lines then give the same text, but none of them has a "not".
- A more popular clause keeps a letter's first or last words, if it's mostly sent with them. Those who
  inserted it are "with changes" and are shown as leaving those words out, but may get no "added from"
  line. **Supplying the letter lifts this.**

### A letter can be missed, split or cut short
- A text that's shorter than two runs is no passage, however many send it. If `--min` writers lengthen
  it with the same few words, their version can be one, with no addition shown. A lower `--run` finds
  shorter letters. **Supplying the letter lifts this.**
- A letter is split into separate passages where over a third replace the same words. So is one that
  few send intact: no more than a third, or fewer than `--min`. Those who changed nothing may then be
  shown as adding a few words, and if no piece is long enough, there's no passage. **Supplying the
  letter lifts this.**
- A stock closing that a more popular letter also has can cut a letter short. Its unchanged copies are
  then shown as quoting the other letter, with changes. **Supplying the letter lifts this.**
- A letter can lose its stock phrase to one that has it too, and at least twice as many writers. Its own
  writers are then shown as quoting that one. **Supplying the letter lifts this.**
- A letter can lose its opening if over a third of its writers insert its first word further on. With
  `--run 4`, 13 send "the road is not wide …", 4 send "road the road is the not wide …" and 4 send "the
  road is never the not wide …". It's printed as "the not wide …", and the 13 are shown as adding "road
  is". **Supplying the letter lifts this.**
- A response has to keep a run of a letter intact, apart from its blanks. So one edit in the middle of a
  very short letter can make it all the writer's own words.
- Turkish and Greek capitals aren't matched with their small letters, so a copy in capitals can be shown
  as the writer's own, or as another passage.

### The report can be untidy
- If several writers send a second copy of a letter after a shared line, such as "Sent from my phone",
  that line and the copy can be another passage. The letter is then printed twice.
- A passage can be printed with one writer's capitals or punctuation, if the others are divided on
  theirs. **Supplying the letter lifts this.**
- A flag or a joined emoji counts as several words, so a change can show half of one.

### Some inputs take minutes
- 50,000 heavily reworded copies of one letter take about three minutes. **Supplying the letter lifts
  this,** and they then take about 20 s.
- With 50 supplied letters that are nearly the same, 50,000 writers who each send one twice take about
  100 s.

Most inputs take seconds. On one core, 50,000 responses (15 million words, 68 MB) take about 2.5 s and
390 MB, or 4 s and 1.1 GB if they share nothing. 600,000 take 38 s and 4.7 GB. With 50 supplied letters,
50,000 take about 6 s, or 13 s if the letters are nearly the same and every writer changes theirs. More
than 4 GiB of text is refused.

## What's proved, and what's tested
In short, the bookkeeping is proved, and the search is only tested. Once words have been matched with
passages, and those matches have passed a check, it's proved that no word is lost or counted twice, that
each change gets a line in the full report, and that every response is listed once. The program hasn't
been tried on a real consultation.

The proofs start once the text has been split into words, and hold whenever the program finishes.
They don't say that a letter will be found, which of a response's words will be matched with it, or
who has enough of it to be a supporter. A search that found nothing would meet them, so all of that
is only tested. So are finding where sentences end, and turning words back into the text as typed.

Below, a *part* is a stretch of a response that's either from one passage or the writer's own. It's
*inside* a passage if the writer supports that passage, and has words of it both before and after the part.

### Proved about the words and the counts
- Every word of a response is in exactly one part, and the parts are in order.
- A run's count is exactly the number of responses that have it, however often each repeats it. The
  table of runs gives every run that `--min` responses have, and no other. Listing where those runs
  occur is only tested.
- A word of a found passage is only shared if `--min` different responses have it, so repeating a
  phrase in one response can't make it shared.
- The supplied letters are the first passages, in order, and have just their own words, whatever was
  sent.
- If a response is a supplied letter with just its blanks filled, within their limits, the search
  matches it with one letter that it copies, and no other. That it's then reported as that letter's
  supporter, with no other changes, is only tested.
- Every response is in exactly one group, with those that support the same passages.
- A passage's count of supporters is the number of responses that support it. For a found passage,
  that's at least `--min`.

### Proved about the changes
These take a response's parts as given.
- The changes include all of the writer's own words, and any words from a passage that the writer doesn't
  support. Whatever is inside a passage is an addition, or fills a blank.
- They include each word that's left out of a supported passage, and each jump back to an earlier
  place in it. Every change agrees with the parts.
- A supporter's own words fill a blank exactly when they're in its place and within its limit.
- Anyone who has words of both a supplied letter and a found passage has a change other than a filled
  blank.
- A shared part is marked as inside a passage, or as joined to one, exactly when NOTES.md's rules say.
- The writer's own words are placed by the shared parts beside them. A shared part is placed by the
  nearest parts of the passage that it's inside, or by those that it's joined to.
- A supporter is counted word for word exactly when their response is whole passages, one after
  another, and nothing else, and none of them is joined to another.

### Proved about the report
- Every response is in exactly one entry, which has a line for each of its changes. The entry says
  "word for word" only for a supporter who has none. The whole report is printed.
- A line for a writer's own words ends with them, and no line feed or other ASCII control character
  can break a change's line.
- A brief report also has every response in exactly one entry, and says "word for word" for the same
  ones. It leaves out just the short additions that this page and NOTES.md say it does, and says so
  once for each response that lost any.
- `--brief` always shows what's inside a passage, and any addition that's in one sentence with the shared
  words just before or after it.

The rest of the report is only tested. That includes the totals, the headings and who is under each,
the count of those only filled in, the lists of names, the passages' text and the wording of each
line, with its word's or blank's number. Responses are proved to share an entry only if their lines read
the same, and the same places were worked out for their changes. That they then made the same changes at
the same places is only tested.

### Checked each time that the program runs
Each part that's called shared has the passage's own words, in its order, and no word of a response is
shared twice. The program stops if either is false. The proof that every word is in exactly one part
relies on that check.

### Only tested
Tests cover reading the CSV, splitting text into words, the report's totals, the JSON, and how main
joins the stages. They rebuild random responses from the JSON, and count its numbers again. They also
check each of these, but none is proved.
- An inserted word is an addition wherever it stands, unless two thirds of the letter's writers have
  it. That's also tried with several words in each of several letters, sent alone or together.
  It can rarely fail if over a third insert the letter's own first word. The limits have the case.
- A shared clause that fewer than two thirds of the writers insert is an addition at every place, and
  they aren't word for word. The limits above give the cases that fall short of that.
- A sentence that's inserted beside a letter's first or last few words is the only change that's
  shown, even if it repeats some of them. So is one that's deleted beside two or more of them.
- One writer who adds, drops or changes a number's sign, after a line's first word, isn't word for
  word. The limits give an exception.
- A letter is found whole though it repeats a phrase, or has stock phrases in common with individuals
  or with letters as popular as it is. The search can still split or miss a letter if much of its text is
  also sent apart from it, most of all if many of its writers edit it too.
- A response that's several copies of similar supplied letters supports just the ones that it has. If
  the copies are edited, that's only tested as far as copies of one letter not counting for two. An edit
  beside the only word that tells two letters apart can still give a copy to the wrong one.
- A letter isn't read as opening or closing beyond another letter, if the writer has those words nearer.
- Letters that are mixed in any order are each placed in the right one, or beside it.
- A supplied letter's blanks are found, NOTES.md's rule chooses between letters, and an edited response
  is lined up across its blanks. If an edit is within a few words of a blank that's filled with the
  letter's own words, one of those may be shown as left out.
- Who supports a supplied letter, and whether they're word for word or only filled in, is the same
  for a response alone as among others.
- A made-up consultation of 50,000 gives exactly the letters, supporters and additions that were put
  in it. With 50 letters supplied, it gives exactly what was filled in too. 10,000 households that open
  alike each get their own text.

That the table of runs copies no text is neither proved nor tested. Its slots are four numbers each.

## Working on the code
`stet prove --thorough` proves the claims, and `stet test --thorough --scripts` runs the tests. A change
has to pass both.

The program hashes every run of words, and counts the responses that have each. It stitches the common
runs into a *draft*, and lines the responses up with it. Those who support or quote it are its *holders*,
and the parts that they agree on become passages. In the modules, a *letter* is always a supplied one.

| In src/ | What it does |
|-|-|
| main, input | Reads the options and the CSV files |
| separation | Runs the stages below in order, and forms the groups |
| words, corpus, span | Numbers the words, and keeps the one copy of the text |
| blanks | Splits a supplied letter into words and blanks |
| passages, templates | Holds a passage, and the form of it that a response is lined up with |
| align, align_letters, holders | Lines up responses with a template, to find who supports or quotes it |
| supplied, letter_runs, copies | Finds who holds each supplied letter, one response at a time |
| contest, second_copies | Chooses among the letters that could take the same words |
| run_table | Hashes every run into a flat table of first locations and counts of responses |
| common_runs | Lists where each response has the runs that are common |
| stitch | Joins common runs into a draft, by a majority of their writers |
| chooser | Turns drafts into passages, starting with the most popular |
| agreement, spelling | Finds the parts of a draft that its holders agree on, and how most typed them |
| stock | Learns the stock phrases, so that they don't split a passage |
| ends | Mends a passage that was read as opening or closing beyond another |
| accounts | Accounts for every word |
| enclosures, joins | Finds the shared words that are inside another passage, or joined to one |
| gaps, fills, changes | Lists each response's changes |
| brief, places, descriptions | Works out which of those the report shows, and just where each is |
| change_lines, citations, repeats | Words the line for each change |
| headings, lines | Words the rest of the report, and keeps a writer's text to one line |
| report, json_report | Arranges the report's entries, or prints JSON |
| *_lemmas | Holds the longer proofs |

Most modules have their tests beside them, in a .tests file, and src/samples.tests has the helpers that
those share. src/main.tests and src/scenes run the whole command, by subject, and one of them checks
this page's examples. The scripts in test/ run the built program on the largest inputs.
