# Form Letter Separator

`formletters` reads a consultation's responses, groups the campaign letters among them, and brings
out what each writer added. Officials get each shared text once, its number of supporters, and every
individual addition.

    stet build -o tmp/formletters
    tmp/formletters example/responses.csv --id ref

That prints [example/report.txt](example/report.txt), which includes:

    PASSAGE 1: 5 supporters, 3 word for word and 2 with changes
        Dear councillors, I support the plan to close Mill Road to through traffic. It will make …

    GROUP 1: 5 responses with passage 1
      3 responses: A01, A02, A05
          word for word
      A03
          added between “Dear councillors, I” and “support the plan to”: do not

A supporter is anyone who sent at least half of a passage, so read the changes: A03 is against. They're
only "word for word" if their whole response is whole passages, one after another, and none is joined
to another. A second copy of a passage is an addition.

Words that are put inside a passage are an addition even if others sent them too. They're then a
passage as well, and the line says which. In JSON, such a part has `inside`, the number of the
passage around it.

    added from passage 2, words 1-10, between “Dear councillors, I” and “support the plan to”: do not think …

So is a shared clause that's *joined* to a passage with more supporters and more words, which means
that it's beside that passage and no sentence ends between them. In JSON, such a part has `joined`,
the number of that passage.

    added from passage 2, words 1-12, after “approve it this year.”: only if the bus route is put back first, …

Responses are listed together if they made the same changes at the same places. If the words that
place an addition are repeated in the response's passages, its line gives a word's number too.

    added between “that the council should” and “go ahead and close” (passage 1, after word 18): not

A stock phrase such as "I am writing to object to the proposed closure of" stays in a letter that has
it, unless it's a passage itself. Individuals who use it are shown as quoting that letter.

Case, punctuation and spacing aren't changes, but `<`, `>`, `+`, `=` and a number's minus are words. Before a
line's first word they're punctuation, so that quoted e-mails and bullet points aren't changes.

The input is a UTF-8 CSV file with a header and a row for each response, or standard input.

| Option | Meaning | Default |
|-|-|-|
| `--text COLUMN` | The column that holds the response | `text` |
| `--id COLUMN` | The column that names it. A blank or repeated id is refused | the row number |
| `--letters FILE` | The circulated letters, as a CSV file with the columns `name` and `text` | |
| `--min RESPONSES` | How many responses must have a text for it to be found | 3 |
| `--run WORDS` | The words in a run. A found passage has at least twice as many | 5 |
| `--brief WORDS` | Leave out additions of at most this many words, unless they were inserted or share a sentence with shared words | |
| `--json` | Print a line of JSON for each passage, and for each response with all of its parts | |

It exits with 1 for a mistake in the CSV, 2 for a wrong option or a file that can't be read, and 3
if output was lost. [NOTES.md](NOTES.md) has the finer rules.

## A brief report
Most people add only a greeting, a name or "Thanks". This leaves out each addition of a writer's own
that has at most three words, so that those who added nothing more are listed together.

    tmp/formletters responses.csv --id ref --brief 3

    GROUP 1: 7 responses with passage 1
      3 responses: A02, A03, A05
          short additions not shown
      2 responses: A01, A04
          word for word
      A06
          added after “approve it this year.”: It took me ten minutes to cross on Monday.
      A07
          added between “I” and “support the plan to”: do not
          short additions not shown

Words that were inserted in a letter, like A07's "do not", are shown however few they are. So are any
in one sentence with the shared words beside them, such as "Never" before a letter or a quote. The other
kinds of line all stay too. The totals, passages and groups don't change, and `--json` ignores it.

**A short sign-off can hold an opinion.** Someone who ends a letter with "Actually, I disagree." is
listed with those who only signed it. They're still counted as "with changes", but only the full report
has their words.

**A wrapped line can hide one too,** since a line break ends a sentence. If "We do not" ends a line, and
a passage opens the next with "support the plan", those three words are left out.

## Supplying the letters
If you have the campaigns' letters, put them in a CSV file. Text in square brackets is a *blank*.

    name,text
    Safer Streets,"I support the plan to close Mill Road. I have lived on [street] for years. [name]"

    tmp/formletters responses.csv --id ref --letters letters.csv

Each letter is then one passage, printed as typed, however few send it and whatever they change.
Letters are numbered first and take their words first, by the same rules for supporting, quoting and
changes. Other passages are *found* among the rest.

    PASSAGE 1 (Safer Streets): 3 supporters, 0 word for word, 2 only filled in and 1 with changes
        I support the plan to close Mill Road. I have lived on [street] for years. [name]

    GROUP 1: 3 responses with passage 1
      A03
          added between “I” and “support the plan to”: do not
          filled in [street]: Elm Street
      ONLY FILLED IN: 2 responses
      A01
          filled in [street]: Oak Lane
          filled in [name]: Ann Webb
      A02
          filled in [street]: Park Row

A blank holds up to ten words for each pair of brackets. More are an addition, and an empty blank is
no change. Someone who filled in blanks and did nothing else is *only filled in*, and is listed last
in their group. If their letters have several blanks with one label, the line says which it was.

    filled in [ ] (passage 1, blank 2): [x]

**A blank can hold a short opinion.** Someone who ends that letter with "Ann Webb. Actually, I am
against this." is only filled in. Their words are all printed, so read those lines too.

A found passage that's beside a letter is always joined to it, even as sentences of its own. Of two
letters in one sentence, the shorter is joined.

A second copy of a letter, as in a quoted e-mail, is an addition. Further words only count toward
another letter if it takes more of them than one that the writer already supports would.

In JSON, a letter's line has `letter`, its name, and `filled_in`, the number who are only filled in.
A part that fills a blank has `blank`, its label.

It exits with 1, and names the file and the line, for a mistake in the CSV, a blank or repeated name,
a letter with fewer than `--run` words, or two letters with the same words.

## Limits
Read these before you skip whoever is word for word. **Supplying a letter lifts the first seven for
that letter,** except that two supplied letters are still word for word as separate sentences, or if
they're the same length.
- **A shared text that's sent as sentences of its own, beside a letter, is still word for word,** even
  if it says "But do not close it until the new bypass has opened." So is a clause in the same
  sentence, if neither passage is both longer and more popular. Read every passage in a group's
  heading.
- **If over a third delete a word such as "not", the letter is printed without it.** They're then word
  for word, and those who kept it are shown as adding it. With only the responses to go by, the
  wording of two thirds of the writers is the letter. So if that many insert the same words, those
  become part of the passage, and the others are shown as leaving them out. Both go for a sign too.
- A letter is split into separate passages where over a third replace the same words. So is one that
  few send intact: no more than a third, or fewer than `--min`. Those who changed nothing may then be
  shown as adding a few words, and if no piece is long enough, there's no passage.
- A more popular clause keeps the letter's first or last words, if it's mostly sent with them. Those
  who inserted it are "with changes" and are shown as leaving those words out, but may get no
  "added from" line.
- A letter can lose its opening if over a third of its writers insert its first word further on. With
  `--run 4`, 13 send "the road is not wide …", 4 send "road the road is the not wide …" and 4 send "the
  road is never the not wide …". It's printed as "the not wide …", and the 13 are shown as adding "road is".
- A letter can lose its stock phrase to one that has it too, and at least twice as many writers. Its own
  writers are then shown as quoting that one.
- A text that's shorter than two runs, which is ten words by default, is no passage, however many
  send it. If `--min` writers lengthen it with the same few words, their version can be one, with no
  addition shown. A lower `--run` finds shorter letters.
- If a stock phrase is half of a short letter, individuals who use it count as that letter's supporters,
  with changes.
- Someone who sends two supplied letters, of which one only lacks words of the other, supports just the
  longer. The shorter is shown as an addition.
- A response has to keep a run of a letter intact, apart from its blanks, even if the letter is
  supplied. So one edit in the middle of a very short letter can make it all the writer's own words.

## How it works
| In src/ | What it does |
|-|-|
| words, corpus | Numbers the words, and keeps the one copy of the text |
| blanks | Splits a supplied letter into words and blanks |
| letter_runs, copies, supplied | Finds who holds each supplied letter, one response at a time |
| run_table | Hashes every run into a flat table of first locations and counts of responses |
| common_runs | Lists where each response has the runs that are common |
| stitch | Joins common runs into a draft, by a majority of their writers |
| align, align_letters, holders | Lines up responses with a draft or a letter, to find who supports or quotes it |
| passages | Keeps the parts of each draft that its holders agree on |
| stock | Remembers the phrases that many have but that are no passage, so they don't split a letter |
| ends | Mends a letter that was read as opening or closing beyond another |
| accounts | Accounts for every word |
| enclosures, joins | Finds the shared words that are inside another passage, or joined to one |
| gaps, fills, changes, separation | Lists the changes and forms the groups |
| brief | Chooses the changes that a brief report shows |
| repeats, places | Finds the citations and labels that are repeated, and just where each change is |
| lines, report, json_report | Puts the answer into words, or JSON |
| *_lemmas | Holds the longer proofs |

On one core, 50,000 responses (15 million words, 68 MB) take about 2.5 s and 390 MB, or 4 s and
1.1 GB if they share nothing. 600,000 take 38 s and 4.7 GB. Positions have 32 bits, so more than
4 GiB of text is refused. With 50 supplied letters, 50,000 take about 6 s, or 13 s if the letters are
nearly the same and every writer changes theirs. If every writer sends one of those twice, it's 100 s.

## What's proved, and what's tested
The proofs start once the text has been split into words, and hold whenever the program finishes.
They don't say that a letter will be found, which of a response's words will be matched with it, or
who has enough of it to be a supporter. A search that found nothing would meet them, so all of that
is only tested. So are finding where sentences end, and turning words back into the text as typed.

A *part* is a stretch of a response that's either from one passage or the writer's own. It's *inside*
a passage if the writer supports that passage, and has words of it both before and after the part.

**Proved about the words and the counts**
- Every word of a response is in exactly one part, and the parts are in order.
- A run's count is exactly the number of responses that have it, however often each repeats it. The
  table gives every run that `--min` responses have, and no other. Listing where those runs occur is
  only tested.
- A word of a found passage is only shared if `--min` different responses have it, so repeating a
  phrase in one response can't make it shared.
- The supplied letters are the first passages, in order, and have just their own words, whatever was
  sent.
- If a response is a supplied letter with just its blanks filled, within their limits, the search
  matches it with one letter that it copies, and no other. That it's then reported as that letter's
  supporter, with no other changes, is only tested.
- Every response is in exactly one group, with those that support the same passages.
- A passage's count of supporters is the number of responses that support it. For a found passage,
  that's at least `--min`.

**Proved about the changes,** given a response's parts
- They include all of the writer's own words, and any words from a passage that the writer doesn't
  support. Whatever is inside a passage is an addition, or fills a blank.
- They include each word that's left out of a supported passage, and each jump back to an earlier
  place in it. Every change agrees with the parts.
- A supporter's own words fill a blank exactly when they're in its place and within its limit.
- Anyone who has words of both a supplied letter and a found passage has a change other than a filled
  blank.
- A shared part is marked as inside a passage, or as joined to one, exactly when NOTES.md's rules say.
- The writer's own words are placed by the shared parts beside them. A shared part is placed by the
  nearest parts of the passage that it's inside, or by those that it's joined to.
- A supporter is counted word for word exactly when their response is whole passages, one after
  another, and nothing else, and none of them is joined to another.

**Proved about the report**
- Every response is in exactly one entry, which has a line for each of its changes. The entry says
  "word for word" only for a supporter who has none. The whole report is printed.
- A line for a writer's own words ends with them, and no line feed or other ASCII control character
  can break a change's line.
- A brief report also has every response in exactly one entry, and says "word for word" for the same
  ones. It leaves out just the short additions that NOTES.md says it does, and says so once for each
  response that lost any.
- `--brief` always shows what's inside a passage, and any addition that's in one sentence with the shared
  words just before or after it.

The rest of the report is only tested. That includes the totals, the headings and who is under each,
the count of those only filled in, the lists of names, the passages' text and the wording of each
line, with its word's or blank's number. Responses are proved to share an entry only if their lines read
the same, and the same places were worked out for their changes. That they then made the same changes at
the same places is only tested.

**Checked on every run:** each part that's called shared has the passage's own words, in its order,
and no word of a response is shared twice. The program stops if either is false. The proof that every
word is in exactly one part relies on that check.

**Only tested**
- Reading the CSV, splitting text into words, the report's totals, the JSON, and how main joins the
  stages. Drawn responses are rebuilt from the JSON, and its numbers are counted again.
- An inserted word is an addition wherever it stands, unless two thirds of the letter's writers have
  it. That's also tried with several words in each of several letters, sent alone or together.
  It can rarely fail if over a third insert the letter's own first word. The limits have the case.
- A shared clause that fewer than two thirds of the writers insert is an addition at every place, and
  they aren't word for word. The limits above give the cases that fall short of that.
- A sentence that's inserted beside a letter's first or last few words is the only change that's
  shown, even if it repeats some of them. So is one that's deleted beside two or more of them.
- One writer who adds, drops or changes a number's sign, after a line's first word, isn't word for
  word.
- A letter is found whole though it repeats a phrase, or has stock phrases in common with individuals
  or with letters as popular as it is. The search can still split or miss a letter if much of its text is
  also sent apart from it, most of all if many of its writers edit it too.
- A response that's several copies of similar supplied letters supports just the ones that it has. If
  the copies are edited, that's only tested as far as copies of one letter not counting for two. An edit
  beside the only word that tells two letters apart can still give a copy to the wrong one.
- A letter isn't read as opening or closing beyond another letter, if the writer has those words nearer.
- Letters that are mixed in any order are each placed in the right one, or beside it.
- Finding a supplied letter's blanks, choosing between letters, and lining up an edited response
  across its blanks. If an edit is within a few words of a blank that's filled with the letter's own
  words, one of those may be shown as left out.
- Who supports a supplied letter, and whether they're word for word or only filled in, is the same
  for a response alone as among others.
- A made-up consultation of 50,000 gives exactly the letters, supporters and additions that were put
  in it. With 50 letters supplied, it gives exactly what was filled in too. 10,000 households that open
  alike each get their own text. It hasn't been tried on a real consultation.

That the table copies no text is neither proved nor tested. Its slots are four numbers each.
