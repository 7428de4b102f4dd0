# Form Letter Separator

`formletters` reads a consultation's responses, groups the campaign letters among them, and brings
out what each writer added. Officials get each shared text once, its number of supporters, and every
individual addition.

    stet build -o tmp/formletters
    tmp/formletters example/responses.csv --id ref

That prints [example/report.txt](example/report.txt), which includes:

    PASSAGE 1: 5 supporters, 3 word for word and 2 with changes
        Dear councillors, I support the plan to close Mill Road to through traffic. It will make …

    GROUP 1: 5 responses with passage 1
      3 responses: A01, A02, A05
          word for word
      A03
          added between “Dear councillors, I” and “support the plan to”: do not

A supporter is anyone who sent at least half of a passage, so read the changes: A03 is against.

Words that are put inside a passage are an addition even if others sent them too. They're then a
passage as well, and the line says which. In JSON, such a part has `inside`, the number of the
passage around it.

    added from passage 2, words 1-10, between “Dear councillors, I” and “support the plan to”: do not think …

**With only the responses to go by, the wording of two thirds of the writers is the letter.** If that
many insert the same words, those become part of the passage, and the others are shown as leaving
them out. If from half to two thirds insert the same clause, the letter is split there into separate
passages, and those writers can count as word for word. The groups show who sent the clause.

The input is a UTF-8 CSV file with a header and a row for each response, or standard input.

| Option | Meaning | Default |
|-|-|-|
| `--text COLUMN` | The column that holds the response | `text` |
| `--id COLUMN` | The column that names it. A blank or repeated id is refused | the row number |
| `--min RESPONSES` | How many responses must have a text for it to be shared | 3 |
| `--run WORDS` | The words in a run. A passage has at least twice as many | 5 |
| `--json` | Print a line of JSON for each passage, and for each response with all of its parts | |

It exits with 1 for a mistake in the CSV, 2 for a wrong option or a file that can't be read, and 3
if output was lost. [NOTES.md](NOTES.md) has the finer rules.

## How it works
| In src/ | What it does |
|-|-|
| words, corpus | Numbers the words, and keeps the one copy of the text |
| run_table | Hashes every run into a flat table of first locations and counts of responses |
| common_runs | Lists where each response has the runs that are common |
| stitch | Joins common runs into a draft, by a majority of their writers |
| align, holders | Lines up responses with a draft, to find who supports or quotes it |
| passages | Keeps the parts of each draft that its holders agree on |
| accounts, enclosures | Accounts for every word, and finds the shared words inside another passage |
| changes, separation | Lists the changes and forms the groups |

On one core, 50,000 responses (15 million words, 68 MB) take about 2.5 s and 370 MB, or 4 s and
1.1 GB if they share nothing. 600,000 take 38 s and 4.5 GB. Positions have 32 bits, so more than
4 GiB of text is refused.

## What's proved, and what's tested
- **Proved:** once a response's shared words have been found, every word of it goes into exactly one
  part, shared or individual, and that step doesn't change which words are shared. Finding them,
  splitting text into words and printing the parts are only tested.
- **Proved:** given those parts, whatever lies between two parts of a passage that the response
  supports, and isn't from that passage, is in its list of changes as an addition. A shared part is
  found to be inside another passage exactly when it is, and the one that's chosen is the nearest
  before it. Printing that place, and counting who is word for word from the lists, are only tested.
- **Checked on every run:** words that are called shared are the passage's own words, in its order,
  and no word is shared twice.
- **Tested:** a phrase that's repeated in one response isn't shared, and the table counts as a plain
  version does, even when hashes collide. An inserted word is an addition wherever it stands, unless
  two thirds of the letter's writers have it. Words that are left out or moved are shown. Letters
  that are mixed in any order are each placed in the right one. A shared clause is an addition at its
  place, except where the letter is split or within a run of its ends (see NOTES.md). A made-up
  consultation of 50,000 gives exactly the letters, supporters and additions that were put in it.
  It hasn't been tried on a real consultation.
