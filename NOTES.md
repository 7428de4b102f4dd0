# Notes

## Open questions
There are none.

## Rules that must always hold
These go by the passages and shared words that were found. README.md gives the limits of that.
1. Every word of a response is accounted for, exactly once, as shared or individual.
2. Repeating a phrase within one response never makes it count as shared.
3. Whatever a writer puts inside a passage, such as "not", is shown at its place, as an addition or
   as filling a blank, even if others sent those words too. A word that they leave out is shown too.
   `--brief` hides none of that, and no addition that shares a sentence with the shared words beside it.
4. Nobody is counted word for word who breaks into a passage, leaves out one of its words, or runs a
   shared clause into a sentence of a longer, more popular passage. Nor is anyone who adds, drops or
   changes the sign of a number, after a line's first word.
5. Every response is in exactly one group, is listed exactly once in a full or a brief report, and
   counts at most once among a passage's supporters.
6. In the full report, responses are listed together only if they made the same changes at the same
   places.
7. Who is word for word, only filled in or with changes never depends on `--brief`. For a supplied
   letter, neither that nor who supports it ever depends on the other responses.
8. A response that is a supplied letter with just its blanks filled, within the limit, is never "with
   changes", and all of its writer's own words are shown.
9. The table of runs holds locations and counts, and copies no text.

## Other rules
These are the finer rules, which README.md doesn't give. A passage is either a *letter*, which here
is always one that's supplied by `--letters`, or is *found* among the responses.

### Input and words
- The header decides whether the separator is a comma, a semicolon, a tab or a bar, by which gives
  it the text column. An empty cell is a blank response, and an empty line is skipped. A file is
  refused if two columns have one name, even if neither is read.
- The letters' columns are always `name` and `text`, whatever `--text` and `--id` say. Names are
  compared as ids are. Letters have the same words if only case, punctuation or blanks differ.
- Invisible characters, and the shape of an apostrophe or a hyphen, aren't changes.
- A one-character emoji, `%`, `&`, a currency sign or a non-ASCII symbol is a word. So is each character of a
  script that has no spaces, and a whole response that has only punctuation. `--brief` counts words
  as the totals do.
- A hyphen or an en dash is a number's minus if it's straight before the number, and not straight
  after a word of letters or digits. A number may open with a currency sign or a decimal point. So
  "-£5", "-.5" and "–5" have a sign, and "by - 5%" and "by-5%" don't.
- A sentence ends at `.`, `!`, `?`, `。`, `！`, `？` or a line break, which is any of Unicode's, including
  a lone carriage return.

### Found passages
- Words that fewer than two thirds of a passage's writers insert are an addition, even if that's most
  of them.
- Each word is printed as over half of its writers typed it, with its punctuation and the space after
  it. If no form has over half, it can be any writer's.
- A passage is split where more than a third of its writers come or go, as at a paragraph that two
  large campaigns both use. It's also split where fewer than `--min` responses have a run intact. A
  piece that's then too short to be a passage is shown as an addition.
- Writers count as replacing a passage's first or last few words if those end up in mid-sentence, as
  in "Frankly I" and then a clause.
- If most of a passage's writers open or close with it, its first or last words also count for those
  who open or close with them as part of a more popular passage.
- Where a passage has a stock phrase, those who have fewer than three of its other words don't count
  among its writers. If the phrase isn't in a passage of their own, they quote the first passage with
  it that was found, or support it if that's half.
- A text isn't a passage if half of its runs are much more popular than it is. One such run is enough
  if it only just reaches a passage's length, or does by one word. The exception is a text that's
  sent as whole sentences, with three words that aren't in those runs. Even that isn't a passage if
  half of its runs are over 32 times as popular.

### Supporting and quoting
- If a response's words of a passage are fewer than two runs, it needs three quarters of the passage
  to support it, and not just half.
- A response with too few to support a passage quotes it if it has two runs' worth in one place. Those
  words are shared, but they don't affect its group.
- Between two edits, one word alone is the passage's only if a run's worth of the passage goes on
  from it, or all that's missing does, with at most four words inserted at each place.
- Beyond a long insertion, a passage's last words are found even if they're fewer than a run, when
  the insertion ends a sentence, or a pause or nothing of the writer's follows them. The same goes
  for its first words, and for two or more of either beyond a long omission.
- Where an insertion or an omission opens as the words after it do, or ends as those before it do,
  the repeated words count toward a run, or those first or last words, on its far side too. So
  "I cycle." before "I have lived on" is treated as "We cycle." is.
- A passage isn't read as opening before another passage, or closing after one, if the writer also has
  all of those words on its own side of the other. The far ones are then an addition, or the other
  passage's if it lacks them. A found passage that everyone sends inside the first is a clause of it,
  so it stays inside.

### Shared words that are added to a passage
- A shared part is *inside* another passage if the response supports that passage, and has shared words
  of it both before and after the part. If several fit, it's the one whose words come nearest before.
- A shared part is *joined* to the one just before or after it if the response supports both passages,
  neither part is inside another passage, and the other's passage outweighs its own:
  - A letter always outweighs a found passage, and a found passage never outweighs a letter.
  - Of two letters, the longer outweighs the shorter if no sentence ends between the parts.
  - Of two found passages, one outweighs the other if no sentence ends between the parts, and it has
    both more words and more supporters.
- A part that's inside or joined stays shared, and still counts toward supporting or quoting its own
  passage. The response is "with changes" for every passage that it supports. The part gets an "added
  from" line, and no "quoted from" line. That's placed by the nearest words of the passage that it's
  inside, or by just the parts that it's joined to. If it was also moved, its "moved within" line comes
  next. In JSON, a part that's joined at both ends gives the earlier part's passage.

### The report
- A group's entries come most numerous first. Identical responses share one, even if they're too short
  to be a passage. Two entries can read the same, if a move, a quote or an addition that's shown has
  different shared words beside it.
- A citation is repeated if the passages that the response has words of have its words more than once,
  whatever their case, punctuation or blanks. An addition gets a word's number if all of its are.
- A citation shows any blank between its words, and none before or after them.
- A blank gets its number if the letters that the response supports have another whose label is printed
  the same. A letter's blanks are counted from 1, whatever their labels.
- An addition's line breaks become spaces, and control characters become U+FFFD.
- `--brief` counts an addition as inserted if any one passage has words both before and after it, even
  as a quote. A quote's words also count as shared words in its sentence. So "Dear Sir," is only hidden
  if a line break follows it.

### Supplied letters
- Where two letters could take the same words, one that the whole response copies, blanks aside, goes
  first. Then it's the one that takes more words, then the shorter, then the earlier. Words that fill
  a blank don't count toward that, but no later letter or passage can have them.
- Further words only count toward another letter, even as a quote, if it takes more of them than a
  letter that the writer already supports would. Otherwise they're a second copy. Each copy is judged in
  its own place, and a letter that has all of those words in their order counts as taking them.
- A blank that's filled within its limit doesn't break a run, or count toward the size of an edit beside
  it. But it breaks a quote as any insertion does, if it's over four words.
- One word alone beside a filled blank is also the letter's if it's at least half of what's missing
  there, up to the next blank. So "Councillor Smith" fills the blank in "Dear councillor [name]".
- A blank has to be within one line. Brackets inside brackets are one pair, and one that has no partner
  is punctuation. Blanks with no word between them are one.
- A letter's words are those that read the same whether its blanks are empty or hold a number. The
  rest belong to the blank, as in "[name]'s", "-£[amount]" or a line that's "[name] <[e-mail]>". So
  "[name]'s" is filled in with "Ann's", and a mistyped "on[street]" with "on Oak Lane".
- A supporter fills a blank with all of the words between the letter's words on each side of it, or
  the response's edge for a blank at the letter's start or end. They're an addition if the letter's word
  on either side is missing, if a letter that went first has some of them, or if they're in a quote.
  Given a choice, earlier blanks take fewer words.
