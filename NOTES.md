# Notes

## Open questions
There are none.

## Rules that must always hold
These go by the passages and shared words that were found. README.md gives the limits of that.
1. Every word of a response is accounted for, exactly once, as shared or individual.
2. Repeating a phrase within one response never makes it count as shared.
3. Whatever a writer puts inside a passage, such as "not", is shown as an addition at its place,
   even if others sent those words too, or as filled in if it fills a blank. That holds with `--brief`
   too. Nobody who broke into a passage is counted word for word.
4. A word that a writer leaves out of a passage is shown too, so nobody is counted as sending a
   passage word for word unless they did.
5. Every response is in exactly one group, and counts at most once among a passage's supporters.
6. The table of runs holds locations and counts, and copies no text.
7. Nobody who runs a shared clause into a sentence of a longer, more popular passage is counted word
   for word.
8. Nobody who adds, drops or changes the sign of a number, after a line's first word, is counted word
   for word. A found passage loses a sign that over a third drop, but a supplied letter never does.
9. Who supports a supplied letter, and which of them are word for word or only filled in, never
   depends on the other responses.
10. A response that is a supplied letter with just its blanks filled, within the limit, is never "with
    changes", and all of its writer's own words are shown.
11. Without `--letters`, none of the rules for supplied letters changes any answer.
12. The report lists every response exactly once, with or without `--brief`.
13. `--brief` never changes who is word for word, only filled in or with changes.
14. `--brief` never hides an addition that shares a sentence with the shared words beside it.
15. In the full report, responses are listed together only if they made the same changes at the same
    places.

## Other rules
A passage is either a letter that's *supplied* by `--letters`, or is *found* among the responses. The
rules on how a passage is worded, split or chosen are only for found ones.
- The wording of two thirds of a letter's writers is the letter, even if they inserted some of it.
- Someone who changes a letter remains its supporter, with changes.
- Case, punctuation, spacing, invisible characters and the shape of an apostrophe or a hyphen
  aren't changes.
- An emoji, `%`, `&`, a currency sign or a non-ASCII symbol is a word. So is each character of a
  script that has no spaces, and a whole response that has only punctuation.
- `<`, `>`, `+` and `=` are each a word. So is a hyphen or an en dash that's straight before a number,
  and not straight after a word of letters or digits. A number may open with a currency sign or a
  decimal point. Before a line's first word, all of these signs are punctuation. So "-£5", "-.5" and
  "–5" have a sign, and "by - 5%" and "by-5%" don't.
- A passage is printed with the case and punctuation that most of its writers used.
- A passage is split where more than a third of its writers come or go, as at a paragraph that two
  large campaigns both use.
- A stock phrase that others quote doesn't split a letter, unless it's a passage itself. Those who have
  fewer than three of the letter's other words then don't count among its writers. If the phrase isn't
  in a passage of their own, they quote the first letter with it that was found, or support it if
  that's half.
- Writers count as replacing a letter's first or last few words if those end up in mid-sentence, as
  in "Frankly I" and then a clause.
- Words inside a letter that fewer than two thirds have are an addition, even if that's most of its
  writers.
- If most of a letter's writers open or close with it, its first or last words also count for those
  who open or close with them as part of a more popular passage.
- A passage is also split where fewer than `--min` responses have a run intact. A piece that's then
  too short to be a passage is shown as an addition.
- A text isn't a passage if half of its runs are much more popular than it is. One such run is enough
  if it only just reaches a passage's length, or does by one word. The exception is a text that's
  sent as whole sentences, with three words that aren't in those runs. Even that isn't a passage if
  half of its runs are over 32 times as popular.
- Between two edits, one word alone is the passage's only if a run's worth of the passage goes on
  from it, or all that's missing does, with at most four words inserted at each place.
- Beyond a long insertion, a passage's last words are found even if they're fewer than a run, when
  the insertion ends a sentence, or a pause or nothing of the writer's follows them. The same goes
  for its first words, and for two or more of either beyond a long omission.
- Where an insertion or an omission opens as the words after it do, or ends as those before it do,
  the repeated words count toward a run, or those first or last words, on its far side too. So
  "I cycle." before "I have lived on" is treated as "We cycle." is.
- A letter isn't read as opening before another letter, or closing after one, if the writer also has
  all of those words on its own side of that letter. The far ones are then an addition, or the other
  letter's if it lacks them. A found text that everyone sends inside the letter is a clause, and not
  another letter, so it stays inside.
- To support a passage, a response needs half of its words. If those are fewer than two runs, it
  needs three quarters.
- A response with less, but with two runs' worth in one place, quotes the passage. Those words are
  shared, but they don't make it a supporter or affect its group.
- A supporter is "word for word" only if their whole response is whole passages, one after another,
  and none is joined to another.
- Shared words are inside another passage if the response supports that passage, and has shared words
  of it both before and after them. If several fit, it's the one whose words come nearest before.
- Each such part gets an "added from" line, between the enclosing passage's nearest words, and no
  "quoted from" line. If it was also moved, its "moved within" line comes next. It stays shared, and
  still counts toward supporting or quoting its own passage.
- A shared part is joined to the one just before or after it if no sentence ends between them, the
  response supports both passages, neither part is inside another passage, and the other's passage
  has both more supporters and more words. A sentence ends at `.`, `!`, `?`, `。`, `！`, `？` or a line
  break, which is any of Unicode's, including a lone carriage return.
- Between a supplied letter and a found passage, sizes, supporters and sentence ends don't matter, and
  it's always the found one that's joined. Of two supplied letters in one sentence, the shorter is
  joined, whatever their supporters. If they're the same length, neither is.
- A joined part gets an "added from" line too, in the same order, placed by just the parts that it's
  joined to. It stays shared, and the response is "with changes" for every passage that it supports.
  In JSON, `joined` is the earlier part's passage if it's joined at both ends.
- A second copy of a passage in one response is shown as an addition.
- Responses in a group that made the same changes are listed together, most numerous first. That
  includes identical responses that are too short to be a passage. Two entries can read the same, if
  a move, a quote or an addition that's shown has different shared words beside it.
- A citation is repeated if the passages that the response has words of have its words more than once,
  whatever their case, punctuation or blanks. An addition gets a word's number if all of its are.
- The header decides whether the separator is a comma, a semicolon, a tab or a bar, by which gives
  it the text column. An empty cell is a blank response, and an empty line is skipped.
- In the report, an addition's line breaks become spaces, and control characters become U+FFFD.

### The brief report
- `--brief` counts words as the totals do, so an emoji or a sign is one.
- An addition is inserted, and so is always shown, if any one passage has words both before and after
  it, even as a quote.
- Any other is shown if no sentence ends between it and the shared words just before or after it, even
  a quote's. So "Dear Sir," is only hidden if a line break follows it.

### Supplied letters
- Letters take their words first, by the same rules for supporting, quoting and changes. Other passages
  are then found among the remaining words.
- Where two letters could take the same words, one that the whole response copies, blanks aside, goes
  first. Then it's the one that takes more words, then the shorter, then the earlier. Words that fill
  a blank don't count toward that, but no later letter or passage can have them.
- Further words only count toward another letter, even as a quote, if it takes more of them than a
  letter that the writer already supports would. Otherwise they're an addition. Each copy is judged in
  its own place, and a letter that has all of those words in their order counts as taking them.
- Unless the whole response copies a letter, it needs one of the letter's runs intact. A blank that's
  filled within its limit doesn't break a run, or count toward the size of an edit beside it. But it
  breaks a quote as any insertion does, if it's over four words.
- One word alone beside a filled blank is also the letter's if it's at least half of what's missing
  there, up to the next blank. So "Councillor Smith" fills the blank in "Dear councillor [name]".
- A blank is text in square brackets within one line. Brackets inside brackets are one pair, and one
  that has no partner is punctuation. Blanks with no word between them are one.
- A letter's words are those that read the same whether its blanks are empty or hold a number. The
  rest belong to the blank, as in "[name]'s", "-£[amount]" or a line that's "[name] <[e-mail]>". So
  "[name]'s" is filled in with "Ann's", and a mistyped "on[street]" with "on Oak Lane".
- A supporter fills a blank with all of the words between the letter's words on each side of it, or
  the response's edge for a blank at the letter's start or end. They're an addition if there are over
  ten for each pair of brackets, if the letter's word on either side is missing, if a letter that went
  first has some of them, or if they're in a quote. An empty blank is no change. Given a choice,
  earlier blanks take fewer words.
- A blank gets its number if the letters that the response supports have another whose label is printed
  the same. A letter's blanks are counted from 1, whatever their labels.
- A citation shows any blank between its words, and none before or after them.
- The letters' columns are always `name` and `text`, whatever `--text` and `--id` say. Names are
  compared as ids are. Letters have the same words if only case, punctuation or blanks differ.
