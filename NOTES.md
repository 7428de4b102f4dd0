# Notes

## Open questions
Rule 3 goes by the passages and shared words that were found. In these two cases a reader would
expect more of it, and giving that would change the passages or the word counts.
- **Should a letter stay whole where its writers are divided?** It's split where from half to two
  thirds of them insert the same clause, where more than a third replace its words with the same
  clause, and where fewer than `--min` send it intact. The clause is then beside a passage and not
  inside one, so its writers can be word for word. Those who changed nothing may then be shown as
  adding a word or two of the letter. It counts as replacing if the letter's first or last few words
  end up in mid-sentence, as in "Frankly I" and then the clause.
- **Should a letter's first or last few words be taken back from a more popular passage?** If a clause
  is mostly sent with the letter's "I" before it, that word is the clause's. Those who inserted it
  count as "with changes" and are shown as leaving the word out, but get no "added from" line.

## Rules that must always hold
1. Every word of a response is accounted for, exactly once, as shared or individual.
2. Repeating a phrase within one response never makes it count as shared.
3. Whatever a writer puts inside a passage, such as "not", is shown as an addition at its place,
   even if others sent those words too. Nobody who broke into a passage is counted word for word.
4. A word that a writer leaves out of a passage is shown too, so nobody is counted as sending a
   passage word for word unless they did.
5. Every response is in exactly one group, and counts at most once among a passage's supporters.
6. The table of runs holds locations and counts, and copies no text.

## Other rules
- The wording of two thirds of a letter's writers is the letter, even if they inserted some of it.
- Someone who changes a letter remains its supporter, with changes.
- Case, punctuation, spacing, invisible characters and the shape of an apostrophe aren't changes.
- An emoji, `%`, `&`, a currency sign or a non-ASCII symbol is a word. So is each character of a
  script that has no spaces, and a whole response that has only punctuation.
- A passage is printed with the case and punctuation that most of its writers used.
- A passage is split where more than a third of its writers come or go, as at a paragraph that two
  large campaigns both use. A word that they're that divided on is an addition for all who have it.
- If most of a letter's writers open or close with it, its first or last words also count for those
  who open or close with them as part of a more popular passage.
- A passage is also split where fewer than `--min` responses have a run intact. A piece that's then
  too short to be a passage is shown as an addition.
- A text that only just reaches a passage's length, or does by one word, isn't a passage if one of
  its runs is much more popular than it is.
- Between two edits, one word alone is the passage's only if a run's worth of the passage goes on
  from it, or all that's missing does, with at most four words inserted at each place.
- Beyond a long insertion, a passage's last words are found even if they're fewer than a run, when
  the insertion ends a sentence, or a pause or nothing of the writer's follows them. The same goes
  for its first words.
- To support a passage, a response needs half of its words. If those are fewer than two runs, it
  needs three quarters.
- A response with less, but with two runs' worth in one place, quotes the passage. Those words are
  shared, but they don't make it a supporter or affect its group.
- A supporter is "word for word" only if their whole response is whole passages, one after another.
- Shared words are inside another passage if the response supports that passage, and has shared words
  of it both before and after them. If several fit, it's the one whose words come nearest before.
- Each such part gets an "added from" line, between the enclosing passage's nearest words, and no
  "quoted from" line. If it was also moved, its "moved within" line comes next. It stays shared, and
  still counts toward supporting or quoting its own passage.
- A second copy of a passage in one response is shown as an addition.
- Responses in a group that made the same changes are listed together, most numerous first. That
  includes identical responses that are too short to be a passage.
- The header decides whether the separator is a comma, a semicolon, a tab or a bar. An empty cell is
  a blank response, and an empty line is skipped.
- In the report, an addition's line breaks become spaces, and control characters become U+FFFD.
