# Notes

## Open questions
- **Which wording is the original?** The responses don't say, so the one that most writers use is
  taken for the letter. If two thirds or more of a letter's writers insert the same word, it becomes
  part of the shared text, and the others are shown as leaving it out. Should officials be able to
  supply the circulated letters?
- **Is someone who changes a letter still its supporter?** The program can't tell "not" from "very".
  It counts everyone who has most of a passage, and says how many of them changed it.

## Rules that must always hold
1. Every word of a response is accounted for, exactly once, as shared or individual.
2. Repeating a phrase within one response never makes it count as shared.
3. A word that a writer inserts in a shared passage, such as "not", is always shown as an addition.
4. A word that a writer leaves out of a passage is shown too, so nobody is counted as sending a
   passage word for word unless they did.
5. Every response is in exactly one group, and counts at most once among a passage's supporters.
6. The table of runs holds locations and counts, and copies no text.
