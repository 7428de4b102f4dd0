# Reviews

## 2027-01-09, of eb69e5b
**Tried:** `--brief` at a letter's edges; blanks; numbers; hard-wrapped, Chinese and Hindi text;
e-mail footers; letters pasted twice; the limits that README.md and NOTES.md name; broken and odd CSV
files; extreme options; responses of up to 900,000 words; and 50,000 responses made from templates,
surveys, mixed paragraphs and reworded letters. In about 40,000 small random consultations nothing
panicked, the JSON gave back every response's text, and a supplied letter's verdict was the same for
a response alone as among others.

Below, LETTER is "I support the plan to close Mill Road to through traffic. It will make the walk to
school safer for our children. Please approve it this year." Options are the defaults unless given.

### Bugs, worst first
**1. `--brief` hides an inserted "do not" if the writers are divided on the letter's first word.**
- Input: 40 send LETTER, 30 send it with "We" for "I", and 5 send it with "I do not support". Use
  `--brief 3`. It also happens with 4, 4 and 1.
- Right: the 5 are listed apart, with their "do not". SPEC.md says that an inserted "not" is always
  shown, and README.md says so of `--brief`, with these very words as its example.
- Got: a passage that opens "support the plan", and all 75 in one entry that says only `short
  additions not shown`. Nothing in the report shows that anyone is against.
- Likewise, if 5 send "I support the plan to close Mill Road to through traffic. Please decide this
  year." and 4 send it with "oppose", all 9 are one entry, and neither verb is printed anywhere.
  The full report is right in both cases.

**2. Opposite answers are listed as the same, if a supplied letter has two blanks with one label.**
- Input: supply "My view on the plan to close Mill Road: [ ] Support [ ] Oppose". One writer sends it
  with "[x] Support [ ] Oppose", and one with "[ ] Support [x] Oppose".
- Right: two entries, each of which shows which blank was filled. NOTES.md lists responses together
  if they "made the same changes", and these didn't.
- Got: one entry for both, `filled in [ ]: [x]`. Only `--json` shows who is for and who is against.
- The same goes for "I support the closure of [street]. I oppose the closure of [street]. Please
  decide this year.", when two writers put "Mill Road" in different blanks and leave the other empty.
- Additions can be merged too. 7 send "I think that the council should go ahead and close Mill Road. I
  think that the council should go ahead and close Oak Lane." One more has "should not" for Mill
  Road, and another for Oak Lane. Those two are one entry, and its line fits either place.

**3. 50,000 reworded copies of one letter take over three minutes.**
- Input: a letter of 400 words, in which each writer swaps 30% of the words for one of three synonyms,
  as a campaign's rewording tool might. This makes it (100 MB):

      import random
      r = random.Random(1)
      print("text")
      for _ in range(50_000):
          print(" ".join(f"w{i}" + (r.choice("abc") if r.random() < 0.3 else "") for i in range(400)))

- Right: seconds. It's the size that SPEC.md names, and with 10% swapped it takes 4 s.
- Got: 194 s, and 209 passages. With the letter supplied it takes 25 s. A letter of 255 words takes
  105 s, or 26 s with 20% swapped.

**4. A second copy of a letter becomes another passage, and its writers are word for word.**
- Input: 9 send LETTER. 3 send LETTER, a line "Sent from my phone", and LETTER again.
- Right: one passage, and an addition for the 3. SPEC.md gives each shared text once, and NOTES.md
  says that a second copy is shown as an addition. It is, without the line between.
- Got: passage 2 is "Sent from my phone" and all of LETTER again, and all 12 are word for word. The
  letter is printed twice even if it's supplied.

**5. A passage can be printed with one writer's capitals or punctuation.**
- Input, in order: 3 send LETTER, 3 send it followed by " Ann", " Bob" and " Cy", and 1 sends it with
  "YEAR???" for "year."
- Right: "year.", as 6 of the 7 wrote. NOTES.md says that most writers' case and punctuation are used.
- Got: "Please approve it this YEAR???", in the passage and in each line that cites it. It happens in
  the middle too, if 3 have a line break after "traffic.", 3 have a space, and the last has "TRAFFIC."

### For the owner to decide
Each of these follows README.md or NOTES.md, but could mislead an official. All were seen.
- **An opponent is a supporter for having the same e-mail footer.** 20 send LETTER and a footer of 35
  words. One sends "Keep Mill Road open." and that footer. The footer is over half of the passage,
  so it has 21 supporters. `--brief 4` also hides "Keep Mill Road open." A smaller opposing campaign
  with that footer is counted too.
- **".5%" for "5%" is word for word,** either way round, and even for a supplied letter, since the point
  is punctuation. So is "£.5" for "£5", and "Support ( ) Oppose (*)" for "Support (*) Oppose ( )".
- **`--brief 3` hides other reversals at an edge.** One is "We do not" for "I", if the line wraps before
  "support". Others are "We don't" before a quote of "support the plan to close Mill Road to through
  traffic", and "Do not" before a letter that opens "Support the plan". If half end a letter with "my
  vote is yes" and half with "no", they're one entry. Where a letter is split at "support" or "oppose",
  that word is hidden if a line ends after it.
- **A shared condition is word for word** if it's a sentence of its own after a found letter, or is run
  into its last sentence after a line break or "High St." So are 3 who add "However I have changed my
  mind and now oppose it."
- **If 4 of 10 delete "not",** the letter is printed without it, and those 4 are word for word.
- **A blank can hold a reversal.** "Not! Ann" for a closing "[name]" is only filled in.
- NOTES.md's open question about a letter that loses its opening still stands.
