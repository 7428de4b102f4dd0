# Reviews
Bugs 1, 2, 6, 7 and 8 have since been mended.

## 2027-01-09, of eb69e5b
**Tried:** `--brief` at a letter's edges; blanks; numbers; hard-wrapped, Chinese and Hindi text;
e-mail footers; letters pasted twice; the limits that README.md and NOTES.md name; broken and odd CSV
files; extreme options; responses of up to 900,000 words; and 50,000 responses made from templates,
surveys, mixed paragraphs and reworded letters. In about 40,000 small random consultations nothing
panicked, the JSON gave back every response's text, and a supplied letter's verdict was the same for
a response alone as among others.

Below, LETTER is "I support the plan to close Mill Road to through traffic. It will make the walk to
school safer for our children. Please approve it this year." Options are the defaults unless given.

### Bugs, worst first
**1. `--brief` hides an inserted "do not" if the writers are divided on the letter's first word.**
- Input: 40 send LETTER, 30 send it with "We" for "I", and 5 send it with "I do not support". Use
  `--brief 3`. It also happens with 4, 4 and 1.
- Right: the 5 are listed apart, with their "do not". SPEC.md says that an inserted "not" is always
  shown, and README.md says so of `--brief`, with these very words as its example.
- Got: a passage that opens "support the plan", and all 75 in one entry that says only `short
  additions not shown`. Nothing in the report shows that anyone is against.
- Likewise, if 5 send "I support the plan to close Mill Road to through traffic. Please decide this
  year." and 4 send it with "oppose", all 9 are one entry, and neither verb is printed anywhere.
  The full report is right in both cases.

**2. Opposite answers are listed as the same, if a supplied letter has two blanks with one label.**
- Input: supply "My view on the plan to close Mill Road: [ ] Support [ ] Oppose". One writer sends it
  with "[x] Support [ ] Oppose", and one with "[ ] Support [x] Oppose".
- Right: two entries, each of which shows which blank was filled. NOTES.md lists responses together
  if they "made the same changes", and these didn't.
- Got: one entry for both, `filled in [ ]: [x]`. Only `--json` shows who is for and who is against.
- The same goes for "I support the closure of [street]. I oppose the closure of [street]. Please
  decide this year.", when two writers put "Mill Road" in different blanks and leave the other empty.
- Additions can be merged too. 7 send "I think that the council should go ahead and close Mill Road. I
  think that the council should go ahead and close Oak Lane." One more has "should not" for Mill
  Road, and another for Oak Lane. Those two are one entry, and its line fits either place.

**3. 50,000 reworded copies of one letter take over three minutes.**
- Input: a letter of 400 words, in which each writer swaps 30% of the words for one of three synonyms,
  as a campaign's rewording tool might. This makes it (100 MB):

      import random
      r = random.Random(1)
      print("text")
      for _ in range(50_000):
          print(" ".join(f"w{i}" + (r.choice("abc") if r.random() < 0.3 else "") for i in range(400)))

- Right: seconds. It's the size that SPEC.md names, and with 10% swapped it takes 4 s.
- Got: 194 s, and 209 passages. With the letter supplied it takes 25 s. A letter of 255 words takes
  105 s, or 26 s with 20% swapped.

**4. A second copy of a letter becomes another passage, and its writers are word for word.**
- Input: 9 send LETTER. 3 send LETTER, a line "Sent from my phone", and LETTER again.
- Right: one passage, and an addition for the 3. SPEC.md gives each shared text once, and NOTES.md
  says that a second copy is shown as an addition. It is, without the line between.
- Got: passage 2 is "Sent from my phone" and all of LETTER again, and all 12 are word for word. The
  letter is printed twice even if it's supplied.

**5. A passage can be printed with one writer's capitals or punctuation.**
- Input, in order: 3 send LETTER, 3 send it followed by " Ann", " Bob" and " Cy", and 1 sends it with
  "YEAR???" for "year."
- Right: "year.", as 6 of the 7 wrote. NOTES.md says that most writers' case and punctuation are used.
- Got: "Please approve it this YEAR???", in the passage and in each line that cites it. It happens in
  the middle too, if 3 have a line break after "traffic.", 3 have a space, and the last has "TRAFFIC."

### For the owner to decide
Each of these follows README.md or NOTES.md, but could mislead an official. All were seen.
- **An opponent is a supporter for having the same e-mail footer.** 20 send LETTER and a footer of 35
  words. One sends "Keep Mill Road open." and that footer. The footer is over half of the passage,
  so it has 21 supporters. `--brief 4` also hides "Keep Mill Road open." A smaller opposing campaign
  with that footer is counted too.
- **".5%" for "5%" is word for word,** either way round, and even for a supplied letter, since the point
  is punctuation. So is "£.5" for "£5", and "Support ( ) Oppose (*)" for "Support (*) Oppose ( )".
- **`--brief 3` hides other reversals at an edge.** One is "We do not" for "I", if the line wraps before
  "support". Others are "We don't" before a quote of "support the plan to close Mill Road to through
  traffic", and "Do not" before a letter that opens "Support the plan". If half end a letter with "my
  vote is yes" and half with "no", they're one entry. Where a letter is split at "support" or "oppose",
  that word is hidden if a line ends after it.
- **A shared condition is word for word** if it's a sentence of its own after a found letter, or is run
  into its last sentence after a line break or "High St." So are 3 who add "However I have changed my
  mind and now oppose it."
- **If 4 of 10 delete "not",** the letter is printed without it, and those 4 are word for word.
- **A blank can hold a reversal.** "Not! Ann" for a closing "[name]" is only filled in.
- NOTES.md's open question about a letter that loses its opening still stands.

## 2027-01-09, a second review, of 81d8aa2
**Tried,** where the first review didn't: stock openings and closings among campaigns and individual
writers; supplied letters that are nearly the same, sent twice or together; "not" in letters with
parallel sentences, or with blanks; other languages' capitals; emoji; and links, pipes, a full disk and
a file cut short. At 50,000 responses: English-like prose, households, repeated slogans, forms, letters
cut off at random, and quotes from a document of 30,000 words. Those took 2 to 37 s, apart from bug 8.
Nothing panicked in thousands of small consultations with known answers.

The numbers go on from the first review, whose bugs are still open. LETTER is as above, and OPENING is
"I am writing to object to the proposed closure".

### Bugs, worst first
**6. A whole campaign is missed if individual writers open as its letter does.**
- Input: 10 send OPENING and "of our library. It is the only warm place where pensioners can meet, and
  children do their homework there. The nearest other branch is two buses away. Please think again and
  keep it open for all of us." 6 send OPENING, "of", and 12 words that nobody else has. 10 send OPENING,
  a full stop, and 12 such words.
- Right: the letter is a passage with 10 supporters, as it is with 5 in place of the 6. SPEC.md gives
  each shared text and its number of supporters. README.md allows a miss if "much of its text is also
  sent apart from it", but only its first ten words are.
- Got: no passage, "0 shared and 812 individual", and the 10 under "no passage", in each row order
  that was tried. The same happens to a letter of 300 words that 1,000 send, beside 600 and 1,000 such
  writers. Supplying the letter finds it.

**7. Someone who sends a letter twice is also counted as a supporter of the opposing letter.**
- Input: supply LETTER, and LETTER with "oppose" for "support" and "reject" for "approve". One writer
  sends LETTER, an empty line, and LETTER again. The second copy may be quoted with ">", as in an e-mail.
- Right: the opposing letter has no supporter. NOTES.md says that a second copy is shown as an
  addition, and it is if only LETTER is supplied.
- Got: each letter has 1 supporter, and the writer is in a group "with passages 1, 2". They're shown as
  leaving out "oppose" and "reject".

**8. 50,000 responses take nearly four minutes if many small groups open alike.**
- Input: 10,000 households each send five copies of a text of their own. This makes it (29 MB):

      import random
      r = random.Random(1)
      print("text")
      for i in range(10_000):
          text = "I am writing to object to the proposed closure " + r.choice(["of", "at", "in", "as"])
          text += "".join(f" w{i}x{j}" for j in range(60))
          print("\n".join([text] * 5))

- Right: seconds. Without OPENING, it takes under 2 s and finds all 10,000 passages.
- Got: 233 s, and no passage, as in bug 6. With just 1,000 households of three, and 47,000 individuals
  who open alike, it takes 30 s.

**9. A Turkish or Greek letter in capitals isn't recognised.**
- Input: 5 send "Bu planı destekliyorum ve yolun trafiğe kapatılmasını istiyorum, çünkü çocuklar için
  daha güvenli olacak." One sends "BU PLANI DESTEKLİYORUM VE YOLUN TRAFİĞE KAPATILMASINI İSTİYORUM, ÇÜNKÜ
  ÇOCUKLAR İÇİN DAHA GÜVENLİ OLACAK."
- Right: 6 supporters, all word for word. README.md and NOTES.md say that case isn't a change.
- Got: 5 supporters, and the sixth "wrote" it all, even if the letter is supplied. If 3 use capitals,
  it's printed again as passage 2. Greek in capitals, which drop their accents, is missed too.

**10. One emoji can count as several words, and be cut in half.**
- Input: 5 send LETTER, and one adds a line with 🇬🇧 or 🤷‍♀️. Use `--brief 1`.
- Right: one individual word, which is left out. NOTES.md says that "an emoji or a sign is one".
- Got: "2 individual", and the line is shown. Someone who changes a letter's 🇬🇧 to 🇬🇷 is shown as
  leaving out "🇧" and adding "🇷".

### For the owner to decide
All were seen. Each follows a rule in NOTES.md, or is a choice that an owner could fairly make.
- **The order of the letters' file can decide a writer's side.** Supply LETTER, and then LETTER with
  "oppose". Someone who sends the second with "We oppose your" for "I oppose the" supports the first.
  With the file's rows swapped, they support the second.
- **An inserted "do not" needn't be shown, if the letter has those words in a parallel sentence.** The
  letter is "Dear councillors, I support the closure of Mill Road. I do not support the closure of Oak
  Lane. Please decide this year." A writer puts "do not" in the first sentence and deletes the second.
  They're shown as leaving out the first, and putting "Mill Road" for "Oak Lane". That gives the same
  text, but no line has a "not".
- **A stock closing can give unchanged copies "changes".** 8 send a letter that ends "walk to school in
  safety", and 3 send an opposing one that ends "must drive to school". Both then have "Thank you for
  taking the time to read this." The second is printed only as far as "must drive". Its 3 writers are
  shown as quoting the first, and leaving out "in safety."
- **Two supplied letters that are sent together, unchanged, can count for neither,** but for a third
  that has sentences of both.
- **A minus can be dropped word for word** from "-US$5", "-€ 5" or "—5". So can the full-width "％" of
  "5％". Additions of "< 20 mph" and "> 20 mph", each on a new line, are one entry with neither sign.
- **A file is refused if two columns have one name,** such as a survey's "Why?", even if neither is read.
