10 responses, 242 words: 200 shared and 42 individual

PASSAGE 1: 5 supporters, 3 word for word and 2 with changes
    Dear councillors, I support the plan to close Mill Road to through traffic. It will make the walk to school safer for our children. Please approve it this year.

PASSAGE 2: 4 supporters, 2 word for word and 2 with changes
    Our shops cannot survive without passing trade, and the closure should not go ahead.

GROUP 1: 5 responses with passage 1
  3 responses: A01, A02, A05
      word for word
  A03
      added between “Dear councillors, I” and “support the plan to”: do not
  A04
      added between “Road to through traffic.” and “It will make the”: It took me ten minutes to cross on Monday.

GROUP 2: 4 responses with passage 2
  2 responses: A06, A08
      word for word
  A07
      added before “Our shops cannot survive”: I run the bakery at number 12.
  A09
      left out of passage 2, word 12: not

GROUP 3: 1 response with no passage
  A10
      wrote: Fix the potholes before anything else. Fix the potholes before anything else. Fix the potholes before anything else. Fix the potholes before anything else.
