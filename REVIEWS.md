# Reviews

## 2027-01-07, at a6f43e2
A cell is (x, row), with x in half cells. One small bug was found, and none in the rules or scores.

### Bugs
1. **Reading the rules before the first move loses the cursor's place.**
   - Input: start the program, and press 2 and then `hhhkk`, which puts the cursor on (7,3). Press ?
     and then Esc. It's the same with ? and ?, or with n and Enter.
   - Right answer: the cursor is still on (7,3), as it is once a hut has been built. No rival was
     picked, and README.md says that going to the rules and back leaves the cursor as it was. It
     called that proved.
   - What it did: the cursor was back in the middle, on (13,5).

### For the owner to decide
- **Should a pass that ends the game ask first?** This is the open question in NOTES.md. I built one
  hut and kept pressing s. The game ended at 0 to 177, with 39 of my huts unbuilt. The rules page
  gives the rule, but the panel and the help line never say that the next s will be final.
- **Is the cost of a huge list of plans acceptable?** README.md gives 2 seconds and 800 MB, which
  could end the program on a small machine, and nothing is saved. It takes a contrived position. My
  search for slow ones found none worse: 280,017 plans in 1.2 s with 36 loose huts, and at most 0.3 s
  with two or three households on the plain. I didn't measure memory.

### What was tried
- 48 whole games on a real terminal, against all three rivals, with passes, followed plans and
  choices of ring. At each of my turns, the screen was compared with a separate model of the rules:
  every cell, both scores, the huts left, the size and first page of both lists of plans, the rival's
  passes, the end of the game and its winner. There was no difference.
- The list of 280,017 plans and a choice among 3,528 rings at 80 by 24, wrapping to the last of each.
- Windows from 1 by 1 to 200 by 60, and shrinking one while a question is up.
- Repeated s, arrows while the rival thinks, keys after the end, pasted text, and s with Ctrl or Alt.
- Reading the rules before the rival's first hut of a second game, and starting with no terminal.
