# Reviews

## 2027-01-07, at a6f43e2
A cell is (x, row), with x in half cells. One small bug was found, and none in the rules or scores.

### Bugs
1. **Reading the rules before the first move loses the cursor's place.**
   - Input: start the program, and press 2 and then `hhhkk`, which puts the cursor on (7,3). Press ?
     and then Esc. It's the same with ? and ?, or with n and Enter.
   - Right answer: the cursor is still on (7,3), as it is once a hut has been built. No rival was
     picked, and README.md says that going to the rules and back leaves the cursor as it was. It
     called that proved.
   - What it did: the cursor was back in the middle, on (13,5).

### For the owner to decide
- **Should a pass that ends the game ask first?** This is the open question in NOTES.md. I built one
  hut and kept pressing s. The game ended at 0 to 177, with 39 of my huts unbuilt. The rules page
  gives the rule, but the panel and the help line never say that the next s will be final.
- **Is the cost of a huge list of plans acceptable?** README.md gives 2 seconds and 800 MB, which
  could end the program on a small machine, and nothing is saved. It takes a contrived position. My
  search for slow ones found none worse: 280,017 plans in 1.2 s with 36 loose huts, and at most 0.3 s
  with two or three households on the plain. I didn't measure memory.

### What was tried
- 48 whole games on a real terminal, against all three rivals, with passes, followed plans and
  choices of ring. At each of my turns, the screen was compared with a separate model of the rules:
  every cell, both scores, the huts left, the size and first page of both lists of plans, the rival's
  passes, the end of the game and its winner. There was no difference.
- The list of 280,017 plans and a choice among 3,528 rings at 80 by 24, wrapping to the last of each.
- Windows from 1 by 1 to 200 by 60, and shrinking one while a question is up.
- Repeated s, arrows while the rival thinks, keys after the end, pasted text, and s with Ctrl or Alt.
- Reading the rules before the rival's first hut of a second game, and starting with no terminal.

## 2027-01-08, at c98e3ce
This looked where the last review didn't, and found no new bug. The code hasn't changed, so the bug
above is still open.

### For the owner to decide
- **Is a gigabyte acceptable for the largest list of plans?** This adds memory to the question above.
  README.md's worst case is 460,000 plans and 800 MB. With the 36 huts below, and one of the rival's
  at (0,0), p listed 480,536 in 1.9 s and peaked at 1.0 GB. Listing them again took no more. The rival
  has to stand aside for this, so it's unlikely in a real game.

  | Row | x |
  |-|-|
  | 1 | 11, 13, 15, 17 |
  | 2 | 8, 10, 12, 14, 16, 18, 20 |
  | 3 | 7, 9, 19, 21 |
  | 4 | 6, 8, 20, 22 |
  | 5 | 7, 19, 21 |
  | 6 | 6, 8, 18, 20 |
  | 7 | 7, 9, 15, 17, 19 |
  | 8 | 8, 12, 14, 16 |
  | 9 | 11 |
- **May a village's outline hide part of another household's fence?** Close rings of six around (6,4),
  (12,6) and (6,8), which make a village, and then one around (2,6). The magenta outline replaces both
  yellow lines to the hut at (4,6), so that ring looks open and the hut looks loose. The score is right.
  A fence lost two lines in 259 of 1,800 games between rivals.
- **Should the cursor keep to the last column?** In a new game, `kllllll` puts it on (24,4). Up and then
  down leaves it on (22,4), though elsewhere those two undo each other. No rule promises that they do.

### What was tried
Set positions and games between rivals used a scratch copy in which only `main` was changed.
- 1,800 games between rivals, with no panic. In 400 games for each pair, ruthless beat keen 318 to 62
  and gentle 378 to 22, and keen beat gentle 272 to 123. All 156 times that a rival's last hut could
  close a ring, it did.
- Rings inside rings: a tight one around a household, which doesn't fuse; one around the rival's
  nearly closed ring; and one around two households, which makes no village.
- Three households in a row, with the outer two reaching each other across the middle one.
- Ctrl-Z while the rival thinks, and under a question with a resize before `fg`. SIGSTOP, SIGTERM,
  SIGINT, SIGHUP, SIGQUIT, and closing the terminal.
- NO_COLOR, other values of TERM, the C locale, piped input and unknown arguments.
- Clicks, the wheel, function keys, the arrows' other encoding, broken UTF-8 and unfinished escapes.
- Passing and reading the rules before any hut, then giving up two games and checking who goes first.
