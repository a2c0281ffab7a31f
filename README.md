# Rings Made of Rings
A placement contest for the terminal, against a computer rival. You take turns building huts on a
six-sided grid. A ring of huts around empty ground fuses into a household, and a ring of households
fuses into a village.

    stet build
    tmp/main

It needs a window of 80 by 24. The first screen has the rules, and 1, 2 or 3 picks a gentle, keen or
ruthless rival.

| Key | What it does |
|-|-|
| Arrows, or h j k l | Moves the cursor, or picks among the rings on offer |
| Enter or Space | Builds a hut, or fuses the ring that you picked |
| ? or n | Shows the rules, where 1, 2 or 3 starts a new game, asking first if yours is unfinished |
| q | Quits, asking first if your game is unfinished |
| Ctrl-C | Quits at once |

## The rules
- Each player has 40 huts. You can't build where the rival has more neighbors than you (`×`), nor
  the rival where you have more (`•`). A cell's neighbors are the loose huts that touch it and the
  households that reach it.
- Each hut of a ring touches exactly two others of it, so a loop with a shortcut isn't offered.
- A **household**, fenced in yellow, scores a point for each hut and each cell of its yard. It's a
  neighbor of everything within 2 steps of its fence, or 3 steps if it has 8 huts, or 4 if it has 12.
  So a small ring is quick, and a sprawling one holds more ground and links to farther households.
- A **village**, outlined in magenta, is a ring of three or more neighboring households. It adds
  three times their points, and three for each cell of its green. The smallest adds 66. Its members'
  yards are drawn as a magenta `=`, and those of loose households as a yellow `"`.
- A piece joins only one ring, and nobody builds on a yard or a green. If a move closes several
  rings, its player chooses one from a list that has the most points first.
- The game ends when neither player can build, and the higher score wins.

## What's proved
Rings:
- A household's huts form one closed ring, in which each touches exactly two others. A village has
  three or more different households, each a neighbor of the next. Reach is 2, 3 or 4 as above.
- No hut is in two households, and no household is in two villages. Each is made of its owner's
  pieces.
- Every household and village has some empty ground that its boundary cuts off from the edge of the
  plain, and that ground stays empty. No other ground becomes a yard or a green, and neither counts
  a cell twice. That a village's boundary follows its fences and lanes is only tested.
- No closed ring of huts around empty ground is ever overlooked: while one stands, it's on offer.
- When a household fuses, every ring of households through it is found, with each green that it
  can have. Working out a ring's green, and so whether it has one, is only tested.
- A ring fuses without asking only if it's the only one. Otherwise any ring on offer can be chosen,
  its pieces are still loose and its ground is still open, and it's the one that fuses.
- The rings that a move closes are ranked by most points, and then by fewest pieces. That the screen
  lists them in that order is only tested.
- A fence or a yard counts as in a village just when its household is a member of one. Showing that
  on the plain and in the panel is only tested.

Moves and scores:
- A hut is accepted just where the rules above allow it. It takes one from its builder's supply, and
  no other hut appears, vanishes or changes hands. A move that's refused changes nothing.
- A ring that has fused stays as it is. The scores are as above, neither ever falls, and the leader
  is the player with more points. A village is worth more than three times its households.
- The players alternate, and only one who can't build is skipped. The game is over just when neither
  can build, which comes after a limited number of decisions.
- The rival's moves are never refused. Offered several villages, it takes the one that scores most.
- Confirming builds at the cursor or fuses the selected offer, and never makes the rival's move.
- A new game replaces an unfinished one only while you're being asked about it. That it takes a y,
  that q asks too, and that a game counts as unfinished from its first hut are only tested.
- Nobody moves while the rules or a question are up. Going there and back leaves the game, the cursor,
  the selected offer and who goes first next time as they were.

The proofs are about calls that return. They don't show that the searches for rings finish in good
time, or that nothing panics: indexes, arithmetic and a few preconditions are checked as it runs.
They take the grid's steps and distances as given, and stop short of the screen and the keys.

## What's only tested
- Lanes, greens and the list of villages are compared with a slow model that shares no rule with the
  code, and the list of households with one that tries every set of huts. Those also check that
  nothing is offered twice.
- Whole random games check that no ring of huts or of households is left standing, and that each
  player's huts add up to 40.
- In random positions, the plain highlights just the fences, yards and green that an offer would fuse.
- After random games, just the members of villages are marked as members, and the cursor on a green
  highlights just its own village.
- Under random keys, waits and resizes, an unfinished game is lost just when you answer y, and nothing
  changes behind a question.
- A whole game against each rival is played by its keys, and compared with one that has no screen.
- The grid's distances are compared with walks between every two cells.
- Examples cover how well the rival plays, who goes first, the keys, both questions and Ctrl-C.
  They also cover the screen, including that the right winner is named and that the panel fits.
