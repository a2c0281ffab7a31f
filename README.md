# Rings Made of Rings
A placement contest for the terminal, against a computer rival. You take turns building huts on a
six-sided grid. A ring of huts around empty ground fuses into a household, and a ring of households
fuses into a village.

    stet build
    tmp/main

It needs a window of 80 by 24. The first screen has the rules, and 1, 2 or 3 picks a gentle, keen or
ruthless rival.

| Key | What it does |
|-|-|
| Arrows, or h j k l | Moves the cursor, or picks among the rings on offer |
| Enter or Space | Builds a hut, or fuses the ring that you picked |
| ? or n | Shows the rules, and offers a new game |
| q | Quits |

## The rules
- Each player has 40 huts. You can't build where the rival has more neighbors than you (`×`), nor
  the rival where you have more (`•`). A cell's neighbors are the loose huts that touch it and the
  households that reach it.
- A **household**, fenced in yellow, scores a point for each hut and each cell of its yard. It's a
  neighbor of everything within 2 steps of its fence, or 3 steps if it has 8 huts, or 4 if it has 12.
  So a small ring is quick, and a sprawling one holds more ground and links to farther households.
- A **village**, outlined in magenta, is a ring of three or more neighboring households. It adds
  three times their points, and three for each cell of its green. The smallest adds 66.
- A piece joins only one ring, and nobody builds on a yard or a green. If a move closes several
  rings, its player chooses one.
- The game ends when neither player can build, and the higher score wins.

## What's proved
- No hut is in two households, and no household is in two villages. Each is made of its owner's
  pieces.
- Every household and village has some empty ground that its boundary cuts off from the edge of the
  plain, and that ground stays empty.
- A move puts one hut on empty ground and takes one from its builder's supply. No other hut appears,
  vanishes or changes hands, and a move that's refused changes nothing.
- When rings are on offer, any of them can be chosen, and the chosen one is the one that fuses.
- A village is worth more than three times the points of its households.
- Enter and Space never make the rival's move.

The first two rest on a check that runs at every fusion: that the ring's pieces are loose and its
ground is open.

## What's only tested
Finding the rings to offer is compared with slow models that try every set of huts and every order of
households. Whole random games check that no ring of huts is overlooked and no score falls. Reach,
lanes, counting neighbors, the totals, the order of turns, the end of the game, the rival and the
screen have example tests.
