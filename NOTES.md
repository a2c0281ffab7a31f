# Notes

## Open questions
None.

## Rules that must always hold
1. A hut is in at most one household, and a household is in at most one village.
2. Every ring encloses some empty ground, and that ground stays empty.
3. When a move closes several rings, I'm offered each of them once, and the one that I choose is the
   one that fuses. No closed ring is ever overlooked.
4. A hut is built only on open ground, and is never moved, removed or given to the other player.
5. A village scores far more than the households in it, and nobody's score ever goes down.
6. The rival plays by the same rules as I do, and every game comes to an end.
7. Only the player whose turn it is can pass, and a pass changes no cell, no score, and neither player's
   huts left.
8. Unless I answer y, no key but Ctrl-C loses an unfinished game, and my pass never ends the game, at
   once or by the rival's pass in reply.
9. The game doesn't change while a question is up, or when I list or follow plans. Reading the rules and
   coming back changes neither the game nor the cursor.
10. Every plan is listed, once, and keeps its promise: if the other player stands still, building on any
    `○` each time closes that ring, and choosing it and its best village scores just the points shown.
11. A household is shown as in a village just when it's a member of one.
12. A village's outline hides no fence unless that village is highlighted.

## Other rules that a player would notice
### Rings
- The plain has 11 rows, of 13 and 12 cells in turn. Its edge is no part of any ring.
- Huts of either player may stand inside a ring. They stay loose, and aren't part of its yard or green.
  Another ring's yard or green doesn't count as empty ground either.
- Nothing that stands in the way blocks a household's reach, and it keeps that reach in a village. A
  village has none of its own, and joins no larger ring.
- A lane is every shortest way between two fences. A village's boundary is its fences and the outer
  edges of its lanes. All the open ground inside is green, even the middle of a wide lane or a pocket
  between just two households. The rest of a lane can be built on, and that doesn't break it.
- A household inside a village's outline needn't be in that village, and can then join another.

### Offers
- A ring that's closed has to fuse, and nothing is asked if it's the only one. If the household that you
  choose closes several villages, you then choose among those. Rings of the same households are offered
  separately only if their greens differ.
- The list of offers is never cut. Those with equal points go by fewest pieces, and villages then by
  smallest green. Any other tie, here or among plans, stays in the order that the search found it. The
  first offer starts selected, unless the ring of the plan that you follow is on offer.

### Passing
- A player who can't build is skipped, and the panel doesn't call that a pass.
- Your pass keeps the cursor and clears any refusal. "You passed." or "The rival passed." stands in for
  the news of that player's last move until they next build. `(▲)` stays on the rival's last hut.

### Plans
- The list has ten plans to a page, and opens on your first. Tab selects the other player's first, even
  from an empty list. s, ?, n and q close the list, and then act as usual.
- Following a plan replaces any other, and puts the cursor on its first `○`, reading from the top left.
  It ends quietly only when that ring fuses, at Esc on the plain with nothing listed (in either player's
  turn), at a pass that ends the game, or at a new game.
- A plan is judged again once a move is complete, with its rings chosen. One that loses its village
  goes on if it lacks at most four huts. If it's no longer a plan, following ends, and "Your plan is
  spoiled." stands in for "Your turn." until you build, pass or follow a plan. Esc or a refused hut
  doesn't clear that.
- Blocking goes to a `◌` as readily as a `○`. If you can build on neither, the list stays, and says so
  until the next arrow or Tab.

### New games and questions
- On the very first screen, Esc, ? and Enter start a game against the keen rival. Once a game has been
  on screen they go back to it from the rules, even if nobody has moved, and the help line says so.
- You go first in the first game, and the players then take turns going first. A game is unfinished from
  its first hut until it's over. One in which nobody has built doesn't count, even after a pass.
- A question takes only y, n and Esc, and q asks in a window of any size. After n or Esc you're on the
  plain, with everything else as it was.
- The rival waits while a question is up, the rules are shown or the window is too small.

### The cursor
- A new game starts with the cursor in the middle.
- Up and down zigzag. While only they move the cursor, it's back at the same x on every row that's as
  long as the one where it started. Anything else that moves it starts it afresh. A key that leaves it
  where it is doesn't, such as right at the edge, or following a plan whose first `○` it's already on.
- On either player's fence or yard, the panel says "In a village." or "In no village." Where one hut of
  yours could close a village, it gives the most that the move can score, over every household that it
  closes.

### What the plain shows
- An offer highlights the fences, yards and green that would fuse, and a village's outline. Yards become
  `=` only once it has fused. The cursor on a green highlights that village in the same way, and a
  selected plan highlights its ring, its yard and the village that would be offered first.
- The cursor and the marks of the plan that you follow are hidden while plans or offers are listed.
- An outline gives way at just the spots where it falls on a fence, and is drawn whole while it's
  highlighted. The cursor's `[ ]` and the rival's `( )` may cover the end of a fence's line.
- Where both players' lanes run, the lane has your color.
