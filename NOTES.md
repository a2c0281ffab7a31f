# Notes

## Open questions
None.

## Rules that must always hold
1. A hut is in at most one household, and a household is in at most one village.
2. Every ring encloses some empty ground, and that ground stays empty.
3. When a move closes several rings, I'm offered each of them once, and the one that I choose is the
   one that fuses. No closed ring is ever overlooked.
4. A hut is built only on open ground, and is never moved, removed or given to the other player.
5. A village scores far more than the households in it, and nobody's score ever goes down.
6. The rival plays by the same rules as I do, and every game comes to an end.
7. No key but Ctrl-C loses an unfinished game unless I answer y, and the game doesn't change while a
   question is up.
8. A household is shown as in a village just when it's a member of one.
9. A plan keeps its promise: if the other player stands still, building on any `○` each time closes
   that ring, and choosing it and its best village scores just the points shown.
10. Every plan is listed, once.
11. Listing or following plans never changes the game.
12. A pass changes no cell, no score, and neither player's huts left.
13. Only the player whose turn it is can pass.
14. My pass never ends the game, at once or by the rival's pass in reply, unless I answer y.
15. A village's outline hides no fence unless that village is highlighted.
16. Reading the rules and coming back never changes the game or the cursor.

## Other rules that a player would notice
- The plain has 11 rows, of 13 and 12 cells in turn. Its edge is no part of any ring.
- Up and down zigzag. While only they move the cursor, it's back at the same x on every row that's as
  long as the one where it started. Anything else that moves it starts it afresh. A key that leaves it
  where it is doesn't, such as right at the edge, or following a plan whose first `○` it's already on.
- Nobody builds where they're outnumbered. Otherwise one hut would spoil any ring that's nearly closed.
- A loop of huts with a shortcut isn't a ring of its own. Two rings of six that share two huts are two
  offers, and not three.
- "Near its fence" is two steps, and more for a longer fence. README.md gives reach and scores.
- There's no level above the village.
- A ring that's closed has to fuse. If a move closes just one, nothing is asked.
- The list of offers is never cut. It's ranked by the points shown, most first, and then by fewest
  pieces. Villages that are still tied go by smallest green, and any other tie stays in the order that
  the search found it. The first offer is selected at the start, unless your plan's ring is on offer.
- If the household that you choose closes several villages, you then choose among those.
- Huts of either player may stand inside a ring. They stay loose, and aren't part of its yard or green.
- Another ring's yard or green doesn't count as empty ground.
- Two households are neighbors if either reaches the other's fence, whatever stands between them.
- A lane is every shortest way between two fences. A village's boundary is its fences and the outer
  edges of its lanes. All the open ground inside is green, even the middle of a wide lane or a pocket
  between just two households. The rest of a lane can be built on, and that doesn't break it.
- A household inside a village's outline needn't be in that village, and can then join another. An
  offer highlights the households that would join, and their yards change only once it has fused.
- With the cursor on either player's fence or yard, the panel says "In a village." or "In no village."
- With the cursor on a green, that village's outline, green and members are highlighted, as on offer.
- Where an outline falls on a fence, the outline gives way at just that spot. While its village is
  highlighted, by the cursor, an offer or a plan, it's drawn whole.
- Rings of the same households are offered separately only if their greens differ.
- A household in a village keeps its reach. The village adds none of its own.
- A player who can't build is skipped, and the panel doesn't call that a pass.
- s passes only when it's your turn to build, so not while you have a ring to choose. It keeps the
  cursor and the plan that you follow, and clears any refusal.
- "You passed." or "The rival passed." stands in for the news of that player's last move until they
  next build. `(▲)` stays on the rival's last hut.
- A pass isn't building, so a game with only a pass doesn't count, and is left without a question.
- On the very first screen, Esc, ? and Enter start a game against the keen rival. Once a game has been
  on screen they go back to it, even if nobody has moved, and the help line says so.
- A new game starts with the cursor in the middle.
- You go first in the first game, and the players then take turns going first. A game in which
  nobody has built doesn't count.
- q asks before it leaves an unfinished game, in a window of any size. So do 1, 2 and 3, which pick a
  rival on the page of rules. Nothing is asked if nobody has built, or if the game is over.
- A question takes only y, n and Esc. After n or Esc you're on the plain, with the rival, the cursor,
  the selected offer, your plan, the panel and who goes first next time as they were.
- The rival waits while a question is up, the rules are shown or the window is too small.
- Where both players' lanes run, the lane has your color.
- Where one hut of yours could close a village, the cell's note gives the most that the move can
  score, over every household that it closes.
- The list of plans is never cut, and has ten to a page. Villages come first, then fewest missing huts,
  then most points, and any other tie stays in the order that the search found it.
- The list opens on your first plan, and Tab selects the other player's first, even from an empty list.
  The plain highlights the selected ring, its yard and the village that would be offered first.
- The cursor and the marks of the plan that you follow are hidden while plans or offers are listed.
  s, ?, n and q close the list of plans, and then act as usual.
- Following a plan replaces any other, and puts the cursor on its first `○`, reading from the top
  left. If your hut closes that ring and others, it's the offer that starts selected.
- Following ends quietly when that ring fuses, at Esc on the plain with nothing listed (in either
  player's turn), at a pass that ends the game, or at a new game. It outlasts the rules page and a
  question that you decline.
- A plan is judged again once a move is complete, with its rings chosen. One that loses its village
  goes on if it lacks at most four huts. If it's no longer a plan, following ends, and "Your plan is
  spoiled." stands in for "Your turn." until you build, pass or follow a plan. Esc or a refused hut
  doesn't clear that.
- Enter on the rival's plan puts the cursor on the first of its missing huts where you may build,
  whether `○` or `◌`. If there's none, the list stays, and says so until the next arrow or Tab. Either
  way you keep your own plan.
- Nothing is saved.
