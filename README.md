# Rings Made of Rings
A placement contest for the terminal, against a computer rival. You take turns building huts on a
six-sided grid. A ring of huts around empty ground fuses into a household, and a ring of households
fuses into a village.

    stet build
    tmp/main

It needs a window of 80 by 24. The first screen has the rules, and 1, 2 or 3 picks a gentle, keen or
ruthless rival.

| Key | What it does |
|-|-|
| Arrows, or h j k l | Moves the cursor, or picks among the rings on offer or the plans |
| Enter or Space | Builds a hut, fuses the ring that you picked, or follows or blocks a plan |
| s | Passes when it's your turn to build, closing any list of plans. It asks first if that would end the game |
| p | Lists your plans when it's your turn to build, or closes that list |
| Tab | Switches the list between your plans and the rival's |
| Esc | Closes the list of plans. On the plain, it stops following your plan |
| ? or n | Shows the rules, where 1, 2 or 3 starts a new game, asking first if yours is unfinished |
| q | Quits, asking first if your game is unfinished |
| Ctrl-C | Quits at once |

## The rules
- Each player has 40 huts. You can't build where the rival has more neighbors than you (`×`), nor
  the rival where you have more (`•`). A cell's neighbors are the loose huts that touch it and the
  households that reach it.
- Each hut of a ring touches exactly two others of it, so a loop with a shortcut isn't offered.
- A **household**, fenced in yellow, scores a point for each hut and each cell of its yard. It's a
  neighbor of everything within 2 steps of its fence, or 3 steps if it has 8 huts, or 4 if it has 12.
  So a small ring is quick, and a sprawling one holds more ground and links to farther households.
- A **village**, outlined in magenta, is a ring of three or more neighboring households. It adds
  three times their points, and three for each cell of its green. The smallest adds 66. Its members'
  yards are drawn as a magenta `=`, and those of loose households as a yellow `"`.
- Lanes (`:`) join neighboring households that are in no village. They have their owner's color.
- A piece joins only one ring, and nobody builds on a yard or a green. If a move closes several
  rings, its player chooses one from a list that has the most points first.
- You may **pass** instead of building, even on one turn after another. Each rival passes when it has
  at most four huts left and neither of you has a plan (see below). It decides afresh at each turn.
- The game ends when neither player can build, when both pass in a row, or when one passes and the
  other can't build. The higher score wins, and leftover huts score nothing.
- If no more huts would be built after your pass, s first asks "Pass and end the game?" That's when the
  rival has just passed, can't build or would pass in reply. y passes, and n or Esc leaves it your turn.

## Plans
A **plan** is a household that a player could close if the other stood still. They have enough huts
left, and could build just the missing ones in some order, so that none is refused and none but the
last closes any ring. It lacks one to four huts, or up to six if it's a ring of six that would close a
village. Its points are the household's, plus those of the best village that it would close.

- p lists your plans, as in "3 more: +7" or "6 more: +79 village". Villages come first, then fewest
  missing huts, then most points. The plain highlights the selected one. A missing hut is `○` if it
  can come first, and `◌` if it has to wait.
- Enter on your plan **follows** it, and its marks stay on the plain. Build on any `○` each turn to
  close it. You may still pass or build elsewhere. The panel says so if either player spoils it.
- Enter on the rival's plan puts the cursor on the first of its missing huts where you may build, so
  that you can **block** it.
- Where one hut of yours could close a village, the panel says the most that the move can score.

The list is never cut. A few thousand plans take under a tenth of a second. The most that anyone
has found, 480,536 through a horseshoe two huts thick, take 2 seconds and 1.0 GB. That isn't a limit,
and another position may have more. A rival with at most four huts and no plan makes the same search of
yours, to decide whether to pass, and so does s, to decide whether to ask.

## What's proved
The rules below rely on three things that are only tested:
- What each key does, and what the screen shows.
- Where a village's boundary runs and which cells are its green. That decides whether a ring of
  households is a village at all, and part of what it scores, in a plan too.
- The grid's steps and distances.

Rings:
- A household's huts form one closed ring, in which each touches exactly two others. A village has
  three or more different households, each a neighbor of the next. Reach is 2, 3 or 4 as above.
- No hut is in two households, and no household is in two villages. Each is made of its owner's
  pieces.
- Every household and village has some empty ground that its boundary cuts off from the edge of the
  plain, and that ground stays empty. No other ground becomes a yard or a green, and neither counts
  a cell twice.
- No closed ring of huts around empty ground is ever overlooked: while one stands, it's on offer.
- When a household fuses, every ring of households through it is found, with each green that it
  can have.
- A ring fuses without asking only if it's the only one. Otherwise any ring on offer can be chosen,
  its pieces are still loose and its ground is still open, and it's the one that fuses.
- The rings that a move closes are ranked by most points, and then by fewest pieces. That they're then
  offered in that order, and each just once, is only tested.
- A fence or a yard counts as in a village just when its household is a member of one.

Moves and scores:
- A hut is accepted just where the rules above allow it. It takes one from its builder's supply, and
  no other hut appears, vanishes or changes hands. A move that's refused changes nothing.
- A ring that has fused stays as it is. The scores are as above, neither ever falls, and the leader
  is the player with more points. A village is worth more than three times its households.
- The players alternate, and only one who can't build is skipped. A hut ends the game just when
  neither can then build. Every game ends after a limited number of decisions, counting passes.
- The rival's moves are never refused. Offered several villages, it takes the one that scores most.
- Your hut goes at the cursor, and the ring that fuses is the one that you selected. You can never
  make the rival's move.
- While only up and down move the cursor, it's at the same x on every row that's as long as the one
  where it started. Which way each step goes is only tested.
- A new game replaces an unfinished one only while you're being asked about it. It's only tested
  that the answer has to be y, that q asks too, and that a game is unfinished from its first hut.
- Nobody moves while the rules or a question are up. Going there and back leaves the game, the cursor,
  the selected offer and who goes first next time as they were. It's only tested that Esc, ? and Enter
  go back from the rules, and don't start a new game.

Passing:
- A pass changes no cell, no score and neither player's huts left.
- Only the player whose turn it is can pass. They always can, unless they have a ring to choose or
  the game is over.
- A pass ends the game just when the other player can't build, or has passed since they last built.
  Otherwise it's that player's turn.
- Your pass ends the game, at once or by the rival's pass in reply, only while you're being asked about
  it, and you're asked about no other pass. It's only tested that the answer has to be y.
- Your pass keeps the cursor, and keeps the plan that you follow unless it ends the game.
- On its turn to build, the rival passes just when it has at most four huts left and both lists of
  plans are empty.

Plans:
- Every plan is listed, as long as the program finds an order in which to build its missing huts.
  Finding that order is only tested, and the rival's decision to pass relies on it too.
- No ring is listed twice, none lacks more huts than is allowed or than its player has left, and the
  list is in the order above. While it's up, it's the list for the game as it stands.
- A plan's owner may build on any of its `○`, and that closes no ring unless it's the plan's last hut.
  That holds for the plan that you follow too, after every complete move. That the rest can then be
  built is only tested.
- A listed plan's points are its household's, plus those of the first village on offer once that
  household has fused. That playing it out scores just those points is only tested.
- Listing, selecting, following, blocking or dropping a plan changes nothing in the game, nor the
  rival's random choices.

The proofs don't show that the searches for rings finish in good time, or that the program never hits
an internal error. Indexes, arithmetic and a few other conditions are checked as it runs.

## What's only tested
- Lanes, greens and the list of villages are compared with a slow model that shares no rule with the
  code, and the list of households with one that tries every set of huts. Those also check that
  nothing is offered twice.
- Whole random games check that no ring of huts or of households is left standing, and that each
  player's huts add up to 40.
- Random games with passes check that a game ends just when everyone who can build has passed since
  the last hut.
- Plans, their points and their `○` are compared with a slow model that builds huts in every order.
  In random games, plans of both players are played out on random `○`, and have to close their ring
  and score just their points.
- Whole games in which plans are listed and followed are compared with the same games without them.
  They check that a plan is followed until it fuses or is no longer a plan.
- In random positions, the plain highlights just the fences, yards and green that an offer would fuse.
- On random crowded plains, every fence is drawn whole, except under a highlighted village's outline.
- After random games, just the members of villages are marked as members, and the cursor on a green
  highlights just its own village.
- Under random keys, waits and resizes, an unfinished game is lost just when you answer y, and nothing
  changes behind a question.
- Wherever random keys leave a game on screen, going to the rules and back changes nothing.
- Under random keys near the end of random games, s asks just when playing the pass out builds no hut,
  and only y then makes the pass.
- A whole game against each rival is played by its keys, and compared with one that has no screen.
- Random walks from every cell check each step up and down, among the other keys that move the cursor.
- The grid's distances are compared with walks between every two cells.
- Examples cover how well the rival plays, who goes first, the keys, the questions, Ctrl-C, where
  following and blocking put the cursor, the lanes' colors and the note about closing a village.
  They also cover the screen, including the news of a pass, that the right winner is named and that
  the panel fits.
