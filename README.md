# Rings Made of Rings
This is a game for the terminal, which you play against a computer rival. You take turns building huts
on a plain of six-sided cells. A ring of huts becomes a household, and a ring of households becomes a
village, which is worth far more. Small rings are quick, while sprawling ones reach farther. The player
with more points at the end wins.

## Getting started
Build the game and run it in a window of at least 80 by 24.

    stet build
    tmp/main

The first screen has the rules, and there 1, 2 or 3 picks a gentle, keen or ruthless rival. Press `2`,
then `kkkk` to go up, and `hhhhh` to go left. The cursor is now near the plain's top left corner.

      ·   ·   ·   ·

        ·  [·]  ·

      ·   ·   ·   ·

Press Enter to build a hut there, and the cursor shows `[●]`. A moment later the rival builds one of its
own, shown as `(▲)`, and the panel on the right reads:

    ● You                  0
      39 huts left
    ▲ Rival (keen)         0
      39 huts left

    Your turn.

    Your hut.

Now try to put six huts around an empty cell. Once you have two side by side, p suggests how.

## The rules
### Households
When your huts close a ring around some empty ground, they fuse into one piece, a **household**. Each hut
of a ring has to touch exactly two others of it, so a loop with a shortcut isn't a ring.

        ●───●
       ╱     ╲
      ●   "   ●
       ╲     ╱
        ●───●

The ring of huts, joined by yellow lines, is the household's **fence**. The empty ground inside (`"`) is
its **yard**. A hut that's in no ring is **loose**, and so is a household that's in no ring.

A household scores a point for each hut and each cell of its yard, so this one scores 7. It **reaches**
everything within 2 steps of its fence, or 3 steps if it has at least 8 huts, or 4 if it has at least 12.

### Villages
Two of your households are neighbors if either reaches the other's fence. While both are loose, a
**lane** (`:`) in their owner's color joins them. A ring of three or more neighboring households around
some empty ground fuses into a **village**, which is outlined in magenta.

         ╱ ╲ ╱ ╲     ╱ ╲ ╱ ╲
        │ ●───● │   │ ●───● │
       ╱ ╱     ╲ ╲ ╱ ╱     ╲ ╲
      │ ●   =   ●   ●   =   ● │
       ╲ ╲     ╱     ╲     ╱ ╱
        │ ●───●   *   ●───● │
         ╲ ╱ ╲         ╱ ╲ ╱
              │ ●───● │
             ╱ ╱     ╲ ╲
            │ ●   =   ● │
             ╲ ╲     ╱ ╱
              │ ●───● │
               ╲ ╱ ╲ ╱

The empty ground between the households (`*`) is the village's **green**, and their yards are now drawn
as `=`. A village adds three times its households' points, and three for each cell of its green. This
one is the smallest, and adds 66.

### Taking turns
- Each player has 40 huts, and builds one in a turn. Nobody builds on a yard or a green.
- A cell's neighbors are the loose huts that touch it and the households that reach it. You can't build
  where the rival has more neighbors than you (`×`), nor can the rival where you have more (`•`).
- Only loose pieces can join a ring. If a move closes several rings, all of them are offered, with the
  most points first, and its player chooses one.
- You may **pass** instead of building, even on one turn after another. The rival passes on any turn
  when it has at most four huts left and neither of you has a plan, as described below.
- The game ends when neither player can build, when both pass in a row, or when one passes and the
  other can't build. Leftover huts score nothing.

### Plans
A **plan** is a household that a player could close if the other stood still. It lacks one to four huts,
or up to six if it's a ring of six that would close a village. Its player has enough huts left, and could
build just the missing ones in some order, so that none is refused and none but the last closes any ring.
Its points are the household's, plus those of the best village that it would close.

The list of plans has lines such as "3 more: +7" and "6 more: +79 village". Villages come first, then
fewest missing huts, then most points. The plain highlights the selected plan, and marks a missing hut
`○` if it can come first, or `◌` if it has to wait.

If you **follow** a plan of yours, its marks stay on the plain. Build on any `○` each turn to close it.
You may still pass or build elsewhere, and the panel says so if either player spoils it. If you **block**
a plan of the rival's, the cursor goes to the first of its missing huts where you may build.

The list is never cut. A few thousand plans take under a tenth of a second. The most that anyone has
found is 480,536, in the position in test/most_plans.stet, and they take 2 seconds and 1.0 GB. That isn't
a limit, and another position may have more. A rival with at most four huts and no plan makes the same
search to decide whether to pass, and so does s to decide whether to ask you first.

## The keys
| Key | What it does |
|-|-|
| Arrows, or h j k l | They move the cursor, or select among the rings on offer or the plans. |
| Enter or Space | It builds a hut, fuses the selected ring, or follows or blocks the selected plan. |
| s | It passes when it's your turn to build, and asks first if no more huts would then be built. |
| p | It lists your plans when it's your turn to build, or closes the list. |
| Tab | It switches the list between your plans and the rival's. |
| Esc | It closes the list of plans. On the plain, it stops following your plan. |
| ? or n | It shows the rules. There 1, 2 or 3 starts a new game, and asks first if yours is unfinished. |
| q | It quits, and asks first if your game is unfinished. |
| Ctrl-C | It quits at once. |

Answer a question with y to go ahead, or with n or Esc to keep playing. Games aren't saved.

## What's proved
`stet prove` shows that these hold in every game. They take for granted the first three things in the
next list.

- A household is a closed ring of one player's huts, and a village is a ring of three or more of one
  player's neighboring households. No piece is in two rings.
- Every ring encloses some empty ground, and that ground stays empty.
- No closed ring of huts is overlooked, and nor is any village through a household that has just fused.
  A ring fuses unasked only if it's the only one. Otherwise the one that's chosen fuses.
- A hut is accepted just where the rules allow it, and never moves, vanishes or changes hands.
- Rings score as described above, and no score ever falls.
- The rival's moves are never refused, and every game ends after a limited number of moves.
- Only the player whose turn it is can pass, and a pass changes no cell, score or supply of huts.
- Unless a question is up, your pass never ends the game, at once or by the rival's pass in reply.
- The game doesn't change while the rules or a question are up, or when you list or follow plans.
- No plan is listed twice, and the list is in the order above. A plan's owner may build on any of its
  `○`, and that closes no ring unless it's the plan's last hut.

`stet prove --list-claims` lists every claim. None says that a search finishes in good time, or that the
program never stops at an internal error.

## What's only tested
`stet test --scripts` checks these with examples, random games and slow models.

- The keys do what this page says, and the screen shows the game as it is.
- The grid's steps and distances are right.
- A village has the right boundary and green. Those decide whether a ring of households is a village at
  all, and part of what it scores.
- The rings on offer are listed once each, with the most points first.
- Every plan is listed, which the rival's decision to pass relies on. Playing one out closes its ring
  and scores just its points.
- No key but Ctrl-C gives up an unfinished game, or makes your last pass, unless you answer y.
- The ruthless rival builds villages, and beats the gentle one.
