# Notes

## Open questions
SPEC.md is a short brief. These are the places where it had to be read one way or another.

- **What stops a player from blocking every ring?** If a hut could go anywhere, one hut would spoil
  any ring that's nearly closed, and careful players would never score. So a hut can't be built
  where the other player has more neighbors than the builder. The brief has no such rule.
- **Is a loop with a shortcut a ring of its own?** Not among huts: each hut of a ring touches
  exactly two others of it. Otherwise every spare hut beside a ring would double the offers. A move
  that closes any loop around open ground still closes a ring.
- **How near is "near its fence"?** Two steps, and more for a longer fence.
- **Is there a level above the village?** No. The brief names none.

## Rules that must always hold
1. A hut is in at most one household, and a household is in at most one village.
2. Every ring encloses some empty ground, and that ground stays empty.
3. When a move closes several rings, I'm offered all of them, and the one that I choose is the one
   that fuses. No closed ring is ever overlooked.
4. A hut is built only on open ground, and is never moved, removed or given to the other player.
5. A village scores far more than the households in it, and nobody's score ever goes down.
6. The rival plays by the same rules as I do, and every game comes to an end.
