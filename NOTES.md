# Notes

## Open questions
- The spec doesn't say what a death costs. Here it's counted, and the player may try the floor again.
- "Every floor must have a way through" is read as: from the moment of arrival. A player can still
  waste castings and get stuck, so any floor can be started over.

## Rules that must always hold
1. Every floor has a way through, using only what's lying there and the castings that it gives me.
2. A swap trades the one property that I chose between two things that I can see, changes nothing
   else about them, and costs exactly one casting. With no castings left, there's no swap.
3. Monsters, objects, walls and I obey the same rules. What happens to a thing depends on its
   properties, and never on what it's called.
4. Nothing is hurt or destroyed without a line in the log, and I can follow any line back, cause by
   cause, to what started it. Above all, I can do that for my own death.
5. A move that the game refuses costs me nothing.
6. When I come back to a saved game, it's exactly as I left it, and a save is never thrown away
   unless I ask.
