# Notes

## Open questions
None.

## Rules that must always hold
1. Every floor has a way through from the moment that I arrive, using only what's lying there and the
   castings that it gives me. I can still waste those and get stuck, so any floor can be started over.
2. A swap trades the one property that I chose between two things that I can see, changes nothing
   else about them, and costs exactly one casting. With no castings left, there's no swap.
3. Monsters, objects, walls and I obey the same rules. What happens to a thing depends on its
   properties, and never on what it's called. That includes what a load does to its holder, which
   follows the same law as any blow.
4. Nothing is hurt or destroyed without a line in the log, and I can follow any line back, cause by
   cause, to what started it. Above all, I can do that for my own death. A chain names a change only
   if it mattered.
5. A move that the game refuses costs me nothing.
6. When I come back to a saved game, it's exactly as I left it. No other game is ever passed off as
   that one, and a save is never written over unless I ask. Quitting never loses my game without
   telling me. I can take back and put back just what I could before.
7. However I take back, put back and quit, the game is exactly what the moves that I've kept lead to
   from the floor's start, and goes on as if I'd made no others. Putting everything back gives exactly
   the game that I had. All that adds only take-backs to the score, and never lowers a count.
8. A dungeon's number gives the same rooms, things, monsters and castings, whatever I bring. A thing
   that arrives with me has exactly the properties and health that it had on the stairs, and there's
   only ever one of it.

## Other rules
README.md gives the main rules of play and saving, and the help pages and the inspect cards give the
laws. These are the rest.

**Floors**
- I arrive with full health, my own properties and that floor's castings. A thing that I bring is still
  marked as changed, on the map and for each property on its card. If it's too heavy for my own weight,
  I can't throw it, and it's dropped in my first turn, unless that move is a swap that lets me lift it.
- A floor's castings are what the scout's plan uses, plus three on the first floor, two down to the
  fourth and one below that. The scout gives up on a plan that leaves it with a load that it can neither
  lift nor drop.
- The way that `W` shows may begin by getting rid of what I brought, or by spending a spare casting to
  make it harmless.
- The last floor's stairs only take me while I hold the Sunstone. If it or any stairway is lost, I
  have to take that back or start the floor over.

**Things**
- The whole floor is shown and can be inspected, but the spell and throws only reach what's in sight.
  Sight has no range, and only an opaque wall, door or gate blocks it. After a death, I see from
  where I died.
- A wall, door or gate is hurt, moved, swept along and quenched like anything else. While it stands,
  it keeps water out of its cell, and shelters what's behind it from floods and blasts. Being a wall
  can't be swapped.
- Ground is hurt and heated like anything else, but it's fixed, so nothing moves it. Ground that gives
  way counts as broken, so it explodes if it's explosive. What falls or sinks doesn't.
- I hold one thing at a time. Picking up another leaves the first where I stood.
- A load that becomes too heavy is dropped at once into a free cell beside its holder, even one with no
  ground. With no room, its holder keeps it, and can do anything but throw it. At the end of each turn
  it's dropped if there's room by then, and otherwise strikes its holder, with its weight as the force.
  That blow knocks nothing back, but has its heat and recoil. While I'm massive, a move takes two turns
  and so two blows.
- Whatever catches fire from a blaze beside it, or from its own heat, only burns and spreads it from
  the next turn. Otherwise, things that act in the same turn do so in a fixed order that isn't shown.
- A throw at a neighbor strikes it without leaving my hand.
- A step that would make me fall asks first, unless it's being put back. Nothing else that's fatal asks.

**Minds**
- Whatever has a mind is struck when it's walked into, however light it is.
- A monster spends a turn noticing me, from up to seven cells away. Once it has lost sight of me, it
  gives up after ten turns, or on reaching where it last saw me. It never walks off an edge, but it
  trusts any bridge.
- A mind in something that's held, or laid as ground, can't move it. Mine can still wait and cast.

**Moves and the score**
- A move is a step, wait, throw or swap that the game accepted, with all that followed in its turn or
  turns. A new one forgets the moves to put back even if it's the same as the next of them.
- Starting over while I'm dead doesn't count as a restart. It does once I've taken back the death.
- With nothing to take back or put back, the key says why. In the log, a refused `u` leaves the log
  open, and `U` does nothing. While a cursor, a question, a help page or the way is showing, both are
  like any other key that has no use there.

**Chains**
- A line names a changed property only if the law would have answered differently without that
  change. Where either of two would have been enough, it names the earlier. A blow, a fall, a flood,
  or a burn or fire from a blast or another thing also names whatever last moved the thing, and a sweep
  whatever has cleared its way since the flood began. A swap names the changes that gave it its two values.
- Each blow or drop of a load leads back to the swap that made it too heavy, and a drop also to whatever
  has made room since.
- Walking isn't logged. What a monster does is put down to its noticing me, and to whatever has opened
  its way, quickened it or freed it since. Noticing names whatever opened its view.
- If a thing in a hunter's way is destroyed, moved, or loses or gains a mind, all that the hunter does
  from then on names that, whether it was walking, stuck or yet to notice me. It doesn't if it would have
  reached me with the thing back in its place, by going around or shoving it aside, supposing that I
  stood still and nothing else happened. Nor does it name another hunter that was after me, and went more
  than ten turns before this chase began. It always names the end of a wall, door or gate whose place it
  walks through, and a change that lets it lift or push what's in its way.
- A chain names what set things going, and not what failed to stop them. So it leaves out a wall that's
  no longer there to shelter me, a swap that kept a monster from walking out of danger, and one that only
  steered a monster that was already on the move. It needn't name a swap that only kept my killer alive,
  or let a monster that was still hunting me see me again. Nor does it say what let me go somewhere or
  see something, since what I do is my own choice.
- The log covers the current attempt at the current floor. A property that's back as the thing was made
  gets no line about upstairs. A chain names such a line if the original value would have given another
  answer, and goes no further back. `u` on it is refused.

**Saves**
- A resumed game opens on the map, with the log as I left it. A cursor, a question or a page that
  was open isn't saved.
- Only one copy of the game can use the save at a time.
- The offer to start a save's floor over names its dungeon and floor, and accepting it counts no restart.
  With no terminal to ask on, the save is refused. Ctrl-C and Ctrl-Z aren't answers to that or to the
  question about another save, and interrupt and suspend the game.
- A file that can't be read as a save, or that's for another dungeon than `--seed` names, is refused
  with no question, and left alone. But if it's still JSON, and only the moves to put back can't be
  read, I get the offer.
- A save is the game's own if it has the same bytes. So an earlier copy of this very game counts as another
  save, and `--new` only replaces what was there as it started. `y` replaces whatever is there by then.
- While another save is there, the bottom line says so in place of the keys, and saving resumes once it's
  gone. Ctrl-C and signals leave it alone without asking, and say that my game wasn't saved.
- Older saves are checked less. One from before take-backs has none counted, and is only checked by where
  its moves lead, while a later one also gets the offer if its moves have become others that lead there
  too. One from before there were fingerprints is only checked by where I stand and the log's length.
  It's never resumed if a load had no room to drop on its floor, since that used to crush the holder.
