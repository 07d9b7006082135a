# Notes

## Open questions
None.

## Rules that must always hold
1. Every floor has a way through from the moment that I arrive, using only what's lying there and the
   castings that it gives me. I can still waste those and get stuck, so any floor can be started over.
2. A swap trades the one property that I chose between two things that I can see, changes nothing
   else about them, and costs exactly one casting. With no castings left, there's no swap.
3. Monsters, objects, walls and I obey the same rules. What happens to a thing depends on its
   properties, and never on what it's called. That includes what a load does to its holder, which
   follows the same law as any blow.
4. Nothing is hurt or destroyed without a line in the log, and I can follow any line back, cause by
   cause, to what started it. Above all, I can do that for my own death. A chain names a change only
   if it mattered.
5. A move that the game refuses costs me nothing.
6. When I come back to a saved game, it's exactly as I left it. No other game is ever passed off as
   that one, and a save is never written over unless I ask. Quitting never loses my game without
   telling me. I can take back and put back just what I could before.
7. After a take-back, the game is exactly as it was before those moves, and goes on as if I'd never
   made them. Only the score and the moves to put back differ.
8. Putting back all that I took back gives exactly the game that I had, with only the take-backs added
   to the score.
9. No mix of taking back, putting back and quitting lowers a count in the score, or gives me a game
   that plain moves from the floor's start couldn't reach.
10. A thing that arrives with me has exactly the properties and health that it had on the stairs, and
    there's only ever one of it.
11. A dungeon's number gives the same floors whatever I bring: the same rooms, things, monsters and
    castings.

## Other rules
The help pages and the inspect cards give the laws themselves. Besides those:
- Only the score and what I'm holding are carried down the stairs. I arrive with full health, my own
  properties and that floor's castings. The thing is still marked as changed, on the map and for each
  property on its card.
- If the scout finds no way through with the thing that I bring, it stays behind, and the bottom line says
  why. The scout doesn't try everything, so a way may exist even then.
- A thing that's too heavy for my own weight is still in my hands when I arrive. I can't throw it, and
  it's dropped in my first turn, unless that move is a swap that lets me lift it.
- The way that `W` shows starts as I arrived, with what I brought. It may begin by getting rid of that,
  or by spending a spare casting to make it harmless. It keeps 8 health, unless the scout has looked for
  such a way and found none.
- A floor's castings are what the scout's plan uses, plus three on the first floor, two down to the
  fourth and one below that. The scout gives up on a way that takes it below 8 of its 20 health,
  or leaves it with a load that it can neither lift nor drop. But an empty-handed way is kept even if its
  very last move costs more, by a blast that throws the scout onto the stairs, since floors may not change.
- The whole floor is shown and can be inspected, but the spell and throws only reach what's in sight.
  Sight has no range, and only an opaque wall, door or gate blocks it. After a death, I see from
  where I died.
- A wall, door or gate is hurt, moved, swept along and quenched like anything else. While it stands,
  it keeps water out of its cell, and shelters what's behind it from floods and blasts. Being a wall
  can't be swapped.
- Ground is hurt and heated like anything else, but it's fixed, so nothing moves it.
- I hold one thing at a time. Picking up another leaves the first where I stood.
- A load that becomes too heavy is dropped at once into a free cell beside its holder, even one with no
  ground. With no room, its holder keeps it, and can do anything but throw it. At the end of each turn
  it's dropped if there's room by then, and otherwise strikes its holder, with its weight as the force.
  That blow knocks nothing back, but has its heat and recoil. While I'm massive, a move takes two turns
  and so two blows. Each blow or drop leads back to the swap that made the load too heavy, and a drop
  also to whatever has made room since.
- Whatever has a mind is struck when it's walked into, however light it is.
- Ground that gives way counts as broken, so it explodes if it's explosive. What falls or sinks doesn't.
- Whatever catches fire from a blaze beside it, or from its own heat, only burns and spreads it from
  the next turn. Otherwise, things that act in the same turn do so in a fixed order that isn't shown.
- A throw at a neighbor strikes it without leaving my hand.
- A step that would make me fall asks first. Nothing else that's fatal does.
- A monster spends a turn noticing me, from up to seven cells away. Once it has lost sight of me, it
  gives up after ten turns, or on reaching where it last saw me. It never walks off an edge, but it
  trusts any bridge.
- A mind in something that's held, or laid as ground, can't move it. Mine can still wait and cast.
- The last floor's stairs only take me while I hold the Sunstone. If it or any stairway is lost, I
  have to take that back or start the floor over.
- A death costs only a count. Deaths, restarts, take-backs and peeks at the way are unlimited, and the
  ending counts them.
- A move is a step, wait, throw or swap that the game accepted, with all that followed in its turn or
  turns. I can take moves back as far as the start of this attempt at the floor, but not up the stairs,
  and not once I've won.
- Each press of `u` that takes something back counts one take-back, however far it goes. The moves,
  castings and deaths that I took back stay counted, and putting a move back counts nothing. Starting
  over after I've taken back a death counts as a restart, since I'm alive.
- A new move forgets the moves to put back, even if it's the same move, and so does starting the floor
  over. Nothing else does. A step that falls doesn't ask again when it's put back.
- With nothing to take back or put back, the key says why and changes nothing. In the log, a refused
  `u` leaves the log open, and `U` does nothing. While a cursor, a question, a help page or the way is
  showing, both are like any other key that has no use there.
- A line names a changed property only if the law would have answered differently without that
  change. Where either of two would have been enough, it names the earlier. A blow, a fall, a flood,
  or a burn or fire from a blast or another thing also names whatever last moved the thing, and a sweep
  whatever has cleared its way since the flood began. A swap names the changes that gave it its two values.
- Walking isn't logged. What a monster does is put down to its noticing me, and to whatever has opened
  its way, quickened it or freed it since. Noticing names whatever opened its view.
- If a thing in a hunter's way is destroyed, moved, or loses or gains a mind, all that the hunter does
  from then on names that, whether it was walking, stuck or yet to notice me. It doesn't if it would have
  reached me with the thing back in its place, by going around or shoving it aside, supposing that I
  stood still and nothing else happened. Nor does it name another hunter that was after me, and went more
  than ten turns before this chase began. It always names the end of a wall, door or gate whose place it
  walks through, and a change that lets it lift or push what's in its way.
- A chain names what set things going, and not what failed to stop them. So it leaves out a wall that's
  no longer there to shelter me, a swap that kept a monster from walking out of danger, and one that only
  steered a monster that was already on the move. It needn't name a swap that only kept my killer alive,
  or let a monster that was still hunting me see me again. Nor does it say what let me go somewhere or
  see something, since what I do is my own choice.
- The log covers the current attempt at the current floor. It opens with a line for each property of what
  I brought that isn't as the thing was made, which says that it was changed upstairs. A chain names that
  line if the original value would have given another answer, and goes no further back. `u` on it is
  refused.
- A resumed game opens on the map, with the log as I left it. A cursor, a question or a page that
  was open isn't saved.
- A save holds the seed, what I held on the stairs, the moves on the current floor and the moves to put
  back. If those no longer lead where they did, because they're damaged or the floors or laws have
  changed, the game opens by naming its dungeon and floor, and offering to start that floor over. `y`
  does so, with empty hands, the saved score and no restart counted. Any other key refuses the save and
  leaves it alone, and so does having no terminal. Ctrl-C and Ctrl-Z interrupt and suspend there, as
  they do in play.
- A file that can't be read as a save, or that's for another dungeon than `--seed` names, is refused
  with no question, and left alone. But if it's still JSON, and only the moves to put back can't be
  read, I get the question. Only one copy of the game can use the save at a time.
- A save from before take-backs resumes with none counted, and its moves can be taken back. It's only
  checked by where they lead. A later one also gets the question if other moves would lead there too.
- While the game can't be saved, play goes on, and the top of the screen says so. If that's because
  another save is there, the bottom line says so in place of the keys, and saving resumes once it's gone.
- A save is the game's own if it has the same bytes. So an earlier copy of this very game counts as another
  save, and `--new` only replaces what was there as it started. `y` replaces whatever is there by then.
- With another save there, Ctrl-C and signals ask nothing. They leave it alone, say that my game wasn't
  saved, and exit as they always do.
- A save from before there were fingerprints is only checked by where I stand and the log's length. It's
  never resumed if a load had no room to drop on its floor, since that used to crush the holder.
