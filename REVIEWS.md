# Reviews
These are as they were written. The three bugs have since been fixed, and so has losing the game when its
save or folder is removed.

## 2027-01-06, at 3f84963
A second look, mainly at what the log's chains leave out. Two bugs, both there. The bug in saving, from the
review below, is still open.

To open floor F of dungeon D, put this in `save.json` with those numbers, run `tmp/main` and press `y`:
`{"seed":D,"depth":F,"actions":[],"tally":{},"position":{"x":0,"y":0},"logged":0}`

### Bug: the chain behind my death leaves out the swap that let the killer reach me
**Input.** On floor 3 of dungeon 568:
1. Type `lllllllllj`. I'm beside a boulder that blocks the doorway, and a goblin beyond it notices me.
2. Type `c@lc@hhjcb`, which swaps brittleness between the boulder and the wax candle.
3. Press `.` until I'm dead. The goblin walks up, breaks the soft boulder, comes through and kills me.
4. Press Enter for the chain.

**The right answer.** The chain leads back to the swap. Without step 2, I still have 20 health after 100
waits. SPEC.md and rule 4 promise that I can follow my death back to what started it, and NOTES.md puts
what a monster does down to "whatever has opened its way". It excuses a swap "that only steered a monster
that was already on the move", but this one opened the only way. With ten waits before step 2, the game
does name the swap.

**What it did.** The whole chain was "You die", the goblin's ten blows at me, and "The goblin (hunting)
notices you". It had neither the swap, nor the blows at the boulder, nor its breaking.

The same happens when another monster is what's in the way. On floor 2 of dungeon 917, type `kkkkkllkk`,
and then `cjjjjjjjhjccb` to make the rat fragile, and wait. The rat shatters, and the goblin behind it
kills me. The chain names the rat's noticing me, but not the swap or the shattering. Without the swap,
I'm unhurt after 100 waits.

### Bug, minor: a fire that a blast starts doesn't name what put the thing there
**Input.** On floor 4 of dungeon 921, type
`chhhhhhhhjckhkhkchkkkkkhkkkkclljljclllklklkcwkkkkklthhhhhhhhhhktjchhhhhhhhhhhhkccm...`. I throw the
driftwood, and later an oil flask explodes near where it landed. Then type `mkkkkk` and Enter, for the
chain behind "The blast ignites the driftwood (flammable)".

**The right answer.** It has "You throw the driftwood (light)". NOTES.md says that "a blow, a fall, a burn
or a flood also names whatever last moved the thing".

**What it did.** It left the throw out, though "The blast hits the driftwood", two lines before, names it.

### For the owner to decide
NOTES.md names the first two as gaps.
- **A swap that kept my killer alive isn't in the chain.** On floor 4 of dungeon 730, type `kkhhhhhhhhhhh`
  and wait. The skeleton shatters by its own blows, and I have 14 health. If I type `cclklkcb` before
  waiting, which makes it sturdy, it kills me, and the chain has only its blows and its noticing me.
- **Nor is a swap that lets a hunter see me again.** On floor 2 of dungeon 217, `kkkkkhkkkcklkchhjccjj`
  makes me clear, and the rat doesn't find me in 100 waits. If I go on with `cckklklklkcc.` instead, which
  makes me opaque, it hits me, and the chain has only its first noticing me.
- **If the save's folder is removed during play, the game doesn't make it again.** It does warn that
  saving has failed, but `q` then quits with no question, exits with 1, and the game is lost.

### What was tried
Through a caller that isn't committed:
- Random swaps and throws on about 5,500 generated floors, each followed by waiting, and played beside the
  same game without it. I looked for deaths and lines that only came with it and didn't lead back to it.
  That found 164 such deaths, of which I read about 25. Every case above was then seen in the built program.

In the built program, with no bug:
- Keys typed in one burst after `q`, Ctrl-C or an answer to the offer of a floor. Pasted text, function
  keys, and bytes that aren't UTF-8.
- SIGTERM, SIGHUP, SIGINT and SIGQUIT just after a move, which lost nothing. SIGKILL with a key held down,
  which lost the last 3 of 150 moves.
- All 2,328 flips of one bit in a save that had a swap and a move to put back, with no terminal. The file
  was always left alone. Those that weren't called damaged only changed the name of `fingerprint` or of a
  count that was 0.
- Odd values of `TERM`, `LANG`, `HOME` and `XDG_STATE_HOME`, a terminal of 0 by 0, and a `save.json` that's
  a folder or a link inside its folder. With a named pipe there, the game waits and shows nothing.

## 2027-01-06, at 73e17b0
One bug, in saving. None found in the laws, the floors, taking back or carrying a thing down.

### Bug: a running game writes over a different save, with no warning
**Input.** With no save to begin with:
1. Run `tmp/main --seed 42`, press Enter and `.`, and leave it running.
2. Remove the `swapper` folder that has the save, as someone might who's told that "the game is already
   running somewhere else" and can't find where.
3. In a second terminal, run `tmp/main --seed 7`, and press Enter, `...` and `q`. Dungeon 7 is now saved.
4. In the first terminal, press `.` and `q`.

**The right answer.** The game in dungeon 7 isn't lost unless I ask. Rule 6 in NOTES.md says that "a save
is never written over unless I ask", and NOTES.md also says that only one copy can use the save at a time.

**What it did.** Both copies ran, and both exited with 0 and no message. The file held dungeon 42, and the
game in dungeon 7 was gone.

One copy is enough, too. While playing floor 2, I moved a backup from floor 8 over `save.json`. The next
`.` replaced the backup with floor 2, and nothing was said.

### For the owner to decide
README.md or NOTES.md names the first three as gaps.
- **A thing can stay behind although there's an easy way with it.** On floor 7 of dungeon 3112, a brazier
  with a hunting mind is left behind. Yet after one opening move, the scout's own plan gets through with
  it brought: swap brittleness between the flagstone just north of you and the oil flask two north and one
  west. I set that arrival up, and didn't reach it by play. It's rare: 4 of 100,000 random things stayed
  behind, each of them stout, hunting, and hot or blazing.
- **One wrong letter in the carried thing costs the whole game.** With `"rock"` changed to `"rpck"` in a
  save on floor 3, the game exits and suggests only `--new`, though the dungeon, floor and score can all
  be read. With the rock's health changed instead, it offers floor 3.
- **A damaged floor number or score is believed.** With `"depth":3` changed to `1`, the game offers
  floor 1, and `y` replaces the save. With `"deaths":0` changed to `9`, `y` keeps nine deaths. The question
  shows the floor, but not the score.
- **Quitting doesn't notice that the save is gone.** Remove `save.json` during play, and press `q` with no
  further move. The game exits with 0, and nothing is saved.
- **Memory grows ever faster while the log fills.** Waiting among monsters that couldn't hurt me took 34 MB
  after 5,000 waits, 82 MB after 10,000 and 159 MB after 15,000. `u`, the log and resuming stayed quick.

### What was tried
In the built program, on a terminal:
- All of dungeon 42 by its keys, to the ending. After each floor I quit, resumed, took back, put back and
  started over, and the screen came back the same. `W` twice in a row.
- Closing the terminal just after a move, a second copy, and the largest and smallest seeds.
- Saves that were empty, cut short, doubled or altered, and ones removed or replaced during play.
- Links. A linked folder works, and a `save.json` that links out of its folder is refused with a message.

Through a caller that isn't committed, with no panic in the game's code:
- About 180,000 bursts of random play, from points along the ways through 6,000 generated floors. Nothing
  was left unsupported, and each of the 6,000 or more saves that I sampled came back exactly. I read 25
  chains behind deaths, and the kinds of line that had no cause.
- 100,000 random things carried onto 4,000 floors. The longest search for a way took 2.1 s.
- 4,700 saves with a forged carried thing, such as a stairway, or one with no health or with my mind. None
  was accepted.
- About 150,000 random keys, while resizing between 1 by 1 and 200 by 60.
