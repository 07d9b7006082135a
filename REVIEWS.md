# Reviews

## 2027-01-06, at 73e17b0
One bug, in saving. None found in the laws, the floors, taking back or carrying a thing down.

### Bug: a running game writes over a different save, with no warning
**Input.** With no save to begin with:
1. Run `tmp/main --seed 42`, press Enter and `.`, and leave it running.
2. Remove the `swapper` folder that has the save, as someone might who's told that "the game is already
   running somewhere else" and can't find where.
3. In a second terminal, run `tmp/main --seed 7`, and press Enter, `...` and `q`. Dungeon 7 is now saved.
4. In the first terminal, press `.` and `q`.

**The right answer.** The game in dungeon 7 isn't lost unless I ask. Rule 6 in NOTES.md says that "a save
is never written over unless I ask", and NOTES.md also says that only one copy can use the save at a time.

**What it did.** Both copies ran, and both exited with 0 and no message. The file held dungeon 42, and the
game in dungeon 7 was gone.

One copy is enough, too. While playing floor 2, I moved a backup from floor 8 over `save.json`. The next
`.` replaced the backup with floor 2, and nothing was said.

### For the owner to decide
README.md or NOTES.md names the first three as gaps.
- **A thing can stay behind although there's an easy way with it.** On floor 7 of dungeon 3112, a brazier
  with a hunting mind is left behind. Yet after one opening move, the scout's own plan gets through with
  it brought: swap brittleness between the flagstone just north of you and the oil flask two north and one
  west. I set that arrival up, and didn't reach it by play. It's rare: 4 of 100,000 random things stayed
  behind, each of them stout, hunting, and hot or blazing.
- **One wrong letter in the carried thing costs the whole game.** With `"rock"` changed to `"rpck"` in a
  save on floor 3, the game exits and suggests only `--new`, though the dungeon, floor and score can all
  be read. With the rock's health changed instead, it offers floor 3.
- **A damaged floor number or score is believed.** With `"depth":3` changed to `1`, the game offers
  floor 1, and `y` replaces the save. With `"deaths":0` changed to `9`, `y` keeps nine deaths. The question
  shows the floor, but not the score.
- **Quitting doesn't notice that the save is gone.** Remove `save.json` during play, and press `q` with no
  further move. The game exits with 0, and nothing is saved.
- **Memory grows ever faster while the log fills.** Waiting among monsters that couldn't hurt me took 34 MB
  after 5,000 waits, 82 MB after 10,000 and 159 MB after 15,000. `u`, the log and resuming stayed quick.

### What was tried
In the built program, on a terminal:
- All of dungeon 42 by its keys, to the ending. After each floor I quit, resumed, took back, put back and
  started over, and the screen came back the same. `W` twice in a row.
- Closing the terminal just after a move, a second copy, and the largest and smallest seeds.
- Saves that were empty, cut short, doubled or altered, and ones removed or replaced during play.
- Links. A linked folder works, and a `save.json` that links out of its folder is refused with a message.

Through a caller that isn't committed, with no panic in the game's code:
- About 180,000 bursts of random play, from points along the ways through 6,000 generated floors. Nothing
  was left unsupported, and each of the 6,000 or more saves that I sampled came back exactly. I read 25
  chains behind deaths, and the kinds of line that had no cause.
- 100,000 random things carried onto 4,000 floors. The longest search for a way took 2.1 s.
- 4,700 saves with a forged carried thing, such as a stairway, or one with no health or with my mind. None
  was accepted.
- About 150,000 random keys, while resizing between 1 by 1 and 200 by 60.
