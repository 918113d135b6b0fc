# Reviews

## 2027-01-07, at 3096504

### Bug: without colors, supper goes on behind a frozen terminal, and a potato is dropped unseen
**Input.** Run `NO_COLOR=1 tmp/main --seed 7` in a local tmux of 80 by 24. Press Space, Up and Enter,
and then Space to toss. After 1.5 s, with the gauge at 10 of 20, freeze the terminal for 5 s: send
the tmux server SIGSTOP, and then SIGCONT. A bare pty that isn't read for 5 s shows the same, also
with `TERM=xterm` in place of NO_COLOR.

**The right answer.** The potato is still in the hand, with time to toss it. SPEC.md and rule 3 in
NOTES.md allow a drop only after the player has seen a full gauge, and NOTES.md says that time stops
on a terminal that isn't taking output. In color, the same steps leave the gauge at 12 of 20.

**What it did.** The screen went from a half-full gauge straight to "Ow! Bo's potato rolls away into
the dirt." All nine warning frames came within 0.01 s of the terminal's return. README.md warns of
a link that holds frames back, as ssh can, but this needs no link, and NO_COLOR is what it suggests
for a slow one.

The pit does the same. With seed 7, press Space, Up and Space to probe Bo's potato, on a pty that
then isn't read:

| While it's frozen | The heart afterward, in color | With NO_COLOR |
|-|-|-|
| 30 s pass | 15° | 45° |
| w is pressed six times, in 4 s | 15° | 104° |

### For the owner to decide
- **w on a walk** (the open question in NOTES.md). It never dropped a potato itself. But it jumps to
  a gauge that's one tick from full, and the potato falls half a second later unless it's tossed.
  So one stray w, as from a player who was tapping it just before Enter, can cost a potato.
- **A link that holds frames back** (named in README.md) can cost a potato as the bug above does.
  I tried only a local terminal. The pit sent about 620 KB a second in true color, and 430 KB in
  256 colors.

### Tried, and found right
All on the built program in a pty, except for the last item.
- The ticket's cases 1 to 3, then k. Bursts of 500 and 2,000 presses of w, and w in the air.
- The nine frames of warning, with and without color, across a pause, a small terminal, Ctrl-Z,
  SIGSTOP of the game, output stopped by flow control for 0.4 s and 3 s, and w. In color, also
  across a terminal that isn't read.
- 24 suppers of random keys, of both kinds, with and without color. None panicked, each count had
  every friend once, and each score matched one worked out from the words on the last screen.
- The largest and smallest seeds, and n after them. Bad arguments, and no terminal. Sizes from 0 by
  0 to 400 by 120, and one short of 80 by 24 each way.
- In a test: every order can be met for every size of potato, in steady ash at 180°, 220° and 260°,
  with about 10 s or more in which to lift it. One lifted at 90° is all fluffy. Left alone, the
  fires of seeds 0 to 99 last from 196 to 232 s.
