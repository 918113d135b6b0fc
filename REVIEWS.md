# Reviews

## 2027-01-07, at 3096504

### Bug: without colors, supper goes on behind a frozen terminal, and a potato is dropped unseen
**Input.** Run `NO_COLOR=1 tmp/main --seed 7` in a local tmux of 80 by 24. Press Space, Up and Enter,
and then Space to toss. After 1.5 s, with the gauge at 10 of 20, freeze the terminal for 5 s: send
the tmux server SIGSTOP, and then SIGCONT. A bare pty that isn't read for 5 s shows the same, also
with `TERM=xterm` in place of NO_COLOR.

**The right answer.** The potato is still in the hand, with time to toss it. SPEC.md and rule 3 in
NOTES.md allow a drop only after the player has seen a full gauge, and NOTES.md says that time stops
on a terminal that isn't taking output. In color, the same steps leave the gauge at 12 of 20.

**What it did.** The screen went from a half-full gauge straight to "Ow! Bo's potato rolls away into
the dirt." All nine warning frames came within 0.01 s of the terminal's return. README.md warns of
a link that holds frames back, as ssh can, but this needs no link, and NO_COLOR is what it suggests
for a slow one.

The pit does the same. With seed 7, press Space, Up and Space to probe Bo's potato, on a pty that
then isn't read:

| While it's frozen | The heart afterward, in color | With NO_COLOR |
|-|-|-|
| 30 s pass | 15° | 45° |
| w is pressed six times, in 4 s | 15° | 104° |

### For the owner to decide
- **w on a walk** (the open question in NOTES.md). It never dropped a potato itself. But it jumps to
  a gauge that's one tick from full, and the potato falls half a second later unless it's tossed.
  So one stray w, as from a player who was tapping it just before Enter, can cost a potato.
- **A link that holds frames back** (named in README.md) can cost a potato as the bug above does.
  I tried only a local terminal. The pit sent about 620 KB a second in true color, and 430 KB in
  256 colors.

### Tried, and found right
All on the built program in a pty, except for the last item.
- The ticket's cases 1 to 3, then k. Bursts of 500 and 2,000 presses of w, and w in the air.
- The nine frames of warning, with and without color, across a pause, a small terminal, Ctrl-Z,
  SIGSTOP of the game, output stopped by flow control for 0.4 s and 3 s, and w. In color, also
  across a terminal that isn't read.
- 24 suppers of random keys, of both kinds, with and without color. None panicked, each count had
  every friend once, and each score matched one worked out from the words on the last screen.
- The largest and smallest seeds, and n after them. Bad arguments, and no terminal. Sizes from 0 by
  0 to 400 by 120, and one short of 80 by 24 each way.
- In a test: every order can be met for every size of potato, in steady ash at 180°, 220° and 260°,
  with about 10 s or more in which to lift it. One lifted at 90° is all fluffy. Left alone, the
  fires of seeds 0 to 99 last from 196 to 232 s.

## 2027-01-07, a second review, at 75905ae
The code is the same as above, so that bug is still open.

### Bug: in 256 colors, ash that's right for cooking is as gray as cool ash
**Input.** Run `env -u COLORTERM TERM=xterm-256color tmp/main --seed 7` at 80 by 24. Press Space,
and then w twelve times. Look at these patches, and then probe each for its heat. I saw the same in
a bare pty and in tmux.

| Patch, from the start | The stick reads | Its 36 pixels |
|-|-|-|
| one left, two down | 195° | 19 of #303030, 14 of #3a3a3a, and 3 embers |
| one left, one down | 116° | 24 of #303030, and 12 of #3a3a3a |
| three left, two down | 63° | 36 of #303030 |

**The right answer.** Ash near 180°, where the help sends the player, looks hotter than cool ash.
README.md says that the pit shows heat, and that the game "looks best with 256 colors or more". The
owner had this same gap mended for terminals without colors (the ticket in f7e69c4). On the same
screen, true color gives the first patch a red glow, and NO_COLOR shades it ░ and leaves the other
two blank.

**What it did.** All three have the same one or two dark grays. Eight patches were between 175° and
197°, and none had any red in its ash. But for five pixels at most, all the red ash was in the four
patches at 223° or more, which burns a skin. So the glow points to ash that's too hot, and the pit
says less than it does with no colors at all. The stick still reads true, and embers still show.

### For the owner to decide
- **In color too, a frozen terminal can shorten the warning,** by the two or three frames that the
  pty holds. Frozen for 4 s with the gauge at 19 of 20, it showed the full gauge for 0.35 to 0.39 s
  afterward, in place of 0.45 s. No potato fell unseen in 16 such freezes, at gauges from 3 to 20,
  in true color and in 256 colors.

### Tried, and found right
All on the built program in a pty.
- The ticket's cases 4 to 7. The first w after a frozen terminal counts.
- From the picky ticket (3d7f29b): a plate that turns hot and cools again, a raw one, an all-burnt
  one and a dropped one, with their points and comments.
- The fire dying during a walk. Digging each patch twice, and dropping all five. A pause and stray
  keys during the cutting, and n and k twice over.
- The clock: 20 s cooks Bo's potato just as four presses of w do, also with a key repeating 30 or
  200 times a second, and at 300 by 90.
- Under a shell: Ctrl-Z and then bg, and a terminal that shrinks or grows while the game is
  suspended. A terminal that's closed in each scene, four signals during a walk, and pipes in and out.
- A paste, a mouse report, a terminal's reply, function keys, Alt, Esc and text that isn't ASCII.
- Thirteen mixes of TERM, COLORTERM, NO_COLOR and LANG each draw the pit in colors or in shades.
  In 256 colors, raw, fluffy and burnt flesh look different.
