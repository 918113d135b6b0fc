# Notes

## Rules that must always hold
1. Each layer of a potato cooks by the heat that reached it, and heat gets there only through the
   layers around it. Cooking never reverses. Resting follows these same rules, so once a potato is
   on a plate or in the dirt, how it cuts open doesn't depend on when supper ends.
2. A hand drops its potato only after the player has seen its gauge full, with or without colors.
   On a terminal that keeps up, making sure of that never slows the game.
3. No potato reaches a plate without being tossed.
4. A buried potato stays in its patch until it's dug, and one on a plate or in the dirt stays there.
   Every potato appears exactly once in the final count.
5. Raking neither makes nor loses embers, and the fire only ever dies down.
6. The pit gives away nothing about a potato until the player probes on or beside it.
7. Any heat that the pit or a remark gives for a potato's heart was read with the stick within 2° of
   that heart.
8. A picky score is exactly the sum of the five friends' points. Each comes only from that friend's
   order, their own rested potato, its place, and its heat when supper ended.
9. With the same seed and the same play, the fire, the potatoes and the hands behave the same in
   both kinds of supper.
10. Time that passes by w does just what the same time would have done by the clock: to the fire,
    the potatoes, the readings, the palms and the score.
11. With any number of colors, ash that's hot enough to cook well looks hotter than cool ash.

## Other rules
These are the ones that neither SPEC.md nor README.md gives.

### At the fire
- A bigger potato takes longer to heat through.
- A patch holds only so many embers, and the rake leaves behind what doesn't fit. One big heap
  outlasts several thin ones.
- Digging lets the heat out whether or not a potato is there.
- While the stick is more than 2° from a potato's heart, the remark gives only the potato's size and
  the ash's heat, and says that the stick is still settling. The potato's mark is the last reading
  that counted. The numbers of lumps stay up to date.

### On a walk
- Ada's plate is the nearest, and Esme's the farthest.
- The hotter a potato's skin, the faster it heats the palm. Hot ash clings even to a cold one, so no
  palm lasts the whole walk.
- A catch never misses. With a full gauge the player stops walking.
- After blowing, the player needs 1.5 s to breathe in.
- A toss is hasty if it comes fewer than five steps after the lift or the last toss. The advice that
  follows three in a row stays until five steps pass without a toss or the walk ends. A key that's
  pressed while the potato is in the air isn't a toss.

### Time
- Time stops during the help, on a terminal that's too small, frozen or isn't taking output, and
  from the first lift of a sitting until the first toss.
- A press of w passes all five seconds on a walk that reaches its plate in that time. If supper ends
  first, so does the wait. A press that does nothing isn't kept for later. For w, a frozen terminal
  is back 50 ms after it has caught up, or a round trip more if it blocked a frame, and a press
  during a delay too short to be a freeze counts.
- A terminal is frozen while an answer is half a second later than its quickest, or once one frame
  has taken it half a second or more. If it stops answering for good, time stays stopped, and q
  still quits at once.
- The 0.45 s before a drop is measured by the terminal's answers. So on a link the gauge shows full
  for a round trip longer, and a toss in the 0.45 s counts. Any silence of more than a tick starts
  that time again, but only four times in one warning if the silence is under half a second.
- Before it quits or suspends, the game waits for the answers that are on their way, unless the
  terminal is frozen. Keys that come before those answers are lost.

### At the table
- Resting takes none of the player's time, and can burn a layer. The rings, words, comments and
  score all give the rested potato.
- The last screen shows the seed, with "picky" beside it for a picky supper.
- After the count, n takes the next seed. The fire that n or k lights starts at once, without the
  help. Before then neither key does anything.

### Colors
- With fewer than 256 colors, or NO_COLOR, the pictures are drawn in shades. In the pit, ash at 140°
  or more is ░ and cooler ash is blank. Embers are █, the stones and a found potato are ▒, and a
  mark has a clear strip to itself.
- In 256 colors, a patch's ash is gray below 140°, dark red from there, and bright red from 220°.
  Embers are yellow, a found potato is tan with dark letters, and a number of lumps has a dark cell
  to itself.
- In both, every patch shows its ash and any embers, whatever is on it.

### At a picky supper
- With seed 0, Ada to Esme order fluffy, crispy, fluffy, charred, crispy. Negative seeds follow the
  same cycle as the others. So n repeats the orders once, where the largest seed wraps around.
- The list of friends shows the order in place of "hungry", and "hot" or "not hot" in place of
  "served", with no number. A plate can turn hot as well as cool.
- The stick may hide the initial on a potato.
- The last screen gives each friend's order and points, and whether their plate was hot.
- The verdict is the one that half the score, rounded down, gets at an ordinary supper.
- A plate's comment is the first that fits: "Heavenly!" for 10 points, "Bit cold." if all five
  layers are as ordered, "Crunchy..." if any is raw, "Too burnt!" if one that should be fluffy is
  burnt, and else "Too pale!".
