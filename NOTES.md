# Notes

## Rules that must always hold
1. Each layer of a potato cooks by the heat that reached it, and heat gets there only through the
   layers around it. That holds in resting too.
2. Cooking never reverses, even in resting.
3. A hand drops its potato only after I've seen its gauge full, with or without colors.
4. No potato reaches a plate without being tossed.
5. Every buried potato appears exactly once in the final count.
6. Raking neither makes nor loses embers, and the fire only ever dies down.
7. A buried potato stays in its patch until it's dug, and one on a plate or in the dirt stays there.
8. The pit gives away nothing about a potato until I probe on or beside it.
9. Any heat that the pit or a remark gives for a potato's heart was read with the stick within 2° of
   that heart.
10. Once a potato is on a plate or in the dirt, how it cuts open doesn't depend on when supper ends.
11. A picky score is exactly the sum of the five friends' points. Each comes only from that friend's
    order, their own rested potato, its place, and its heat when supper ended.
12. With the same seed and the same play, the fire, the potatoes and the hands behave the same in
    both kinds of supper.
13. Time that passes by w does just what the same time would have done by the clock: to the fire,
    the potatoes, the readings, the palms and the score.
14. On a terminal that keeps up, watching for a freeze changes nothing in how supper plays.
15. With any number of colors, ash that's hot enough to cook well looks hotter than cool ash.

## Other rules
- A potato belongs to one friend and goes to that friend's plate. Ada's is the nearest, and Esme's
  the farthest.
- The hotter a potato's skin, the faster it heats the palm.
- Even a cold potato must be tossed: hot ash clings to every one, so no palm lasts the whole walk.
- A dropped potato stays in the dirt, scores nothing, and is cut open and counted.
- A bigger potato takes longer to heat through.
- A lifted potato goes on cooking from its own heat as it cools. However supper ends, each one on a
  plate or in the dirt first rests in the night air, until no layer is hot enough to cook. That can
  burn a layer, and the player doesn't wait for it.
- The rings, words, comments and score all give the rested potato. One that's still buried is cut as
  it was when supper ended.
- Supper ends when no potato is left buried, the last ember is gone, or the player calls it, but
  never during a walk. The fire burns on during a walk.
- Digging lets half of a patch's heat out, whether or not a potato is there.
- The thermometer lags. While the stick is more than 2° from a potato's heart, the remark gives only
  the potato's size and the ash's heat, and says that the stick is still settling.
- However brief, a probe uncovers its patch at once. A potato's mark is the last reading that
  counted, or "?" if there's none. The numbers of lumps stay up to date.
- A patch holds only so many embers, and the rake leaves behind what doesn't fit. One big heap
  outlasts several thin ones.
- A catch never misses. With a full gauge the player stops walking, and has 0.45 s to toss.
- Time stands just before a drop until the terminal has answered for 0.45 s with the full gauge on
  it. So on a link the gauge shows full for a round trip longer, and a toss in the 0.45 s counts.
- If the terminal is silent for more than a tick in that time, the 0.45 s starts again. That happens
  for every freeze, but only four times in one warning for a silence under half a second.
- A toss is hasty if it comes fewer than five steps after the lift or the last toss. From the third
  hasty toss in a row, the walk advises holding on longer, until five steps pass without a toss or
  the walk ends. A key that's pressed while the potato is in the air isn't a toss.
- After blowing, the player needs 1.5 s to breathe in.
- Time stops during the help, on a terminal that's too small, frozen or isn't taking output, and
  from the first lift of a sitting until the first toss.
- A terminal is frozen while an answer is half a second later than its quickest, or once one frame
  has taken it half a second or more. One that has never answered isn't waited for.
- Before it quits or suspends, the game waits for the answers that are on their way, unless the
  terminal is frozen. Keys that come before those answers are lost.
- Each press of w passes five seconds, even on a walk that reaches its plate in that time. If supper
  ends first, so does the wait, and the cutting starts from the first potato at its usual pace.
- On a walk that won't reach the plate without another toss, w stops one tick before the gauge
  fills, and does nothing more until a toss or the drop. That leaves the usual 0.45 s to toss.
- While time is stopped, and once supper has ended, w does nothing and isn't kept for later. For w,
  a frozen terminal is back 50 ms after it has caught up, or a round trip more if it blocked a
  frame. A press during a shorter delay counts.
- After the count, n takes the next seed and keeps the kind of supper, and k keeps the seed and
  takes the other kind. Either fire starts at once, without the help. Elsewhere k does nothing.
- The last screen shows the seed, with "picky" beside it for a picky supper.
- With fewer than 256 colors, or NO_COLOR, the pictures are drawn in shades. Raw, fluffy and burnt
  flesh never share one.
- In the pit there, ash at 140° or more is ░ and cooler ash is blank. Embers are █, and the stones
  and a found potato are ▒. Every patch shows its ash and any embers, whatever is on it, and a mark
  has a clear strip to itself.
- In 256 colors, a patch's ash is gray below 140°, dark red from there, and bright red from 220°.
  Embers are yellow, and a found potato is tan with dark letters. Here too every patch shows its ash
  and any embers, whatever is on it, and a number of lumps has a dark cell to itself.
- The game needn't be playable in color over a slow link.

In picky suppers alone:
- With seed 0, Ada to Esme order fluffy, crispy, fluffy, charred, crispy. With each next seed,
  everyone takes the following friend's order, and Esme takes Ada's. Seeds five apart have the same
  orders, negative ones too. So n repeats the orders once, where the largest seed wraps around.
- The list of friends shows the order in place of "hungry", and "hot" or "not hot" in place of
  "served", with no number. A plate can turn hot as well as cool. The walk shows the order too.
- However brief, a probe in a potato names its owner and order, and leaves the owner's initial on
  it, which the stick may hide. The remark counts the burnt layers only while the probe counts.
- What scores is whether a plate is hot at the moment when supper ends, however it ends, before any
  resting. The last screen gives that, and each friend's order and points.
- The verdict is the one that half the score, rounded down, gets at an ordinary supper.
- A plate's comment is the first that fits: "Heavenly!" for 10 points, "Bit cold." if all five
  layers are as ordered, "Crunchy..." if any is raw, "Too burnt!" if one that should be fluffy is
  burnt, and else "Too pale!".
