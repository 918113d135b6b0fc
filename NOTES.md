# Notes

## Open questions
None.

## Rules that must always hold
1. Each layer of a potato cooks by the heat that reached it, and heat gets there only through the
   layers around it. That holds in resting too.
2. Cooking never reverses, even in resting.
3. A hand drops its potato only after I've seen its gauge full.
4. No potato reaches a plate without being tossed.
5. Every buried potato appears exactly once in the final count.
6. Raking neither makes nor loses embers, and the fire only ever dies down.
7. A buried potato stays in its patch until it's dug, and one on a plate or in the dirt stays there.
8. The pit gives away nothing about a potato until I probe on or beside it.
9. Any heat that the pit or a remark gives for a potato's heart was read with the stick within 2° of
   that heart.
10. Once a potato is on a plate or in the dirt, how it cuts open doesn't depend on when supper ends.

## Other rules
- A potato belongs to one friend and goes to that friend's plate. Ada's is the nearest, and Esme's
  the farthest.
- The hotter a potato's skin, the faster it heats the palm.
- Even a cold potato must be tossed: hot ash clings to every one, so no palm lasts the whole walk.
- A dropped potato stays in the dirt, scores nothing, and is cut open and counted.
- A bigger potato takes longer to heat through.
- A lifted potato goes on cooking from its own heat as it cools. However supper ends, each one on a
  plate or in the dirt first rests in the night air, until no layer is hot enough to cook. That can
  burn a layer, and the player doesn't wait for it.
- The rings, words, comments and score all give the rested potato. One that's still buried is cut as
  it was when supper ended.
- Supper ends when no potato is left buried, the last ember is gone, or the player calls it, but
  never during a walk. The fire burns on during a walk.
- Digging lets half of a patch's heat out, whether or not a potato is there.
- The thermometer lags. While the stick is more than 2° from a potato's heart, the remark gives only
  the potato's size and the ash's heat, and says that the stick is still settling.
- However brief, a probe uncovers its patch at once. A potato's mark is the last reading that
  counted, or "?" if there's none. The numbers of lumps stay up to date.
- A patch holds only so many embers, and the rake leaves behind what doesn't fit. One big heap
  outlasts several thin ones.
- A catch never misses. With a full gauge the player stops walking, and has 0.45 s to toss.
- After blowing, the player needs 1.5 s to breathe in.
- Time stops during the help, on a terminal that's too small or isn't taking output, and from the
  first lift of a sitting until the first toss.
- A new fire takes the next seed. The last screen shows the seed.
- With fewer than 256 colors, or NO_COLOR, the pictures are drawn in shades. Raw, fluffy and burnt
  flesh never share one.
- In the pit there, ash at 140° or more is ░ and cooler ash is blank. Embers are █, and the stones
  and a found potato are ▒. Every patch shows its ash and any embers, whatever is on it, and a mark
  has a clear strip to itself.
- The game needn't be playable in color over a slow link.
