# Hot Potato Supper

Five friends each buried a potato in the campfire, and nobody remembers where. Find the potatoes,
cook them and juggle them to their plates before the fire dies, in about four minutes. Then they're
all cut open, and each fluffy layer on a plate scores a point, out of 25.

    stet build
    tmp/main             # a new fire
    tmp/main --seed 7    # the same fire every time

It needs a terminal of 80 by 24, and looks best with 256 colors or more.

| At the fire | |
|-|-|
| Arrows | Move the stick. |
| Space | Probe. The stick reads a potato's heart, which is ready near 90°. In bare ash, a number counts the potatoes in the eight patches around. |
| r | Lower or lift the rake, which drags embers as you move. Ash near 180° cooks well. |
| Enter | Dig. |
| c | Call supper now. |

| With a potato | |
|-|-|
| Space, or the arrow toward the free hand | Toss. You walk only while you hold the potato, and each catch stings, so hang on until the gauge is nearly full. |
| Up | Blow on the free hand. |

p pauses and shows the help, q quits, and n lights a new fire after the count.

## What's proved
- On every tick, each layer cooks by its own heat, until it's charcoal. It doesn't cook below 70°,
  and more heat never cooks it slower. A layer gets no hotter than the hottest of itself and what
  touches it: the layers beside it and, for the skin, its patch of ash or the air.
- Cooking never reverses, whatever the player does.
- A potato is dropped only by the hand that holds it, when that hand's gauge is already full.
- No potato reaches a plate without a toss.
- The final count has every potato exactly once, in the place where it ended.
- Raking neither makes nor loses embers, and every heap shrinks on each tick until it's gone.

## What's only tested
That the screen shows those gauges, layers and counts, and shows a full gauge for almost half a
second before a drop. Also how fast heat spreads, what the stick reads, the keys, the score, and
that careful play beats blind digging. The drawing code's arithmetic is checked at run time.

## The code
In src/, the rules are in potato, pit, hands, supper and tally, and use no ports. The `_scene` files
each draw a screen on a picture, and view has the keys.
