# Hot Potato Supper

Five friends each buried a potato in the campfire, and nobody remembers where. Find the potatoes,
cook them and juggle them to their plates before the fire dies, in about four minutes. Then they're
all cut open, and each fluffy layer on a plate scores a point, out of 25. A lifted potato goes on
cooking as it cools, and always finishes before it's cut.

    stet build
    tmp/main             # a new fire
    tmp/main --seed 7    # the same fire every time
    tmp/main --picky     # a harder supper, with or without --seed

It needs a terminal of 80 by 24, and looks best with 256 colors or more. In color it needs a fast
link: the pit sends up to about 600 KB a second. With NO_COLOR it sends far less.

| At the fire | |
|-|-|
| Arrows | Move the stick. |
| Space | Probe. In about a second the stick reads a potato's heart, which is ready near 90°. A potato with no reading yet is marked "?". In bare ash, a number counts the potatoes in the eight patches around. |
| r | Lower or lift the rake, which drags embers as you move. Ash near 180° cooks well. |
| Enter | Dig. |
| w | Wait: five seconds pass at once, as if you had pressed nothing. |
| c | Call supper now. |

| With a potato | |
|-|-|
| Space, or the arrow toward the free hand | Toss. You walk only while you hold the potato, and each catch stings, so hang on until the gauge is nearly full. |
| Up | Blow on the free hand. |

If you toss too soon three times in a row, the walk tells you to hold on longer.

w works on a walk too, but never drops a potato: it stops just before the gauge fills, so that you
still get the usual time to toss. It does nothing while time stands still, or once supper has ended.

p pauses and shows the help, and q quits. After the count, n lights a new fire for the same kind of
supper, and k lights the same fire afresh as the other kind, ordinary or picky.

## If the terminal freezes
The game keeps asking the terminal where its cursor is. If the answers stop or fall far behind, time
stops within a second, with or without colors, and w does nothing until they're back. No potato
drops until the terminal has shown its full gauge for 0.45 s, and a freeze of over 0.1 s starts that
time again. This works in an ordinary terminal, over ssh and in a local tmux.

Sometimes the game can't tell. Then it plays at its usual pace, and a potato can drop unseen:
- **The terminal has never answered,** as with a bare pseudo-terminal. Time then stops only once the
  buffers are full. In color that takes a few frames, but without colors half a minute or more.
- **Something nearer answers for the screen that you see,** as tmux, screen and mosh do. The game
  notices if tmux itself freezes, but not the window that tmux is in, or an ssh link to a remote
  tmux that holds frames back.

On a slow link, news of a freeze takes a round trip to have any effect. So a potato whose warning
you've already seen can drop in that moment, and with more than 0.1 s each way, over a second of
supper can pass.

## Picky suppers
Picky friends want their potatoes cooked to order, and hot. The seed decides who orders what, and
the list of friends and the walk both show it.

| Order | Burnt | Fluffy |
|-|-|-|
| Fluffy | nothing | all five layers |
| Crispy | the skin | the other four |
| Charred | the skin and the outer layer | the other three |

Ash above about 220° burns a skin in good time. Any probe in a potato names its owner and order, and
leaves the owner's initial on it. Once the stick has settled, it also counts the burnt layers.

A served potato is hot while its heart is at 80° or more, and the list says "hot" or "not hot". What
scores is whether it's hot at the moment when supper ends, before it rests.

A potato on a plate earns 1 point for each rested layer that's as ordered, 3 more if all five are,
and 2 more if it's hot. Any other earns nothing. The score is out of 50.

## What's proved
These hold for every seed and whatever the player does. Time goes in ticks, twenty to a second.

- **Cooking.** On every tick, each layer cooks by its own heat, until it's charcoal. It doesn't cook
  below 70°, and more heat never cooks it slower. Cooking never reverses.
- **Heat in a potato.** A layer warms or cools toward what touches it, and never past the hottest or
  coldest of those: the layers beside it and, for the skin, its patch of ash or the air.
- **The fire.** Until supper ends, heat spreads between neighboring patches on every tick, even
  during a walk, and every heap shrinks until it's gone. Nothing adds to the fire.
- **Raking and digging.** Raking neither makes nor loses embers, and changes only the patch that the
  rake leaves and the one that it enters. Digging lets half the heat out of one patch.
- **Where potatoes go.** Each starts in a patch of its own, and stays there until that patch is dug.
  Digging there with free hands always lifts it. One on a plate or in the dirt stays there.
- **The stick.** Every probe uncovers its patch at once, and nothing else does. While it probes,
  the stick's heat closes in on that of the potato's heart, or of the ash if there's no potato. A
  buried potato gets a new reading whenever the stick is in it and within 2° of its heart, and at no
  other time.
- **Palms.** A palm is heated by the skin of the potato that it holds, and stung by a catch. An
  empty palm cools by itself, but more slowly than any potato heats it. Its gauge is its heat,
  rounded down.
- **Drops.** A potato is dropped only by the hand that holds it, after that hand's gauge has been
  full for eight ticks. Until then the player can always toss it, which starts that count again.
  That the player gets to see the full gauge isn't proved.
- **Plates.** A potato reaches a plate only after the player has tossed it, and after all the steps
  to its owner's plate, at one step a tick at most.
- **The end.** Supper never ends during a walk. Otherwise it ends when the player calls it, the
  embers are gone or no potato is left buried, and for no other reason. After that nothing changes.
- **Resting.** However supper ends, each potato on a plate or in the dirt first cools in the night
  air, by the rules above, until no layer is hot enough to cook. That always finishes. Once a potato
  is lifted, neither time nor the player changes how it cuts open. A buried one gets no rest.
- **The count.** It has every potato exactly once, in the place where it ended. An ordinary score
  is the number of fluffy layers on plates.
- **Orders.** With each next seed, everyone takes the following friend's order, and Esme takes
  Ada's. Seeds five apart have the same orders.
- **Hot plates.** Until supper ends, a plate is hot if its potato's heart is at 80° or more, and
  otherwise isn't. However supper ends, resting doesn't change which plates count as hot.
- **Picky points.** The score is the sum of the five friends' points. Each follows the rule above,
  from only that friend's order, their own rested potato, its place and whether it was hot.
- **Both kinds of supper** start alike from a seed, and every action and tick does the same in both
  to the fire, the potatoes and the hands. That the same keys give the same actions, and that n and
  k start afresh, is only tested.
- **Waiting.** A wait does nothing while time waits for the first toss, or once supper has ended.
  Otherwise it leaves the supper exactly as five seconds of the clock would, except that it stops
  early if the gauge under a held potato is full, or would be after one more tick. It never fills
  that gauge, uses up any of the time to toss, drops a potato or hurries the cutting.

The proofs stop at the rules. They say nothing of the screen, the keys or the clock, and they take
as given the numbers that tune the game, such as how much cooking counts as fluffy or burnt.

## What's only tested
- **The walk's screen.** Each gauge is under its own hand. The terminal is sent nine frames, or
  0.45 s, of a full gauge before a drop, even across a pause, a resize or a frozen terminal.
- **Freezes.** On a terminal that answers, at most a second of supper passes in one, and a full
  gauge shows for 0.45 s after it. A silent or distant terminal keeps the usual pace.
- **The last screen.** The names, the rings from skin to heart, the words and the score match the
  supper. Raw, fluffy and burnt look different, with or without color.
- **The pit's screen.** It shows the readings, lumps, embers and heat. Without colors, ash at 140°
  or more, cooler ash, embers and stones all look different. In 256 colors, ash glows from 140° and
  is brighter from 220°, embers and potatoes stand out, and marks can be read. The pit gives away
  nothing about a potato until the player probes on or beside it. The marks and the remark give a
  heart's heat only if it was read within 2°.
- **The picky screens,** with or without color: the orders, initials, burnt layers, "hot" and "not
  hot", points, comments, verdict and help, and who orders what with seed 0.
- **The advice** after three hasty tosses, and when it goes.
- **That moving, raking and blowing take effect,** and the numbers of lumps.
- **The keys, the clock and the seed,** and that time stops when it should.
- **That each press of w is one wait,** except in the help or on a terminal that's too small or
  frozen, and that those presses aren't kept for later.
- **The tuning.** How fast heat spreads and potatoes cook, how far each plate is, that a person's
  reflexes are enough, and that careful play beats blind digging.

The arithmetic and indexes outside the rules, as in the drawing code, are checked at run time.

## The code
In src/, the rules are in potato, pit, hands, supper, orders and tally, and use no ports. A Supper
doesn't know which kind it is: app does, and has the orders for the scenes and the count. The
`_scene` files each draw a screen on a picture, view has the keys, and display tells whether the
terminal is keeping up, with the help of questions and warning. screens.tests reads a drawn frame
back, so that a test can check what a player would see, and terminals.tests has a terminal that can
freeze.
