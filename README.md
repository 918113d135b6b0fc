# Hot Potato Supper

Hot Potato Supper is a game for one player in a terminal. Five friends have each buried a potato in
the campfire, and nobody remembers where. You have about four minutes, until the fire dies, to find
the potatoes, cook them and juggle them to their owners' plates.

Then every potato is cut open. It has five layers, and each is raw, fluffy or burnt. Each fluffy
layer on a plate scores a point, so the best score is 25. A lifted potato goes on cooking as it
cools, and always finishes before it's cut.

## Building and starting
Build the game with Stet, and then start it in one of these ways.

    stet build
    tmp/main             # a new fire
    tmp/main --seed 7    # the same fire every time
    tmp/main --picky     # a harder supper, with or without --seed

It needs a terminal of at least 80 by 24, and looks best with 256 colors or more. In color it needs
a fast link, since the pit sends up to about 600 KB a second. With NO_COLOR set, it sends far less.

## A first supper
Start with `tmp/main --seed 7`. The fire burns while you read, so press p whenever you need time,
and p again to go on.

1. Press Space to close the help.
2. Press Up to move the stick, and Space to probe. The line below the pit begins "Thunk! A small
   potato", and gives the heat of its heart, which starts at 15°.
3. Press w until the heart is at 80° or more. Each press passes five seconds, and six are enough.
4. Press Enter to dig. The potato is Bo's, and this once, time waits for your first toss.
5. Press Space to toss it. Whenever the gauge under the potato is nearly full, press Space again,
   and then Up to blow on the free hand. After a few tosses the game says "On the plate!"
6. Press c to call supper. Bo says "Heavenly!", and the count ends with these lines.

       1 served, 0 dropped, 4 left in the ashes. Fluffy layers served: 5 of 25.
                    Everyone says they weren't that hungry anyway.

Press n for a new fire, or q to quit. To score more, find the other four potatoes too, and rake
embers onto those that lie in cool ash.

## How to play
| At the fire | What it does |
|-|-|
| Arrows | They move the stick. |
| Space | It probes. In about a second the stick reads a potato's heart, which is ready near 90°. A potato with no reading yet is marked "?". In bare ash, a number counts the potatoes in the eight patches around. |
| r | It lowers or lifts the rake, which drags embers as you move. Ash near 180° cooks well. |
| Enter | It digs, and lifts any potato that's there. |
| w | It waits: five seconds pass at once, as if you had pressed nothing. |
| c | It calls supper now. |

| With a potato | What it does |
|-|-|
| Space, or the arrow toward the free hand | It tosses the potato to the other hand. |
| Up | It blows on the free hand. |

The potato heats the palm that holds it, and falls in the dirt if that palm's gauge stays full for
0.45 s. But you walk only while you hold the potato, and each catch stings, so hang on until the
gauge is nearly full. If you toss too soon three times in a row, the walk tells you to hold on
longer.

The w key works on a walk too, but never drops a potato. It stops just before the gauge fills, so
that you still get the usual time to toss. It does nothing while time stands still, or once supper
has ended.

Press p to pause and see the help, and q to quit. After the count, n lights a new fire for the same
kind of supper, and k lights the same fire afresh as the other kind, ordinary or picky.

## Picky suppers
Picky friends want their potatoes cooked to order, and hot. The seed decides who orders what, and
the list of friends and the walk both show it.

| Order | Burnt | Fluffy |
|-|-|-|
| Fluffy | nothing | all five layers |
| Crispy | the skin | the other four |
| Charred | the skin and the outer layer | the other three |

Ash above about 220° burns a skin in good time. Any probe in a potato names its owner and order, and
leaves the owner's initial on it. Once the stick has settled, it also counts the burnt layers.

A served potato is hot while its heart is at 80° or more, and the list says "hot" or "not hot". What
scores is whether it's hot at the moment when supper ends, before it rests.

A potato on a plate earns 1 point for each rested layer that's as ordered, 3 more if all five are,
and 2 more if it's hot. Any other earns nothing. The score is out of 50.

## If the terminal freezes
The game keeps asking the terminal where its cursor is. If the answers stop or fall far behind, time
stops within a second, with or without colors, and w does nothing until they're back. No potato
drops until the terminal has shown its full gauge for 0.45 s, and a freeze of over 0.1 s starts that
time again. This works in an ordinary terminal, over ssh and in a local tmux.

Sometimes the game can't tell. Then it plays at its usual pace, and a potato can drop unseen:
- **The terminal has never answered,** as with a bare pseudo-terminal. Time then stops only once the
  buffers are full. In color that takes a few frames, but without colors half a minute or more.
- **Something nearer answers for the screen that you see,** as tmux, screen and mosh do. The game
  notices if tmux itself freezes, but not the window that tmux is in, or an ssh link to a remote
  tmux that holds frames back.

On a slow link, news of a freeze takes a round trip to have any effect. So a potato whose warning
you've already seen can drop in that moment, and with more than 0.1 s each way, over a second of
supper can pass.

## What's proved
`stet prove` proves that these hold for every seed and whatever the player does. Time goes in ticks,
twenty to a second.

- **Cooking.** On every tick, each layer cooks by its own heat, until it's charcoal. It doesn't cook
  below 70°, and more heat never cooks it slower. Cooking never reverses.
- **Heat in a potato.** A layer warms or cools toward what touches it, and never past the hottest or
  coldest of those: the layers beside it and, for the skin, its patch of ash or the air.
- **The fire.** Until supper ends, heat spreads between neighboring patches on every tick, even
  during a walk, and every heap shrinks until it's gone. Nothing adds to the fire.
- **Raking and digging.** Raking neither makes nor loses embers, and changes only the patch that the
  rake leaves and the one that it enters. Digging lets half the heat out of one patch.
- **Where potatoes go.** Each starts in a patch of its own, and stays there until that patch is dug.
  Digging there with free hands always lifts it. One on a plate or in the dirt stays there.
- **The stick.** Every probe uncovers its patch at once, and nothing else does. While it probes,
  the stick's heat closes in on that of the potato's heart, or of the ash if there's no potato. A
  buried potato gets a new reading whenever the stick is in it and within 2° of its heart, and at no
  other time.
- **Palms.** A palm is heated by the skin of the potato that it holds, and stung by a catch. An
  empty palm cools by itself, but more slowly than any potato heats it. Its gauge is its heat,
  rounded down.
- **Drops.** A potato is dropped only by the hand that holds it, after that hand's gauge has been
  full for eight ticks. Until then the player can always toss it, which starts that count again.
  That the player gets to see the full gauge isn't proved.
- **Plates.** A potato reaches a plate only after the player has tossed it, and after all the steps
  to its owner's plate, at one step a tick at most.
- **The end.** Supper never ends during a walk. Otherwise it ends when the player calls it, the
  embers are gone or no potato is left buried, and for no other reason. After that nothing changes.
- **Resting.** However supper ends, each potato on a plate or in the dirt first cools in the night
  air, by the rules above, until no layer is hot enough to cook. That always finishes. Once a potato
  is lifted, neither time nor the player changes how it cuts open. A buried one gets no rest.
- **The count.** It has every potato exactly once, in the place where it ended. An ordinary score
  is the number of fluffy layers on plates. The best score is 25, or 50 at a picky supper.
- **Orders.** With each next seed, everyone takes the following friend's order, and Esme takes
  Ada's. Seeds five apart have the same orders.
- **Hot plates.** Until supper ends, a plate is hot if its potato's heart is at 80° or more, and
  otherwise isn't. However supper ends, resting doesn't change which plates count as hot.
- **Picky points.** The score is the sum of the five friends' points. Each follows the rule above,
  from only that friend's order, their own rested potato, its place and whether it was hot.
- **Both kinds of supper** start alike from a seed, and every action and tick does the same in both
  to the fire, the potatoes and the hands. That the same keys give the same actions, and that n and
  k start afresh, is only tested.
- **Waiting.** A wait does nothing while time waits for the first toss, or once supper has ended.
  Otherwise it leaves the supper exactly as five seconds of the clock would, except that it stops
  early if the gauge under a held potato is full, or would be after one more tick. It never fills
  that gauge, uses up any of the time to toss, drops a potato or hurries the cutting.

The proofs stop at the rules. They say nothing of the screen, the keys or the clock, and they take
as given the numbers that tune the game, such as how much cooking counts as fluffy or burnt.

## What's only tested
`stet test --scripts` checks these on examples and on generated play.

- **The walk's screen.** Each gauge is under its own hand. The terminal is sent nine frames, or
  0.45 s, of a full gauge before a drop, even across a pause, a resize or a frozen terminal. Advice
  comes after three hasty tosses, and goes when it should.
- **Freezes.** On a terminal that answers, at most a second of supper passes in one, and a full
  gauge shows for 0.45 s after it. A silent or distant terminal keeps the usual pace. Quitting or
  Ctrl-Z leaves none of the terminal's answers for the shell.
- **The last screen.** The names, the rings from skin to heart, the words, the comments and the
  score match the supper. Raw, fluffy and burnt look different, with or without color.
- **The pit's screen.** It shows the readings, lumps, embers and heat. Without colors, ash at 140°
  or more, cooler ash, embers and stones all look different. In 256 colors, ash glows from 140° and
  is brighter from 220°, embers and potatoes stand out, and marks can be read. The pit gives away
  nothing about a potato until the player probes on or beside it. The marks and the remark give a
  heart's heat only if it was read within 2°.
- **The picky screens.** With or without color, they show the right orders, initials, burnt layers,
  "hot" and "not hot", points, comments, verdict and help. With seed 0, the friends order as
  NOTES.md says.
- **The keys.** Each does what it should, so moving, raking and blowing take effect. Each press of w
  is one wait, except in the help or on a terminal that's too small or frozen, and those presses
  aren't kept for later.
- **The clock and the seed.** Time keeps its pace and stops when it should, and `--seed` chooses the
  fire.
- **The tuning.** Tests cover how fast heat spreads and potatoes cook, and how far each plate is.
  A person's reflexes are enough, careful play beats blind digging, and the first supper above goes
  as shown.

The arithmetic and indexes outside the rules, as in the drawing code, are checked at run time.

## The code
The modules are in src/, and NOTES.md has the rules that a change must keep.

| Part | Modules | What they do |
|-|-|-|
| The rules | supper, pit, potato, hands, heat, friends | They play one supper. They use no ports, and don't know which kind of supper it is. |
| The result | tally, orders, score, comments | They give the count, the two kinds of supper, the points and what the friends say. |
| The sitting | main, app, app_proofs | main starts the game, and app holds its state, including the kind of supper. Nothing in app_proofs runs. |
| Keys and time | view, pace | view has the keys and chooses the scene. pace tells the whole of when time may run. |
| The scenes | help_scene, pit_scene, walk_scene, table_scene, scenery, picture | Each scene draws a screen on a picture, and scenery has what they share. |
| The pit's parts | pit_panel, pit_remarks, patch, patch_true_color, patch_256, patch_shades | patch lays out one patch of ash, and each palette has a module that paints it. |
| The terminal | display, questions, warning, backlog | display tells whether the terminal is keeping up. The others track its answers, the warning before a drop, and the keys from a freeze. |

A module's tests are beside it, in a .tests file of the same name. The tests in balance, colors,
drops, freezes, readme and waiting span several modules. The scripts in test/ run the built game on
a real pseudo-terminal. Five more .tests files hold what the tests share.

| Helpers | What they do |
|-|-|
| players | They act on a supper directly. |
| sessions | They press keys on the view, with no terminal. |
| sittings | They run the whole game on the fake terminal. |
| terminals | They make the fake terminal, which can freeze, lag or stay silent. |
| screens | They read a frame back as a player would see it. |
