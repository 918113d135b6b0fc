// These tests run the real main on a fake terminal. Time is simulated, so waiting takes no time.
import sockets { FakeSignals }
import system { FakeEnv, FakeLog, FakeStdin, FakeStdout }
import unix { FakeTerminal }
import ./pit { Spot }
import ./screens { Look, Screen, channels, look_of }
import ./sittings { Colors, Record, lift_bos_and_toss, play, probe_bos }
import ./terminals { Setup, Stall, bare_terminal, frozen, stalls_after }

with Env = FakeEnv.new(),
  Log = FakeLog.new(),
  Signals = FakeSignals.new(),
  Stdin = FakeStdin { input: [], stays_open: true },
  Stdout, Console = FakeStdout.new(),
  Terminal = FakeTerminal.new()

test "q quits, and the terminal is put back" {
  // If the q were lost, the program would rightly keep running.
  run_as_written()
  Stdin.after(1s, " ")
  Stdin.after(2s, "q")
  expect main() == 0 and Terminal.mode is :normal
  expect Stdout.out.contains("SUPPER")
}

test "Ctrl-C isn't a success" {
  run_as_written()
  Stdin.after(1s, "\x03")
  expect main() == 130
}

test "the terminal is put back after SIGTERM" {
  run_as_written()  // If the signal were lost, the program would rightly keep running.
  Signals.after(1s, :term)
  _ = main()
  expect Terminal.mode is :normal and Signals.exit_signal == :term
}

test "it says so if there's no terminal" {
  Terminal.attached = false
  expect main() == 1 and Log.lines.any(line => line.contains("can't use the terminal"))
}

test "a supper that's left alone ends when the fire does" {
  set_time_limit(120s)
  run_as_written()
  Env.arguments = ["--seed", "7"]
  Stdin.after(1s, " ")
  Stdin.after(5m, "q")
  expect main() == 0 and Log.lines.is_empty()
  expect Stdout.out.contains("FIRE") and Stdout.out.contains("sandwiches?")
}

test "a seed that isn't a number is refused" {
  Env.arguments = ["--seed", "spud"]
  expect main() == 2
}

test "--seed chooses the fire, and the last screen shows it" {
  run_as_written()
  Env.arguments = ["--seed", "4071"]
  Stdin.after(1s, " c")
  Stdin.after(2s, "q")
  expect main() == 0 and Stdout.out.contains("4071")
}

test "pictures are in shades just if the terminal has too few colors, or NO_COLOR is set" {
  run_as_written()
  (term, no_color, has_shades) =
    each(("xterm-256color", false, false), ("xterm-256color", true, true), ("xterm", false, true))

  Env.vars["TERM"] = term
  if no_color { Env.vars["NO_COLOR"] = "1" }
  Stdin.after(1s, "q")
  expect main() == 0
  expect Stdout.out.contains("░") == has_shades and Stdout.out.contains("▀") != has_shades
}

test "--picky lists the seed's orders in place of hungry" {
  (seed, listed) = each(
    ("7", "fluffy, charred, crispy, fluffy, crispy"),
    ("-1", "crispy, fluffy, crispy, fluffy, charred"),
  )

  record = play(:xterm, Setup {}, [], 600ms, "--picky --seed {seed}")
  expect record.screen_at(100ms).friends() == listed
}

test "--picky needs no seed" {
  expect play(:xterm, Setup {}, [], 600ms, "--picky").screen_at(100ms).friends().count("charred")
    == 1
}

test "without colors, hot ash, cooler ash, embers and stones all look different" {
  screen = play(each(:no_color, :xterm), Setup {}, [], 600ms).screen_at(100ms)

  // The stick starts in column 4. Column 5 is at about 150°, and column 2 at about 87°.
  hot = Set.of(screen.patch(Spot { column: 5, row: 2 }))
  cool = Set.of(screen.patch(Spot { column: 2, row: 2 }))
  stones = Set.of(screen.stones())
  expect not hot.has_any(cool) and not hot.has_any(stones)

  heap = Set.of(screen.patch(Spot { column: 3, row: 2 }))
  expect not hot.union(cool).union(stones).has_all(heap)
}

// The pit in 256 colors, after a minute's wait and then these keys.
fn pit_after_a_minute(keys: Str) -> Screen {
  play(:ansi256, Setup {}, [(100ms, "{"w".repeat(12)}{keys}")], 600ms).screen_at(599ms)
}

// How red each pixel is that looks like this, in the patch that's this far from the start.
fn reds(screen: Screen, right: Int, down: Int, look: Look) -> List<Int> {
  pixels = screen.patch_pixels(Spot { column: 4 + right, row: 2 + down })
  pixels.filter(pixel => look_of(pixel) == look).map(pixel => channels(pixel).0)
}

test "in 256 colors, ash that cooks well glows, cooler ash is gray, and burning ash is brighter" {
  screen = pit_after_a_minute("")
  for (right, down) in [(-1, 1), (-3, 2)] { expect reds(screen, right, down, :gray).size == 36 }

  var brightest = 0
  for (right, down) in [(-1, 2), (0, 0)] {
    glow = reds(screen, right, down, :glow)
    expect glow.size > 18 and glow.size + reds(screen, right, down, :ember).size == 36
    brightest = max(brightest, glow.max() else 0)
  }

  for (right, down) in [(2, 0), (4, -2)] {
    (glow, embers) = (reds(screen, right, down, :glow), reds(screen, right, down, :ember))
    expect glow.size > 18 and glow.all(red => red > brightest)
    expect not embers.is_empty() and glow.size + embers.size == 36
  }
}

test "in 256 colors, found potatoes stand out from the ash, hot or cool" {
  screen = pit_after_a_minute("\x1b[A \x1b[B\x1b[B ")
  for (down, ash) in [(-1, Look.glow), (1, :gray)] {
    expect reds(screen, 0, down, :potato).size >= 16 and not reds(screen, 0, down, ash).is_empty()
    expect screen.text(10 + 3 * down, 28, 6) == "?"
  }
}

// Digs up Esme's potato with seed 1, tosses it and holds on.
const lift_esmes_and_toss: [(Duration, Str)] = [
  (110ms, "\x1b[B\x1b[C"),
  (220ms, "\r"),
  (330ms, " "),
]

// How many frames in a row had a full gauge under Esme's potato just before it fell, or none if it
// didn't fall.
fn warnings_before_drop(record: Record) -> Int? {
  var warnings = 0
  for sight in record.sights {
    if sight.screen.text(18).ends_with("Esme  dropped") { return warnings }
    is_warned = sight.screen.gauge_under_potato() is some(gauge) and gauge.is_full()
    warnings = if is_warned { warnings + 1 } else { 0 }
  }

  none
}

test "a potato isn't dropped behind a frozen screen" {
  stalls: List<Stall> = each([], [Stall { from: 1s, until: 6s }])
  record = play(:true_color, bare_terminal(stalls), lift_esmes_and_toss, 9s, "--seed 1")
  expect warnings_before_drop(record) == 9
}

type Millis = Int where 0 <= it <= 3000
type Freezes = List<(Millis, Millis)> where it.size <= 3

// Each freeze is a time of play, and then a time without output. It may hide the dig or a toss.
// The extra Space is what a player would try on a frozen screen, and is too little to reach Esme.
test "however the terminal stalls, it gets nine frames of warning" (
  freezes: Freezes,
  space: Millis,
) {
  set_time_limit(120s)
  stalls = stalls_after(120ms, freezes.map(((before, length)) => (1ms * before, 1ms * length)))
  keys = lift_esmes_and_toss + [(400ms + 1ms * space, " ")]
  end = 7s + stalls.sum(stall => stall.length())
  expect warnings_before_drop(play(:true_color, bare_terminal(stalls), keys, end, "--seed 1")) == 9
}

// Probes Bo's potato, presses w at each of these times, and returns its heart's heat after three
// seconds. By then that's 15° with no wait, about 18° after one and about 47° after three.
fn heart_after_waits(presses: [Duration], stalls: List<Stall>) -> Int {
  var keys: List<(Duration, Str)> = [(110ms, probe_bos)]
  for time in presses { keys.push((time, "w")) }
  play(:ansi256, bare_terminal(stalls), keys, 3s).heart_at(2999ms)
}

test "w isn't kept from a frozen terminal, and works again afterward" {
  freeze = Stall { from: 1s, until: 1600ms }
  expect heart_after_waits([1100ms, 1300ms, 1590ms, 1700ms], [freeze]) == 18
}

test "each w counts on a terminal that's only slow to take a frame" {
  hiccup = Stall { from: 1s, until: 1200ms }
  expect heart_after_waits([1005ms, 1050ms, 1100ms], [hiccup]) == 47
}

// The signal that announces a new size can come after a key that's pressed at that size.
test "w isn't kept from a terminal that was too small, and works again afterward" {
  Terminal.after(1020ms, 60, 20)
  Signals.after(each(1020ms, 1030ms), :winch)
  Terminal.after(2s, 80, 24)
  Signals.after(2s, :winch)
  expect heart_after_waits([1025ms, 1500ms, 1990ms, 2100ms], []) == 17
}

test "without colors, a potato stays in the hand through a freeze" {
  record = play(each(:no_color, :xterm), frozen(1710ms, 5s), [(210ms, lift_bos_and_toss)], 9s)
  expect record.sight_at(1710ms).lit() == 10 and 10 <= record.sight_at(6750ms).lit() < 20
  (warning, drop) = record.warning_and_drop()
  expect drop - warning == 450ms
}

test "without colors, a potato doesn't cook through a freeze" {
  record = play(:no_color, frozen(1210ms, 30s), [(210ms, probe_bos)], 32s)
  expect record.heart_at(31.5s) < 20
}

test "without colors, w isn't kept from a freeze, and works again afterward" {
  var keys: List<(Duration, Str)> = [(210ms, probe_bos), (6210ms, "wwwwww")]
  for press in 0..6 { keys.push((3300ms + 300ms * press, "w")) }
  record = play(:no_color, frozen(1210ms, 4s), keys, 7s)
  expect record.heart_at(6200ms) < 20 and record.heart_at(6500ms) >= 90
}

type LinkDelay = Int where 0 <= it <= 100
type Outages = List<(Millis, Millis)> where 1 <= it.size <= 2

// Each outage is a time of play and then a freeze, with w pressed all through its later part.
test "at most a second of supper passes in any freeze, on any terminal that answers" (
  colors: Colors,
  outages: Outages,
  delay: LinkDelay,
  buffer_size: u16,
  is_walking: Bool,
) {
  set_time_limit(120s)
  var keys: List<(Duration, Str)> = [
    (210ms, if is_walking { lift_bos_and_toss } else { probe_bos }),
  ]
  spells = outages.map(((before, length)) => (400ms + 1ms * (before / 4), 1ms * length))
  stalls = stalls_after(400ms, spells)
  for stall in stalls {
    for ms in 1000..stall.length().ms() by 250 { keys.push((stall.from + 1ms * ms, "w")) }
  }

  setup = Setup { stalls, delay: 1ms * delay, buffer_size: Int(buffer_size) }
  most = 1s + spells.sum(((before, length)) => before + min(length, 1s))
  expect play(colors, setup, keys, stalls[stalls.size - 1].until + 700ms).supper_time <= most
}

test "w isn't kept from a freeze that blocks a frame while an answer is on its way" {
  setup = Setup { ..frozen(800ms, 1001ms), delay: each(28ms, 60ms, 100ms), buffer_size: 0 }
  expect play(:ansi256, setup, [(210ms, probe_bos), (1800ms, "w")], 2500ms).supper_time <= 2400ms
}

// The other side of that rule: stopping time must cost nothing where there's no freeze.
test "supper keeps its pace on a terminal that's silent, or far away" {
  colors = each(Colors.no_color, :ansi256)
  setup = each(Setup {}, Setup { answers: false }, Setup { delay: 100ms }, Setup { delay: 400ms })
  record = play(colors, setup, [(210ms, probe_bos), (2510ms, "wwwww")], 5110ms)
  expect record.supper_time == 30s and record.heart_at(6s) == 90
}

test "no answer is left to be typed at the shell, however soon the player quits" {
  setup = Setup { delay: each(5ms, 100ms, 200ms) }
  expect play(:no_color, setup, [], 110ms + 45ms * each(0..20)).unread.is_empty()
}

// With no freeze, the gauge under Bo's potato is at 19 of 20 by this time, and fills at 2.9 s.
const nearly_full_at = 2810ms

test "a gauge that fills in a freeze shows full for 0.45 s afterward, and a toss saves the potato" {
  set_time_limit(120s)
  (colors, length) = (each(Colors.true_color, :ansi256, :no_color), each(300ms, 1s, 5s))
  (setup, back) = (frozen(nearly_full_at, length), nearly_full_at + length)
  record = play(colors, setup, [(210ms, lift_bos_and_toss)], back + 1s)
  (warning, drop) = record.warning_and_drop()
  expect record.sight_at(nearly_full_at).lit() == 19 and warning >= back
  expect drop - warning >= 450ms

  tossed = play(colors, setup, [(210ms, lift_bos_and_toss), (warning + 300ms, " ")], back + 1s)
  expect not tossed.has_drop()
}

type Hiccups = List<(u8, Millis)> where it.size <= 2

// The game can't know of a freeze that starts while the answer that allows the drop is on its way.
fn expect_fair_drop(colors: Colors, setup: Setup, end: Duration) {
  record = play(colors, setup, [(210ms, lift_bos_and_toss)], end)
  (warning, drop) = record.warning_and_drop()
  dropped = record.drop()
  expect drop - warning >= 450ms
  for stall in setup.stalls.filter(it => it.from < dropped.sent_at - setup.delay) {
    expect dropped.sent_at >= stall.until + setup.delay
    if stall.length() > 100ms { expect drop - stall.until >= 450ms }
  }
}

// The freezes start around the time when the gauge fills, or soon after one another.
test "a potato falls only after 0.45 s of a full gauge on a terminal that's awake" (
  colors: Colors,
  hiccups: Hiccups,
  delay: LinkDelay,
  buffer_size: u16,
) {
  set_time_limit(120s)
  spells = hiccups.map(((before, length)) => (4ms * Int(before), 1ms * (length / 3)))
  stalls = stalls_after(2700ms, spells)
  setup = Setup { stalls, delay: 1ms * delay, buffer_size: Int(buffer_size) }
  expect_fair_drop(colors, setup, (stalls.last()?.until else 2700ms) + 2s)
}

test "a brief freeze in the warning is fair, even if a blocked frame hides part of it" {
  setup = Setup { ..frozen(3060ms, each(51ms, 101ms)), delay: 8ms, buffer_size: 0 }
  expect_fair_drop(:xterm, setup, 5s)
}

test "a freeze that starts as the potato drops comes after a whole warning" {
  setup = Setup { ..frozen(3372ms, each(21ms, 1s)), delay: 6ms, buffer_size: 0 }
  expect_fair_drop(:xterm, setup, 5s)
}

test "after w on a walk, the gauge fills on the next tick and shows full for just 0.45 s" {
  (colors, setup) = (each(Colors.no_color, :true_color), Setup { answers: each(true, false) })
  record = play(colors, setup, [(210ms, "\x1b[B\r "), (810ms, "w")], 2s)
  expect record.warning_and_drop() == (850ms, 1300ms)
}

test "a toss that's pressed in a freeze saves the potato, however late in the warning it starts" {
  set_time_limit(120s)
  from = 2905ms + 40ms * each(0..12)
  keys: [(Duration, Str); 2] = [(210ms, lift_bos_and_toss), (from + 60ms, " ")]
  record = play(:no_color, frozen(from, each(100ms, 1s)), keys, 5s)
  expect not record.has_drop()
}

test "in color, even a terminal that doesn't answer gets its time to toss after a freeze" {
  setup = Setup { ..frozen(nearly_full_at, 1s), answers: false }
  (warning, drop) = play(:true_color, setup, [(210ms, lift_bos_and_toss)], 5s).warning_and_drop()
  expect drop - warning >= 450ms
}

test "time in the help isn't part of the warning, even if p was pressed in a freeze" {
  keys: [(Duration, Str); 3] = [(210ms, lift_bos_and_toss), (3s, "p"), (5s, "p")]
  (setup, time_left) = each((frozen(nearly_full_at, 1s), 450ms), (Setup {}, 350ms))
  (_, drop) = play(:no_color, setup, keys, 6s).warning_and_drop()
  expect time_left <= drop - 5s <= time_left + 50ms
}

test "a terminal that keeps stuttering puts off a drop, but not forever" {
  stalls = stalls_after(1990ms, List.filled(25, (10ms, 190ms)))
  (warning, drop) =
    play(:no_color, Setup { stalls }, [(210ms, lift_bos_and_toss)], 6s).warning_and_drop()
  expect 450ms <= drop - warning <= 1500ms
}

test "over a slow link, a toss within 0.45 s of seeing the full gauge is in time" {
  setup = Setup { delay: each(100ms, 400ms) }
  (warning, _) = play(:no_color, setup, [(210ms, lift_bos_and_toss)], 6s).warning_and_drop()
  record = play(:no_color, setup, [(210ms, lift_bos_and_toss), (warning + 440ms, " ")], 5s)
  expect not record.has_drop()
}
