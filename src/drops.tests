// The warning that a terminal shows before a drop, however it freezes.
import ./sittings { Colors, Record, lift_bos_and_toss, play }
import ./terminals { LinkDelay, Millis, Setup, Stall, bare_terminal, frozen, stalls_after }

// Digs up Esme's potato with seed 1, tosses it and holds on.
const lift_esmes_and_toss: [(Duration, Str)] = [
  (110ms, "\x1b[B\x1b[C"),
  (220ms, "\r"),
  (330ms, " "),
]

// How many frames in a row had a full gauge under Esme's potato just before it fell, or none if it
// didn't fall.
fn warnings_before_drop(record: Record) -> Int? {
  var warnings = 0
  for sight in record.sights {
    if sight.screen.text(18).ends_with("Esme  dropped") { return warnings }
    is_warned = sight.screen.gauge_under_potato() is some(gauge) and gauge.is_full()
    warnings = if is_warned { warnings + 1 } else { 0 }
  }

  none
}

test "a potato isn't dropped behind a frozen screen" {
  stalls: List<Stall> = each([], [Stall { from: 1s, until: 6s }])
  record = play(:true_color, bare_terminal(stalls), lift_esmes_and_toss, 9s, "--seed 1")
  expect warnings_before_drop(record) == 9
}

type Freezes = List<(Millis, Millis)> where it.size <= 3

// Each freeze is a time of play, and then a time without output. It may hide the dig or a toss.
// The extra Space is what a player would try on a frozen screen, and is too little to reach Esme.
test "however the terminal stalls, it gets nine frames of warning" (
  freezes: Freezes,
  space: Millis,
) {
  set_time_limit(120s)
  stalls = stalls_after(120ms, freezes.map(((before, length)) => (1ms * before, 1ms * length)))
  keys = lift_esmes_and_toss + [(400ms + 1ms * space, " ")]
  end = 7s + stalls.sum(stall => stall.length())
  expect warnings_before_drop(play(:true_color, bare_terminal(stalls), keys, end, "--seed 1")) == 9
}

// With no freeze, the gauge under Bo's potato is at 19 of 20 by this time, and fills at 2.9 s.
const nearly_full_at = 2810ms

test "a gauge that fills in a freeze shows full for 0.45 s afterward, and a toss saves the potato" {
  set_time_limit(120s)
  (colors, length) = (each(Colors.true_color, :ansi256, :no_color), each(300ms, 1s, 5s))
  (setup, back) = (frozen(nearly_full_at, length), nearly_full_at + length)
  record = play(colors, setup, [(210ms, lift_bos_and_toss)], back + 1s)
  (warning, drop) = record.warning_and_drop()
  expect record.sight_at(nearly_full_at).lit() == 19 and warning >= back
  expect drop - warning >= 450ms

  tossed = play(colors, setup, [(210ms, lift_bos_and_toss), (warning + 300ms, " ")], back + 1s)
  expect not tossed.has_drop()
}

type Hiccups = List<(u8, Millis)> where it.size <= 2

// The game can't know of a freeze that starts while the answer that allows the drop is on its way.
fn expect_fair_drop(colors: Colors, setup: Setup, end: Duration) {
  record = play(colors, setup, [(210ms, lift_bos_and_toss)], end)
  (warning, drop) = record.warning_and_drop()
  dropped = record.drop()
  expect drop - warning >= 450ms
  for stall in setup.stalls.filter(it => it.from < dropped.sent_at - setup.delay) {
    expect dropped.sent_at >= stall.until + setup.delay
    if stall.length() > 100ms { expect drop - stall.until >= 450ms }
  }
}

// The freezes start around the time when the gauge fills, or soon after one another.
test "a potato falls only after 0.45 s of a full gauge on a terminal that's awake" (
  colors: Colors,
  hiccups: Hiccups,
  delay: LinkDelay,
  buffer_size: u16,
) {
  set_time_limit(120s)
  spells = hiccups.map(((before, length)) => (4ms * Int(before), 1ms * (length / 3)))
  stalls = stalls_after(2700ms, spells)
  setup = Setup { stalls, delay: 1ms * delay, buffer_size: Int(buffer_size) }
  expect_fair_drop(colors, setup, (stalls.last()?.until else 2700ms) + 2s)
}

test "a brief freeze in the warning is fair, even if a blocked frame hides part of it" {
  setup = Setup { ..frozen(3060ms, each(51ms, 101ms)), delay: 8ms, buffer_size: 0 }
  expect_fair_drop(:xterm, setup, 5s)
}

test "a freeze that starts as the potato drops comes after a whole warning" {
  setup = Setup { ..frozen(3372ms, each(21ms, 1s)), delay: 6ms, buffer_size: 0 }
  expect_fair_drop(:xterm, setup, 5s)
}

test "after w on a walk, the gauge fills on the next tick and shows full for just 0.45 s" {
  (colors, setup) = (each(Colors.no_color, :true_color), Setup { answers_until: each(forever, 0s) })
  record = play(colors, setup, [(210ms, "\x1b[B\r "), (810ms, "w")], 2s)
  expect record.warning_and_drop() == (850ms, 1300ms)
}

test "a toss that's pressed in a freeze saves the potato, however late in the warning it starts" {
  set_time_limit(120s)
  from = 2905ms + 40ms * each(0..12)
  keys: [(Duration, Str); 2] = [(210ms, lift_bos_and_toss), (from + 60ms, " ")]
  record = play(:no_color, frozen(from, each(100ms, 1s)), keys, 5s)
  expect not record.has_drop()
}

test "in color, even a terminal that doesn't answer gets its time to toss after a freeze" {
  setup = Setup { ..frozen(nearly_full_at, 1s), answers_until: 0s }
  (warning, drop) = play(:true_color, setup, [(210ms, lift_bos_and_toss)], 5s).warning_and_drop()
  expect drop - warning >= 450ms
}

test "time in the help isn't part of the warning, even if p was pressed in a freeze" {
  keys: [(Duration, Str); 3] = [(210ms, lift_bos_and_toss), (3s, "p"), (5s, "p")]
  (setup, time_left) = each((frozen(nearly_full_at, 1s), 450ms), (Setup {}, 350ms))
  (_, drop) = play(:no_color, setup, keys, 6s).warning_and_drop()
  expect time_left <= drop - 5s <= time_left + 50ms
}

test "a terminal that keeps stuttering puts off a drop, but not forever" {
  stalls = stalls_after(1990ms, List.filled(25, (10ms, 190ms)))
  (warning, drop) =
    play(:no_color, Setup { stalls }, [(210ms, lift_bos_and_toss)], 6s).warning_and_drop()
  expect 450ms <= drop - warning <= 1500ms
}

test "over a slow link, a toss within 0.45 s of seeing the full gauge is in time" {
  setup = Setup { delay: each(100ms, 400ms) }
  (warning, _) = play(:no_color, setup, [(210ms, lift_bos_and_toss)], 6s).warning_and_drop()
  record = play(:no_color, setup, [(210ms, lift_bos_and_toss), (warning + 440ms, " ")], 5s)
  expect not record.has_drop()
}
