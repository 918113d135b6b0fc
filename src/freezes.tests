// Time and w on a terminal that freezes or shrinks. drops.tests has the warning before a drop.
import ./sittings { Colors, lift_bos_and_toss, play, probe_bos }
import ./terminals { LinkDelay, Millis, Resize, Setup, Stall, bare_terminal, frozen, stalls_after }

test "without colors, a potato stays in the hand through a freeze" {
  record = play(each(:no_color, :xterm), frozen(1710ms, 5s), [(210ms, lift_bos_and_toss)], 9s)
  expect record.sight_at(1710ms).lit() == 10 and 10 <= record.sight_at(6750ms).lit() < 20
  (warning, drop) = record.warning_and_drop()
  expect drop - warning == 450ms
}

test "without colors, a potato doesn't cook through a freeze" {
  record = play(:no_color, frozen(1210ms, 30s), [(210ms, probe_bos)], 32s)
  expect record.heart_at(31.5s) < 20
}

test "time stays stopped on a terminal that stops answering for good, and q still quits at once" {
  keys: [(Duration, Str); 2] = [(210ms, probe_bos), (3210ms, "wwwwww")]
  record = play(:no_color, Setup { answers_until: 1210ms }, keys, 23_210ms)
  expect record.heart_at(23_200ms) == 15 and record.supper_time < 2s
  expect record.ended_at == 23_210ms
}

type Outages = List<(Millis, Millis)> where 1 <= it.size <= 2

// Each outage is a time of play and then a freeze, with w pressed all through its later part.
test "at most a second of supper passes in any freeze, on any terminal that answers" (
  colors: Colors,
  outages: Outages,
  delay: LinkDelay,
  buffer_size: u16,
  is_walking: Bool,
) {
  set_time_limit(120s)
  var keys: List<(Duration, Str)> = [
    (210ms, if is_walking { lift_bos_and_toss } else { probe_bos }),
  ]
  spells = outages.map(((before, length)) => (400ms + 1ms * (before / 4), 1ms * length))
  stalls = stalls_after(400ms, spells)
  for stall in stalls {
    for ms in 1000..stall.length().ms() by 250 { keys.push((stall.from + 1ms * ms, "w")) }
  }

  setup = Setup { stalls, delay: 1ms * delay, buffer_size: Int(buffer_size) }
  most = 1s + spells.sum(((before, length)) => before + min(length, 1s))
  expect play(colors, setup, keys, stalls[stalls.size - 1].until + 700ms).supper_time <= most
}

// The other side of that rule: stopping time must cost nothing where there's no freeze.
test "supper keeps its pace on a terminal that's silent, or far away" {
  colors = each(Colors.no_color, :ansi256)
  setup =
    each(Setup {}, Setup { answers_until: 0s }, Setup { delay: 100ms }, Setup { delay: 400ms })
  record = play(colors, setup, [(210ms, probe_bos), (2510ms, "wwwww")], 5110ms)
  expect record.supper_time == 30s and record.heart_at(6s) == 90
}

test "without colors, w isn't kept from a freeze, and works again afterward" {
  var keys: List<(Duration, Str)> = [(210ms, probe_bos), (6210ms, "wwwwww")]
  for press in 0..6 { keys.push((3300ms + 300ms * press, "w")) }
  record = play(:no_color, frozen(1210ms, 4s), keys, 7s)
  expect record.heart_at(6200ms) < 20 and record.heart_at(6500ms) >= 90
}

test "w isn't kept from a freeze that blocks a frame while an answer is on its way" {
  setup = Setup { ..frozen(800ms, 1001ms), delay: each(28ms, 60ms, 100ms), buffer_size: 0 }
  expect play(:ansi256, setup, [(210ms, probe_bos), (1800ms, "w")], 2500ms).supper_time <= 2400ms
}

// Probes Bo's potato, presses w at each of these times, and returns its heart's heat after three
// seconds. By then that's 15° with no wait, about 18° after one and about 47° after three.
fn heart_after_waits(presses: [Duration], setup: Setup) -> Int {
  var keys: List<(Duration, Str)> = [(110ms, probe_bos)]
  for time in presses { keys.push((time, "w")) }
  play(:ansi256, setup, keys, 3s).heart_at(2999ms)
}

test "w isn't kept from a frozen terminal, and works again afterward" {
  setup = bare_terminal([Stall { from: 1s, until: 1600ms }])
  expect heart_after_waits([1100ms, 1300ms, 1590ms, 1700ms], setup) == 18
}

test "each w counts on a terminal that's only slow to take a frame" {
  setup = bare_terminal([Stall { from: 1s, until: 1200ms }])
  expect heart_after_waits([1005ms, 1050ms, 1100ms], setup) == 47
}

// The signal that announces a new size can come after a key that's pressed at that size.
test "w isn't kept from a terminal that was too small, and works again afterward" {
  shrink = Resize { at: 1020ms, size: (60, 20), signal_at: each(1020ms, 1030ms) }
  grow = Resize { at: 2s, size: (80, 24), signal_at: 2s }
  setup = Setup { answers_until: 0s, resizes: [shrink, grow] }
  expect heart_after_waits([1025ms, 1500ms, 1990ms, 2100ms], setup) == 17
}
