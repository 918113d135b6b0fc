// Starting and quitting, and what main makes of its arguments and its environment. A test that has
// to read a whole screen uses `play`. Time is simulated, so waiting takes no time.
import sockets { FakeSignals }
import system { FakeEnv, FakeLog, FakeStdin, FakeStdout }
import unix { FakeTerminal }
import ./sittings { play, probe_bos }
import ./terminals { Setup }

with Env = FakeEnv.new(),
  Log = FakeLog.new(),
  Signals = FakeSignals.new(),
  Stdin = FakeStdin { input: [], stays_open: true },
  Stdout, Console = FakeStdout.new(),
  Terminal = FakeTerminal.new()

test "q quits, and the terminal is put back" {
  // If the q were lost, the program would rightly keep running.
  run_as_written()
  Stdin.after(1s, " ")
  Stdin.after(2s, "q")
  expect main() == 0 and Terminal.mode is :normal
  expect Stdout.out.contains("SUPPER")
}

test "Ctrl-C isn't a success" {
  run_as_written()
  Stdin.after(1s, "\x03")
  expect main() == 130
}

test "the terminal is put back after SIGTERM" {
  run_as_written()  // If the signal were lost, the program would rightly keep running.
  Signals.after(1s, :term)
  _ = main()
  expect Terminal.mode is :normal and Signals.exit_signal == :term
}

test "no answer is left to be typed at the shell, however soon the player quits" {
  setup = Setup { delay: each(5ms, 100ms, 200ms) }
  expect play(:no_color, setup, [], 110ms + 45ms * each(0..20)).left_for_shell.is_empty()
}

test "Ctrl-Z leaves no answer for the shell, and time stands until the game is back" {
  suspended_at = 300ms + 45ms * each(0..6)
  back = suspended_at + 8s
  setup = Setup { delay: each(0ms, 5ms, 100ms), time_in_shell: 8s }
  keys: [(Duration, Str); 3] = [(210ms, probe_bos), (suspended_at, "\x1a"), (back + 1s, "w")]
  record = play(:no_color, setup, keys, back + 2s)
  expect record.left_for_shell.is_empty()
  expect not record.sights.any(sight => 1s < sight.at < back)
  expect record.heart_at(back + 500ms) == 15 and record.heart_at(back + 1900ms) > 15

  // The clock runs from the help to Ctrl-Z and for two seconds afterward, and w adds five. Waiting
  // for answers can take a round trip out of that.
  most = suspended_at - 100ms + 2s + 5s
  expect most - 50ms - setup.delay * 2 <= record.supper_time <= most + 50ms
}

test "it says so if there's no terminal" {
  Terminal.attached = false
  expect main() == 1 and Log.lines.any(line => line.contains("can't use the terminal"))
}

test "a supper that's left alone ends when the fire does" {
  set_time_limit(120s)
  run_as_written()
  Env.arguments = ["--seed", "7"]
  Stdin.after(1s, " ")
  Stdin.after(5m, "q")
  expect main() == 0 and Log.lines.is_empty()
  expect Stdout.out.contains("FIRE") and Stdout.out.contains("sandwiches?")
}

test "a seed that isn't a number is refused" {
  Env.arguments = ["--seed", "spud"]
  expect main() == 2
}

test "--seed chooses the fire, and the last screen shows it" {
  run_as_written()
  Env.arguments = ["--seed", "4071"]
  Stdin.after(1s, " c")
  Stdin.after(2s, "q")
  expect main() == 0 and Stdout.out.contains("4071")
}

test "--picky chooses the kind of supper" {
  run_as_written()
  is_picky = each(true, false)
  if is_picky { Env.arguments = ["--picky"] }
  Stdin.after(1s, "q")
  expect main() == 0 and Stdout.out.contains("ORDERS") == is_picky
}

test "--picky lists the seed's orders in place of hungry" {
  (seed, listed) = each(
    ("7", "fluffy, charred, crispy, fluffy, crispy"),
    ("-1", "crispy, fluffy, crispy, fluffy, charred"),
  )

  record = play(:xterm, Setup {}, [], 600ms, "--picky --seed {seed}")
  expect record.screen_at(100ms).friends() == listed
}

test "--picky needs no seed" {
  record = play(:xterm, Setup {}, [], 600ms, "--picky")
  expect record.screen_at(100ms).friends().count("charred") == 1
}

test "n wraps around from the largest seed, and so repeats the orders" {
  keys: [(Duration, Str); 3] = [(210ms, "c"), (3500ms, "n"), (3700ms, "c")]
  record = play(:no_color, Setup {}, keys, 4s, "--picky --seed 9223372036854775807")
  for time in [200ms, 3600ms] {
    expect record.screen_at(time).friends() == "fluffy, charred, crispy, fluffy, crispy"
  }

  expect record.screen_at(3900ms).text(23) == "picky seed -9223372036854775808"
}

test "pictures are in shades just if the terminal has too few colors, or NO_COLOR is set" {
  run_as_written()
  (term, no_color, has_shades) =
    each(("xterm-256color", false, false), ("xterm-256color", true, true), ("xterm", false, true))

  Env.vars["TERM"] = term
  if no_color { Env.vars["NO_COLOR"] = "1" }
  Stdin.after(1s, "q")
  expect main() == 0
  expect Stdout.out.contains("░") == has_shades and Stdout.out.contains("▀") != has_shades
}
