// Runs the whole game on a fake terminal, for the tests to share. Time is simulated, so waiting
// takes no time.
import sim
import sockets { FakeSignals }
import system { FakeEnv, FakeLog, FakeStdin, FakeStdout }
import unix { FakeTerminal }
import ./main { new_app, run }
import ./screens { Screen }
import ./terminals { Far, FarEnd, Link, Setup, Sight }

// What the environment says of the terminal's colors.
pub table Colors | term: Str        | setting: Str? {
  no_color       | "xterm-256color" | "NO_COLOR"
  xterm          | "xterm"          | none
  ansi256        | "xterm-256color" | none
  true_color     | "xterm-256color" | "COLORTERM"
}

fn environment(colors: Colors, arguments: Str) -> FakeEnv {
  var env = FakeEnv { arguments: arguments.words().map(word => "{word}") }
  env.vars["TERM"] = colors.term
  if colors.setting is some(name) { env.vars[name] = "truecolor" }
  env
}

// With seed 7, Bo's small potato lies just above the start.
pub const probe_bos = "\x1b[A "
pub const lift_bos_and_toss = "\x1b[A\r "

pub data Record {
  sights: List<Sight>,
  // How much of the supper passed.
  supper_time: Duration,
  ended_at: Duration,
  // What the game hadn't read when it quit, and any answers that it hadn't when it was suspended.
  left_for_shell: List<u8>,
}

// Space closes the help at 100 ms, and q comes at `end`.
pub fn play(
  colors: Colors,
  setup: Setup,
  keys: [(Duration, Str)],
  end: Duration,
  arguments: Str = "--seed 7",
) -> Record {
  run_as_written()
  sim.set_max_delay(0ms)
  var terminal = FakeTerminal.new(), signals = FakeSignals.new()
  for resize in setup.resizes {
    terminal.after(resize.at, resize.size.0, resize.size.1)
    signals.after(resize.signal_at, :winch)
  }

  with Env = environment(colors, arguments),
      Log = FakeLog.new(),
      Signals = take signals,
      Terminal = take terminal,
      Stdin = FakeStdin.new([]),
      Stdout, Console = FakeStdout.new(),
      Far = FarEnd.new(setup),
      Stdin, Stdout, Terminal, Signals = Link {} {
    Far.press(100ms, " ")
    for (time, pressed) in keys { Far.press(time, pressed) }
    Far.press(end, "q")
    var app = new_app()
    expect run(edit app) == 0 and Log.lines.is_empty()
    Record {
      sights: Far.seen(),
      supper_time: 50ms * app.game.ticks,
      ended_at: Far.now(),
      left_for_shell: Far.left_for_shell(),
    }
  }
}

pub fn Record.sight_at(self, time: Duration) -> Sight {
  @sights.last_where(sight => sight.at <= time) else panic("nothing was shown yet")
}

pub fn Record.screen_at(self, time: Duration) -> Screen { @sight_at(time).screen }

// The heat that the remark gives for a potato's heart.
pub fn Record.heart_at(self, time: Duration) -> Int {
  remark = @screen_at(time).remark()
  (before, some(_)) = remark.cut_text("° at its heart") else panic("the remark gives no heat")
  before.words().last()?.to_int() else panic("the heat isn't a number")
}

pub fn Record.has_drop(self) -> Bool { @sights.any(sight => sight.is_drop()) }

pub fn Record.drop(self) -> Sight {
  @sights.first_where(sight => sight.is_drop()) else panic("nothing was dropped")
}

// When the player first saw a full gauge under the potato, and then its drop.
pub fn Record.warning_and_drop(self) -> (Duration, Duration) {
  warning = @sights.first_where(sight => sight.is_warning()) else panic("no gauge filled")
  (warning.at, @drop().at)
}
