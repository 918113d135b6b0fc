// Hot Potato Supper: takes over the terminal, and plays until the user quits.
import cli
import io
import screen_io { ScreenIo }
import tasks
import terminal
import extra/term_ui as ui
import ./app { App }
import ./display { WatchedScreen }
import ./picture { Palette }
import ./view

// Rake buried potatoes from a dying fire, and juggle them to hungry friends.
data Options {
  seed: Int?,   // play the same fire again
  picky: Bool,  // serve friends who want their potatoes cooked to order, and hot
}

Options is cli.Cli { seed as "--seed N" }

// How long the program has to finish after a signal such as SIGTERM.
const time_to_stop = 5s

fn run_view(edit app: App) -> ui.Ending {
  with ScreenIo = WatchedScreen {} {
    ui.run(
      edit app,
      ui.Options { uses_mouse: false },
      (edit draft, edit provider) => with ui.View = edit provider { view.show(edit draft) },
    )
  }
}

// Takes over the terminal, runs the view until it ends, and then puts the terminal back.
fn run_on_screen(edit app: App) -> ui.Ending {
  (ending, received) = terminal.full_screen(time_to_stop, screen => {
    with ScreenIo = screen.io() {
      outcome = tasks.cancel_when(() => run_view(edit app), display.keep_asking)
      as_cleanup(display.collect_answers)
      outcome
    }
  })

  // If a signal stopped the program, it exits by that signal once main has returned.
  if received is some(signal) { Signals.exit_with_signal(signal) }
  ending
}

fn palette() -> Palette {
  match terminal.palette(:output) {
    :plain | :no_color | :ansi16 => :shades
    :ansi256 => :ansi256
    :true_color => :true_color
  }
}

// The sitting that the command line and the environment ask for.
pub fn new_app() -> App {
  options = cli.read<Options>("supper")
  App.new(options.seed else Random.below(1_000_000), palette(), options.picky)
}

// Plays until the user quits, and returns the exit code.
pub fn run(edit app: App) -> u8 {
  ending = run_on_screen(edit app) catch e {
    return io.report(1, "supper: can't use the terminal: {e}")
  }

  match ending {
    :quit => 0
    :interrupted => 130  // as a shell reports Ctrl-C
  }
}

fn main() -> u8 {
  var app = new_app() catch e { return cli.report(e) }
  run(edit app)
}
