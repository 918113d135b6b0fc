// Tells whether the terminal is keeping up. term_ui's timers wait only half a second for one that
// has stopped taking output, and then run on without sending it their frames.
import screen_io { ScreenIo }

shared port Output = Draws { begin, end, is_pending }
default Output = Draws {}

type Draws { pending: Int = 0 }

fn Draws.begin(edit self) { @pending += 1 }
fn Draws.end(edit self) { @pending -= 1 }
fn Draws.is_pending(self) -> Bool { @pending > 0 }

// Whether a frame that was drawn through a WatchedScreen is still waiting for the terminal.
pub fn is_behind() -> Bool { Output.is_pending() }

pub data WatchedScreen {}

pub WatchedScreen is ScreenIo {
  forward size, palette, is_full_screen, hold, release, write, read, wait_for_resize, suspend

  fn draw(self, text: Str) -> ScreenIo.draw {
    Output.begin()
    drawn = ScreenIo.draw(text)
    Output.end()
    drawn
  }
}
