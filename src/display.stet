// Tells whether the terminal is keeping up. term_ui's timers wait only half a second for one that
// has stopped taking output, and then run on without sending it their frames. It reads no keys
// meanwhile, so those come all together once the terminal is back.
import screen_io { ScreenIo }
import ./picture

// A terminal that takes this long over one frame was frozen, and not just slow.
const shortest_freeze = 500ms

// Keys that are waiting are read at once, so none is left after this much time spent in reads.
const time_to_read_backlog = 50ms

shared port Output = Draws { begin, end, is_pending, note_read, were_keys_blind }
default Output = Draws {}

type Draws { pending: Int = 0, backlog_time_left: Duration = 0s, had_room: Bool = true }

fn Draws.begin(edit self) { @pending += 1 }

fn Draws.end(edit self, took: Duration) {
  @pending -= 1
  if took >= shortest_freeze { @backlog_time_left = time_to_read_backlog }
}

fn Draws.is_pending(self) -> Bool { @pending > 0 }
fn Draws.were_keys_blind(self) -> Bool { @backlog_time_left > 0s or not @had_room }

fn Draws.note_read(edit self, took: Duration, has_room: Bool) {
  if @backlog_time_left > 0s { @backlog_time_left -= took }
  @had_room = has_room
}

// Whether a frame that was drawn through a WatchedScreen is still waiting for the terminal.
pub fn is_behind() -> Bool { Output.is_pending() }

// Whether the latest keys were pressed on a terminal that was frozen, or too small for the game.
// The view itself learns of a new size only after a key that comes with it.
pub fn were_keys_blind() -> Bool { Output.were_keys_blind() }

pub data WatchedScreen {}

pub WatchedScreen is ScreenIo {
  forward size, palette, is_full_screen, hold, release, write, wait_for_resize, suspend

  fn draw(self, text: Str) -> ScreenIo.draw {
    start = Clock.monotonic()
    Output.begin()
    drawn = ScreenIo.draw(text)
    Output.end(Clock.monotonic() - start)
    drawn
  }

  fn read(self, max_bytes: Size) -> ScreenIo.read {
    start = Clock.monotonic()
    input = ScreenIo.read(max_bytes)
    Output.note_read(Clock.monotonic() - start, picture.fits(ScreenIo.size()))
    input
  }
}
