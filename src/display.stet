// Watches what's written to the terminal and read from it, to tell whether it's keeping up. That's
// needed because term_ui's timers wait only half a second for a terminal that has stopped taking
// output, and then run on without sending it their frames. pace.stet says what the game does then.
import screen_io { ScreenIo }
import tasks
import extra/tui { InputParser }
import ./backlog { Backlog }
import ./picture
import ./questions { Questions, shortest_freeze }
import ./warning { Gauge, Warning }

// The view, the screen and the task that asks questions share these. Each keeps track of one
// matter.
shared port Asker = Questions {
  next_number,
  round_trip,
  set_suspended,
  next_due,
  ask,
  note_answer,
  is_frozen,
  answers_expected_by,
}

shared port WarningTimer = Warning {
  note_gauge,
  note_frame_started,
  note_frame_finished,
  note_answer,
  is_drawn,
  is_confirmed,
  seems_shown,
}

shared port KeyBacklog = Backlog { note, is_cleared }
shared port Frames = FrameCount { note_started, note_finished, is_any_unfinished }
shared port Input = Reader { take_in, had_room }

default Asker = Questions.new()
default WarningTimer = Warning.new()
default KeyBacklog = Backlog.new()
default Frames = FrameCount {}
default Input = Reader {}

// The frames that the terminal hasn't finished taking.
type FrameCount { unfinished: Int = 0 }

fn FrameCount.note_started(edit self) { @unfinished += 1 }
fn FrameCount.note_finished(edit self) { @unfinished -= 1 }
fn FrameCount.is_any_unfinished(self) -> Bool { @unfinished > 0 }

// An answer is far shorter than this.
const max_sequence_bytes = 256

// What has been read, and whether the game fitted the terminal when the latest of it came.
type Reader { parser: InputParser = InputParser.new(max_sequence_bytes), had_room: Bool = true }

fn Reader.had_room(self) -> Bool { @had_room }

// Returns the cell that's named by each answer in these bytes.
fn Reader.take_in(edit self, bytes: [u8], has_room: Bool) -> List<(Int, Int)> {
  @had_room = has_room
  @parser.push(bytes)
  var cells = List<(Int, Int)>()
  while @parser.next_without_alt() is some(event) {
    if event is :answer(column, row) { cells.push((column, row)) }
  }

  cells
}

// Woken when the next question may be due at another time.
const rescheduled = tasks.Notify.new()

pub fn is_frame_blocked() -> Bool { Frames.is_any_unfinished() }
pub fn is_frozen() -> Bool { Asker.is_frozen(Clock.monotonic()) }
pub fn were_keys_pressed_in_freeze() -> Bool { not KeyBacklog.is_cleared() }

// The view itself learns of a new size only after a key that comes with it.
pub fn were_keys_pressed_on_small_screen() -> Bool { not Input.had_room() }

// Call this before each frame.
pub fn note_gauge(gauge: Gauge) { WarningTimer.note_gauge(gauge) }

// Whether the terminal has shown the full gauge for long enough that the potato may drop.
pub fn has_warned() -> Bool {
  if Asker.round_trip() is none { return WarningTimer.seems_shown(Clock.monotonic()) }
  WarningTimer.is_confirmed()
}

// Runs until it's canceled. A WatchedScreen hears the answers.
pub fn keep_asking() {
  while not tasks.is_canceled() {
    now = Clock.monotonic()
    due = Asker.next_due(now, is_watched_closely: WarningTimer.is_drawn())
    if now < due { _ = rescheduled.wait(due - now) } else { _ = ScreenIo.draw(Asker.ask(now)) }
  }
}

// Reads the answers that are still on their way, which would otherwise be typed at the shell.
pub fn collect_answers() {
  while Asker.answers_expected_by() is some(deadline) {
    // It takes a byte at a time, so as to leave the shell whatever is typed after them.
    input = tasks.limit_waits(deadline - Clock.monotonic(), () => watched_read(1))
    if input is not :bytes(_) { return }
  }
}

fn watched_draw(frame: Str) -> ScreenIo.draw {
  start = Clock.monotonic()
  Frames.note_started()
  WarningTimer.note_frame_started(Asker.next_number())
  if WarningTimer.is_drawn() { rescheduled.wake_all() }

  drawn = ScreenIo.draw(frame)
  now = Clock.monotonic()
  Frames.note_finished()
  WarningTimer.note_frame_finished(now - start, now)
  if now - start >= shortest_freeze { KeyBacklog.note(:blocked_frame(Asker.round_trip() else 0s)) }
  drawn
}

fn watched_read(max_bytes: Size) -> ScreenIo.read {
  start = Clock.monotonic()
  input = ScreenIo.read(max_bytes)
  now = Clock.monotonic()

  // This comes before the answers, since they end the freeze that held any keys beside them.
  took = now - start
  was_frozen = Asker.is_frozen(now)
  KeyBacklog.note(if was_frozen { :read_while_frozen(took) } else { :read_while_awake(took) })

  bytes: [u8] = if input is :bytes(read) { read } else { [] }
  for cell in Input.take_in(bytes, picture.fits(ScreenIo.size())) {
    if Asker.note_answer(cell, now) is some(question) { WarningTimer.note_answer(question, now) }
  }

  rescheduled.wake_all()
  input
}

fn set_suspended(is_suspended: Bool) {
  Asker.set_suspended(is_suspended)
  rescheduled.wake_all()
}

pub data WatchedScreen {}

pub WatchedScreen is ScreenIo {
  forward size, palette, is_full_screen, hold, release, write, wait_for_resize

  fn draw(self, text: Str) -> ScreenIo.draw { watched_draw(text) }
  fn read(self, max_bytes: Size) -> ScreenIo.read { watched_read(max_bytes) }

  fn suspend(self) -> ScreenIo.suspend {
    set_suspended(true)
    collect_answers()
    resumed = ScreenIo.suspend()
    set_suspended(false)
    resumed
  }
}
