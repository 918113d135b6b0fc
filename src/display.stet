// Tells whether the terminal is keeping up, from how soon it answers questions and takes frames.
// term_ui's timers wait only half a second for one that has stopped taking output, and then run on
// without sending it their frames. Keys that are pressed on a frozen terminal come all together
// once it's back.
import screen_io { ScreenIo }
import tasks
import extra/tui { InputParser }
import ./picture
import ./questions { Questions, shortest_freeze }
import ./warning { Warning }

// Keys that are waiting are read at once, so none is left after this much time spent in reads.
const time_to_read_backlog = 50ms

// An answer is far shorter than this.
const max_sequence_bytes = 256

// Woken when the next question may be due at another time.
const rescheduled = tasks.Notify.new()

shared port Output = Watch {
  begin,
  end,
  note_read,
  note_gauge,
  set_away,
  question_due,
  ask,
  answers_expected_by,
  is_behind,
  were_keys_blind,
  has_warned,
}

default Output = Watch {}

// Whether a held potato's gauge is full, and if so whether the next frame shows it.
pub type Gauge = not_full | hidden | shown

type Watch {
  pending: Int = 0,
  backlog_time_left: Duration = 0s,
  had_room: Bool = true,
  questions: Questions = Questions.new(),
  input: InputParser = InputParser.new(max_sequence_bytes),
  gauge: Gauge = :not_full,
  warning: Warning = Warning.new(),
  // Whether the terminal is being handed back to the shell.
  is_away: Bool = false,
}

fn Watch.note_gauge(edit self, gauge: Gauge) {
  @gauge = gauge
  match gauge {
    :not_full => @warning = Warning.new()
    :hidden => @warning.hide()
    :shown => {}  // It counts from when the frame is written.
  }
}

fn Watch.begin(edit self) {
  @pending += 1
  if @gauge is :shown {
    @warning.draw(@questions.count)
    rescheduled.wake_all()
  }
}

fn Watch.end(edit self, start: MonotonicTime, now: MonotonicTime) {
  @pending -= 1
  @warning.note_frame(now - start, now)

  // A link may take the frame as much as a round trip before it brings the keys.
  if now - start >= shortest_freeze {
    @backlog_time_left = time_to_read_backlog + (@questions.round_trip else 0s)
  }
}

fn Watch.note_read(
  edit self,
  bytes: [u8],
  start: MonotonicTime,
  now: MonotonicTime,
  has_room: Bool,
) {
  if @backlog_time_left > 0s { @backlog_time_left -= now - start }
  if @questions.is_frozen(now) {
    @backlog_time_left = max(@backlog_time_left, time_to_read_backlog)
  }

  @had_room = has_room

  @input.push(bytes)
  while @input.next_without_alt() is some(event) {
    :answer(column, row) = event else continue
    question = @questions.note_answer((column, row), now) else continue
    @warning.note_answer(question, now)
  }

  rescheduled.wake_all()
}

fn Watch.set_away(edit self, is_away: Bool) {
  @is_away = is_away
  rescheduled.wake_all()
}

fn Watch.question_due(self, now: MonotonicTime) -> MonotonicTime {
  if @is_away { return MonotonicTime.distant_future() }
  @questions.next_due(now, is_watched_closely: @warning.is_drawn())
}

fn Watch.ask(edit self, now: MonotonicTime) -> Text { @questions.ask(now) }
fn Watch.answers_expected_by(self) -> MonotonicTime? { @questions.answers_expected_by() }
fn Watch.is_behind(self, now: MonotonicTime) -> Bool { @pending > 0 or @questions.is_frozen(now) }
fn Watch.were_keys_blind(self) -> Bool { @backlog_time_left > 0s or not @had_room }

fn Watch.has_warned(self, now: MonotonicTime) -> Bool {
  if @questions.are_answered() { @warning.is_confirmed() } else { @warning.seems_shown(now) }
}

// Whether the terminal is frozen, or a frame is still waiting for it.
pub fn is_behind() -> Bool { Output.is_behind(Clock.monotonic()) }

// Whether the latest keys were pressed on a terminal that was frozen, or too small for the game.
// The view itself learns of a new size only after a key that comes with it.
pub fn were_keys_blind() -> Bool { Output.were_keys_blind() }

// The view calls this before each frame.
pub fn note_gauge(gauge: Gauge) { Output.note_gauge(gauge) }

// Whether the terminal has shown the full gauge for long enough that the potato may drop.
pub fn has_warned() -> Bool { Output.has_warned(Clock.monotonic()) }

// Runs until it's canceled. A WatchedScreen hears the answers.
pub fn keep_asking() {
  while not tasks.is_canceled() {
    now = Clock.monotonic()
    due = Output.question_due(now)
    if now < due { _ = rescheduled.wait(due - now) } else { _ = ScreenIo.draw(Output.ask(now)) }
  }
}

// Reads the answers that are still on their way, which would otherwise be typed at the shell.
pub fn collect_answers() {
  while Output.answers_expected_by() is some(deadline) {
    // It takes a byte at a time, so as to leave the shell whatever is typed after them.
    input = tasks.limit_waits(deadline - Clock.monotonic(), () => watched_read(1))
    if input is not :bytes(_) { return }
  }
}

fn watched_read(max_bytes: Size) -> ScreenIo.read {
  start = Clock.monotonic()
  input = ScreenIo.read(max_bytes)
  bytes: [u8] = if input is :bytes(read) { read } else { [] }
  Output.note_read(bytes, start, Clock.monotonic(), picture.fits(ScreenIo.size()))
  input
}

pub data WatchedScreen {}

pub WatchedScreen is ScreenIo {
  forward size, palette, is_full_screen, hold, release, write, wait_for_resize

  fn draw(self, text: Str) -> ScreenIo.draw {
    start = Clock.monotonic()
    Output.begin()
    drawn = ScreenIo.draw(text)
    Output.end(start, Clock.monotonic())
    drawn
  }

  fn read(self, max_bytes: Size) -> ScreenIo.read { watched_read(max_bytes) }

  fn suspend(self) -> ScreenIo.suspend {
    Output.set_away(true)
    collect_answers()
    resumed = ScreenIo.suspend()
    Output.set_away(false)
    resumed
  }
}
