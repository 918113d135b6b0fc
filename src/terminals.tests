// A terminal that can freeze, at the end of a link that takes time, for the tests to share.
import tasks
import unix
import extra/tui
import ./screens { Screen }

// The terminal shows nothing new and sends nothing between these two times.
pub data Stall { from: Duration, until: Duration }

pub fn Stall.length(self) -> Duration { @until - @from }

// Each spell is a time of play, and then the length of a stall.
pub fn stalls_after(start: Duration, spells: [(Duration, Duration)]) -> List<Stall> {
  var stalls = List<Stall>(), time = start
  for (play, length) in spells {
    stalls.push(Stall { from: time + play, until: time + play + length })
    time += play + length
  }

  stalls
}

// The program gets a signal that tells it of the new size.
pub data Resize { at: Duration, size: (Int, Int), signal_at: Duration }

// The times that a test generates, in milliseconds.
pub type Millis = Int where 0 <= it <= 3000
pub type LinkDelay = Int where 0 <= it <= 100

pub data Setup {
  stalls: List<Stall> = [],
  resizes: List<Resize> = [],
  // How long the link takes each way.
  delay: Duration = 0s,
  // A terminal answers what it's asked, but a bare pseudo-terminal never does.
  answers_until: Duration = forever,
  // How many bytes can be written during a stall before a write has to wait.
  buffer_size: Int = 12_000,
  // Whether keys wait for the end of a stall, as output does.
  holds_keys: Bool = true,
  // How long the game stays suspended after Ctrl-Z.
  time_in_shell: Duration = 0s,
}

pub fn frozen(from: Duration, length: Duration) -> Setup {
  Setup { stalls: [Stall { from, until: from + length }] }
}

// One that never answers. In its stalls it takes no output at all, but still sends keys.
pub fn bare_terminal(stalls: List<Stall>) -> Setup {
  Setup { stalls, answers_until: 0s, buffer_size: 0, holds_keys: false }
}

// A frame, which the player sees from this time on.
pub data Sight { at: Duration, sent_at: Duration, screen: Frozen<Screen> }

// The cells that are lit in the fuller gauge.
pub fn Sight.lit(self) -> Int { @screen.gauges().map(gauge => gauge.lit).max() else 0 }

pub fn Sight.is_warning(self) -> Bool { @lit() == 20 and @screen.text(20).contains("OW! TOSS!") }
pub fn Sight.is_drop(self) -> Bool { @screen.remark().ends_with("rolls away into the dirt.") }

// Keys or an answer, and when they reach the game.
data Input { at: Duration, bytes: List<u8>, is_answer: Bool }

const sent = tasks.Notify.new()

pub shared port Far = FarEnd {
  now,
  show,
  press,
  next_input_at,
  take_input,
  suspend,
  take_time_away,
  seen,
  left_for_shell,
}

pub type FarEnd {
  setup: Setup,
  start: MonotonicTime,
  pane: tui.Pane = tui.Pane.new(80, 24, 0),
  buffered: Int = 0,
  input: List<Input> = [],
  time_away: Duration? = none,
  left_at_suspends: List<u8> = [],
  sights: List<Sight> = [],
}

pub fn FarEnd.new(setup: Setup) -> FarEnd { FarEnd { setup, start: Clock.monotonic() } }
fn FarEnd.now(self) -> Duration { Clock.monotonic() - @start }

// When the terminal gets around to something that happens at this time.
fn FarEnd.thawed(self, time: Duration) -> Duration {
  var at = time
  for stall in @setup.stalls {
    if stall.from <= at < stall.until { at = stall.until }
  }

  at
}

// Returns how long the write has to wait.
fn FarEnd.show(edit self, bytes: [u8]) -> Duration {
  arrival = @now() + @setup.delay
  at = @thawed(arrival)
  answer = @pane.push(bytes)
  if at < @setup.answers_until and not answer.is_empty() { @send(at, answer, is_answer: true) }

  is_question = bytes.ends_with("\x1b[6n")
  if not is_question {
    @sights.push(Sight { at, sent_at: @now(), screen: Frozen.of(Screen.of(@pane.frame(0))) })
  }

  @buffered = if at == arrival { 0 } else { @buffered + bytes.size }
  if @buffered > @setup.buffer_size { at - arrival } else { 0s }
}

// Keys from a stall come just after the answers, as they can in tmux.
fn FarEnd.press(edit self, time: Duration, keys: Str) {
  at = if @setup.holds_keys { @thawed(time) } else { time }
  @send(if at == time { at } else { at + 2ms }, keys, is_answer: false)
}

fn FarEnd.send(edit self, time: Duration, text: Str, is_answer: Bool) {
  @input.push(Input { at: time + @setup.delay, bytes: copy text.bytes, is_answer })
  @input.sort_by(piece => piece.at)
  sent.wake_all()
}

fn FarEnd.next_input_at(self) -> Duration { @input.first()?.at else forever }

fn FarEnd.take_input(edit self, max_bytes: Int) -> List<u8> {
  var piece = @input.remove(0)
  if piece.bytes.size > max_bytes {
    rest = piece.bytes.split_off(max_bytes)
    @input.insert(0, Input { ..piece, bytes: rest })
  }

  piece.bytes
}

fn FarEnd.suspend(edit self) {
  @time_away = @setup.time_in_shell
  for piece in @input {
    if piece.is_answer { @left_at_suspends.extend(piece.bytes) }
  }
}

fn FarEnd.take_time_away(edit self) -> Duration? { @time_away.take() }
fn FarEnd.seen(self) -> List<Sight> { @sights }

fn FarEnd.left_for_shell(self) -> List<u8> {
  @left_at_suspends + @input.flat_map(piece => piece.bytes)
}

// The program's end of the link to Far.
pub data Link {}

pub Link is Stdout {
  forward write, flush

  fn write_unbuffered(self, bytes: [u8], _more_ms: Int) -> Stdout.write_unbuffered {
    wait = Far.show(bytes)
    if wait > 0s { _ = tasks.sleep(wait) }
    :done
  }
}

pub Link is Stdin {
  forward read_into, open_file, stat_file

  fn read(self, max_bytes: Int) -> Stdin.read {
    while Far.next_input_at() > Far.now() {
      _ = sent.wait(Far.next_input_at() - Far.now())
      if tasks.is_canceled() { return :canceled }
    }

    :ok(Far.take_input(max_bytes))
  }
}

pub Link is Terminal {
  forward is_terminal, size, set_exit_sequence, redirect_output, restore_output

  fn set_input_mode(self, mode: unix.InputMode) -> Terminal.set_input_mode {
    if mode is :stopped { Far.suspend() }
    Terminal.set_input_mode(mode)
  }
}

pub Link is Signals {
  forward catch, open_queue, release, exit_with_signal

  // A program that has suspended itself waits here for the signal that brings it back.
  fn received(self, level: Int, ms: Int) -> Signals.received {
    time_away = Far.take_time_away() else return Signals.received(level, ms)
    _ = tasks.sleep(time_away)
    :ok(:cont)
  }
}
