// Asks the terminal where its cursor is, and judges it by how soon it answers. A write proves
// little, since a frozen terminal's buffers can take seconds of frames. But an answer comes only
// once the terminal has dealt with all that was written before the question.

// A terminal that's this much slower than usual is frozen, and not just slow.
pub const shortest_freeze = 500ms

// The time from the last answer to the next question.
const rest = 125ms

// The time between questions while the terminal is watched closely.
const close_interval = 10ms

// An answer can be lost, so the terminal is asked again after this long.
const time_to_ask_again = 1s

// Each question puts the cursor in the next cell of a box, so that an answer says which one it's
// for. The box is below the top row, where an answer would read as the key F3.
const box_columns = 40
const box_rows = 10

type Question { number: Int, cell: (Int, Int), asked_at: MonotonicTime }

pub type Questions {
  count: Int = 0,
  // Those with no answer yet, oldest first.
  open: List<Question> = [],
  // The time that the quickest answer took. It's none if the terminal has never answered.
  round_trip: Duration? = none,
  last_asked_at: MonotonicTime = MonotonicTime.distant_past(),
  last_answer_at: MonotonicTime = MonotonicTime.distant_past(),
  // Nothing is asked while the terminal is being handed back to the shell.
  is_suspended: Bool = false,
}

pub fn Questions.new() -> Questions { Questions {} }
pub fn Questions.next_number(self) -> Int { @count }
pub fn Questions.round_trip(self) -> Duration? { @round_trip }
fn Questions.are_answered(self) -> Bool { @round_trip is not none }
pub fn Questions.set_suspended(edit self, is_suspended: Bool) { @is_suspended = is_suspended }

pub fn Questions.next_due(self, now: MonotonicTime, is_watched_closely: Bool) -> MonotonicTime {
  if @is_suspended { return MonotonicTime.distant_future() }
  if is_watched_closely and @are_answered() and not @is_frozen(now) {
    @last_asked_at + close_interval
  } else if @open.is_empty() {
    @last_answer_at + rest
  } else {
    @last_asked_at + time_to_ask_again
  }
}

// Returns what to write to the terminal.
pub fn Questions.ask(edit self, now: MonotonicTime) -> Text {
  (column, row) = (@count % box_columns, 1 + @count / box_columns % box_rows)
  @open.retain(question => question.cell != (column, row))
  @open.push(Question { number: @count, cell: (column, row), asked_at: now })
  @count += 1
  @last_asked_at = now
  "\x1b[{row + 1};{column + 1}H\x1b[6n"
}

// Returns the number of the question that was answered. That also settles any earlier ones, whose
// answers must have been lost.
pub fn Questions.note_answer(edit self, cell: (Int, Int), now: MonotonicTime) -> Int? {
  at = try @open.find_where(question => question.cell == cell)
  (number, took) = (@open[at].number, now - @open[at].asked_at)
  @round_trip = min(took, @round_trip else took)
  @open.remove_range(0, at + 1)
  @last_answer_at = now
  number
}

// A terminal that has never answered may just be one that doesn't, so it never counts as frozen.
pub fn Questions.is_frozen(self, now: MonotonicTime) -> Bool {
  usual = @round_trip else return false
  @open.first() is some(oldest) and now - oldest.asked_at >= usual + shortest_freeze
}

// Until when an answer is worth waiting for, or none if there's none to come.
pub fn Questions.answers_expected_by(self) -> MonotonicTime? {
  question = try if @are_answered() { @open.last() } else { @open.first() }
  question.asked_at + (@round_trip else 0s) + shortest_freeze
}
