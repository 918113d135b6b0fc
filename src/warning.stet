// How long the terminal has shown a full gauge under the potato. The rules count the ticks before a
// drop, but ticks can pass while their frames wait in a buffer. So this goes by the time between
// the terminal's answers.
import ./hands { wince_ticks }
import ./questions { shortest_freeze }
import ./supper { tick_length }

// The gauge is full for the tick in which it fills, and then for each tick that the hand winces.
const time_to_toss = tick_length * (1 + wince_ticks)

// A link that always brings its answers in bunches mustn't put off the drop forever. One freeze
// can count twice, since no answers are read while a frame is blocked.
const max_hiccups = 4

// Whether a held potato's gauge is full, and if so whether the next frame shows it.
pub type Gauge = not_full | hidden | shown

pub type Warning {
  gauge: Gauge = :not_full,
  // The number of the first question after the gauge was drawn, or none while it's out of sight.
  first_question: Int? = none,
  last_answer_at: MonotonicTime? = none,
  shown_for: Duration = 0s,
  hiccups: Int = 0,
  last_blocked_at: MonotonicTime = MonotonicTime.distant_past(),
}

pub fn Warning.new() -> Warning { Warning {} }
pub fn Warning.is_drawn(self) -> Bool { @first_question is not none }

pub fn Warning.note_gauge(edit self, gauge: Gauge) {
  match gauge {
    :not_full => self = Warning.new()
    // The time that it has been shown is kept, as the ticks are.
    :hidden => (@first_question, @last_answer_at) = (none, none)
    :shown => {}  // It counts from when the frame is written.
  }

  @gauge = gauge
}

pub fn Warning.note_frame_started(edit self, next_question: Int) {
  if @gauge is :shown { @first_question = @first_question else next_question }
}

pub fn Warning.note_frame_finished(edit self, took: Duration, now: MonotonicTime) {
  if took > tick_length { @last_blocked_at = now }
}

// After a silence of more than a tick, the player gets the whole time again.
pub fn Warning.note_answer(edit self, question: Int, now: MonotonicTime) {
  first = @first_question else return
  if question < first { return }
  silence = now - (@last_answer_at else now)
  @last_answer_at = now
  if silence >= shortest_freeze {
    @shown_for = 0s
  } else if silence > tick_length and @hiccups < max_hiccups {
    @shown_for = 0s
    @hiccups += 1
  } else {
    @shown_for += silence
  }
}

pub fn Warning.is_confirmed(self) -> Bool { @shown_for >= time_to_toss }

// On a terminal that doesn't answer, the only sign of a freeze is a frame that had to wait.
pub fn Warning.seems_shown(self, now: MonotonicTime) -> Bool {
  now - @last_blocked_at >= time_to_toss
}
