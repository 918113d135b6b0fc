// How long the terminal has shown a full gauge under the potato. The rules count the ticks before a
// drop, but ticks can pass while their frames wait in a buffer. So this goes by the time between
// the terminal's answers.
import ./hands { wince_ticks }
import ./questions { shortest_freeze }
import ./supper { ticks_per_second }

const tick = 1s / ticks_per_second
const time_to_toss = tick * (wince_ticks + 1)

// A link that always brings its answers in bunches mustn't put off the drop forever. One freeze
// can count twice, since no answers are read while a frame is blocked.
const max_hiccups = 4

pub type Warning {
  // The number of the first question after the gauge was drawn, or none while it's out of sight.
  first_question: Int? = none,
  last_answer_at: MonotonicTime? = none,
  shown_for: Duration = 0s,
  hiccups: Int = 0,
  last_blocked_at: MonotonicTime = MonotonicTime.distant_past(),
}

pub fn Warning.new() -> Warning { Warning {} }
pub fn Warning.is_drawn(self) -> Bool { @first_question is not none }

pub fn Warning.draw(edit self, next_question: Int) {
  @first_question = @first_question else next_question
}

// The time that it has been shown is kept, as the ticks are.
pub fn Warning.hide(edit self) { (@first_question, @last_answer_at) = (none, none) }

// After a silence of more than a tick, the player gets the whole time again.
pub fn Warning.note_answer(edit self, question: Int, now: MonotonicTime) {
  first = @first_question else return
  if question < first { return }
  silence = now - (@last_answer_at else now)
  @last_answer_at = now
  if silence >= shortest_freeze {
    @shown_for = 0s
  } else if silence > tick and @hiccups < max_hiccups {
    @shown_for = 0s
    @hiccups += 1
  } else {
    @shown_for += silence
  }
}

pub fn Warning.note_frame(edit self, took: Duration, now: MonotonicTime) {
  if took > tick { @last_blocked_at = now }
}

pub fn Warning.is_confirmed(self) -> Bool { @shown_for >= time_to_toss }

// On a terminal that doesn't answer, the only sign of a freeze is a frame that had to wait.
pub fn Warning.seems_shown(self, now: MonotonicTime) -> Bool {
  now - @last_blocked_at >= time_to_toss
}
