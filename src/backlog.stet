// Keys that are pressed on a frozen terminal come all together once it's back. This tells whether
// the game may still be reading those.

// Keys that are waiting are read at once, so none is left after this much time spent in reads.
const time_to_read_all = 50ms

// A sign of a freeze, or time that was spent waiting for input.
pub type Event =
  | blocked_frame(round_trip: Duration)
  | read_while_frozen(took: Duration)
  | read_while_awake(took: Duration)

// `time_left` is how much longer the game has to spend in reads before the backlog is surely gone.
pub type Backlog { time_left: Duration = 0s }

pub fn Backlog.new() -> Backlog { Backlog {} }
pub fn Backlog.is_cleared(self) -> Bool { @time_left <= 0s }

pub fn Backlog.note(edit self, event: Event) {
  @time_left = match event {
    // A link may take the frame as much as a round trip before it brings the keys.
    :blocked_frame(round_trip) => time_to_read_all + round_trip
    :read_while_frozen(took) => max(@time_left - took, time_to_read_all)
    :read_while_awake(took) => max(@time_left - took, 0s)
  }
}

test "after a freeze, the backlog lasts for 50 ms of reads, or a round trip more" {
  (event, time) = each((Event.read_while_frozen(9s), 50ms), (Event.blocked_frame(200ms), 250ms))
  var backlog = Backlog.new()
  expect backlog.is_cleared()
  backlog.note(event)
  backlog.note(:read_while_awake(time - 1ms))
  expect not backlog.is_cleared()
  backlog.note(:read_while_awake(1ms))
  expect backlog.is_cleared()
}
