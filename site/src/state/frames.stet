// A hidden tab gets no frames, so a longer gap between two counts as this many milliseconds.
const longest_gap = 250.0

// It takes the times that `Window.next_frame` gave.
pub fn seconds_between(last_frame: F64, now: F64) -> F64 {
  min(now - last_frame, longest_gap) / 1000.0
}

// Calls `step` once a frame, for ever, with the seconds since the last one.
pub fn each_frame(step: fn(F64)) {
  var last_frame = await Window.next_frame()
  loop {
    now = await Window.next_frame()
    step(seconds_between(last_frame, now))
    last_frame = now
  }
}
