// Calls `step` once a frame, for ever, with the seconds since the last one.
pub fn each_frame(step: fn(F64)) {
  var last_frame = await Window.next_frame()
  loop {
    now = await Window.next_frame()

    // A hidden tab gets no frames, so a long gap counts as a short one.
    step(min(now - last_frame, 250.0) / 1000.0)
    last_frame = now
  }
}
