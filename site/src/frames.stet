// Calls `step` with the seconds that each animation frame took, until it returns false.
pub fn each_frame(step: fn(F64) -> Bool) {
  var last_frame = await Window.next_frame()
  loop {
    now = await Window.next_frame()

    // A hidden tab gets no frames. Counting that gap as a short one means that nothing is missed.
    if not step(min(now - last_frame, 250.0) / 1000.0) { return }
    last_frame = now
  }
}
