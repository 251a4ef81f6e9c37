// Counts the time from one of the screen's frames to the next.

pub type FrameTimer { last_ms: Size? = none }

pub fn FrameTimer.new() -> FrameTimer { FrameTimer {} }

// Takes a frame's time, and returns the milliseconds since the one before.
pub fn FrameTimer.lap(edit self, frame_time: F64) -> Size {
  // No time goes uncounted, however long the gap.
  claim @last_ms == frame_time.to_int_clamped(0, Size.largest())
  claim if old @last_ms is some(last) and @last_ms is some(now) and last <= now {
    result == now - last
  }

  now = frame_time.to_int_clamped(0, Size.largest())
  gap = now - (@last_ms else now)
  @last_ms = now
  max(gap, 0)
}

test "fractions of a millisecond aren't lost, and nor is a long gap" {
  var timer = FrameTimer()
  expect [100.0, 116.7, 133.3, 150.0, 9000.0].map(time => timer.lap(time)) == [0, 16, 17, 17, 8850]
}
