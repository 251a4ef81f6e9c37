// Rises smoothly from 0 to 1 as `time` goes from `start` to `end`, and is flat on either side.
pub fn ramp(time: Int, start: Int, end: Int) -> F64 {
  part = ((F64(time) - F64(start)) / (F64(end) - F64(start))).clamp(0.0, 1.0)
  part * part * (3.0 - 2.0 * part)
}

pub fn blend(from: F64, to: F64, part: F64) -> F64 { from + (to - from) * part }

expect [-5, 0, 25, 50, 100, 900].map(time => ramp(time, 0, 100))
  == [0.0, 0.0, 0.15625, 0.5, 1.0, 1.0]

expect blend(10.0, 30.0, 0.25) == 15.0
