// What the practice chart and the sittings' charts are both drawn with.

// Every chart's rules run between these.
pub const left = 30.0
pub const right = 300.0

// The heights of a chart's axis, of the numbers below that, and of the whole.
pub data Foot { axis: F64, numbers: F64, edge: F64 }

// `speeds` go up the side, in cm/s, and `counts` go along the foot. `across` says what they count.
pub view Axes(
  speeds: [Int],
  y_of: fn(Int) -> F64,
  counts: [Int],
  x_of: fn(Int) -> F64,
  across: Str,
  foot: Foot,
  children: view(),
  ...svg,
) {
  <svg viewBox="0 0 {right} {foot.edge}" role="img" ...>
    <text class="unit" x="0" y="10">"cm/s"</text>
    for speed in speeds {
      y = y_of(speed)
      if y != foot.axis {
        <line class="rule" x1={left} x2={right} y1={y} y2={y}/>
      }
      <text class="speed" x={left - 8.0} y={y + 4.0}>"{speed}"</text>
    }
    <line class="axis" x1={left} x2={right} y1={foot.axis} y2={foot.axis}/>
    <text class="unit count" x={(left + right) / 2.0} y={foot.numbers + 15.0}>{across}</text>
    for count in counts {
      <text class="count" x={x_of(count)} y={foot.numbers}>"{count}"</text>
    }
    children()
  </svg>
}

pub view Gem() { <path class="held" d="M -7 -2 L -4 -6 H 4 L 7 -2 L 0 7 Z"/> }
pub view Cross() { <path class="missed" d="M -4 -4 L 4 4 M 4 -4 L -4 4"/> }
