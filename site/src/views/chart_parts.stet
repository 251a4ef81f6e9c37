// What the practice chart and the sittings' charts are both drawn with.

// Every chart's rules run between these.
pub const left = 30.0
pub const right = 300.0

// A number on an axis, and how far down or across the chart it is.
pub data Tick { key number: Int, at: F64 }

// The heights of a chart's axis, of the numbers below that, and of the whole.
pub data Foot { axis: F64, numbers: F64, edge: F64 }

// Speeds in cm/s go up the side. `across` says what the numbers along the foot count.
pub view Axes(
  speeds: List<Tick>,
  counts: List<Tick>,
  across: Str,
  foot: Foot,
  children: view(),
  ...svg,
) {
  <svg viewBox="0 0 {right} {foot.edge}" role="img" ...>
    <text class="unit" x="0" y="10">"cm/s"</text>
    for speed in speeds {
      if speed.at != foot.axis {
        <line class="rule" x1={left} x2={right} y1={speed.at} y2={speed.at}/>
      }
      <text class="speed" x={left - 8.0} y={speed.at + 4.0}>"{speed.number}"</text>
    }
    <line class="axis" x1={left} x2={right} y1={foot.axis} y2={foot.axis}/>
    <text class="unit count" x={(left + right) / 2.0} y={foot.numbers + 15.0}>{across}</text>
    for count in counts {
      <text class="count" x={count.at} y={foot.numbers}>"{count.number}"</text>
    }
    children()
  </svg>
}

pub view Gem() { <path class="held" d="M -7 -2 L -4 -6 H 4 L 7 -2 L 0 7 Z"/> }
pub view Cross() { <path class="missed" d="M -4 -4 L 4 4 M 4 -4 L -4 4"/> }
