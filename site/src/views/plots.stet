// The charts of sittings.
import ../rules/history { Summary }
import ../rules/report { Report, top_reading }
import ./chart { Mark }
import ./words { diamonds_text, finding_text }

const left = 30.0
const right = 300.0
const top = 20.0
const bottom = 125.0

fn y_of(cm_per_second: Int) -> F64 {
  bottom - (bottom - top) * F64(cm_per_second) / F64(top_reading)
}

// `across` says what the foot counts.
view Plot(label: Str, across: Str, children: view()) {
  <svg viewBox="0 0 {right} {bottom + 36.0}" role="img" aria-label={label}>
    <text class="unit" x="0" y="10">"cm/s"</text>
    for speed in 0..top_reading by 10 {
      <line
        class="rule"
        class.axis={speed == 0}
        x1={left}
        x2={right}
        y1={y_of(speed)}
        y2={y_of(speed)}
      />
      <text class="speed" x={left - 8.0} y={y_of(speed) + 4.0}>"{speed}"</text>
    }
    <text class="unit count" x={(left + right) / 2.0} y={bottom + 33.0}>{across}</text>
    children()
  </svg>
}

view Count(x: F64, count: Int) {
  <text class="count" x={x} y={bottom + 18.0}>"{count}"</text>
}

fn x_of(diamonds: Int) -> F64 { left + (right - left) * F64(diamonds - 1) / 6.0 }

pub view ResultPlot(summary: Summary) {
  <Plot label={description(summary)} across="diamonds">
    for finding in summary.report.findings {
      <Count x={x_of(finding.diamonds)} count={finding.diamonds}/>
    }
    if summary.previous is some(previous) {
      // It's a little to the left, so that one range can't hide the other.
      <g class="previous" transform="translate(-10 0)">
        <Findings report={previous}/>
        <line class="trend" x1="200" x2="220" y1="6" y2="6"/>
      </g>
      <text x="215" y="10">"previous sitting"</text>
    }
    <g class="own"><Findings report={summary.report}/></g>
  </Plot>
}

fn description(summary: Summary) -> Text {
  own = "A chart of speed against diamonds. {findings_text(summary.report)}."
  previous = summary.previous else return own
  "{own} Behind it is the previous sitting. {findings_text(previous)}."
}

fn findings_text(report: Report) -> Text {
  report.findings.map(it => "{diamonds_text(it.diamonds)}: {finding_text(it)}").join(", ")
}

view Findings(report: Report) {
  <polyline
    class="trend"
    points={report.findings.map(it => "{x_of(it.diamonds)},{y_of(it.speed())}").join(" ")}
  />
  for finding in report.findings {
    <g transform="translate({x_of(finding.diamonds)} 0)">
      if finding.estimate is some(it) {
        <path class="range" d="M -4 {y_of(it.lowest)} h 8 m -4 0 V {y_of(it.highest)} m -4 0 h 8"/>
      }
      <g transform="translate(0 {y_of(finding.speed())})">
        if finding.estimate is none { <Mark is_within_reach={false}/> } else { <circle r="3"/> }
      </g>
    </g>
  }
}

// With more numbers than this along the foot, they'd run together.
const most_counts = 8

// The sittings are given newest first, and drawn with the oldest on the left.
pub view TrendPlot(summaries: List<Summary>, chosen: Int?) {
  oldest_first = summaries.reversed()
  overalls = oldest_first.map(it => "{it.report.overall}").join(", ")
  points = oldest_first.map(it => {
    (left + (right - left) * (F64(it.number) - 0.5) / F64(summaries.size), y_of(it.report.overall))
  })

  <Plot
    label="A chart of your overall in cm/s, from the first sitting to the last: {overalls}"
    across="sitting"
  >
    <polyline class="trend" points={points.map(((x, y)) => "{x},{y}").join(" ")}/>
    for at, (x, y) in points key at {
      number = at + 1
      <circle class.chosen={chosen == number} cx={x} cy={y} r="3"/>
      if number % points.size.ceil_div(most_counts) == 0 { <Count x={x} count={number}/> }
    }
  </Plot>
}
