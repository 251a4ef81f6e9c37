// The charts of one sitting's result, and of the overall from sitting to sitting.
import ../rules/history { Summary }
import ../rules/report { Report, top_reading }
import ./chart_parts { Axes, Cross, Foot, left, right }
import ./words { diamonds_text, finding_text }

const top = 20.0
const bottom = 125.0

fn y_of(cm_per_second: Int) -> F64 {
  bottom - (bottom - top) * F64(cm_per_second) / F64(top_reading)
}

const speeds = [0, 10, 20, 30, 40]
const foot = Foot { axis: bottom, numbers: bottom + 18.0, edge: bottom + 36.0 }

fn x_of(diamonds: Int) -> F64 { left + (right - left) * F64(diamonds - 1) / 6.0 }

pub view ResultChart(summary: Summary) {
  <Axes
    class="sitting-chart"
    aria-label={description(summary)}
    speeds={speeds}
    y_of={y_of}
    counts={summary.report.findings.map(it => Int(it.diamonds))}
    x_of={x_of}
    across="diamonds"
    foot={foot}
  >
    if summary.previous is some(previous) {
      // It's a little to the left, so that one range can't hide the other.
      <g class="previous" transform="translate(-10 0)">
        <Findings report={previous}/>
        <line class="trend" x1="200" x2="220" y1="6" y2="6"/>
      </g>
      <text x="215" y="10">"previous sitting"</text>
    }
    <g class="own"><Findings report={summary.report}/></g>
  </Axes>
}

fn description(summary: Summary) -> Text {
  own = "A chart of speed against diamonds. {findings_text(summary.report)}."
  previous = summary.previous else return own
  "{own} Behind it is the previous sitting. {findings_text(previous)}."
}

fn findings_text(report: Report) -> Text {
  report.findings.map(it => "{diamonds_text(it.diamonds)}: {finding_text(it)}").join(", ")
}

view Findings(report: Report) {
  <polyline
    class="trend"
    points={report.findings.map(it => "{x_of(it.diamonds)},{y_of(it.speed())}").join(" ")}
  />
  for finding in report.findings {
    <g transform="translate({x_of(finding.diamonds)} 0)">
      if finding.estimate is some(it) {
        <path class="range" d="M -4 {y_of(it.lowest)} h 8 m -4 0 V {y_of(it.highest)} m -4 0 h 8"/>
      }
      <g transform="translate(0 {y_of(finding.speed())})">
        if finding.estimate is none { <Cross/> } else { <circle r="3"/> }
      </g>
    </g>
  }
}

// With more numbers than this along the foot, they'd run together.
const most_counts = 8

fn x_among(sittings: Int, number: Int) -> F64 {
  left + (right - left) * (F64(number) - 0.5) / F64(sittings)
}

// The sittings are given newest first, and drawn with the oldest on the left.
pub view TrendChart(summaries: List<Summary>, chosen: Int?) {
  oldest_first = summaries.reversed()
  overalls = oldest_first.map(it => "{it.report.overall}").join(", ")
  points = oldest_first.map(it => (x_among(summaries.size, it.number), y_of(it.report.overall)))
  step = summaries.size.ceil_div(most_counts)

  <Axes
    class="sitting-chart"
    aria-label="A chart of your overall in cm/s, from the first sitting to the last: {overalls}"
    speeds={speeds}
    y_of={y_of}
    counts={oldest_first.map(it => it.number).filter(number => number % step == 0)}
    x_of={number => x_among(summaries.size, number)}
    across="sitting"
    foot={foot}
  >
    <polyline class="trend" points={points.map(((x, y)) => "{x},{y}").join(" ")}/>
    for at, (x, y) in points key at {
      <circle class.chosen={chosen == at + 1} cx={x} cy={y} r="3"/>
    }
  </Axes>
}
