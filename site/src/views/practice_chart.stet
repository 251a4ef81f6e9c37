// The practice chart of speed against the number of diamonds. Each level has a cell, which can be
// chosen.
import ../measuring
import ../progress
import ../rules/level { Level, cm_per_second, most_diamonds, top_speed }
import ../rules/logbook { Tally }
import ./chart_parts { Axes, Cross, Foot, Gem, left, right }
import ./words { level_text }

const top = 18.0
const cell_width = (right - left) / F64(most_diamonds)
const cell_height = 20.0
const bottom = top + F64(top_speed) * cell_height

fn x_of(diamonds: Int) -> F64 { left + (F64(diamonds) - 0.5) * cell_width }
fn y_of(speed: Int) -> F64 { bottom - (F64(speed) - 0.5) * cell_height }

const foot = Foot { axis: bottom, numbers: bottom + 15.0, edge: bottom + 34.0 }

pub view PracticeChart() {
  live limits = progress.logbook.limits()

  <Axes
    class="practice-chart"
    aria-label={description(@limits)}
    speeds={List.filled_by(top_speed, at => cm_per_second(at + 1))}
    y_of={speed => y_of(speed / cm_per_second(1))}
    counts={List.filled_by(most_diamonds, at => at + 1)}
    x_of={x_of}
    across="diamonds"
    foot={foot}
  >
    <Frontier limits={@limits}/>
    for diamonds in 1..=most_diamonds {
      for speed in 1..=top_speed {
        level = Level { diamonds, speed }
        <Cell level={level} tally={progress.logbook.tally(level)}/>
      }
    }
  </Axes>
}

fn description(limits: [Level]) -> Text {
  if limits.is_empty() { return "A chart of your limits, which has none yet" }
  "A chart of your limits: {limits.map(level_text).join(", ")}"
}

// The line through the player's limits, with all that's beneath it shaded.
view Frontier(limits: List<Level>) {
  first = limits.first() else return
  last = limits.last() else return
  points = limits.map(limit => "{x_of(limit.diamonds)},{y_of(limit.speed)}").join(" ")

  <polygon
    class="reach"
    points="{x_of(first.diamonds)},{bottom} {points} {x_of(last.diamonds)},{bottom}"
  />
  <polyline class="frontier" points={points}/>
}

view Cell(level: Level, tally: Tally) {
  // A cell is a shortcut for the pointer. The keyboard has the buttons beside the level.
  <g
    class="cell"
    role="presentation"
    class.next={level == (measuring.next_level else progress.next_level)}
    class.choosable={not measuring.is_on}
    transform="translate({x_of(level.diamonds)} {y_of(level.speed)})"
    data-tip={tip_for(level, tally)}
    on.click={progress.choose_level(level)}
  >
    <rect
      x={-cell_width / 2.0}
      y={-cell_height / 2.0}
      width={cell_width}
      height={cell_height}
      rx="5"
    />
    if tally.is_within_reach() {
      <Gem/>
    } else if tally.played > 0 {
      <Cross/>
    }
    if tally.played > 1 {
      <text class="tally" x="8" y="3.5">"{tally.full}/{tally.played}"</text>
    }
  </g>
}

fn tip_for(level: Level, tally: Tally) -> Text {
  if tally.played == 0 { return "{level_text(level)}: not tried" }
  "{level_text(level)}: all found in {tally.full} of {tally.played.with_noun("round", "rounds")}"
}
