// The chart of speed against the number of diamonds. Each level has a cell, which can be chosen.
import ../measuring
import ../progress
import ../rules/level { Level, cm_per_second, most_diamonds, top_speed }
import ../rules/logbook { Tally }
import ./words { level_text }

const left = 30
const top = 18
const cell_width = 45
const cell_height = 20
const right = left + most_diamonds * cell_width
const bottom = top + top_speed * cell_height

fn x_of(diamonds: Int) -> F64 { F64(left) + (F64(diamonds) - 0.5) * F64(cell_width) }
fn y_of(speed: Int) -> F64 { F64(bottom) - (F64(speed) - 0.5) * F64(cell_height) }

pub view Chart() {
  live limits = progress.logbook.limits()

  <svg viewBox="0 0 {right} {bottom + 34}" role="img" aria-label={description(@limits)}>
    <Axes/>
    <Frontier limits={@limits}/>
    for diamonds in 1..=most_diamonds {
      for speed in 1..=top_speed {
        level = Level { diamonds, speed }
        <Cell level={level} tally={progress.logbook.tally(level)}/>
      }
    }
  </svg>
}

fn description(limits: [Level]) -> Text {
  if limits.is_empty() { return "A chart of your limits, which has none yet" }
  "A chart of your limits: {limits.map(level_text).join(", ")}"
}

view Axes() {
  <text class="unit" x="0" y="10">"cm/s"</text>
  for speed in 1..=top_speed {
    <line class="rule" x1={left} x2={right} y1={y_of(speed)} y2={y_of(speed)}/>
    <text class="speed" x={left - 8} y={y_of(speed) + 4.0}>"{cm_per_second(speed)}"</text>
  }
  <line class="axis" x1={left} x2={right} y1={bottom} y2={bottom}/>
  for diamonds in 1..=most_diamonds {
    <text class="count" x={x_of(diamonds)} y={bottom + 15}>"{diamonds}"</text>
  }
  <text class="unit count" x={(left + right) / 2} y={bottom + 30}>"diamonds"</text>
}

// The line through the player's limits, with all that's beneath it shaded.
view Frontier(limits: List<Level>) {
  first = limits.first() else return
  last = limits.last() else return
  points = limits.map(limit => "{x_of(limit.diamonds)},{y_of(limit.speed)}").join(" ")

  <polygon
    class="reach"
    points="{x_of(first.diamonds)},{bottom} {points} {x_of(last.diamonds)},{bottom}"
  />
  <polyline class="frontier" points={points}/>
}

view Cell(level: Level, tally: Tally) {
  // A cell is a shortcut for the pointer. The keyboard has the buttons beside the level.
  <g
    class="cell"
    role="presentation"
    class.next={level == (measuring.next_level else progress.next_level)}
    class.choosable={not measuring.is_on}
    transform="translate({x_of(level.diamonds)} {y_of(level.speed)})"
    data-tip={tip_for(level, tally)}
    on.click={progress.choose_level(level)}
  >
    <rect
      x={-F64(cell_width) / 2.0}
      y={-F64(cell_height) / 2.0}
      width={cell_width}
      height={cell_height}
      rx="5"
    />
    if tally.is_within_reach() {
      <Mark is_within_reach={true}/>
    } else if tally.played > 0 {
      <Mark is_within_reach={false}/>
    }
    if tally.played > 1 {
      <text class="tally" x="8" y="3.5">"{tally.clean}/{tally.played}"</text>
    }
  </g>
}

pub view Mark(is_within_reach: Bool) {
  if is_within_reach {
    <path class="held" d="M -7 -2 L -4 -6 H 4 L 7 -2 L 0 7 Z"/>
  } else {
    <path class="missed" d="M -4 -4 L 4 4 M 4 -4 L -4 4"/>
  }
}

fn tip_for(level: Level, tally: Tally) -> Text {
  if tally.played == 0 { return "{level_text(level)}: not tried" }
  "{level_text(level)}: all found in {tally.clean} of {tally.played.with_noun("round", "rounds")}"
}
