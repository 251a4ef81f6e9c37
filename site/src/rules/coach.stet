// Suggests the next round. It raises or lowers the speed until it has found the edge for one number
// of diamonds, and then moves on to the next number, so that twenty rounds or so fill the chart.
import ./level { DiamondCount, Level, most_diamonds, top_speed }
import ./logbook { Logbook, Score }

pub type Reason = first_round | faster | slower | more_diamonds | back_to_one
pub data Advice { level: Level, reason: Reason }

pub fn advise(logbook: Logbook) -> Advice {
  // After a miss the next round is easier in some way, unless that was the easiest of all.
  claim if logbook.scores.last() is some(last) and not last.is_full() {
    result.level.speed < last.level.speed
      or result.level.diamonds < last.level.diamonds
      or result.level == Level { diamonds: 1, speed: 1 }
  }

  // After a full score it's harder in some way, or else it's at the top speed.
  claim if logbook.scores.last() is some(last) and last.is_full() {
    result.level.speed > last.level.speed
      or result.level.diamonds > last.level.diamonds
      or result.level.speed == top_speed
  }

  // Nobody is given more diamonds at a speed that's beyond any they've managed with fewer.
  claim if logbook.scores.last() is some(last) and result.level.diamonds > last.level.diamonds {
    any score in logbook.scores {
      score.level.diamonds == last.level.diamonds
        and score.found == score.level.diamonds
        and score.level.speed >= result.level.speed
    }
  }

  last = logbook.scores.last()
    else return Advice { level: Level { diamonds: 3, speed: 3 }, reason: :first_round }

  Level { diamonds, speed } = last.level
  if not has_just_turned(logbook.scores) {
    if last.is_full() and speed < top_speed {
      return Advice { level: Level { diamonds, speed: speed + 1 }, reason: :faster }
    }

    if not last.is_full() and speed > 1 {
      return Advice { level: Level { diamonds, speed: speed - 1 }, reason: :slower }
    }
  }

  move_on(logbook, last)
}

// Whether the last two rounds had as many diamonds, at speeds no more than a step apart, and just
// one of them had a full score.
fn has_just_turned(scores: [Score]) -> Bool {
  [.., before, last] = scores else return false
  before.level.diamonds == last.level.diamonds
    and (before.level.speed - last.level.speed).abs() <= 1
    and before.is_full() != last.is_full()
}

fn move_on(logbook: Logbook, last: Score) -> Advice {
  Level { diamonds, speed } = last.level
  managed = if last.is_full() { speed } else { speed - 1 }
  if diamonds < most_diamonds and managed > 0 {
    wanted = past_limit(logbook, diamonds + 1) else (managed - 1)
    level = Level { diamonds: diamonds + 1, speed: wanted.clamp(1, managed) }
    return Advice { level, reason: :more_diamonds }
  }

  wanted = if diamonds == 1 { 1 } else { past_limit(logbook, 1) else (managed + 4) }
  Advice {
    level: Level { diamonds: 1, speed: min(max(wanted, managed + 1), top_speed) },
    reason: :back_to_one,
  }
}

// One step faster than the player's limit, if they have one.
fn past_limit(logbook: Logbook, diamonds: DiamondCount) -> Int? {
  logbook.limit(diamonds).map(speed => Int(speed) + 1)
}
