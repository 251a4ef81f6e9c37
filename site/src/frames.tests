import ./rules/film { Film }
import ./rules/helpers { answered }
import ./rules/level { Level, Speed }
import ./rules/logbook { Logbook, Score, score_of }
import ./rules/round { Round, Seeds }
import ./rules/sitting { Sitting }

// The time from one of a screen's frames to the next, from 250 a second to under 3.
type Gap = Int where 4 <= it <= 400

// How far the average piece slides between two times in the film.
fn cm_covered(film: Film, from: Int, to: Int) -> F64 {
  var total_mm = 0.0
  for at in from / 8..to / 8 {
    for piece, spot in film.frames[at].layout.spots {
      total_mm += (film.frames[at + 1].layout.spots[piece].in_mm() - spot.in_mm()).length()
    }
  }

  total_mm / 10.0 / 16.0
}

// Plays a round on a screen that repeats these gaps. Returns the speed that a ruler and a stopwatch
// would give, from when the tray is up to speed until it's slowed.
fn timed_swirl(edit round: Round, gaps: [Gap]) -> F64 {
  var timer = FrameTimer(), now = 0, shown = List<(Int, Int)>()
  while round.is_moving() {
    now += gaps[shown.size % gaps.size]
    round.play_frame(timer.lap(F64(now)))
    shown.push((round.film_ms(), now))
  }

  (from, started) = shown.first_where(it => it.0 >= 600) else panic("it swirled")
  (to, stopped) = shown.first_where(it => it.0 >= 8000) else panic("it swirled")
  cm_covered(round.film, from, to) * 1000.0 / F64(stopped - started)
}

test "on any screen, the chart credits the speed at which the pieces were seen to move" (
  speed: Speed,
  seed: Int,
  gap: Gap,
  other_gaps: List<Gap>,
) {
  set_time_limit(120s)
  var round = Round(Level { diamonds: 2, speed }, Seeds { swirl: seed, diamonds: seed })
  seen = timed_swirl(edit round, [gap] + other_gaps)
  logbook = Logbook { scores: [score_of(answered(round, 0))] }

  // The chart's rows are 4 cm/s apart, and the physics keeps within a few percent of its speed.
  credited = 4 * (logbook.limit(2) else 0)
  expect F64(credited).is_near(seen, 2.0 + 0.04 * seen)
}

// A round of 2 diamonds at 40 cm/s on a quick screen, which freezes once in mid-swirl.
fn found_after_freeze(seconds: Int) -> Score {
  var round = Round(Level { diamonds: 2, speed: 10 }, Seeds { swirl: 1, diamonds: 1 })
  var timer = FrameTimer(), now = 0, freeze_ms = 1000 * seconds
  while round.is_moving() {
    now += 16 + if round.film_ms() >= 4000 { replace(edit freeze_ms, 0) } else { 0 }
    round.play_frame(timer.lap(F64(now)))
  }

  score_of(answered(round, 0))
}

test "a freeze counts for its whole length, in practice and in a sitting" {
  (seconds, speed) = each((60, 1), (100, 1), (150, 0), (180, 0), (600, 0), (100 * 86_400, 0))
  score = found_after_freeze(seconds)
  expect Logbook { scores: [score] }.limit(2) == Speed.of(speed)

  var sitting = Sitting()
  sitting.answer(score)
  expect sitting.rounds[0].outcome == :full(speed)
}
