import ./helpers { mixed_plays, score_at, sitting_of }
import ./level { ShownSpeed }
import ./logbook { Score }

fn results(report: Report) -> List<Text> {
  report.findings.map(finding => match finding.estimate {
    none => "not found"
    some(it) =>
      "{if it.is_at_least { "at least " } else { "" }}{it.mean} ({it.lowest} to {it.highest})"
  })
}

test reading_of {
  :full(10) => 42
  :full(0)  => 2
  :miss(6)  => 22
  :miss(1)  => 2
  :miss(0)  => 0
  :dropped  => 0
}

test "each result is the mean of its last six readings" {
  report = Report.of(sitting_of(mixed_plays))
  expect results(report) == ["29 (26 to 30)", "15 (14 to 18)", "7 (6 to 10)"]
  expect report.overall == 17 and report.drops == 0
}

test "six full scores are a least result, and six misses are none" {
  best = Report.of(sitting_of("F".repeat(24)))
  expect results(best)
    == ["at least 40 (34 to 42)", "at least 35 (26 to 42)", "at least 28 (18 to 38)"]
  expect best.overall == 34

  // Full scores in the first two turns make no difference to that.
  worst = Report.of(sitting_of(each("MMM MMM", "FFF FFF") + "M".repeat(18)))
  expect results(worst) == List.filled(3, "not found") and worst.overall == 0
}

test "a slowed round reads at the speed that was shown" {
  var sitting = sitting_of("FMM FFM")
  expect sitting.next_level().speed == 8
  sitting.answer(Score { ..score_at(sitting.next_level(), false), slowed_to: 6 })
  sitting = sitting_of("FF FMM MMF MFF FMM FFM", sitting)
  expect sitting.rounds[9].level.speed == 7
  expect results(Report.of(sitting))[0] == "27 (22 to 30)" and Report.of(sitting).overall == 16
}

test "a drop that counts reads 0, and the forgiven one is among the drops" {
  report = Report.of(sitting_of("D FMM FFM MFF FMM MMF MFF FMM DFM"))
  expect results(report)[0] == "24 (0 to 30)" and report.overall == 15 and report.drops == 2
}

test "it takes 5 cm/s to be better or worse" {
  previous = Report.of(sitting_of(mixed_plays))
  expect [22, 21, 13, 12].map(overall => Report { ..previous, overall }.change_from(previous))
    == [:better, :about_the_same, :about_the_same, :worse]
}

type Play = full | miss | drop | slowed(is_full: Bool, most: ShownSpeed)

test "any sitting agrees with a plain model" (first: Play, others: List<Play>) {
  plays = [first] + others
  var sitting = Sitting(), speeds = [24, 16, 8], counted = 0, drops = 0, dealt = 0
  var readings = List.filled(3, List<(Int, Bool)>())
  while counted < 24 {
    (play, turn, level) = (plays[dealt % plays.size], counted % 3, sitting.next_level())
    expect level.diamonds == [2, 4, 6][turn] and 4 * level.speed == speeds[turn]
    dealt += 1
    is_full = play is :full | :slowed(true, _)
    if play == :drop {
      sitting.drop_round()
      drops += 1
      if drops == 1 { continue }
      readings[turn].push((0, false))
    } else {
      var score = score_at(level, is_full), shown = speeds[turn]
      if play is :slowed(_, most) and most < level.speed {
        score.slowed_to = most
        shown = 4 * most
      }

      sitting.answer(score)
      readings[turn].push((max(shown + if is_full { 2 } else { -2 }, 0), is_full))
    }

    speeds[turn] = (speeds[turn] + if is_full { 4 } else { -4 }).clamp(4, 40)
    counted += 1
  }

  var expected = List<Text>(), total = 0.0
  for own in readings {
    (six, fulls) = (own[2..].map(it => it.0).sorted(), own[2..].count(it => it.1))
    if fulls == 0 {
      expected.push("not found")
      continue
    }

    mean = (F64(six.sum()) / 6.0).round()
    expected.push(
      "{if fulls == 6 { "at least " } else { "" }}{mean.to_fixed(0)} ({six[0]} to {six[5]})"
    )
    total += mean
  }

  report = Report.of(sitting)
  expect results(report) == expected and report.drops == drops
  expect F64(report.overall) == (total / 3.0).round()
}
