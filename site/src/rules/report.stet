// What a finished sitting says about the player. The speeds here are in cm/s.
import ./level { DiamondCount, cm_per_second }
import ./sitting { Outcome, Sitting, first_levels }

// The rounds before these are left out, since the speed is still finding the player's edge.
const readings_used = 6

// A smaller change in the overall is "about the same".
const least_change = 5

pub const top_reading = 42
pub type Reading = Int where 0 <= it <= top_reading

pub fn reading_of(outcome: Outcome) -> Reading {
  claim if outcome is :full(speed) { result == 4 * speed + 2 }
  claim if outcome is :miss(speed) {
    result == if speed == 0 { 0 } else { 4 * speed - 2 }
  }

  claim if outcome is :dropped { result == 0 }

  match outcome {
    :full(speed) => cm_per_second(speed) + 2
    :miss(speed) => max(cm_per_second(speed) - 2, 0)
    :dropped => 0
  }
}

// `is_at_least` says that the player never missed, so their edge may be higher.
pub data Estimate { mean: Reading, lowest: Reading, highest: Reading, is_at_least: Bool }

// This is none if no round had a full score.
fn estimate_from(outcomes: [Outcome]) -> Estimate? {
  require outcomes.size == readings_used
  claim (result is none) == every outcome in outcomes { outcome is not :full(_) }
  claim if result is some(it) {
    it.is_at_least == every outcome in outcomes { outcome is :full(_) }
  }

  spec readings_due = outcomes.map(reading_of)
  claim if result is some(it) { (6 * it.mean - readings_due.sum()).abs() <= 3 }
  claim if result is some(it) {
    readings_due.has(it.lowest)
      and readings_due.has(it.highest)
      and every reading in readings_due { it.lowest <= reading <= it.highest }
  }

  // Nobody is given a result that's outside its own range.
  claim if result is some(it) { it.lowest <= it.mean <= it.highest }

  if not outcomes.any(outcome => outcome is :full(_)) { return none }
  readings = outcomes.map(reading_of)
  Estimate {
    mean: rounded_mean(readings.sum(), readings_used),
    lowest: try readings.min(),
    highest: try readings.max(),
    is_at_least: outcomes.all(outcome => outcome is :full(_)),
  }
}

fn rounded_mean(total: Int, count: Int) -> Int { (2 * total + count) / (2 * count) }

// The result for one number of diamonds. Without an estimate, it's "not found".
pub data Finding { key diamonds: DiamondCount, estimate: Estimate? }

pub fn Finding.speed(self) -> Reading { @estimate?.mean else 0 }

fn finding_for(sitting: Sitting, diamonds: DiamondCount) -> Finding {
  require sitting.is_finished(), diamonds is 2 | 4 | 6

  // It leaves out the first two of this number's eight rounds, and every round of another number.
  spec own = sitting.rounds.filter(it => it.level.diamonds == diamonds).map(it => it.outcome)
  claim own.size == 8 and result == Finding { diamonds, estimate: estimate_from(own[2..]) }

  outcomes = sitting.rounds.filter(it => it.level.diamonds == diamonds).map(it => it.outcome)
  Finding { diamonds, estimate: estimate_from(outcomes[outcomes.size - readings_used..]) }
}

pub data Report { findings: List<Finding>, overall: Reading, drops: Int }

pub fn Report.of(sitting: Sitting) -> Report {
  require sitting.is_finished()
  claim result.findings.size == 3
    and every at in 0..3 { result.findings[at] == finding_for(sitting, 2 + 2 * at) }

  claim (3 * result.overall - result.findings.sum(it => it.estimate?.mean else 0)).abs() <= 1

  findings = first_levels.map(level => finding_for(sitting, level.diamonds))
  Report {
    overall: rounded_mean(findings.sum(it => it.speed()), findings.size),
    findings,
    drops: sitting.drop_count(),
  }
}

pub type Change = better | about_the_same | worse

pub fn Report.change_from(self, previous: Report) -> Change {
  claim (result == :better) == (@overall >= previous.overall + 5)
  claim (result == :worse) == (@overall <= previous.overall - 5)

  gain = @overall - previous.overall
  if gain.abs() < least_change { return :about_the_same }
  if gain > 0 { :better } else { :worse }
}
