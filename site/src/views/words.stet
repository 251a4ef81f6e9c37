// Phrases that several views use.
import ../rules/level { Level, Speed, cm_per_second }
import ../rules/report { Finding }

pub fn diamonds_text(count: Int) -> Text { count.with_noun("diamond", "diamonds") }
pub fn speed_text(speed: Speed) -> Text { "{cm_per_second(speed)} cm/s" }

pub fn level_text(level: Level) -> Text {
  "{diamonds_text(level.diamonds)} at {speed_text(level.speed)}"
}

expect level_text(Level { diamonds: 1, speed: 10 }) == "1 diamond at 40 cm/s"

// A result without its unit or its range.
pub fn brief_text(finding: Finding) -> Text {
  estimate = finding.estimate else return "not found"
  if estimate.is_at_least { "at least {estimate.mean}" } else { "{estimate.mean}" }
}

pub fn finding_text(finding: Finding) -> Text {
  estimate = finding.estimate else return brief_text(finding)
  "{brief_text(finding)} cm/s ({estimate.lowest} to {estimate.highest})"
}
