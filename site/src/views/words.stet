// Phrases that several views use.
import ../rules/level { Level, Speed, cm_per_second }

pub fn diamonds_text(count: Int) -> Text { count.with_noun("diamond", "diamonds") }
pub fn speed_text(speed: Speed) -> Text { "{cm_per_second(speed)} cm/s" }

pub fn level_text(level: Level) -> Text {
  "{diamonds_text(level.diamonds)} at {speed_text(level.speed)}"
}

expect level_text(Level { diamonds: 1, speed: 10 }) == "1 diamond at 40 cm/s"
