// The rounds of one measured sitting, and the level that each is set at.
import json { Json }
import ./level { Level, ShownSpeed, top_speed }
import ./logbook { Score }

pub const round_count = 24

// The rounds take these in turn, and each number of diamonds then has a speed of its own.
pub const first_levels: List<Level> = [
  Level { diamonds: 2, speed: 6 },
  Level { diamonds: 4, speed: 4 },
  Level { diamonds: 6, speed: 2 },
]

pub type RoundNumber = Int where 1 <= it <= round_count

// An answered round has the speed that it counts at on the practice chart.
pub type Outcome = full(ShownSpeed) | miss(ShownSpeed) | dropped
pub Outcome is Json

// A round that counts. `level` is the one that was set.
pub data Counted { level: Level, outcome: Outcome }
pub Counted is Json

pub type Sitting {
  pub readonly rounds: List<Counted> = [],
  // The round whose drop was forgiven.
  pub readonly forgiven: RoundNumber? = none,
}
  claim @rounds.size <= 24
  claim every at in 0..@rounds.size { is_due(@rounds[at].level, @rounds, at) }
  // At 24 rounds, each of these is eight.
  claim @rounds.count(it => it.level.diamonds == 2) == (@rounds.size + 2) / 3
  claim @rounds.count(it => it.level.diamonds == 4) == (@rounds.size + 1) / 3
  claim @rounds.count(it => it.level.diamonds == 6) == @rounds.size / 3

pub Sitting is Json

// The claims' own account of the level for the round at this place, in cm/s.
spec fn is_due(level: Level, rounds: [Counted], at: Int) -> Bool {
  level.diamonds == 2 + 2 * (at % 3)
    and 4 * level.speed == match rounds.get(at - 3) {
      none => 24 - 8 * (at % 3)
      some(last) if last.outcome is :full(_) => min(4 * last.level.speed + 4, 40)
      some(last) => max(4 * last.level.speed - 4, 4)
    }
}

pub fn Sitting.new() -> Sitting { Sitting {} }

pub fn Sitting.is_finished(self) -> Bool { @rounds.size == round_count }

pub fn Sitting.next_number(self) -> RoundNumber {
  require not @is_finished()

  @rounds.size + 1
}

pub fn Sitting.next_level(self) -> Level {
  claim is_due(result, @rounds, @rounds.size)

  last = @rounds.get(@rounds.size - first_levels.size) else return first_levels[@rounds.size]
  step = if last.outcome is :full(_) { 1 } else { -1 }
  Level { ..last.level, speed: (last.level.speed + step).clamp(1, top_speed) }
}

// Whether `now` has the rounds of `was`, and then one with this outcome.
pub spec fn adds_round(was: Sitting, now: Sitting, outcome: Outcome) -> Bool {
  now.rounds == was.rounds + [Counted { level: was.next_level(), outcome }]
}

pub spec fn is_after_answer(was: Sitting, now: Sitting, score: Score) -> Bool {
  speed: ShownSpeed = score.slowed_to else score.level.speed
  now.forgiven == was.forgiven
    and adds_round(
      was,
      now,
      if score.found == score.level.diamonds { :full(speed) } else { :miss(speed) },
    )
}

// The first drop is forgiven, and every later one counts.
pub spec fn is_after_drop(was: Sitting, now: Sitting) -> Bool {
  if was.forgiven is none {
    now.forgiven is not none and now.rounds == was.rounds
  } else {
    now.forgiven == was.forgiven and adds_round(was, now, :dropped)
  }
}

pub fn Sitting.answer(edit self, score: Score) {
  require not @is_finished()
  claim is_after_answer(old self, self, score)

  speed = score.speed_shown()
  @add(if score.is_full() { :full(speed) } else { :miss(speed) })
}

pub fn Sitting.drop_round(edit self) {
  require not @is_finished()
  claim is_after_drop(old self, self)
  claim @drop_count() == old @drop_count() + 1

  if @forgiven is none { @forgiven = @next_number() } else { @add(:dropped) }
}

fn Sitting.add(edit self, outcome: Outcome) {
  require not @is_finished()

  @rounds.push(Counted { level: @next_level(), outcome })
}

// This includes the one that was forgiven.
pub fn Sitting.drop_count(self) -> Int {
  @rounds.count(it => it.outcome is :dropped) + if @forgiven is none { 0 } else { 1 }
}

pub type Drop = forgiven(RoundNumber) | counted(RoundNumber)

// The last drop, unless a round has been answered since.
pub fn Sitting.fresh_drop(self) -> Drop? {
  // On a page, Stet 56 wrongly finds `some(:full(3)) == some(:dropped)`, so this has to be `is`.
  if @rounds.last()?.outcome is some(:dropped) { return :counted(@rounds.size) }
  if @forgiven is some(number) and number > @rounds.size { :forgiven(number) } else { none }
}
