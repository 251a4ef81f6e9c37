// The rounds that have been played, and the limits that they show.
import json { Json }
import ./level { DiamondCount, Level, ShownSpeed, Speed, most_diamonds, top_speed }
import ./round { Round }

// `level` is the one that was set. If the screen couldn't keep up with it, `slowed_to` is the speed
// that was shown. `id` tells a saved round from others with the same score, and old ones have none.
pub data Score { level: Level, found: Int, slowed_to: ShownSpeed? = none, id: Text? = none }
  where 0 <= found <= level.diamonds

pub Score is Json

pub fn score_of(round: Round) -> Score {
  proved require round.phase() == :answered
  claim result.level == round.level and result.found == round.found_count()
  claim (result.slowed_to else round.level.speed) == round.speed_shown()

  shown = round.speed_shown()
  Score {
    level: round.level,
    found: round.found_count(),
    slowed_to: if shown < round.level.speed { shown } else { none },
  }
}

// A round counts at the speed that was shown, whatever was set.
pub fn Score.speed_shown(self) -> ShownSpeed { @slowed_to else @level.speed }

fn Score.counts_at(self, level: Level) -> Bool {
  @level.diamonds == level.diamonds and @speed_shown() == level.speed
}

// A score is full if every diamond was found.
pub fn Score.is_full(self) -> Bool { @found == @level.diamonds }

// The oldest round comes first.
pub data Logbook { scores: List<Score> = [] }
pub Logbook is Json

pub fn Logbook.add(edit self, score: Score, id: Text) {
  claim @scores == old @scores + [Score { ..score, id }]

  @scores.push(Score { ..score, id })
}

pub fn Logbook.has(self, id: Text) -> Bool { @scores.any(score => score.id == id) }

// Returns false if the round has gone already.
pub fn Logbook.take_back(edit self, id: Text) -> Bool {
  claim result == any score in old @scores { score.id == id }
  claim if result { @scores.size == old @scores.size - 1 } else { identical(self, old self) }

  // It's as if the round had never been played, so a second try finds nothing to take.
  claim if (old @scores).count(it => it.id == id) <= 1 {
    @scores == (old @scores).filter(it => it.id != id)
  }

  // No other round is lost, changed or moved.
  claim @scores.filter(it => it.id != id) == (old @scores).filter(it => it.id != id)

  at = @scores.find_last_where(score => score.id == id) else return false
  _ = @scores.remove(at)
  true
}

pub data Tally { full: Int, played: Int }

pub fn Logbook.tally(self, level: Level) -> Tally {
  Tally {
    full: @scores.count(score => score.counts_at(level) and score.is_full()),
    played: @scores.count(score => score.counts_at(level)),
  }
}

// A level is within the player's reach if at least half of their rounds at it had a full score.
pub fn Tally.is_within_reach(self) -> Bool { @full > 0 and @full >= @played - @full }

// The claims' own count, from the scores alone.
spec fn usually_finds_all(scores: [Score], diamonds: Int, speed: Int) -> Bool {
  played = scores.count(it => was_seen_at(it, diamonds, speed))
  full = scores.count(it => was_seen_at(it, diamonds, speed) and it.found == diamonds)
  played > 0 and 2 * full >= played
}

spec fn was_seen_at(score: Score, diamonds: Int, speed: Int) -> Bool {
  score.level.diamonds == diamonds and match score.slowed_to {
    some(shown) => shown == speed
    none => score.level.speed == speed
  }
}

// The fastest speed that's within reach for this many diamonds.
pub fn Logbook.limit(self, diamonds: DiamondCount) -> Speed? {
  claim if result is some(speed) { usually_finds_all(@scores, diamonds, speed) }
  claim every speed: Speed {
    if usually_finds_all(@scores, diamonds, speed) { speed <= (result else 0) }
  }

  // Nobody is credited with a speed at which they've never found every diamond.
  claim if result is some(speed) {
    any score in @scores {
      was_seen_at(score, diamonds, speed) and score.found == diamonds
    }
  }

  for speed in reverse 1..=top_speed {
    if @tally(Level { diamonds, speed }).is_within_reach() { return speed }
  }

  none
}

// The limit for each number of diamonds that has one, from the fewest to the most.
pub fn Logbook.limits(self) -> List<Level> {
  claim every level: Level {
    result.has(level) == (@limit(level.diamonds) == some(level.speed))
  }

  var limits = List<Level>()
  for diamonds in 1..=most_diamonds {
    if @limit(diamonds) is some(speed) { limits.push(Level { diamonds, speed }) }
  }

  limits
}
