// The player's saved rounds, and the level that's next in practice.
import storage
import ./measuring
import ./rules/coach { advise }
import ./rules/level { Level }
import ./rules/logbook { Logbook, score_of }
import ./rules/round { Round }

live saved = storage.slot("logbook", Logbook {})

// The player's own choice overrides the advice for one round.
var chosen_level: Level? = none

pub live logbook = @saved.value
pub live is_unreadable = @saved.is_unreadable
pub live advice = advise(@logbook)
pub live next_level = @chosen_level else @advice.level

// A sitting sets its own levels.
pub fn choose_level(level: Level) {
  if not measuring.is_on { @chosen_level = level }
}

pub fn record(round: Round) {
  proved require round.phase() == :answered

  score = score_of(round)
  @saved.change(logbook => logbook.scores.push(score))
  measuring.record(score)
  @chosen_level = none
}

pub fn clear() {
  @saved.set(Logbook {})
  measuring.clear()
  @chosen_level = none
}
