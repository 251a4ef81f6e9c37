// The player's saved rounds, and the level that's next in practice.
import page
import storage
import ./measuring
import ./rules/coach { advise }
import ./rules/level { Level }
import ./rules/logbook { Logbook, Score }
import ./saving

live saved = storage.slot("logbook", Logbook {}, shows_notice: false)

// The player's own choice overrides the advice for one round.
var chosen_level: Level? = none

pub live logbook = @saved.value
pub live is_unreadable = @saved.is_unreadable
pub live is_unsaved = @saved.has_failed
pub live advice = advise(@logbook)
pub live next_level = @chosen_level else @advice.level

// A sitting sets its own levels.
pub fn choose_level(level: Level) {
  if not measuring.is_on { @chosen_level = level }
}

// Returns the id that the round is saved with.
pub fn record(score: Score) -> Text {
  id = page.uuid()
  saving.change(@saved, logbook => logbook.add(score, id))
  @chosen_level = none
  id
}

// Forgets a round, and offers its level again. Returns false if another tab has cleared the round,
// which this one may not have heard yet.
pub fn take_back(id: Text, level: Level) -> Bool {
  was_there = saving.change(@saved, logbook => logbook.take_back(id))
  if was_there { @chosen_level = level }
  was_there
}

pub fn clear() {
  saving.set(@saved, Logbook {})
  @chosen_level = none
}
