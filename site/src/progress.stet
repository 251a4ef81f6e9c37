// The player's saved rounds, and the level that's next in practice.
import page
import storage
import ./measuring
import ./rules/coach { advise }
import ./rules/level { Level }
import ./rules/logbook { Logbook, score_of }
import ./rules/round { Round }
import ./saving

live saved = storage.slot("logbook", Logbook {}, shows_notice: false)

// The player's own choice overrides the advice for one round.
var chosen_level: Level? = none

// The round on this tab's tray, once it's answered. Other tabs may play and clear meanwhile, so
// neither its place in the logbook nor its score would tell which it is.
data OwnRound { id: Text, level: Level, is_taken_back: Bool = false }
var own_round: OwnRound? = none

pub live logbook = @saved.value
pub live is_unreadable = @saved.is_unreadable
pub live is_unsaved = @saved.has_failed
pub live advice = advise(@logbook)
pub live next_level = @chosen_level else @advice.level

// Whether this tab's own round can be taken back, and if not, why.
pub type Offer = open | in_sitting | cleared | taken_back(Level)

pub live offer: Offer? = match @own_round {
  none => none
  some(own) if own.is_taken_back => :taken_back(own.level)
  some(own) if not @logbook.has(own.id) => :cleared
  some(_) if measuring.is_own_round_counted => :in_sitting
  some(_) => :open
}

pub live is_taken_back = @offer is some(:taken_back(_))

// A sitting sets its own levels.
pub fn choose_level(level: Level) {
  if not measuring.is_on { @chosen_level = level }
}

pub fn record(round: Round) {
  proved require round.phase() == :answered

  (score, id) = (score_of(round), page.uuid())
  saving.change(@saved, logbook => logbook.add(score, id))
  measuring.record(score)
  @own_round = OwnRound { id, level: score.level }
  @chosen_level = none
}

pub fn take_back() {
  if @offer is not some(:open) { return }
  own = @own_round else return
  if not forget(own.id) { return }
  @own_round = OwnRound { ..own, is_taken_back: true }
  @chosen_level = own.level
}

// Returns false if another tab has cleared the round, which this one may not have heard yet.
pub fn forget(id: Text) -> Bool { saving.change(@saved, logbook => logbook.take_back(id)) }

pub fn leave_round() { @own_round = none }

pub fn clear() {
  saving.set(@saved, Logbook {})
  @chosen_level = none
}
