// The player's saved sittings, and this tab's part in the one that's under way.
import page
import storage
import ./rules/diary { Deal, Diary }
import ./rules/history { summaries_of }
import ./rules/level { Level }
import ./rules/logbook { Score }

live saved = storage.slot("sittings", Diary())

// The round on this tab's tray, if a sitting dealt it and hasn't counted it.
var own_deal: Deal? = none

// Whether a sitting has counted the answer to the round on this tab's tray.
pub var is_own_round_counted = false

// When this tab last dealt, answered or dropped a sitting's round, unless it has practiced since.
var acted_at: Moment? = none

pub live diary = @saved.value
pub live is_unreadable = @saved.is_unreadable
pub live is_on = @diary.under_way is not none
pub live summaries = summaries_of(@diary.finished)
pub live is_own_round_awaited = @own_deal is not none and @own_deal == @diary.unanswered
pub live is_own_round_late = @own_deal is not none and not @is_own_round_awaited

// The sitting that this tab has just finished.
pub live just_finished = match @diary.finished.last() {
  some(last) if last.ended == @acted_at and not @is_on => some(last.sitting)
  else => none
}

pub live next_level: Level? = match @diary.upcoming() {
  some(sitting) if not sitting.is_finished() => sitting.next_level()
  else => none
}

pub fn begin() { @saved.change(diary => diary.begin()) }
pub fn abandon() { @saved.change(diary => diary.abandon()) }
pub fn clear() { @saved.set(Diary()) }

// Returns the level to play, or none if the sitting turns out to be over.
pub fn go_on() -> Level? {
  (deal, now) = (Deal { id: page.uuid() }, act_now())
  level = @saved.change(diary => diary.go_on(deal, now))
  @own_deal = if level is none { none } else { deal }
  level
}

pub fn record(score: Score) {
  (deal, now) = (@own_deal else return, act_now())
  @is_own_round_counted = @saved.change(diary => diary.answer(deal, score, now))
  if @is_own_round_counted { @own_deal = none }
}

// Call this as a round leaves the tray. If the sitting is still waiting for it, that's a drop.
pub fn leave_round() {
  @acted_at = none
  @is_own_round_counted = false
  (deal, now) = (@own_deal else return, act_now())
  @saved.change(diary => diary.drop_round(deal, now))
  @own_deal = none
}

fn act_now() -> Moment {
  now = Clock.now()
  @acted_at = now
  now
}
