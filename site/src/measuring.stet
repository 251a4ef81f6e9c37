// The player's saved sittings, and this tab's part in the one that's under way.
import page
import storage
import ./rules/diary { Deal, Diary }
import ./rules/history { summaries_of }
import ./rules/level { Level }
import ./rules/logbook { Score }
import ./saving

live saved = storage.slot("sittings", Diary(), shows_notice: false)

// The round on this tab's tray, if a sitting dealt it and hasn't counted it.
var own_deal: Deal? = none

// The sitting that counts the answer on this tab's tray, by how many were finished before it.
var counted_in: Int? = none

// When this tab last dealt, answered or dropped a sitting's round, unless it has practiced since or
// that sitting's result has left the panel.
var acted_at: Moment? = none

pub live diary = @saved.value
pub live is_unreadable = @saved.is_unreadable
pub live is_unsaved = @saved.has_failed
pub live is_on = @diary.under_way is not none
pub live summaries = summaries_of(@diary.finished)
pub live is_own_round_awaited = @own_deal is not none and @own_deal == @diary.unanswered
pub live is_own_round_late = @own_deal is not none and not @is_own_round_awaited
pub live is_own_round_counted = @counted_in is not none

// The sitting that this tab has just finished.
pub live just_finished = match @diary.finished.last() {
  some(last) if last.ended == @acted_at and @diary.has_fresh_result() => some(last.sitting)
  else => none
}

pub live next_level: Level? = match @diary.upcoming() {
  some(sitting) if not sitting.is_finished() => sitting.next_level()
  else => none
}

pub fn begin() { saving.change(@saved, diary => diary.begin()) }
pub fn abandon() { saving.change(@saved, diary => diary.abandon()) }

// This saves only if the storage may hold something. If a needless save failed, its notice would
// stay until the next sitting, however many practice rounds were saved.
pub fn clear() {
  @saved.read_again()

  // The diary also looks empty if its text can't be read, or if an earlier Clear wasn't saved.
  may_hold_sittings = @diary != Diary() or @is_unreadable or @is_unsaved
  if may_hold_sittings { saving.set(@saved, Diary()) }
}

// Returns the level to play, or none if the sitting turns out to be over.
pub fn go_on() -> Level? {
  (deal, now) = (Deal { id: page.uuid() }, act_now())
  level = saving.change(@saved, diary => diary.go_on(deal, now))
  @own_deal = if level is none { none } else { deal }
  level
}

pub fn record(score: Score) {
  (deal, now) = (@own_deal else return, act_now())
  @counted_in = saving.change(@saved, diary => {
    earlier = diary.finished.size
    if diary.answer(deal, score, now) { some(earlier) } else { none }
  })

  if @is_own_round_counted { @own_deal = none }
}

// A sitting that's ended early, in any tab, leaves no result. So its rounds are only practice.
task release_own_round {
  run while not @is_on and @counted_in == some(@diary.finished.size)

  @counted_in = none
}

// A result leaves the panel for good, even if an older save comes back.
task forget_result {
  loop {
    await until @just_finished is not none
    await until @just_finished is none
    @acted_at = none
  }
}

// Call this as a round leaves the tray. If the sitting is still waiting for it, that's a drop.
pub fn leave_round() {
  @acted_at = none
  @counted_in = none
  (deal, now) = (@own_deal else return, act_now())
  saving.change(@saved, diary => diary.drop_round(deal, now))
  @own_deal = none
}

fn act_now() -> Moment {
  now = Clock.now()
  @acted_at = now
  now
}
