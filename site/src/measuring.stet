// The player's saved sittings, which every tab shares.
import storage
import ./rules/diary { Deal, Diary }
import ./rules/history { summaries_of }
import ./rules/level { Level }
import ./rules/logbook { Score }
import ./saving

live saved = storage.slot("sittings", Diary(), shows_notice: false)

pub live diary = @saved.value
pub live is_unreadable = @saved.is_unreadable
pub live is_unsaved = @saved.has_failed
pub live is_on = @diary.under_way is not none
pub live summaries = summaries_of(@diary.finished)
pub live fresh_result = if @diary.has_fresh_result() { @diary.finished.last() } else { none }

pub live next_level: Level? = match @diary.upcoming() {
  some(sitting) if not sitting.is_finished() => sitting.next_level()
  else => none
}

pub fn begin() { saving.change(@saved, diary => diary.begin()) }
pub fn abandon() { saving.change(@saved, diary => diary.abandon()) }

// This saves only if the storage may hold something. If a needless save failed, its notice would
// stay until the next sitting, however many practice rounds were saved.
pub fn clear() {
  @saved.read_again()

  // The diary also looks empty if its text can't be read, or if an earlier Clear wasn't saved.
  may_hold_sittings = @diary != Diary() or @is_unreadable or @is_unsaved
  if may_hold_sittings { saving.set(@saved, Diary()) }
}

// Returns the level to play, or none if the sitting turns out to be over.
pub fn go_on(deal: Deal, now: Moment) -> Level? {
  saving.change(@saved, diary => diary.go_on(deal, now))
}

// Returns how many sittings were finished before the one that counts the answer, or none if it's
// too late to count.
pub fn record(deal: Deal, score: Score, now: Moment) -> Int? {
  saving.change(@saved, diary => {
    sittings_before = diary.finished.size
    if diary.answer(deal, score, now) { some(sittings_before) } else { none }
  })
}

pub fn drop_round(deal: Deal, now: Moment) {
  saving.change(@saved, diary => diary.drop_round(deal, now))
}
