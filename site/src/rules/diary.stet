// The player's sittings, which all of their tabs share. A round is noted here as it's dealt, since
// a page that's closed may get no chance to say so.
import json { Json }
import ./level { Level }
import ./logbook { Score }
import ./sitting { Sitting, is_after_answer, is_after_drop }

// Tells one dealing of a round from any other, in any tab.
pub data Deal { id: Text }
pub Deal is Json

pub data Finished { ended: Moment, sitting: Sitting } where sitting.rounds.size == 24
pub Finished is Json

pub type Diary {
  // The oldest comes first.
  pub readonly finished: List<Finished> = [],
  pub readonly under_way: Sitting? = none,
  // This round may still be on some tab's tray, or its page may have gone.
  pub readonly unanswered: Deal? = none,
  // Whether a sitting has been ended early since the last one finished. A tab that slept through it
  // has no other way to tell.
  was_ended_early: Bool = false,
}
  claim if @under_way is some(sitting) { sitting.rounds.size < 24 }
  claim if @unanswered is not none { @under_way is not none }
  // A finished sitting never changes, whatever method is added later.
  claim every method {
    every at, it in old @finished { @finished.get(at) == it }
  }
  // A result is fresh when its sitting finishes. Once it has stopped being so, it never is again.
  claim every method {
    if @finished.size > old @finished.size {
      @has_fresh_result()
    } else {
      old @has_fresh_result() or not @has_fresh_result()
    }
  }

pub Diary is Json

pub fn Diary.new() -> Diary { Diary {} }

// Whether the sitting that was begun last has finished.
pub fn Diary.has_fresh_result(self) -> Bool {
  not @finished.is_empty() and @under_way is none and not @was_ended_early
}

// If another tab has begun one already, that one goes on.
pub fn Diary.begin(edit self) {
  claim @finished == old @finished and @unanswered == old @unanswered
  claim @under_way == (old @under_way else Sitting()) and not @has_fresh_result()

  if @under_way is none { @under_way = Sitting() }
}

pub fn Diary.abandon(edit self) {
  claim @under_way is none and @finished == old @finished

  if @under_way is not none { @was_ended_early = true }
  @unanswered = none
  @under_way = none
}

// The sitting that was under way, which either still is or has been added to the finished, once.
spec fn carried_on(was: Diary, now: Diary) -> Sitting? {
  if now.finished.size == was.finished.size { return now.under_way }
  if now.under_way is not none or now.finished.size != was.finished.size + 1 { return none }
  now.finished.last()?.sitting
}

spec fn has_one_more_drop(was: Diary, now: Diary) -> Bool {
  was.under_way is some(before)
    and carried_on(was, now) is some(after)
    and is_after_drop(before, after)
}

// Drops any unanswered round, and notes the next as dealt. Returns its level, or none if the
// sitting is over.
pub fn Diary.go_on(edit self, deal: Deal, now: Moment) -> Level? {
  claim if old @unanswered is none {
    @under_way == old @under_way and @finished == old @finished
  } else {
    has_one_more_drop(old self, self)
  }

  claim result == @under_way?.next_level()
  claim if result is not none { @unanswered == deal }

  if copy @unanswered is some(earlier) { @drop_round(earlier, now) }
  level = try @under_way?.next_level()
  @unanswered = deal
  level
}

// Returns false if the answer is too late to count.
pub fn Diary.answer(edit self, deal: Deal, score: Score, now: Moment) -> Bool {
  claim result == (old @unanswered == deal) and @unanswered != deal
  claim if result {
    @unanswered is none
      and old @under_way is some(before)
      and carried_on(old self, self) is some(after)
      and is_after_answer(before, after, score)
  } else {
    identical(self, old self)
  }

  var sitting = @waiting_for(deal) else return false
  sitting.answer(score)
  @settle(sitting, now)
  true
}

pub fn Diary.drop_round(edit self, deal: Deal, now: Moment) {
  claim if old @unanswered == deal {
    @unanswered is none and has_one_more_drop(old self, self)
  } else {
    identical(self, old self)
  }

  var sitting = @waiting_for(deal) else return
  sitting.drop_round()
  @settle(sitting, now)
}

fn Diary.waiting_for(self, deal: Deal) -> Sitting? {
  if @unanswered == deal { @under_way } else { none }
}

fn Diary.settle(edit self, take sitting: Sitting, now: Moment) {
  @unanswered = none
  if sitting.is_finished() {
    @under_way = none
    @was_ended_early = false
    @finished.push(Finished { ended: now, sitting })
  } else {
    @under_way = sitting
  }
}

// The sitting as going on will leave it, which may be finished.
pub fn Diary.upcoming(self) -> Sitting? {
  var sitting = try @under_way
  if @unanswered is not none { sitting.drop_round() }
  sitting
}
