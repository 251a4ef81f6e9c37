// What the round on this tab's tray counts for, and how it ended. None of this is saved, or shared
// with other tabs.
import page
import ./measuring
import ./progress
import ./rules/diary { Deal }
import ./rules/level { Level }
import ./rules/logbook { score_of }
import ./rules/round { Round }

// The round's entry in the logbook. Other tabs may play and clear meanwhile, so neither its place
// there nor its score would tell which it is.
data Entry { id: Text, level: Level }

// From      By                        To
// blank     deal, in a sitting        dealt
// blank     record                    practice
// dealt     record, in time           counted
// dealt     record, too late          practice
// counted   release_from_sitting      practice
// practice  take_back                 taken_back
// any       leave                     blank
type State =
  // There's no round, or a practice round that isn't answered yet.
  | blank
  // A sitting dealt it, and it isn't answered yet.
  | dealt(Deal)
  // Its answer counts in the sitting that has this many finished ones before it.
  | counted(Entry, sittings_before: Int)
  // Its answer counts only as practice. `late_for` is the sitting's deal that it missed, if any.
  | practice(Entry, late_for: Deal?)
  | taken_back(Level, late_for: Deal?)

var state = State.blank

// An end that the panel tells of. It's one or the other, so if looking away finishes a sitting,
// the result takes the place of those words. Either goes with the next round.
type Ending = looked_away | finished_sitting(Moment)
var ending: Ending? = none

live uncounted_deal: Deal? = match @state {
  :dealt(deal) => deal
  :practice(_, late_for) | :taken_back(_, late_for) => late_for
  :blank | :counted(_, _) => none
}

pub live is_awaited = @uncounted_deal is not none and @uncounted_deal == measuring.diary.unanswered
pub live is_late = @uncounted_deal is not none and not @is_awaited
pub live is_counted = @state is :counted(_, _)
pub live is_taken_back = @state is :taken_back(_, _)
pub live has_looked_away = @ending is some(:looked_away)

// The sitting that this tab has just finished.
pub live just_finished = match (@ending, measuring.fresh_result) {
  (some(:finished_sitting(ended)), some(fresh)) if fresh.ended == ended => some(fresh.sitting)
  else => none
}

// Whether the round can be taken back, and if not, why.
pub type Offer = open | in_sitting | cleared | taken_back(Level)

pub live offer: Offer? = match @state {
  :blank | :dealt(_) => none
  :counted(entry, _) | :practice(entry, _) if not progress.logbook.has(entry.id) => :cleared
  :counted(_, _) => :in_sitting
  :practice(_, _) => :open
  :taken_back(level, _) => :taken_back(level)
}

// Call this after `leave`. Returns the level to play, or none if the sitting turns out to be over.
pub fn deal() -> Level? {
  if not measuring.is_on { return progress.next_level }
  (new_deal, now) = (Deal { id: page.uuid() }, Clock.now())
  level = measuring.go_on(new_deal, now)
  show_result_if_finished(now)
  if level is not none { @state = :dealt(new_deal) }
  level
}

pub fn record(round: Round) {
  proved require round.phase() == :answered

  score = score_of(round)
  entry = Entry { id: progress.record(score), level: score.level }
  :dealt(own_deal) = @state else {
    @state = :practice(entry, none)
    return
  }

  now = Clock.now()
  @state = match measuring.record(own_deal, score, now) {
    some(sittings_before) => :counted(entry, sittings_before)
    none => :practice(entry, own_deal)
  }

  show_result_if_finished(now)
}

// A sitting that's ended early, in any tab, leaves no result. So its rounds are only practice.
task release_from_sitting {
  run while not measuring.is_on
    and @state is :counted(entry, sittings_before)
    and sittings_before == measuring.diary.finished.size

  @state = :practice(entry, none)
}

pub fn take_back() {
  if @offer is not some(:open) { return }
  :practice(entry, late_for) = @state else return
  if progress.take_back(entry.id, entry.level) { @state = :taken_back(entry.level, late_for) }
}

// Call this as a round leaves the tray. If the sitting is still waiting for it, that's a drop.
pub fn leave(has_looked_away: Bool = false) {
  @ending = if has_looked_away { :looked_away } else { none }
  if @uncounted_deal is some(own_deal) {
    now = Clock.now()
    measuring.drop_round(own_deal, now)
    show_result_if_finished(now)
  }

  @state = :blank
}

// Call this with the time of each step in a sitting. The tab that takes the last shows the result.
fn show_result_if_finished(now: Moment) {
  if measuring.fresh_result?.ended == now { @ending = :finished_sitting(now) }
}

// A result leaves the panel for good, even if an older save comes back.
task forget_result {
  run while @ending is some(:finished_sitting(_)) and @just_finished is none

  @ending = none
}
