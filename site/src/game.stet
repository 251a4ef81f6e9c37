// The round that's on the tray, and its replay.
import ./dealer { Dealer }
import ./frames { FrameTimer }
import ./own_round
import ./rules/cues { cues_between }
import ./rules/film { Film }
import ./rules/layout { Piece }
import ./rules/pace { without_leap }
import ./rules/replay { Replay }
import ./rules/round { Round }
import ./rules/scene { Scene }
import ./saving
import ./sound

pub var round: Round? = none
pub var replay: Replay? = none

// This carries over from one replay to the next, and isn't saved.
pub var has_slow_motion = true

// Whether the latest pick was one too many.
pub var was_pick_refused = false

// This plays while there's no round.
var showcase = Frozen.of(Film(2, 7))
var showcase_ms = 0

pub live phase = @round?.phase()
pub live is_moving = @round?.is_moving() else false
pub live is_under_way = @round is not none and @replay is none

pub live scene = match (@round, @replay) {
  (some(round), some(replay)) if round.phase() == :answered => replay.scene()
  (some(round), _) => Scene.of_round(round)
  (none, _) => Scene.of_showcase(@showcase, @showcase_ms)
}

// saving.stet has to be told this, since it imports none of the page.
tested claim saving.may_scroll == not @is_under_way

fn put_on_tray(take next: Round?) {
  @round = next
  @replay = none
  @was_pick_refused = false
  saving.allow_scrolling(not @is_under_way)
}

pub fn start() {
  sound.wake()
  own_round.leave()
  put_on_tray(own_round.deal().map(level => Round(level, Dealer.seeds())))

  // On a small screen, the button may have been below the tray or the instructions.
  Window.scroll("sidebar", 0, 0)
  Window.scroll_into_view("stage")
}

pub fn give_up(has_looked_away: Bool = false) {
  own_round.leave(has_looked_away: has_looked_away)
  put_on_tray(none)
}

pub fn toggle(piece: Piece) {
  if @phase != some(:picking) { return }
  var picking = @round else return
  @was_pick_refused = not picking.toggle(piece)
  if @was_pick_refused { return }
  @round = picking
  sound.play(:pick)
}

pub fn answer() {
  var answered = @round else return
  if not answered.answer() { return }
  @round = answered
  @replay = Replay.of(answered)
  saving.allow_scrolling(true)
  own_round.record(answered)
  sound.play(if answered.has_full_score() { :full } else { :miss })
}

pub fn play_or_pause() {
  if edit @replay is some(replay) { replay.play_or_pause() }
}

pub fn pause_at(time: Int) {
  if edit @replay is some(replay) { replay.pause_at(time) }
}

pub fn follow(wanted: Piece?) {
  if edit @replay is some(replay) { replay.follow(wanted) }
}

pub fn set_slow_motion(is_on: Bool) { @has_slow_motion = is_on }

task play {
  run while @is_moving or (@replay?.is_animating() else false)

  var timer = FrameTimer()
  loop {
    now = await Window.next_frame()
    advance(timer.lap(now))
  }
}

fn advance(elapsed_ms: Size) {
  if edit @replay is some(replay) {
    return replay.advance(without_leap(elapsed_ms), has_slow_motion: @has_slow_motion)
  }

  var moving = @round else return
  before = moving.clock_ms
  moving.play_frame(elapsed_ms)
  for cue in cues_between(moving.level, moving.film, before, moving.clock_ms) { sound.play(cue) }

  @round = moving
}

// Nobody can follow diamonds in a tab that's hidden, so the round is called off.
task watch_for_hiding {
  run while @is_moving

  while Window.is_visible() { await Window.wait_for(["visibilitychange"]) }

  give_up(has_looked_away: true)
}

task idle {
  run while @round is none

  if Window.matches_media("(prefers-reduced-motion: reduce)") { return }
  var timer = FrameTimer()
  loop {
    now = await Window.next_frame()
    @showcase_ms += without_leap(timer.lap(now))
  }
}
