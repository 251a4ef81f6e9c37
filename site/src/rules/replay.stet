// An answered round's film, to be played again with the truth showing.
import ./easing { ramp }
import ./encounters { Encounter, encounters_in, marks_all }
import ./letters { Lettered, letter_of, lettered }
import ./layout { Piece, piece_count }
import ./level { cm_per_second }
import ./round { Round }
import ./scene { Pin, Scene, Track, flash, is_plain_ice, pose_at, shows_film }

// Playback slows down for this long on either side of an encounter's nearest moment.
const slow_ms = 250

// How long the frost takes to melt from the diamonds, and the found ones to glint.
const reveal_ms = 1300

// With more encounters than this, a replay opens on one diamond.
const most_readable = 12

const trail_cm = 13
const trail_points = 28

// An encounter's number is its place among all of them, whichever are shown.
pub data Numbered { key number: Int, encounter: Encounter }

pub type Replay {
  pub readonly round: Round,
  pub readonly encounters: List<Encounter>,
  // If this is none, the replay follows all of the lost diamonds.
  pub readonly followed: Piece? = none,
  pub readonly is_playing: Bool = false,
  // Whether it got to its time by playing, and not by being put there.
  pub readonly has_played: Bool = false,
  // In slow motion, less than a millisecond may pass in one frame.
  playhead: F64,
  age_ms: Int = 0,
}
  // There's no way to see the truth before answering.
  claim @round.phase() == :answered
  claim every diamond: Piece {
    every cube: Piece {
      if @round.verdict(diamond) == :lost and @round.verdict(cube) == :wrong {
        marks_all(@encounters, @round.film, diamond, cube)
      }
    }
  }
  claim if @followed is some(diamond) { @round.verdict(diamond) == :lost }
  claim every method {
    identical(@round, old @round) and identical(@encounters, old @encounters)
  }

// A replay opens on the tray as the player left it.
pub fn Replay.of(round: Round) -> Replay? {
  claim (result is none) == (round.phase() != :answered)
  claim if result is some(replay) {
    identical(replay.round, round) and identical(replay.encounters, encounters_in(round))
  }

  claim if result is some(replay) {
    replay.followed
      == if replay.encounters.size > 12 { replay.first_with_encounter() } else { none }
  }

  if round.phase() != :answered { return none }
  var replay = Replay {
    round,
    encounters: encounters_in(round),
    playhead: F64(round.film.duration_ms()),
  }

  if replay.encounters.size > most_readable { replay.follow(replay.first_with_encounter()) }
  replay
}

// The diamonds that can be followed, in alphabetical order. There's no choice unless two were lost.
pub fn Replay.choices(self) -> List<Lettered> {
  claim every named in result { @round.verdict(named.piece) == :lost }

  lost = lettered(@round.film).filter(named => @round.verdict(named.piece) == :lost)
  if lost.size >= 2 { lost } else { [] }
}

fn Replay.first_with_encounter(self) -> Piece? {
  @choices().first_where(named => @encounters.any(it => it.diamond == named.piece))?.piece
}

// Follows one of the choices, or all of them. Any other piece is ignored.
pub fn Replay.follow(edit self, wanted: Piece?) {
  // The time stays where it is, and the replay doesn't start or stop.
  claim identical(self, Replay { ..old self, followed: @followed })
  claim if wanted is none { @followed is none }
  claim every named in old @choices() {
    if wanted == named.piece { @followed == wanted }
  }

  if wanted is none or @choices().any(named => wanted == named.piece) { @followed = wanted }
}

// The encounters that get a row, a tick, a pin and slow motion.
pub fn Replay.shown(self) -> List<Numbered> {
  // It has all of the followed diamond's encounters and no others, once each and in order.
  claim every index, encounter in @encounters {
    result.has(Numbered { number: index + 1, encounter })
      == (@followed is none or @followed == encounter.diamond)
  }

  claim every it in result { @encounters.get(it.number - 1) == it.encounter }
  claim every at in 1..result.size { result[at - 1].number < result[at].number }

  var shown = List<Numbered>()
  for index, encounter in @encounters {
    if @followed is none or @followed == encounter.diamond {
      shown.push(Numbered { number: index + 1, encounter })
    }
  }

  shown
}

pub fn Replay.duration_ms(self) -> Int { @round.film.duration_ms() }
pub fn Replay.time_ms(self) -> Int { @playhead.to_int_clamped(0, @duration_ms()) }

pub fn Replay.is_animating(self) -> Bool { @is_playing or @age_ms < reveal_ms }

pub fn Replay.play_or_pause(edit self) {
  if @time_ms() == @duration_ms() { @playhead = 0.0 }
  @is_playing = not @is_playing
}

pub fn Replay.pause_at(edit self, time: Int) {
  @playhead = F64(time.clamp(0, @duration_ms()))
  @is_playing = false
  @has_played = false
}

pub fn Replay.advance(edit self, elapsed_ms: u16, has_slow_motion: Bool = true) {
  @age_ms = min(@age_ms + elapsed_ms, reveal_ms)
  if not @is_playing { return }
  @playhead += F64(elapsed_ms) * if has_slow_motion { @rate() } else { 1.0 }
  if @time_ms() == @duration_ms() { @pause_at(@duration_ms()) }
  @has_played = true
}

// Slow motion is half speed, or 6 cm/s if that's slower.
fn Replay.rate(self) -> F64 {
  if not @shown().any(it => (it.encounter.time_ms() - @time_ms()).abs() <= slow_ms) { return 1.0 }
  min(0.5, 6.0 / F64(cm_per_second(@round.level.speed)))
}

pub fn Replay.scene(self) -> Scene {
  // It's the round's own film, with a pin for each shown encounter, and no cube looks like a
  // diamond.
  claim shows_film(result, @round.film, @time_ms()) and result.pins.size == @shown().size
  claim every at, it in @shown() { result.pins[at].number == it.number }
  claim every piece: Piece {
    is_plain_ice(result.sprites[piece]) or @round.shown_diamonds().has(piece)
  }

  var scene = Scene.of_ice(@round.film, @time_ms())
  scene.are_napkins_sheer = @time_ms() > 0 and @time_ms() < @duration_ms()
  for piece in 0..piece_count {
    verdict = @round.verdict(piece)
    if verdict is :found | :lost { scene.sprites[piece].look.gem = ramp(@age_ms, 0, 400) }
    if verdict == :found { scene.sprites[piece].look.glint = flash(@age_ms - 250) }
    if verdict != :ice { scene.tracks.push(@track_of(piece)) }
  }

  for it in @shown() { scene.pins.push(@pin_for(it.encounter, it.number)) }

  scene
}

fn Replay.track_of(self, piece: Piece) -> Track {
  trail_ms = 1000 * trail_cm / cm_per_second(@round.level.speed)
  Track {
    verdict: @round.verdict(piece),
    letter: letter_of(@round.film, piece),
    position: pose_at(@round.film, @time_ms(), piece).position,
    trail: List.filled_by(trail_points, back => {
      pose_at(@round.film, @time_ms() - trail_ms * back / trail_points, piece).position
    }),
    is_followed: @followed == piece,
  }
}

fn Replay.pin_for(self, encounter: Encounter, number: Int) -> Pin {
  (film, now) = (@round.film, @time_ms())
  diamond = pose_at(film, encounter.time_ms(), encounter.diamond).position
  cube = pose_at(film, encounter.time_ms(), encounter.cube).position
  pair =
    (pose_at(film, now, encounter.diamond).position, pose_at(film, now, encounter.cube).position)
  Pin {
    number,
    position: (diamond + cube) / 2.0,
    pair: if encounter.is_happening(now) { pair } else { none },
  }
}

// Whatever has been done in a replay, it hides no moment at which a diamond that's being followed
// was close to a wrongly picked cube.
pub proof fn no_close_moment_is_hidden(replay: Replay, diamond: Piece, cube: Piece) {
  require replay.round.verdict(diamond) == :lost, replay.round.verdict(cube) == :wrong
  require replay.followed is none or replay.followed == diamond
  claim marks_all(replay.shown().map(it => it.encounter), replay.round.film, diamond, cube)

  spec shown = replay.shown().map(it => it.encounter)
  prove every index, encounter in replay.encounters {
    if encounter.diamond == diamond { shown.has(encounter) }
  } by {
    if encounter.diamond == diamond {
      prove replay.shown().has(Numbered { number: index + 1, encounter })
    }
  }

  prove marks_all(replay.encounters, replay.round.film, diamond, cube)
}
