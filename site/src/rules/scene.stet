// Everything that the canvas shows at one instant. The painter is given a scene and nothing else,
// so what a scene doesn't say can't be seen.
import ./easing { blend, ramp }
import ./film { Film, frame_ms }
import ./layout { Piece, piece_count }
import ./level { Level }
import ./napkin { Napkin }
import ./places { Place, place_at }
import ./round { Round, Verdict, drop_ms }
import ./spot { Spot, Vector }

// Each of these runs from 0 to 1, and plain ice has them all at 0. `height` is how far a diamond
// has yet to fall, and `glint` is the strength of its flash.
pub data Look { gem: F64 = 0.0, height: F64 = 0.0, glint: F64 = 0.0 }

pub data Pose { position: Vector, angle: F64 }
pub data Sprite { pose: Pose, look: Look = Look {}, is_picked: Bool = false }

// A diamond or a pick, in the replay. Its trail runs backward from where it is.
pub data Track {
  verdict: Verdict,
  letter: Text,
  position: Vector,
  trail: List<Vector>,
  is_followed: Bool,
}

// The place of a close encounter. While that lasts, `pair` has where its two pieces are.
pub data Pin { number: Int, position: Vector, pair: (Vector, Vector)? }

// Only a replay has the last three.
pub data Scene {
  sprites: List<Sprite>,
  napkins: List<Napkin>,
  tilt: Vector,
  are_napkins_sheer: Bool = false,
  tracks: List<Track> = [],
  pins: List<Pin> = [],
}

// Screens don't refresh in step with the film, so this blends the frames on either side of the
// time.
pub fn pose_at(film: Film, time: Int, piece: Piece) -> Pose {
  claim identical(result.position, place_at(film, time, piece).in_mm())

  before = film.frame_at(time)
  after = film.frame_at(time + frame_ms)
  part = F64(max(time, 0) % frame_ms) / F64(frame_ms)
  Pose {
    position: place_at(film, time, piece).in_mm(),
    angle: blend(before.angles[piece], after.angles[piece], part),
  }
}

// Whether the scene has the film's pieces, napkins and tilt, each as it is at this time.
pub spec fn shows_film(scene: Scene, film: Film, time: Int) -> Bool {
  scene.sprites.size == piece_count
    and identical(scene.napkins, film.frame_at(time).napkins)
    and identical(scene.tilt, film.frame_at(time).tilt)
    and every piece: Piece {
      identical(scene.sprites[piece].pose, pose_at(film, time, piece))
    }
}

pub spec fn is_plain_ice(sprite: Sprite) -> Bool { identical(sprite.look, Look {}) }

spec fn has_no_replay_marks(scene: Scene) -> Bool {
  not scene.are_napkins_sheer and scene.tracks.is_empty() and scene.pins.is_empty()
}

// The film at this time, with every piece shown as ice.
pub fn Scene.of_ice(film: Film, time: Int) -> Scene {
  claim shows_film(result, film, time) and has_no_replay_marks(result)
  claim every sprite in result.sprites { is_plain_ice(sprite) and not sprite.is_picked }

  frame = film.frame_at(time)
  Scene {
    sprites: List.filled_by(piece_count, piece => Sprite { pose: pose_at(film, time, piece) }),
    napkins: frame.napkins,
    tilt: frame.tilt,
  }
}

// What the player sees of a round until it's answered.
pub fn Scene.of_round(round: Round) -> Scene {
  claim shows_film(result, round.film, max(round.film_ms(), 0)) and has_no_replay_marks(result)
  claim every piece: Piece { result.sprites[piece].is_picked == round.picks.has(piece) }

  // Only a real diamond ever looks like one, and only during the drop.
  claim every piece: Piece {
    is_plain_ice(result.sprites[piece])
      or (round.phase() == :dropping and round.shown_diamonds().has(piece))
  }

  var scene = Scene.of_ice(round.film, max(round.film_ms(), 0))
  if round.phase() == :dropping {
    for order, piece in round.shown_diamonds() {
      scene.sprites[piece].look = dropping(round, order)
    }
  }

  for piece in round.picks { scene.sprites[piece].is_picked = true }

  scene
}

pub fn landing_ms(order: Int) -> Int { 750 + 200 * order }
pub fn glint_ms(level: Level) -> Int { landing_ms(level.diamonds - 1) + 100 }

// The diamonds land one after another, glint together, and have frosted over before anything moves.
fn dropping(round: Round, order: Int) -> Look {
  (time, end) = (round.clock_ms, drop_ms(round.level))
  Look {
    gem: 1.0 - ramp(time, end - 750, end - 250),
    height: 1.0 - ramp(time, landing_ms(order) - 450, landing_ms(order)),
    glint: flash(time - glint_ms(round.level)),
  }
}

// The strength of a glint that began this long ago.
pub fn flash(age_ms: Int) -> F64 { ramp(age_ms, 0, 250) - ramp(age_ms, 300, 1000) }

// The tray that idles whenever there's no round: as the page opens, and after a round is called
// off. It plays forward and back with three diamonds in plain sight, which take turns to twinkle.
pub fn Scene.of_showcase(film: Film, clock_ms: Int) -> Scene {
  length = max(film.duration_ms(), 1)
  var scene = Scene.of_ice(film, length - (clock_ms % (2 * length) - length).abs())
  for piece in 0..3 {
    turn = (clock_ms + 1100 * piece + 300) % 3300
    scene.sprites[piece].look = Look { gem: 1.0, glint: 0.7 * flash(turn) }
  }

  scene
}

// From the first movement until the answer, the picture gives nothing away. Two rounds that differ
// only in which pieces are diamonds look exactly the same.
pub proof fn diamonds_look_like_ice(a: Round, b: Round) {
  require a.phase() is :swirling | :picking
  require identical(a.film, b.film), a.film_ms() == b.film_ms(), identical(a.picks, b.picks)
  claim identical(Scene.of_round(a), Scene.of_round(b))
}

// When the picks are asked for, the pieces are drawn at least 56 mm apart, and 90 mm from the
// middle of any napkin. This has its own numbers and its own ruler, so that a slip in the code's
// can't change it too.
pub proof fn picking_scene_is_clear(round: Round, a: Piece, b: Piece) {
  require round.phase() == :picking, a != b

  spec (scene, spots) = (Scene.of_round(round), round.film.last_frame().layout.spots)
  claim identical(scene.sprites[a].pose.position, Place.of(spots[a]).in_mm())
  claim are_mm_apart(spots[a], spots[b], 56)
  claim every napkin in scene.napkins { are_mm_apart(napkin.middle, spots[a], 90) }
}

spec fn are_mm_apart(a: Spot, b: Spot, distance: Int) -> Bool {
  (a.x - b.x) * (a.x - b.x) + (a.y - b.y) * (a.y - b.y) >= 100 * distance * 100 * distance
}
