// A whole swirl, worked out in advance and kept frame by frame. The round plays it, and the replay
// plays the very same frames again. It's made before anyone has chosen the diamonds.
import random
import vectors { vec2 }
import ./easing { ramp }
import ./layout { Layout, follows, piece_count }
import ./level { Speed, cm_per_second }
import ./napkin { Napkin }
import ./physics { Forces, Physics }
import ./spot { Vector }
import ./thief { Thief, braking, braking_ms, effort, swirl_ms }

pub const frame_ms = 8

// The pieces have always come apart long before this.
const most_frames = 20_000 / frame_ms

pub data Frame {
  layout: Layout,
  angles: List<F64>,
  napkins: List<Napkin>,
  tilt: Vector = vec2(0.0, 0.0),
  bump: F64 = 0.0,
} where angles.size == piece_count

// Whether every piece is uncovered and separate.
pub fn Frame.is_clear(self) -> Bool {
  @layout.is_separate()
    and @napkins.all(napkin => @layout.spots.all(spot => napkin.is_clear_of(spot)))
}

pub type Film { pub readonly frames: List<Frame> }
  claim 1 <= @frames.size <= most_frames
  claim @frames[0].is_clear() and @frames[@frames.size - 1].is_clear()
  // No piece ever jumps, whether it's in view or not.
  claim every at in 1..@frames.size { follows(@frames[at - 1].layout, @frames[at].layout) }

// The same seed and speed always give the same film.
pub fn Film.new(speed: Speed, seed: Int) -> Film {
  var rng = random.new(seed)
  loop {
    if attempt(speed, random.new(rng.next())) is some(film) { return film }
  }
}

// Swirls the tray, and keeps filming until it's clear. It's none if the pieces are stuck.
fn attempt(speed: Speed, take rng: random.Rng) -> Film? {
  thief = Thief(edit rng)
  start = Layout.scatter(edit rng)
  var physics = Physics(start, rng)
  var frames: List<Frame> = [
    Frame { layout: start, angles: physics.angles(), napkins: thief.napkins(0) },
  ]
  if not frames[0].is_clear() { return none }

  while frames.size < most_frames {
    time = frames.size * frame_ms
    before = frames[frames.size - 1].layout
    (targets, bump) = physics.step(before, forces_at(time, thief, speed))
    frame = Frame {
      layout: before.moved_to(targets),
      angles: physics.angles(),
      napkins: thief.napkins(time),
      tilt: thief.tilt(time),
      bump: bump * effort(time),
    }

    is_over = time >= swirl_ms + braking_ms and frame.is_clear()
    frames.push(frame)
    if is_over { return Film { frames } }
  }

  none
}

fn forces_at(time: Int, thief: Thief, speed: Speed) -> Forces {
  mm_per_frame = F64(10 * cm_per_second(speed) * frame_ms) / 1000.0

  // A crowd against the rim opens slowly, so it's pushed harder if it keeps the player waiting.
  impatience = ramp(time - swirl_ms - braking_ms, 200, 1000)
  Forces {
    stride: mm_per_frame * effort(time),
    tilt: thief.tilt(time),
    swirl: thief.swirl(time),
    spreading: braking(time) + 3.0 * impatience,
  }
}

pub fn Film.duration_ms(self) -> Int { (@frames.size - 1) * frame_ms }

pub fn Film.last_frame(self) -> read Frame { @frames[@frames.size - 1] }

// The latest frame at this time. The film holds still before its start and after its end.
pub fn Film.frame_at(self, time: Int) -> read Frame {
  @frames[time.clamp(0, @duration_ms()) / frame_ms]
}
