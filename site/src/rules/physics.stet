// How the pieces slide, turn and bounce. It treats them all alike, and is never told which are
// diamonds. Distances are in millimeters.
import math { tau }
import random { Rng }
import ./layout { Layout, piece_count, piece_radius, roaming_radius, separate_distance }
import ./spot { Spot, Vector, mm, polar, sideways }

const touching_distance = F64(2 * piece_radius / mm)

// These two leave a little to spare, so that the layout's own limits are met with room.
const wall_distance = F64(roaming_radius / mm) - 0.1
const resting_distance = F64(separate_distance / mm) + 10.0

// What acts on the pieces during one frame. `stride` is how far a piece slides, and `spreading`
// is how strongly neighbors drift apart.
pub data Forces { stride: F64, tilt: Vector, swirl: F64, spreading: F64 }

// A heading's length is 1, except just after a bounce. `curve` is the piece's own wish to turn.
type Body { position: Vector, heading: Vector, curve: F64 = 0.0, angle: F64, spin: F64 = 0.0 }

pub type Physics { bodies: List<Body>, rng: Rng }

pub fn Physics.new(start: Layout, take rng: Rng) -> Physics {
  bodies = start.spots.map(spot => {
    Body {
      position: spot.in_mm(),
      heading: polar(1.0, rng.float() * tau),
      angle: rng.float() * tau,
    }
  })

  Physics { bodies, rng }
}

pub fn Physics.angles(self) -> List<F64> { @bodies.map(body => body.angle) }

// Proposes where each piece goes next, and says how hard the hardest bump was, from 0 to about 2.
pub fn Physics.step(edit self, now: Layout, forces: Forces) -> (List<Spot>, F64) {
  for piece, spot in now.spots {
    whim = @rng.float() * 2.0 - 1.0
    edit body = @bodies[piece]
    body.position = spot.in_mm()
    body.slide(forces, whim)
  }

  var hardest_bump = 0.0
  for first in 0..piece_count {
    for second in 0..first {
      bump = @bodies.edit_two(first, second, (edit a, edit b) => meet(edit a, edit b, forces))
      hardest_bump = max(hardest_bump, bump)
    }
  }

  for edit body in @bodies { body.bounce_off_wall() }

  (@bodies.map(body => Spot.nearest_to(body.position)), hardest_bump)
}

// The forces only steer a piece, and by the distance that it covers. So every piece keeps to the
// round's speed, and a fast round has paths of the same shape as a slow one's.
fn Body.slide(edit self, forces: Forces, whim: F64) {
  stride = forces.stride
  @curve += whim * 0.2 * stride.sqrt() - @curve * stride / 120.0
  outward = @position / wall_distance
  steering = sideways(@heading) * @curve
    + sideways(outward) * (0.9 * forces.swirl)
    + forces.tilt * 0.3
    - outward * (1.4 * outward.length())

  @heading += steering * (stride / 150.0)
  @heading += (@heading.normalize_or_zero() - @heading) * min(stride / 6.0, 1.0)
  @position += @heading * stride
  @angle += (@spin + @curve) * stride / 110.0
  @spin -= @spin * stride / 200.0
}

// Lets two pieces act on each other, and returns how hard they bumped.
fn meet(edit a: Body, edit b: Body, forces: Forces) -> F64 {
  distance = (b.position - a.position).length()
  if distance >= resting_distance { return 0.0 }

  normal = (b.position - a.position).normalize_or_zero()
  overlap = max(touching_distance - distance, 0.0)
  push = normal * (overlap * 0.3 + (resting_distance - distance) * 0.02 * forces.spreading)
  a.position -= push
  b.position += push

  closing = (a.heading - b.heading).dot(normal)
  if overlap == 0.0 or closing <= 0.0 { return 0.0 }
  a.heading -= normal * closing
  b.heading += normal * closing

  scrape = (a.heading - b.heading).dot(sideways(normal))
  a.spin -= scrape
  b.spin -= scrape
  closing
}

fn Body.bounce_off_wall(edit self) {
  if @position.length() <= wall_distance { return }
  outward = @position.normalize_or_zero()
  @position = outward * wall_distance
  @heading -= outward * (2.0 * max(@heading.dot(outward), 0.0))
}
