// What the thief does with the tray and the napkins. Times are in milliseconds since the swirl
// began.
import math { pi, tau }
import random { Rng }
import ./easing { blend, ramp }
import ./napkin { Napkin }
import ./spot { Spot, Vector, polar }

pub const windup_ms = 600
pub const swirl_ms = 8000
pub const braking_ms = 1200

// The napkins wait at two corners of the table, this many millimeters from the middle.
const napkin_corners = [-0.75 * pi, 0.25 * pi]
const parked_distance = 278.0

// Each of the thief's movements is a slow wave, and these say where in it each begins.
pub type Thief { tilt_phase: F64, swirl_phase: F64, napkin_phase: F64 }

pub fn Thief.new(edit rng: Rng) -> Thief {
  Thief {
    tilt_phase: rng.float() * tau,
    swirl_phase: rng.float() * tau,
    napkin_phase: rng.float() * tau,
  }
}

// How far the tray has been brought back to rest, from 0 to 1.
pub fn braking(time: Int) -> F64 { ramp(time, swirl_ms, swirl_ms + braking_ms) }

// How hard the tray is being worked, from 0 to 1.
pub fn effort(time: Int) -> F64 { ramp(time, 0, windup_ms) * (1.0 - braking(time)) }

fn cycle(time: Int, period: Int) -> F64 { tau * F64(time) / F64(period) }

// The way that's downhill, with a length of at most 1.
pub fn Thief.tilt(self, time: Int) -> Vector {
  polar(effort(time), @tilt_phase + cycle(time, 2600))
}

// How strongly the pieces are swept round, from -1 to 1, where clockwise is positive.
pub fn Thief.swirl(self, time: Int) -> F64 { (@swirl_phase + cycle(time, 9000)).sin() }

pub fn Thief.napkins(self, time: Int) -> List<Napkin> {
  spread = ramp(time, 400, 2000) * (1.0 - ramp(time, swirl_ms - 600, swirl_ms + 800))
  napkin_corners.map(corner => {
    bearing = corner + spread * 0.8 * (@napkin_phase + cycle(time, 12000)).sin()
    sway = (@napkin_phase + corner + cycle(time, 8000)).cos()
    distance = blend(parked_distance, 105.0 + 20.0 * sway, spread)
    Napkin {
      middle: Spot.nearest_to(polar(distance, bearing)),
      angle: bearing + pi / 2.0 + spread * (1.1 + 0.3 * sway),
    }
  })
}
