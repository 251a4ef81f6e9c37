// The silver tray.
import browser
import math { pi, tau }
import vectors { vec2 }
import ../rules/layout { tray_radius }
import ../rules/spot { Vector, mm, polar }
import ./shapes { Pen, fill, glow, origin, shaded, stroke, trace_circle }

const floor_radius = F64(tray_radius / mm)
const rim_radius = floor_radius + 20.0

const silver: [Str; 13] = [
  "#7d8b96", "#e6eef2", "#8f9ea9", "#4b5863", "#a9b7c0", "#6b7984", "#c3cfd6",
  "#fbfdfe", "#b4c1c9", "#56636e", "#98a6b0", "#dde6eb", "#7d8b96",
]

// Shifts and foreshortens all that's painted after it, as if the tray were dipping.
pub fn lean(pen: Pen, tilt: Vector) {
  direction = tilt.y.atan2(tilt.x)
  pen.translate(tilt.x * 6.0, tilt.y * 6.0)
  pen.rotate(direction)
  pen.scale(1.0 - 0.025 * tilt.length(), 1.0)
  pen.rotate(-direction)
}

pub fn paint_tray(pen: Pen) {
  glow(pen, vec2(3.0, 8.0), 205.0, 245.0, ["#000c", "#0004", "#0000"])
  paint_rim(pen)
  glow(pen, origin, 0.0, floor_radius + 1.0, ["#1c4256", "#183a4d", "#122e3f", "#0b1f2c"])
  paint_engraving(pen)
  glow(pen, vec2(-40.0, -50.0), 0.0, 140.0, ["#bfe6ff1f", "#bfe6ff0d", "#bfe6ff00"])
}

// A crescent of meltwater runs to the low side of the tray.
pub fn paint_meltwater(pen: Pen, tilt: Vector) {
  downhill = tilt.y.atan2(tilt.x)
  for depth in [8.0, 17.0, 28.0] {
    pen.begin_path()
    pen.arc(0, 0, floor_radius, downhill - pi / 2.0, downhill + pi / 2.0)
    shore = floor_radius - depth * tilt.length()
    pen.ellipse(0, 0, shore, floor_radius, downhill, pi / 2.0, -pi / 2.0, counterclockwise: true)
    fill(pen, "#6cc6ee12")
  }
}

fn paint_rim(pen: Pen) {
  fill_with_silver(pen, rim_radius, 0.3)
  stroke(pen, "#ffffff70", 0.7)

  // The inner wall faces the other way, so its highlights are turned.
  fill_with_silver(pen, floor_radius + 9.0, 1.3)
  fill(pen, "#06141d73")
  stroke(pen, "#e9c87c", 1.1)

  // A dashed line with no length to its dashes is a row of beads.
  bead_radius = floor_radius + 14.8
  pen.set_line_dash([0.0, tau * bead_radius / 180.0])
  trace_circle(pen, vec2(0.4, 0.6), bead_radius)
  stroke(pen, "#1b273099", 5.0)
  trace_circle(pen, origin, bead_radius)
  stroke(pen, "#cdd8de", 4.0)
  trace_circle(pen, vec2(-0.6, -0.7), bead_radius)
  stroke(pen, "#fff", 1.5)
  pen.set_line_dash([])
}

fn fill_with_silver(pen: Pen, radius: F64, turn: F64) {
  trace_circle(pen, origin, radius)
  pen.fill_style = shaded(pen.create_conic_gradient(turn, 0, 0), silver)
  pen.fill()
}

// A rosette of overlapping circles, kept faint so that it doesn't compete with the pieces.
fn paint_engraving(pen: Pen) {
  for petal in 0..18 {
    trace_circle(pen, polar(56.0, tau * F64(petal) / 18.0), 56.0)
    stroke(pen, "#bfe6ff0d", 0.6)
  }

  for radius in [116.0, 119.0, 178.0, 181.0] {
    trace_circle(pen, origin, radius)
    stroke(pen, "#bfe6ff14", 0.6)
  }
}
