// Ice cubes and diamonds.
import browser
import math { tau }
import vectors { vec2 }
import ../rules/scene { Look, Sprite }
import ../rules/spot { polar }
import ./shapes { Pen, fill, glow, origin, shaded, stroke, trace_box, trace_line }

// With its rounded corners, a cube just fits the circle that the physics gives it.
const cube_side = 28.0
const cube_rounding = 6.5

pub fn paint_piece(pen: Pen, sprite: Sprite) {
  pen.save()
  pen.translate(sprite.pose.position.x, sprite.pose.position.y)
  if sprite.look.gem < 1.0 {
    pen.global_alpha = 1.0 - sprite.look.gem
    paint_cube(pen, sprite.pose.angle)
  }

  if sprite.look.gem > 0.0 { paint_diamond(pen, sprite.look) }
  pen.restore()
}

fn paint_cube(pen: Pen, angle: F64) {
  trace_face(pen, angle, 2.6, cube_side + 1.0)
  fill(pen, "#020b1259")

  trace_face(pen, angle, 0.0, cube_side)
  fill_lit(pen, ["#d9f2ffe6", "#7fbfe3cc", "#4f97c7cc", "#9fdcf7e6"])
  stroke(pen, "#e9f8ffb3", 0.7)

  trace_face(pen, angle, -1.0, cube_side - 7.5)
  fill_lit(pen, ["#f6fdffd9", "#bfe4f799", "#8cc7e873", "#c9ecfc8c"])
  stroke(pen, "#ffffff73", 0.5)

  trace_line(pen, [vec2(-7.0, -2.0), vec2(-2.0, -7.0)])
  stroke(pen, "#ffffffe6", 1.6)
  trace_line(pen, [vec2(-5.5, 1.0), vec2(1.0, -5.5)])
  stroke(pen, "#ffffff80", 0.7)
}

// The outline turns with the cube, while its offset and its lighting stay put.
fn trace_face(pen: Pen, angle: F64, offset: F64, side: F64) {
  pen.save()
  pen.translate(offset * 0.7, offset)
  pen.rotate(angle)
  trace_box(pen, side, side, cube_rounding * side / cube_side)
  pen.restore()
}

fn fill_lit(pen: Pen, colors: [Str]) {
  pen.fill_style = shaded(pen.create_linear_gradient(-11, -13, 11, 13), colors)
  pen.fill()
}

data Facet { corners: [(F64, F64); 3], color: Text }

// A brilliant seen from the side, with five facets in its crown and three below.
const facets: List<Facet> = [
  Facet { corners: [(-17.0, -4.0), (-10.0, -13.0), (-6.5, -4.0)], color: "#ffe9f6" },
  Facet { corners: [(-10.0, -13.0), (0.0, -13.0), (-6.5, -4.0)], color: "#c9efff" },
  Facet { corners: [(-6.5, -4.0), (0.0, -13.0), (6.5, -4.0)], color: "#ffffff" },
  Facet { corners: [(0.0, -13.0), (10.0, -13.0), (6.5, -4.0)], color: "#ffeeb8" },
  Facet { corners: [(6.5, -4.0), (10.0, -13.0), (17.0, -4.0)], color: "#d9d2ff" },
  Facet { corners: [(-17.0, -4.0), (-6.5, -4.0), (0.0, 16.0)], color: "#b5c4ff" },
  Facet { corners: [(-6.5, -4.0), (6.5, -4.0), (0.0, 16.0)], color: "#effcff" },
  Facet { corners: [(6.5, -4.0), (17.0, -4.0), (0.0, 16.0)], color: "#86d9f0" },
]

fn paint_diamond(pen: Pen, look: Look) {
  pen.global_alpha = look.gem * min(3.0 * (1.0 - look.height), 1.0)
  glow(pen, origin, 4.0, 34.0, ["#ffdf8fb3", "#ffd06b40", "#ffd06b00"])

  // While it's falling, it's nearer to the eye, and it tumbles.
  pen.translate(0, -60.0 * look.height)
  pen.scale(1.0 + 1.8 * look.height, 1.0 + 1.8 * look.height)
  pen.rotate(-1.6 * look.height)
  for facet in facets {
    trace_line(pen, facet.corners.map(((x, y)) => vec2(x, y)))
    pen.close_path()
    fill(pen, facet.color)
    stroke(pen, "#ffffff", 0.6)
  }

  if look.glint > 0.0 { paint_glint(pen, look.glint) }
}

// An eight-pointed star on the diamond's shoulder.
fn paint_glint(pen: Pen, strength: F64) {
  pen.translate(7, -9)
  pen.rotate(0.35 * strength)
  pen.scale(strength, strength)
  glow(pen, origin, 0.0, 30.0, ["#fffdf0e6", "#ffefb540", "#ffefb500"])
  reaches = [44.0, 3.6, 17.0, 3.6]
  trace_line(pen, List.filled_by(16, point => polar(reaches[point % 4], tau * F64(point) / 16.0)))
  fill(pen, "#fffdf2")
}
