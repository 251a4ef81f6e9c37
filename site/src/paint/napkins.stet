// A folded linen napkin with a stitched border.
import browser
import vectors { vec2 }
import ../rules/napkin { Napkin, napkin_length, napkin_width }
import ./shapes { Pen, fill, shaded, stroke, trace_line }

// The sharp changes in this are the creases.
const linen: [Str; 13] = [
  "#fbf6ea", "#f6efdf", "#efe6d2", "#e9dec7", "#dcd0b6", "#fdf9ef", "#f5eedd",
  "#eee4cf", "#ded2b9", "#fbf6ea", "#f3ebd9", "#ebe1cb", "#ded2b9",
]

const thread = "#9c2f45"

// A sheer napkin lets the replay show what happened beneath it.
pub fn paint_napkin(pen: Pen, napkin: Napkin, is_sheer: Bool) {
  middle = napkin.middle.in_mm()
  pen.save()
  pen.translate(middle.x, middle.y)
  if is_sheer { pen.global_alpha = 0.28 } else { paint_underside(pen, napkin.angle) }

  pen.rotate(napkin.angle)
  trace_cloth(pen, 0.0, 0.0)
  half = napkin_length / 2.0
  pen.fill_style = shaded(pen.create_linear_gradient(-half, -4, half, 4), linen)
  pen.fill()
  paint_stitching(pen)
  pen.restore()
}

// The shadow, and the lower layer of the fold, which shows at the corners.
fn paint_underside(pen: Pen, angle: F64) {
  pen.translate(2, 3)
  trace_cloth(pen, angle, -1.0)
  fill(pen, "#0000004d")
  pen.translate(-2, -3)
  trace_cloth(pen, angle + 0.05, 1.5)
  fill(pen, "#cfc1a3")
}

// Traces the napkin's rippling edge, or a line this far inside it.
fn trace_cloth(pen: Pen, angle: F64, inset: F64) {
  (x, y) = (napkin_length / 2.0 - inset, napkin_width / 2.0 - inset)
  pen.save()
  pen.rotate(angle)
  pen.begin_path()
  pen.move_to(-x, -y)
  pen.bezier_curve_to(-x / 2.0, 5.0 - y, -x / 3.0, -3.0 - y, 0, 1.0 - y)
  pen.bezier_curve_to(x / 3.0, 4.0 - y, x / 2.0, -2.0 - y, x, -y)
  pen.bezier_curve_to(x - 5.0, -y / 3.0, x + 2.0, y / 3.0, x - 1.0, y)
  pen.bezier_curve_to(x / 2.0, y - 5.0, x / 3.0, y + 2.0, 0, y - 1.0)
  pen.bezier_curve_to(-x / 3.0, y - 4.0, -x / 2.0, y + 2.0, 1.0 - x, y)
  pen.bezier_curve_to(5.0 - x, y / 3.0, -1.0 - x, -y / 3.0, -x, -y)
  pen.restore()
}

fn paint_stitching(pen: Pen) {
  pen.set_line_dash([1.4, 2.0])
  trace_cloth(pen, 0.0, 4.0)
  stroke(pen, "#a8987699", 0.5)
  pen.set_line_dash([])

  // Stripes are woven across each end.
  for (x, width) in [(44.0, 0.7), (48.0, 2.6), (52.0, 0.7)] {
    for side in [-1.0, 1.0] {
      trace_line(pen, [vec2(x * side, -26.0), vec2((x - 1.2) * side, -4.0), vec2(x * side, 26.0)])
      stroke(pen, thread, width)
    }
  }
}
