// Small shapes and paints that the drawings share. Everything is painted in millimeters.
import browser
import math { tau }
import vectors { vec2 }
import ../rules/spot { Vector }

pub type Pen = CanvasRenderingContext2D

pub const origin = vec2(0.0, 0.0)

pub fn trace_circle(pen: Pen, middle: Vector, radius: F64) {
  pen.begin_path()
  pen.arc(middle.x, middle.y, radius, 0, tau)
}

// Traces a rectangle that's centered on the origin.
pub fn trace_box(pen: Pen, width: F64, height: F64, rounding: F64) {
  pen.begin_path()
  pen.round_rect(-width / 2.0, -height / 2.0, width, height, rounding)
}

pub fn trace_line(pen: Pen, points: [Vector]) {
  pen.begin_path()
  for point in points { pen.line_to(point.x, point.y) }
}

pub fn fill(pen: Pen, color: Str) {
  pen.fill_style = color
  pen.fill()
}

pub fn stroke(pen: Pen, color: Str, width: F64) {
  pen.stroke_style = color
  pen.line_width = width
  pen.stroke()
}

// Spreads the colors evenly along a gradient.
pub fn shaded(gradient: CanvasGradient, colors: [Str]) -> CanvasGradient {
  for index, color in colors {
    gradient.add_color_stop(F64(index) / F64(colors.size - 1), color)
  }

  gradient
}

// A disc whose colors run from `inner` out to `outer`.
pub fn glow(pen: Pen, middle: Vector, inner: F64, outer: F64, colors: [Str]) {
  trace_circle(pen, middle, outer)
  gradient = pen.create_radial_gradient(middle.x, middle.y, inner, middle.x, middle.y, outer)
  pen.fill_style = shaded(gradient, colors)
  pen.fill()
}
