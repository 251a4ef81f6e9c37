// The marks that go over the pieces.
import browser
import ../rules/round { Verdict }
import ../rules/scene { Ring }
import ../rules/spot { Vector }
import ./shapes { Pen, stroke, trace_circle }

const gold = "#e9c87c"
const ring_radius = 23.0

table color_of(verdict: Verdict) -> Str {
  :found => "#6fe3a5"
  :lost  => "#ff7d9c"
  :wrong => "#ffb454"
  :ice   => "#cfe6f0"
}

pub fn paint_ring(pen: Pen, middle: Vector, ring: Ring) {
  trace_circle(pen, middle, ring_radius)
  match ring {
    :picked => stroke(pen, gold, 2.6)
    :judged(verdict) => stroke(pen, color_of(verdict), 2.0)
  }
}
