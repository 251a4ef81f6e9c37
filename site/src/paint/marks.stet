// The marks that go with the pieces: the player's picks, and the replay's trails, rings and pins.
import browser
import vectors { vec2 }
import ../rules/round { Verdict }
import ../rules/scene { Pin, Track }
import ../rules/spot { Vector, sideways }
import ./shapes { Pen, fill, stroke, trace_circle, trace_line }

const gold = "#e9c87c"
const ink = "#07161b"
const ring_radius = 23.0

// style.css has the same colors, for the words that go with these marks.
table color_of(verdict: Verdict) -> Str {
  :found => "#6fe3a5"
  :lost  => "#ff7d9c"
  :wrong => "#ffb454"
  :ice   => "#cfe6f0"
}

pub fn paint_pick(pen: Pen, middle: Vector) {
  trace_circle(pen, middle, ring_radius)
  stroke(pen, gold, 2.6)
}

// The trail thins away behind the piece. A found diamond's is faint, since it needs no study.
pub fn paint_trail(pen: Pen, track: Track) {
  pen.global_alpha = if track.verdict == :found { 0.3 } else { 0.85 }
  pen.line_cap = :butt
  for back in 1..track.trail.size {
    trace_line(pen, track.trail[back - 1..back + 1])
    stroke(pen, color_of(track.verdict), 3.4 * (1.0 - F64(back) / F64(track.trail.size)))
  }

  pen.line_cap = :round
  pen.global_alpha = 1.0
}

// Goes round the followed diamond, outside its ring and beneath every letter.
pub fn paint_halo(pen: Pen, track: Track) {
  if not track.is_followed { return }
  trace_circle(pen, track.position, ring_radius + 6.0)
  stroke(pen, "{color_of(track.verdict)}59", 9.0)
  stroke(pen, "#ffffff", 3.0)
}

// The ring is whole on a piece that was picked, and broken on a diamond that wasn't.
pub fn paint_verdict(pen: Pen, track: Track) {
  if track.verdict == :lost { pen.set_line_dash([5.0, 5.3]) }
  trace_circle(pen, track.position, ring_radius)
  stroke(pen, color_of(track.verdict), 2.2)
  pen.set_line_dash([])
  paint_badge(pen, track.position + vec2(-17.0, 17.0), track.letter, color_of(track.verdict), ink)
}

// Goes beneath the pieces. It's a pool of light while the encounter lasts, and otherwise a small
// pin.
pub fn paint_place(pen: Pen, pin: Pin) {
  if pin.pair is some((diamond, cube)) {
    trace_line(pen, [diamond, cube])
    stroke(pen, "#ffffff1f", 72.0)
    stroke(pen, "#ffffff2e", 60.0)
  } else {
    paint_badge(pen, pin.position, "{pin.number}", "#07161bb3", "#ffffffcc")
    stroke(pen, "#ffffff80", 0.7)
  }
}

// Goes above the pieces while the encounter lasts. It stands beside the pair, clear of their
// letters, on the side that faces the middle of the tray.
pub fn paint_number(pen: Pen, pin: Pin) {
  (diamond, cube) = pin.pair else return
  middle = (diamond + cube) / 2.0
  aside = sideways(cube - diamond).normalize_or_zero() * 39.0
  place = if aside.dot(middle) > 0.0 { middle - aside } else { middle + aside }
  paint_badge(pen, place, "{pin.number}", "#ffffff", ink)
}

fn paint_badge(pen: Pen, middle: Vector, text: Str, background: Str, color: Str) {
  trace_circle(pen, middle, 8.8)
  fill(pen, background)
  pen.fill_style = color
  pen.fill_text(text, middle.x, middle.y + 4.1)
}
