// Where the pieces are drawn. Screens don't refresh in step with the film, so between two frames a
// piece is part of the way along the line from one of its spots to the next.
import vectors { vec2 }
import ./film { Film, frame_ms }
import ./layout { Piece }
import ./spot { Spot, Vector, mm }

// Its units are `frame_ms` times finer than a Spot's, so that it's exact at every millisecond.
pub data Place { x: Int, y: Int }

pub fn Place.of(spot: Spot) -> Place { Place { x: spot.x * frame_ms, y: spot.y * frame_ms } }

pub fn Place.in_mm(self) -> Vector { vec2(F64(@x), F64(@y)) / F64(mm * frame_ms) }

pub fn Place.squared_distance_to(self, other: Place) -> Int {
  (@x - other.x) * (@x - other.x) + (@y - other.y) * (@y - other.y)
}

pub fn place_at(film: Film, time: Int, piece: Piece) -> Place {
  // It passes through the piece's own spot in every frame, and stays at the first and the last.
  claim every at, frame in film.frames {
    if time == at * frame_ms { result == Place.of(frame.layout.spots[piece]) }
  }

  claim if time <= 0 { result == Place.of(film.frames[0].layout.spots[piece]) }
  claim if time >= film.duration_ms() { result == Place.of(film.last_frame().layout.spots[piece]) }

  now = time.clamp(0, film.duration_ms())
  from = film.frame_at(now).layout.spots[piece]
  to = film.frame_at(now + frame_ms).layout.spots[piece]
  part = now % frame_ms
  Place {
    x: from.x * frame_ms + (to.x - from.x) * part,
    y: from.y * frame_ms + (to.y - from.y) * part,
  }
}

pub spec fn is_within(a: Place, b: Place, gap: Int) -> Bool {
  (a.x - b.x).abs() <= gap and (a.y - b.y).abs() <= gap
}

// In a millisecond a piece moves by 0.75 mm at most along each axis, and all that while it's
// within 6 mm of its spot in the latest frame.
pub proof fn pieces_glide(film: Film, time: Int, later: Int, piece: Piece) {
  require time <= later <= time + 1

  spec (was, now) = (place_at(film, time, piece), place_at(film, later, piece))
  spec filmed = Place.of(film.frame_at(time).layout.spots[piece])
  claim is_within(was, now, 6 * mm)
  claim is_within(was, filmed, 6 * mm * frame_ms) and is_within(now, filmed, 6 * mm * frame_ms)
}
