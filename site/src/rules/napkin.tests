test "a napkin hides what's beneath it, whichever way it's turned" {
  (right, below) = (Spot { x: 60 * mm }, Spot { y: 60 * mm })
  across = Napkin { middle: Spot {}, angle: 0.0 }
  expect across.hides(right) and not across.hides(below)
  upright = Napkin { middle: Spot {}, angle: pi / 2.0 }
  expect upright.hides(below) and not upright.hides(right)
}

test "a napkin's corners are within its reach" {
  expect (napkin_length / 2.0).hypot(napkin_width / 2.0) <= F64(napkin_reach / mm)
}

test "a napkin is clear of a piece only once it can't touch the piece's edge" {
  napkin = Napkin { middle: Spot {}, angle: 0.0 }
  expect napkin.is_clear_of(Spot { x: 90 * mm })
  expect not napkin.is_clear_of(Spot { x: 89 * mm })
}

type Degrees = Int where 0 <= it < 360

test "a napkin that's clear of a piece hides none of its edge" (turn: Degrees, bearing: Degrees) {
  napkin = Napkin { middle: Spot {}, angle: F64(turn) * pi / 180.0 }
  for distance in 0..=100 {
    piece = Spot.nearest_to(polar(F64(distance), F64(bearing) * pi / 180.0))
    if not napkin.is_clear_of(piece) { continue }
    for step in 0..36 {
      expect not napkin.hides(Spot.nearest_to(piece.in_mm() + polar(17.0, F64(step) * pi / 18.0)))
    }
  }
}
