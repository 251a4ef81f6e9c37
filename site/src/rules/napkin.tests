test "a napkin hides what's beneath it, whichever way it's turned" {
  (right, below) = (Spot { x: 60 * mm }, Spot { y: 60 * mm })
  across = Napkin { middle: Spot {}, angle: 0.0 }
  expect across.hides(right) and not across.hides(below)
  upright = Napkin { middle: Spot {}, angle: pi / 2.0 }
  expect upright.hides(below) and not upright.hides(right)
}

test "a napkin's corners are within its reach" {
  expect (napkin_length / 2.0).hypot(napkin_width / 2.0) <= F64(napkin_reach / mm)
}

test "a napkin is clear of a piece only once it can't touch the piece's edge" {
  napkin = Napkin { middle: Spot {}, angle: 0.0 }
  expect napkin.is_clear_of(Spot { x: 90 * mm })
  expect not napkin.is_clear_of(Spot { x: 89 * mm })
}
