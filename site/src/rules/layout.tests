import random

fn scattered(seed: Int) -> Layout {
  var rng = random.new(seed)
  Layout.scatter(edit rng)
}

// Any closer and the pieces would overlap, and any wider and they'd be off the tray.
type Spacing = Int where 26 <= it <= 64

// Four rows of four, with this many millimeters from each piece to the next.
fn grid(spacing: Spacing) -> Layout {
  Layout {
    spots: List.filled_by(16, i => Spot {
      x: (i % 4 - 2) * spacing * mm,
      y: (i / 4 - 2) * spacing * mm,
    }),
  }
}

// Where the first piece ends up if it alone tries to move by these millimeters.
fn after_nudge(layout: Layout, right: Int, down: Int) -> (Int, Int) {
  var targets = layout.spots
  targets[0] = Spot { x: targets[0].x + right * mm, y: targets[0].y + down * mm }
  spot = layout.moved_to(targets).spots[0]
  (spot.x / mm, spot.y / mm)
}

test "scattered pieces start out separate" (seed: Int) { expect scattered(seed).is_separate() }

test "pieces are separate from 56 mm" {
  expect grid(56).is_separate()
  expect not grid(55).is_separate()
}

test "a piece takes a short step, and refuses a jump" {
  expect after_nudge(grid(50), 6, -6) == (-94, -106)
  expect after_nudge(grid(50), 7, 0) == (-100, -100)
}

test "a piece can't move into another" {
  expect after_nudge(grid(30), 4, 0) == (-56, -60)
  expect after_nudge(grid(30), 5, 0) == (-60, -60)
}

test "a piece can't leave the tray" {
  expect after_nudge(grid(64), -1, -1) == (-129, -129)
  expect after_nudge(grid(64), -2, -2) == (-128, -128)
}

test "two pieces that are told to trade places stay where they are" {
  layout = grid(30)
  var targets = copy layout.spots
  targets.swap(0, 1)
  expect layout.moved_to(targets).spots == layout.spots
}
