// Where the pieces lie at one instant, and how far they may move before the next. Nothing here
// knows which of them are diamonds.
import math { tau }
import random { Rng }
import ./spot { Spot, mm, polar }

pub const piece_count = 16
pub const piece_radius = 17 * mm
pub const tray_radius = 200 * mm

// How far from the middle of the tray the middle of a piece can get.
pub const roaming_radius = tray_radius - piece_radius

// Pieces bounce when they touch, at 34 mm. However hard they hit, they get no nearer than this.
const solid_distance = 26 * mm

// Pieces this far apart have more than 2 cm of bare tray between them.
pub const separate_distance = 56 * mm

// The furthest that a piece moves along either axis between two frames.
const longest_step = 6 * mm

// A piece is known by its place in a layout's list, which it keeps for the whole round.
pub type Piece = Int where 0 <= it < piece_count

pub type Layout { pub readonly spots: List<Spot> }
  claim @spots.size == piece_count
  claim every spot in @spots { is_on_tray(spot) }
  claim every a in 0..piece_count {
    every b in 0..piece_count { a == b or are_apart(@spots[a], @spots[b], solid_distance) }
  }

fn is_on_tray(spot: Spot) -> Bool {
  spot.squared_distance_to(Spot {}) <= roaming_radius * roaming_radius
}

pub fn are_apart(a: Spot, b: Spot, distance: u16) -> Bool {
  a.squared_distance_to(b) >= Int(distance) * distance
}

fn is_one_step(from: Spot, to: Spot) -> Bool {
  (to.x - from.x).abs() <= longest_step and (to.y - from.y).abs() <= longest_step
}

// Scatters the pieces at random, each well away from the others.
pub fn Layout.scatter(edit rng: Rng) -> Layout {
  var spots = List<Spot>()
  while spots.size < piece_count {
    invariant every a in 0..spots.size {
      every b in 0..spots.size { a == b or are_apart(spots[a], spots[b], solid_distance) }
    }

    distance = rng.float().sqrt() * F64(roaming_radius / mm)
    spot = Spot.nearest_to(polar(distance, rng.float() * tau))
    if is_on_tray(spot) and spots.all(other => are_apart(spot, other, separate_distance)) {
      spots.push(spot)
    }
  }

  Layout { spots }
}

pub fn Layout.is_separate(self) -> Bool {
  claim result == every a in 0..piece_count {
    every b in 0..a { are_apart(@spots[a], @spots[b], separate_distance) }
  }

  for a in 0..piece_count {
    for b in 0..a {
      if not are_apart(@spots[a], @spots[b], separate_distance) { return false }
    }
  }

  true
}

// Whether every piece is within one step of where it was.
pub spec fn follows(before: Layout, after: Layout) -> Bool {
  every piece in 0..piece_count { is_one_step(before.spots[piece], after.spots[piece]) }
}

// Moves each piece to its target. The physics only proposes these, and a piece stays where it is if
// its move would be a jump, or would take it off the tray or into another piece.
pub fn Layout.moved_to(self, targets: [Spot]) -> Layout {
  require targets.size == piece_count
  claim follows(self, result)

  var spots = @spots
  for piece, target in targets {
    if is_one_step(spots[piece], target) and has_room(spots, piece, target) {
      spots[piece] = target
    }
  }

  Layout { spots }
}

fn has_room(spots: [Spot], piece: Int, target: Spot) -> Bool {
  for other, spot in spots {
    if other != piece and not are_apart(target, spot, solid_distance) { return false }
  }

  is_on_tray(target)
}

// Pieces can't trade places. After a step, the piece that's nearest to where one was is that same
// piece, so an eye that could see through napkins would never be in doubt.
pub proof fn nearest_piece_is_the_same_piece(
  before: Layout,
  after: Layout,
  own: Piece,
  other: Piece,
) {
  require follows(before, after), own != other

  spec was = before.spots[own]
  claim after.spots[own].squared_distance_to(was) < after.spots[other].squared_distance_to(was)

  // The piece itself is within 8.5 mm, and any other is more than 12 mm off along one axis.
  spec (mine, theirs) = (after.spots[own], after.spots[other])
  bounds_of_distance(mine, was, longest_step)
  bounds_of_distance(mine, theirs, 18 * mm)
  bounds_of_distance(theirs, was, 12 * mm)
}

// Any two pieces are more than 18 mm apart along one of the axes.
pub proof fn pieces_are_solid(layout: Layout, a: Piece, b: Piece) {
  require a != b

  spec (one, other) = (layout.spots[a], layout.spots[b])
  claim (one.x - other.x).abs() > 18 * mm or (one.y - other.y).abs() > 18 * mm
}

// What the gaps along the two axes say about the distance between two spots.
proof fn bounds_of_distance(a: Spot, b: Spot, gap: Size) {
  spec is_within = (a.x - b.x).abs() <= gap and (a.y - b.y).abs() <= gap
  claim if is_within { a.squared_distance_to(b) <= 2 * gap * gap }
  claim if not is_within { a.squared_distance_to(b) > gap * gap }
}
