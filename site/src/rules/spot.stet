// Places on the table, measured from the middle of the tray, with y pointing down. They're whole
// numbers of hundredths of a millimeter, so that rounding can't bend a rule about distance.
import vectors { Vec2, vec2 }

pub const mm = 100

// The table reaches a meter each way, which is far beyond the edge of the picture.
const table_reach = 1000 * mm

pub type Coordinate = Int where -table_reach <= it <= table_reach
pub data Spot { x: Coordinate = 0, y: Coordinate = 0 }

// The physics and the painting work in millimeters, as floats.
pub type Vector = Vec2<F64>

pub fn Spot.nearest_to(point: Vector) -> Spot {
  Spot { x: to_units(point.x), y: to_units(point.y) }
}

fn to_units(millimeters: F64) -> Coordinate {
  (millimeters * F64(mm)).round().to_int_clamped(-table_reach, table_reach)
}

pub fn Spot.in_mm(self) -> Vector { vec2(F64(@x), F64(@y)) / F64(mm) }

pub fn Spot.squared_distance_to(self, other: Spot) -> Int {
  (@x - other.x) * (@x - other.x) + (@y - other.y) * (@y - other.y)
}

// The point at this distance from the middle, in this direction.
pub fn polar(distance: F64, angle: F64) -> Vector { vec2(angle.cos(), angle.sin()) * distance }

// The same vector, turned a quarter of the way round clockwise.
pub fn sideways(vector: Vector) -> Vector { vec2(-vector.y, vector.x) }
