// The folded napkins that are drawn across the tray, for the pieces to slide beneath.
import math { pi }
import ./layout { are_apart, piece_radius }
import ./spot { Spot, mm, polar }

// In millimeters.
pub const napkin_length = 132.0
pub const napkin_width = 60.0

// However a napkin is turned, no part of it is further than this from its middle.
pub const napkin_reach = 73 * mm

pub data Napkin { middle: Spot, angle: F64 }

pub fn Napkin.is_clear_of(self, piece: Spot) -> Bool {
  are_apart(@middle, piece, napkin_reach + piece_radius)
}

// Whether the middle of a piece is beneath the napkin.
pub fn Napkin.hides(self, piece: Spot) -> Bool {
  offset = piece.in_mm() - @middle.in_mm()
  offset.dot(polar(1.0, @angle)).abs() <= napkin_length / 2.0
    and offset.dot(polar(1.0, @angle + pi / 2.0)).abs() <= napkin_width / 2.0
}
