// How hard a round is.
import json { Json }

pub const most_diamonds = 6
pub const top_speed = 10

pub type DiamondCount = Int where 1 <= it <= most_diamonds
pub type Speed = Int where 1 <= it <= top_speed

// A slow screen may show a round at less than the slowest speed that can be set.
pub type ShownSpeed = Int where 0 <= it <= top_speed

pub data Level { diamonds: DiamondCount, speed: Speed }
pub Level is Json

// The tray is 40 cm wide, so at the top speed a piece crosses it in a second.
pub fn cm_per_second(speed: ShownSpeed) -> Int { 4 * speed }
