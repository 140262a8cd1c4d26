// A place in the window, in pixels from its top left corner, or the way from one such place to
// another. A place in the desert is a Vec2, in the desert's own units.
pub data Spot { x: F64, y: F64 }

pub Spot is vector

pub const zero = Spot { x: 0, y: 0 }

pub fn Spot.new(x: F64, y: F64) -> Spot { Spot { x, y } }

pub fn Spot.length(self) -> F64 { (@x * @x + @y * @y).sqrt() }
