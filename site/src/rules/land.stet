// The size of the desert. An ant is about seven units long, and y runs down the screen.
import shading { Vec2, vec2 }
import ./dice { Dice }

pub const width = 1600
pub const height = 1000
pub const size: Vec2 = vec2(width, height)

pub fn anywhere(edit dice: Dice) -> Vec2 {
  keep_inside(vec2(dice.between(0, width), dice.between(0, height)))
}

// The nearest place that's at least `margin` from every edge.
pub fn keep_inside(at: Vec2, margin: F32 = 4) -> Vec2 {
  at.max(vec2(margin, margin)).min(size - margin)
}
