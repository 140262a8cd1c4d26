// The size of the desert. An ant is about seven units long, and y runs down the screen.
import shading { Vec2, vec2 }

pub const width = 1600
pub const height = 1000
pub const size: Vec2 = vec2(width, height)

pub fn contains(at: Vec2) -> Bool { 0 <= at.x < width and 0 <= at.y < height }

// The nearest place that's at least `margin` from every edge.
pub fn keep_inside(at: Vec2, margin: F32 = 4) -> Vec2 {
  at.max(vec2(margin, margin)).min(size - margin)
}
