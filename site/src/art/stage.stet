// What every shader needs to know about the frame, and the few strokes that they all paint with.
import shading { Camera2d, Rgb, Rgba, Vec2, random, rgb, saturate }
import ./light { Light }

// `pixel` is the width of one of the screen's pixels, in the desert's units.
pub data Stage { view: Camera2d, pixel: F32, seconds: F32, light: Light }

// Whether something of this radius would be in the picture.
pub fn Stage.shows(self, at: Vec2, radius: F32) -> Bool {
  offset = (at - @view.top_left - @view.size / 2).abs() - @view.size / 2
  max(offset.x, offset.y) < radius
}

// How much of a pixel a shape covers, given the distance to its edge, which is negative inside it.
pub fn Stage.cover(self, distance: F32) -> F32 { saturate(0.5 - distance / @pixel) }

// The same for a line. One that's thinner than a pixel turns faint, and doesn't break up.
pub fn Stage.line(self, distance: F32, width: F32) -> F32 {
  @cover(distance.abs() - max(width, @pixel) / 2) * min(width / @pixel, 1)
}

// A shadow, as the first layer of a shape.
pub fn Stage.shadow(self, coverage: F32) -> Rgba {
  rgb(0.004, 0.003, 0.016).opaque() * (coverage * @light.shade())
}

// Layers are premultiplied, so one shader can paint a shadow, a body and a glow.
pub fn paint(below: Rgba, color: Rgb, coverage: F32) -> Rgba { below.mix(color.opaque(), coverage) }

pub fn glow(color: Rgb) -> Rgba { color.with_alpha(0) }

// Roughly the distance to the edge of an ellipse around the origin.
pub fn ellipse(at: Vec2, radii: Vec2) -> F32 { ((at / radii).length() - 1) * min(radii.x, radii.y) }

pub fn segment(at: Vec2, from: Vec2, to: Vec2) -> F32 {
  along = saturate((at - from).dot(to - from) / max((to - from).length_squared(), 0.0001))
  (at - from.mix(to, along)).length()
}

// The same offset, as seen by something that faces along `heading`.
pub fn facing(offset: Vec2, heading: Vec2) -> Vec2 {
  Vec2 { x: offset.dot(heading), y: heading.cross(offset) }
}

// A random number from 0 to 1 that's always the same for the same place.
pub fn quirk(at: Vec2) -> F32 {
  fine = at * 16 + 3000
  random(fine.x.to_int_clamped(0, 30_000) * 30_011 + fine.y.to_int_clamped(0, 30_000))
}
