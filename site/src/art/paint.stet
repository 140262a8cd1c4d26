// A painted ant's dab, and a ring that makes her easy to find. Neither is dimmed by the night, or
// shrinks away as the camera zooms out.
import shading { Quad, Rgb, Rgba, Vec2, rgb, sin, smoothstep, srgb, transparent }
import ../watching/paints { Color }
import ./ants { Figure }
import ./stage { Stage, paint }

// style.css has the same three colors.
table tint(color: Color) -> u32 {
  :pink  => 0xff4fc3
  :green => 0x7dff3a
  :blue  => 0x35d7ff
}

// `point` is a CSS pixel, in the desert's units. While she's below ground there's no dab, and a
// dashed ring lies round her door, clear of the rings of any sisters in it.
pub data Mark { at: Vec2, color: Rgb, radius: F32, point: F32, is_below: Bool }

// Each color's ring has a size of its own, so that none can hide another.
pub fn Mark.of(color: Color, figure: Figure?, door: Vec2, point: F32) -> Mark {
  least = if figure is none { max(19, 30 * point) } else { max(7.5, 10 * point) }
  Mark {
    at: figure?.at else door,
    color: srgb(tint(color)),
    radius: least + F32(Int(color)) * 5 * point,
    point,
    is_below: figure is none,
  }
}

pub fn Mark.quad(self) -> Quad { Quad.square(@at, @radius + 4 * @point) }

pub fn Mark.color_at(self, at: Vec2, stage: Stage) -> Rgba {
  offset = at - @at
  ring = (offset.length() - @radius).abs() - 1.5 * @point
  dab = offset.length() - max(1.1, 2.5 * @point)
  (edge, dashes) = if @is_below {
    (ring, smoothstep(-0.6, -0.4, sin(offset.y.atan2(offset.x + 0.0001) * 8)))
  } else {
    (min(ring, dab), F32(1))
  }

  // A dark border sets it off from pale sand and from flowers.
  border = paint(transparent, rgb(0.01, 0.005, 0.01), stage.cover(edge - @point) * 0.85)
  paint(border, @color, stage.cover(edge)) * dashes
}
