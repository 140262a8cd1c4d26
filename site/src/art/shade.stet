// The shade of the viewer's hand. A bright line around it runs down like a clock.
import math { tau }
import shading { Quad, Rgba, Vec2, rgb, saturate, smoothstep }
import ../rules/hand { Hand }
import ./stage { Stage, paint }

// `left` is the share of the hold that's still to come.
pub data Shade { at: Vec2, left: F32 }

pub fn Shade.of(held: Hand, ticks: F64) -> Shade {
  Shade { at: held.at, left: saturate(1 - F32(ticks - F64(held.since)) / hand.longest_hold) }
}

pub fn Shade.quad(self) -> Quad { Quad.square(@at, hand.radius + 20) }

pub fn Shade.color_at(self, at: Vec2, stage: Stage) -> Rgba {
  offset = at - @at
  outside = offset.length() - hand.radius
  around = (-offset.x).atan2(offset.y + 0.0001) / tau + 0.5
  ivory = rgb(0.85, 1, 1)

  depth =
    (0.45 + smoothstep(-30, 0, outside) * 0.3) * smoothstep(7, 4, outside) * saturate(@left * 30)
  var color = rgb(0.01, 0.03, 0.08).opaque() * depth
  color = paint(color, ivory, stage.line(outside - 7, 0.6) * 0.5)
  paint(
    color,
    ivory,
    stage.line(outside - 7, 2) * stage.cover((around - @left) * tau * hand.radius),
  )
}
