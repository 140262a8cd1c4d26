// A meeting: a thread of light from where a loaded ant came in, and a star on the sister that she
// has raised. It's white, to stand out from the gold of seeds and counts.
import shading { Quad, Rgba, Vec2, exp, rgb, saturate, smoothstep, sqrt }
import ./stage { Stage, glow, paint, segment }

const star_radius: F32 = 5

// `left` is the share of its life that's still to come.
pub data Flash { from: Vec2, at: Vec2, left: F32 }

pub fn Flash.quad(self) -> Quad {
  Quad.square(@from.mix(@at, 0.5), (@at - @from).length() / 2 + star_radius)
}

pub fn Flash.color_at(self, at: Vec2, stage: Stage) -> Rgba {
  offset = (at - @at).abs()
  light = rgb(0.9, 0.97, 1.2)
  halo = exp(offset.length() * -0.9) * smoothstep(star_radius, 2, offset.length())
  thread = stage.line(segment(at, @from, @at), 0.3) * saturate(@left * 2 - 1)

  // A star has four points, and shrinks away.
  points = sqrt(offset.x) + sqrt(offset.y)
  star = stage.cover((points * points - star_radius * sqrt(max(@left, 0))) * 0.5)
  paint(glow(light * (halo * @left)), light, max(star, thread))
}
