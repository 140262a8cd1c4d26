// The sand, with its dunes, ripples and gravel.
import shading { Rgb, Vec2, cos, floor, fract, noise, rgb, sin, smoothstep, vec2 }
import ./stage { Stage, quirk }

const pale = rgb(0.68, 0.42, 0.2)
const rust = rgb(0.52, 0.235, 0.1)

// Rotating by a long vector also scales, and the rotation hides the noise's grid.
fn dunes(at: Vec2) -> F32 {
  noise(at.rotate(vec2(0.0036, 0.0021))) * 0.75 + noise(at.rotate(vec2(0.004, -0.011))) * 0.25
}

pub fn color_at(at: Vec2, stage: Stage) -> Rgb {
  height = dunes(at)
  tilt = vec2(height - dunes(at + vec2(4, 0)), height - dunes(at + vec2(0, 4))) * 13
  drifted = smoothstep(0.35, 0.65, height)
  grain = (noise(at.rotate(vec2(2.1, 1.3))) - 0.5) * smoothstep(1.6, 0.2, stage.pixel)
  color = rust.mix(pale, smoothstep(0.15, 0.8, height)) * (1 + grain * 0.16)
  lit = stage.light.on(color, tilt + ripples(at, height) * (0.25 + drifted * 0.75))
  with_gravel(lit, at, 1 - drifted, stage)
}

// The tilt of the ripples, which are steeper on the side that's away from the wind.
fn ripples(at: Vec2, height: F32) -> Vec2 {
  wind = vec2(0.9, 0.43)
  phase = at.dot(wind) * 0.62 + height * 42 + noise(at.rotate(vec2(0.03, 0.02))) * 6
  wind * (cos(phase + sin(phase) * 0.6) * (0.03 + noise(at * 0.021) * 0.15))
}

// Each square of a grid may have one pebble. The hollows, where the wind has taken the sand, have
// the most.
fn with_gravel(sand: Rgb, at: Vec2, stoniness: F32, stage: Stage) -> Rgb {
  square = (at / 9).map(floor)
  luck = quirk(square)
  if luck > 0.02 + stoniness * 0.16 { return sand }

  offset = at - (square + vec2(fract(luck * 731), fract(luck * 3917)) * 0.4 + 0.3) * 9
  radius = 0.45 + fract(luck * 9173).powi(3) * 0.9
  shadow = stage.cover((offset - stage.light.shadow * (radius * 0.5)).length() - radius)
  stone = stage.light.on(rust.mix(rgb(0.42, 0.3, 0.25), fract(luck * 577)), offset / radius * 0.6)
  (sand * (1 - shadow * stage.light.shade() * 0.7)).mix(
    stone,
    stage.cover(offset.length() - radius),
  )
}
