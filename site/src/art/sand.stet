// The sand, with its dunes, ripples and gravel, and the trails that are worn across it.
import graphics { Grid }
import shading { Rgb, Vec2, cos, exp, floor, fract, mix, noise, rgb, sin, smoothstep, sqrt, vec2 }
import ../rules/land
import ./stage { Stage, quirk }

const pale = rgb(0.74, 0.47, 0.23)
const rust = rgb(0.5, 0.21, 0.085)
const embers = rgb(0.52, 0.24, 0)
const trodden = rgb(0.98, 0.7, 0.3)

// How worn the sand is, from 0 to 1. Looking twice hides the cells of the grid.
pub fn wear_at(wear: Grid<F32>, at: Vec2) -> F32 {
  nudge = vec2(1.6, 1.2)
  sum = wear.sample((at + nudge) / land.size, mix) + wear.sample((at - nudge) / land.size, mix)
  1 - exp(sum * -0.075)
}

pub fn color_at(at: Vec2, wear: F32, stage: Stage) -> Rgb {
  height = dunes(at)
  slope = vec2(height - dunes(at + vec2(2, 0)), height - dunes(at + vec2(0, 2))) * 26
  drifted = smoothstep(0.3, 0.65, height)
  rippling = ripples(at, height) * ((0.3 + drifted * 0.7) * (1 - wear))

  grain = (noise(at.rotate(vec2(2.1, 1.3))) - 0.5) * smoothstep(1.6, 0.2, stage.pixel)
  color =
    rust.mix(pale, smoothstep(0.1, 0.85, height)).mix(trodden, wear * 0.6) * (1 + grain * 0.16)
  lit = stage.light.on(color, slope + rippling) + embers * (wear.powi(3) * stage.light.night)
  with_gravel(lit, at, 1 - drifted, stage)
}

// Folding noise along its middle gives the dunes their crests. Rotating by a long vector also
// scales, and the rotation hides the noise's grid.
fn dunes(at: Vec2) -> F32 {
  swell = noise(at.rotate(vec2(0.0036, 0.0021)))
  fold = sin(at.dot(vec2(0.0042, 0.0074)) + swell * 3.2)
  swell * 0.5 + (1 - sqrt(fold * fold + 0.003)).powi(2) * 0.5
}

// The tilt of the ripples, which are steeper on the side that's away from the wind.
fn ripples(at: Vec2, height: F32) -> Vec2 {
  wind = vec2(0.6, 0.8)
  phase = at.dot(wind) * 0.7 + height * 16 + noise(at.rotate(vec2(0.03, 0.02))) * 7
  wind * (cos(phase + sin(phase) * 0.6) * (0.04 + noise(at * 0.021) * 0.24))
}

// Each square of a grid may have one pebble. The hollows, where the wind has taken the sand, have
// the most.
fn with_gravel(sand: Rgb, at: Vec2, stoniness: F32, stage: Stage) -> Rgb {
  square = (at / 12).map(floor)
  luck = quirk(square)
  if luck > 0.02 + stoniness * 0.25 { return sand }

  offset = at - (square + vec2(fract(luck * 731), fract(luck * 3917)) * 0.36 + 0.32) * 12
  radius = (0.5 + fract(luck * 9173).powi(4) * 1.3)
    * (1 + sin(offset.y.atan2(offset.x + 0.001) * 3 + luck * 999) * 0.1)
  shadow = stage.cover((offset - stage.light.shadow * (radius * 0.4)).length() - radius)
  stone =
    stage.light.on((rust * 0.6).mix(rgb(0.4, 0.27, 0.2), fract(luck * 577)), offset / radius * 0.7)
  (sand * (1 - shadow * stage.light.shade())).mix(stone, stage.cover(offset.length() - radius))
}
