// What passes over the desert: dust devils, and the shadows of clouds.
import shading {
  Quad, Rgb, Rgba, Vec2, direction, noise, rgb, saturate, smoothstep, sqrt, vec2, white,
}
import ../rules/wind { Devil }
import ./stage { Stage, paint }

const devil_radius: F32 = 46

pub fn quad_of(devil: Devil) -> Quad { Quad.square(devil.at, devil_radius * 1.8) }

pub fn devil_at(devil: Devil, at: Vec2, stage: Stage) -> Rgba {
  shadow = dust((at - devil.at - stage.light.shadow * 14) / devil_radius, stage.seconds)
  cloud = dust((at - devil.at) / devil_radius, stage.seconds)
  color = stage.light.on(rgb(1, 0.84, 0.6)) * (1 + stage.light.night)
  paint(stage.shadow(shadow * 0.6), color, cloud) * devil.strength
}

// How thick the dust is. The middle is wound further round than the edge, which draws the noise out
// into spiral arms.
fn dust(offset: Vec2, seconds: F32) -> F32 {
  distance = offset.length()
  wound = offset.rotate(direction(sqrt(distance) * 9 + seconds * 4))
  streaks = noise(wound * 3.5 + 20) * 0.65 + noise(wound * 11 + 7) * 0.35
  saturate(streaks * 2.6 - 0.55 - distance * 0.9) * smoothstep(1, 0.6, distance)
    * smoothstep(0.02, 0.2, distance) * 0.85
}

// What the whole picture is tinted by: slow clouds, and a little dusk in the window's corners.
pub fn tint_at(at: Vec2, uv: Vec2, stage: Stage) -> Rgb {
  drifted = at - vec2(7, 2.5) * stage.seconds
  cloud = noise(drifted.rotate(vec2(0.0026, 0.0012))) * 0.75
    + noise(drifted.rotate(vec2(0.006, -0.007))) * 0.25
  shade = smoothstep(0.6, 0.78, cloud) * stage.light.shade() * 0.75
  corners = smoothstep(0.35, 0.95, (uv - 0.5).length()) * 0.7
  white.mix(rgb(0.4, 0.36, 0.55), saturate(shade + corners))
}
