// A nest from above: a swept disk, a mound of gravel and a crater. A string of blue beads around
// the mound is the colony's water.
import math { tau }
import shading {
  Quad, Rgba, Vec2, direction, floor, noise, rgb, saturate, sin, smoothstep, transparent, vec2,
  white,
}
import ../rules/colony { Colony }
import ../rules/forager { rim_radius }
import ./ants { water_blue }
import ./stage { Stage, paint }

pub const crater_radius: F32 = 15
const mound_radius: F32 = 29
const bead_count = 24

// `water` runs from 0 to 1.
pub data Nest { at: Vec2, water: F32, is_visited: Bool }

pub fn Nest.of(nest: Colony, is_visited: Bool) -> Nest {
  Nest { at: nest.home.at, water: F32(nest.water) / colony.water_capacity, is_visited }
}

pub fn Nest.quad(self) -> Quad { Quad.square(@at, rim_radius + 16) }

pub fn Nest.color_at(self, at: Vec2, stage: Stage) -> Rgba {
  offset = at - @at
  (distance, outward) = (offset.length(), offset.normalize_or_zero())
  ragged = distance + noise(at * 0.25) * 3 - 1.5
  grit = noise(at.rotate(vec2(1.3, 0.7))) * 0.6 + noise(at.rotate(vec2(-2.3, 2.9))) * 0.4

  // The rim is dark with the husks that the ants have thrown out.
  husks = smoothstep(14, 2, (ragged - rim_radius).abs()) * grit * 0.7
  var color = paint(transparent, stage.light.on(rgb(0.27, 0.15, 0.06)), husks)

  gravel = rgb(0.1, 0.032, 0.018).mix(rgb(0.33, 0.125, 0.06), grit)
  slope = outward * (smoothstep(mound_radius + 6, crater_radius + 5, distance) * 0.45)
  color = paint(
    color,
    stage.light.on(gravel, slope),
    smoothstep(mound_radius + 3, mound_radius - 2, ragged),
  )

  depth = smoothstep(1.5, 9, distance)
  floor_color =
    stage.light.on(rgb(0.36, 0.17, 0.085) * (depth * depth * (0.8 + grit * 0.4)), outward * -0.45)
  color = paint(color, floor_color, stage.cover((distance - crater_radius) * 0.6))
  if @is_visited { color = paint(color, white, dashed_ring(offset, stage)) }
  @paint_beads(color, offset, stage)
}

fn dashed_ring(offset: Vec2, stage: Stage) -> F32 {
  dashes = smoothstep(-0.1, 0.1, sin(offset.y.atan2(offset.x + 0.0001) * 48 - stage.seconds * 3))
  stage.line(offset.length() - rim_radius - 14, 0.6) * dashes * 0.8
}

// The beads run clockwise from the top, and dry up from the last.
fn Nest.paint_beads(self, below: Rgba, offset: Vec2, stage: Stage) -> Rgba {
  bead = floor(((-offset.x).atan2(offset.y + 0.0001) / tau + 0.5) * bead_count)
  center = direction(((bead + 0.5) / bead_count - 0.25) * tau) * (mound_radius + 1)
  fullness = saturate(@water * bead_count - bead)
  glint = smoothstep(0.6, 0.1, (offset - center + stage.light.shadow * 0.35).length())
  color = water_blue.mix(white, glint * 0.8) * (1 - stage.light.night * 0.5)
  paint(
    below,
    color,
    stage.cover((offset - center).length() - fullness * 1.15) * saturate(fullness * 4),
  )
}
