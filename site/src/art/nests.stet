// A nest from above: a swept disk, a mound of gravel, and the doorway in its crater.
import shading { Quad, Rgba, Vec2, noise, rgb, smoothstep, transparent }
import ../rules/colony { Colony }
import ../rules/forager { rim_radius }
import ./stage { Stage, paint }

pub const crater_radius: F32 = 15
const mound_radius: F32 = 28

pub data Nest { at: Vec2 }

pub fn Nest.of(nest: Colony) -> Nest { Nest { at: nest.home.at } }

pub fn Nest.quad(self) -> Quad { Quad.square(@at, rim_radius + 12) }

pub fn Nest.color_at(self, at: Vec2, stage: Stage) -> Rgba {
  distance = (at - @at).length()
  outward = (at - @at).normalize_or_zero()
  ragged = distance + noise(at * 0.22) * 4 - 2

  // The rim is dark with the husks that the ants have thrown out.
  husks = smoothstep(10, 2, (ragged - rim_radius).abs()) * 0.4
  var color = paint(transparent, stage.light.on(rgb(0.27, 0.15, 0.06)), husks)
  color = paint(
    color,
    stage.light.on(rgb(0.66, 0.41, 0.21)),
    smoothstep(rim_radius - 1, rim_radius - 7, ragged) * 0.9,
  )

  gravel =
    rgb(0.33, 0.13, 0.06).mix(rgb(0.55, 0.28, 0.14), noise(at.rotate(Vec2 { x: 1.1, y: 0.6 })))
  slope = outward * (smoothstep(mound_radius + 2, crater_radius + 5, distance) * 0.55)
  color = paint(
    color,
    stage.light.on(gravel, slope),
    smoothstep(mound_radius + 1, mound_radius - 4, ragged),
  )

  depth = smoothstep(3, crater_radius + 3, distance)
  wall = stage.light.on(rgb(0.42, 0.2, 0.1) * (depth * depth), outward * -0.6)
  paint(color, wall, smoothstep(crater_radius + 0.8, crater_radius - 0.8, distance))
}
