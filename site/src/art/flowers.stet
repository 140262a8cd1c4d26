// Flowers, each a rosette of leaves with a bloom on top.
import shading { Quad, Rgb, Rgba, Vec2, abs, cos, mix, rgb, saturate, sin, smoothstep, vec2 }
import ../rules/clock
import ../rules/meadow { Plant, Species, flower_lifetime }
import ./stage { Stage, paint, quirk }

const straw = rgb(0.42, 0.27, 0.1)

// `cleft` is how deeply the petals are divided, from 0 to 1.
pub data Look { petal: Rgb, heart: Rgb, petals: F32, cleft: F32 }

pub table look(species: Species) -> Look {
  :poppy    => Look { petal: rgb(0.9, 0.03, 0.02), heart: rgb(0.1, 0.01, 0.03), petals: 4, cleft: 0.25 }
  :lupine   => Look { petal: rgb(0.12, 0.16, 0.95), heart: rgb(0.9, 0.9, 1), petals: 6, cleft: 0.55 }
  :verbena  => Look { petal: rgb(0.5, 0.07, 0.8), heart: rgb(1, 0.8, 0.9), petals: 5, cleft: 0.5 }
  :marigold => Look { petal: rgb(1, 0.72, 0.02), heart: rgb(0.7, 0.18, 0), petals: 11, cleft: 0.3 }
  :primrose => Look { petal: rgb(1, 0.95, 0.92), heart: rgb(1, 0.65, 0.03), petals: 4, cleft: 0.42 }
  :mallow   => Look { petal: rgb(1, 0.13, 0.36), heart: rgb(1, 0.8, 0.2), petals: 5, cleft: 0.33 }
}

// `leaves` and `bloom` are radii, and `wilt` runs from 0 to 1.
pub data Flower { at: Vec2, look: Look, turn: F32, leaves: F32, bloom: F32, wilt: F32 }

// The leaves come first, and the bloom opens when they're nearly grown.
pub fn Flower.of(plant: Plant, ticks: F64) -> Flower {
  age = F32(ticks - F64(plant.dropped + meadow.sprouting_time)) / clock.ticks_per_second
  left = F32(flower_lifetime) / clock.ticks_per_second - age
  luck = quirk(plant.at)
  size = (2.9 + luck * luck * 1.9) * smoothstep(0, 6, left)
  Flower {
    at: plant.at,
    look: look(plant.species),
    turn: luck * 997,
    leaves: size * 1.6 * smoothstep(0, 4, age),
    bloom: size * smoothstep(2.5, 7, age),
    wilt: smoothstep(16, 4, left),
  }
}

pub fn Flower.quad(self) -> Quad { Quad.square(@at, @leaves + 4) }

// The distance to the edge of a ring of lobes.
fn lobes(offset: Vec2, radius: F32, count: F32, cleft: F32, turn: F32) -> F32 {
  lobe = abs(cos(offset.y.atan2(offset.x + 0.0001) * count / 2 + turn))
  offset.length() - radius * mix(1 - cleft, 1, lobe)
}

pub fn Flower.leaves_at(self, at: Vec2, stage: Stage) -> Rgba {
  offset = at - @at
  outside = lobes(offset, @leaves, 7, 0.6, @turn * 3)
  green =
    rgb(0.04, 0.15, 0.05).mix(rgb(0.22, 0.4, 0.13), saturate(offset.length() / (@leaves + 0.1)))
  color = stage.light.on(green.mix(straw, @wilt), offset * 0.06)
  shadow = stage.cover(((offset - stage.light.shadow * 1.4).length() - @leaves * 0.7) * 0.5)
  paint(stage.shadow(shadow * 0.8), color, stage.cover(outside)) * saturate(@leaves)
}

// The bloom nods in the wind. By night it keeps a little of its own color.
pub fn Flower.bloom_at(self, at: Vec2, stage: Stage) -> Rgba {
  gust = sin(stage.seconds * 1.7 - @at.x * 0.03) * 0.45 + sin(stage.seconds * 2.9 + @turn) * 0.2
  offset = at - @at - vec2(gust, gust * 0.4)
  outside = lobes(offset, @bloom, @look.petals, @look.cleft, @turn)
  from_heart = offset.length() / (@bloom + 0.01)

  veins = 0.8 + 0.2 * smoothstep(1, 0.2, -outside / (@bloom * 0.5 + 0.01)) + sin(@turn) * 0.1
  petal = @look.petal.mix(rgb(1, 0.9, 0.8), smoothstep(0.5, 1.3, from_heart) * 0.16) * veins
  tint = petal.mix(@look.heart, stage.cover(offset.length() - @bloom * 0.25)).mix(straw, @wilt)
  color =
    stage.light.on(tint, offset * (-0.2 / (@bloom + 0.01))) + tint * (stage.light.night * 0.42)

  shadow = stage.cover(((offset - stage.light.shadow * 0.8).length() - @bloom * 0.85) * 0.5)
  paint(stage.shadow(shadow * 0.7), color, stage.cover(outside)) * saturate(@bloom)
}

test "a flower puts out leaves, then blooms, and has shrunk away by the time it's gone" {
  plant = Plant { at: vec2(5, 5), species: :poppy, dropped: -meadow.sprouting_time }
  (seedling, grown) = (Flower.of(plant, 60), Flower.of(plant, 600))
  expect seedling.leaves > 1 and seedling.bloom == 0
  expect grown.bloom > 2.8 and grown.wilt == 0
  expect Flower.of(plant, flower_lifetime).leaves == 0
}
