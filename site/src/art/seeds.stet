// Seeds: in the air, on the ground and in an ant's jaws.
import shading { Quad, Rgba, Vec2, direction, exp, rgb, saturate, smoothstep, vec2 }
import ../rules/desert { Desert }
import ../rules/ground { Seed, flight_time }
import ./stage { Stage, ellipse, facing, glow, paint, quirk }

const husk = rgb(1.05, 0.98, 0.62)
pub const gold = rgb(1, 0.62, 0.08)

// `height` is how far it is above the ground.
pub data Grain { at: Vec2, height: F32 }

// The seeds that are in the picture at `ticks`, whether they're loose or waiting to sprout.
pub fn grains(desert: Desert, ticks: F64, stage: Stage) -> List<Grain> {
  var found = List<Grain>()
  for square in desert.ground.squares {
    for seed in square {
      if stage.shows(seed.at, 50) { found.push(in_flight(seed, ticks)) }
    }
  }

  for seed in desert.meadow.seeds { found.push(Grain { at: seed.at, height: 0 }) }

  found
}

fn in_flight(seed: Seed, ticks: F64) -> Grain {
  left = saturate(F32(F64(seed.landed) - ticks) / flight_time)
  Grain { at: seed.at.mix(seed.from, left * left), height: left * (1.25 - left) * 22 }
}

pub fn Grain.quad(self, stage: Stage) -> Quad {
  Quad.square(@at + stage.light.shadow * (@height / 2), 3.5 + @height * 1.6)
}

pub fn Grain.color_at(self, at: Vec2, stage: Stage) -> Rgba {
  heading = direction(if @height > 0 { @height * 0.5 + @at.x * 0.1 } else { quirk(@at) * 7 })
  shadow = outline(facing(at - @at - stage.light.shadow * (@height + 0.6), heading))
  size = 1 + @height * 0.07
  body = outline(facing(at - @at, heading) / size) * size
  color = stage.light.on(husk, (at - @at) * (0.3 / size)) + husk * (stage.light.night * 0.16)
  paint(stage.shadow(stage.cover(shadow - 0.15)), color, stage.cover(body))
}

// A seed is a teardrop that points along x.
fn outline(at: Vec2) -> F32 { ellipse(at, vec2(1.55, 0.85 - saturate(at.x * 0.5) * 0.35)) }

// A seed that's being carried shines, since it's the news that the nest is waiting for.
pub fn halo(offset: Vec2, stage: Stage) -> Rgba {
  distance = offset.length()
  glow(
    gold * (exp(distance * -0.55) * smoothstep(6, 0.5, distance) * (0.8 + stage.light.night * 0.5))
  )
}

pub fn paint_carried(below: Rgba, offset: Vec2, stage: Stage) -> Rgba {
  shine = rgb(1.3, 1.15, 0.45).mix(gold, saturate(offset.length() * 0.45))
  paint(below, shine, stage.cover(outline(vec2(offset.y, offset.x) / 1.15)))
}

test "a seed flies from where it was thrown, and lies still once it has landed" {
  seed = Seed { at: vec2(100, 50), from: vec2(60, 50), landed: 100 }
  expect in_flight(seed, 80).at == seed.from and in_flight(seed, 92).height > 5
  expect in_flight(seed, 100) == Grain { at: seed.at, height: 0 } == in_flight(seed, 9000)
}
