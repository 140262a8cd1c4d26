// Harvester ants, from the tips of their antennae to the drop of water in their gasters.
import shading { Quad, Rgba, Vec2, rgb, saturate, sign, sin, vec2 }
import ../rules/forager { Forager, ration }
import ./seeds
import ./stage { Stage, ellipse, facing, paint, segment }

pub const full_size: F32 = 1.2

const jaws = vec2(3.9, 0)

const chitin = rgb(0.085, 0.012, 0.007)
pub const water_blue = rgb(0.05, 0.62, 0.85)

// `stride` is the angle that her legs have reached in their cycle, and `water` runs from 0 to 1.
pub data Figure {
  at: Vec2,
  heading: Vec2,
  stride: F32,
  size: F32 = full_size,
  water: F32 = 0,
  has_seed: Bool = false,
}

// `progress` is how far the picture is from the last tick to the next.
pub fn Figure.of(ant: Forager, progress: F32) -> Figure {
  step = ant.walk.at - ant.walk.before
  Figure {
    at: ant.walk.part_way(progress),
    heading: ant.walk.heading,
    stride: (ant.walk.distance + step.length() * (progress - 1)) * 1.1,
    water: F32(ant.water) / ration,
    has_seed: ant.has_seed,
  }
}

pub fn Figure.quad(self) -> Quad {
  if @has_seed { Quad.square(@at + @heading * 3, 8 * @size) } else { Quad.square(@at, 6 * @size) }
}

pub fn Figure.color_at(self, at: Vec2, stage: Stage) -> Rgba {
  own = facing(at - @at, @heading) / @size
  shadow = body(facing(at - @at - stage.light.shadow * 0.8, @heading) / @size)
  var color = stage.shadow(stage.cover(shadow * 0.6) * 0.7)
  if @has_seed { color += seeds.halo(own - jaws, stage) }

  // By night she's paler than the sand, or she'd be lost in it.
  shell = stage.light.on(chitin) + rgb(0.2, 0.22, 0.42) * stage.light.night
  color = paint(color, shell, stage.line(limbs(own, @stride) * @size, 0.3))

  outside = body(own)
  lit_side = saturate((body(own - facing(stage.light.shadow, @heading) * 0.3) - outside) * 3)
  gleam = stage.light.direct * rgb(0.4, 0.085, 0.03) * (lit_side * lit_side)
  color = paint(color, shell + gleam, stage.cover(outside * @size))

  drop = ellipse(own + vec2(2.5, 0), vec2(0.8, 0.55) * (0.02 + @water))
  color = paint(color, water_blue, stage.cover(drop * @size + stage.pixel * 0.6) * @water.sqrt())
  if @has_seed { seeds.paint_carried(color, own - jaws, stage) } else { color }
}

// The distance to her gaster, waist and head. She faces along x.
fn body(at: Vec2) -> F32 {
  gaster = ellipse(at + vec2(2.5, 0), vec2(1.55, 1.1))
  waist =
    min(ellipse(at - vec2(0.35, 0), vec2(1.1, 0.6)), segment(at, vec2(-1.2, 0), vec2(0, 0)) - 0.3)
  min(min(gaster, waist), ellipse(at - vec2(2.15, 0), vec2(0.95, 0.92)))
}

// The distance to her legs and antennae. The two sides mirror each other, but half a cycle apart,
// so that she always stands on a tripod.
fn limbs(at: Vec2, stride: F32) -> F32 {
  folded = vec2(at.x, at.y.abs())
  swing = vec2(sin(stride) * sign(at.y) * 0.7, 0)
  front = limb(folded, vec2(0.8, 0.3), vec2(1.4, 1.5), vec2(2.6, 2.4), swing)
  middle = limb(folded, vec2(0.3, 0.3), vec2(0.3, 1.8), vec2(-0.3, 3.2), swing * -1)
  hind = limb(folded, vec2(-0.2, 0.3), vec2(-1.3, 1.8), vec2(-3.1, 2.9), swing)
  antenna =
    limb(folded, vec2(2.7, 0.3), vec2(3.3, 1.4), vec2(4.7, 1.3), swing.perpendicular() * 0.5)
  min(min(front, middle), min(hind, antenna))
}

fn limb(at: Vec2, hip: Vec2, knee: Vec2, foot: Vec2, swing: Vec2) -> F32 {
  min(segment(at, hip, knee + swing / 2), segment(at, knee + swing / 2, foot + swing))
}
