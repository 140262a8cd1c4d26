// Shrubs, which are all made of the same pointed leaf. Seed heads swell on the tips as they ripen.
import shading {
  Quad, Rgb, Rgba, Vec2, direction, mix, random, rgb, saturate, sin, smoothstep, sqrt, vec2,
}
import ../rules/clock { Tick }
import ../rules/shrub { Shrub }
import ./stage { Stage, ellipse, facing, paint }

// Turning by this much each time spreads leaves evenly around a stem.
const golden_angle: F32 = 2.39996

// `width` is a leaf's, and `bushiness` is how far from the root a leaf may start. Both are shares
// of the shrub's radius.
data Habit { leaves: Size, width: F32, bushiness: F32, dark: Rgb, bright: Rgb }

const habits = [
  // An agave, a tuft of needlegrass and a saltbush.
  Habit {
    leaves: 24,
    width: 0.17,
    bushiness: 0,
    dark: rgb(0.03, 0.13, 0.13),
    bright: rgb(0.24, 0.48, 0.42),
  },
  Habit {
    leaves: 60,
    width: 0.035,
    bushiness: 0.05,
    dark: rgb(0.1, 0.16, 0.03),
    bright: rgb(0.5, 0.52, 0.17),
  },
  Habit {
    leaves: 70,
    width: 0.11,
    bushiness: 0.62,
    dark: rgb(0.03, 0.1, 0.04),
    bright: rgb(0.25, 0.4, 0.17),
  },
]

// It rises from `root` to `tip`, which is `height` above the sand. `head` is its seed head's size.
pub data Leaf { root: Vec2, tip: Vec2, width: F32, height: F32, color: Rgb, head: F32 }

// The outer leaves come first, so that the inner ones cover them.
pub fn add_leaves(edit leaves: List<Leaf>, shrub: Shrub, now: Tick, seconds: F32) {
  habit = habits[shrub.head_start % habits.size]
  (radius, ripeness) = (shrub.radius * 1.5, shrub.ripeness(now))
  for k in 0..habit.leaves {
    luck = random(shrub.head_start * 100 + k)
    outer = sqrt(1 - F32(k) / F32(habit.leaves))
    outward = direction(F32(k) * golden_angle + shrub.radius + luck * 0.3)
    root = shrub.at + outward * (radius * (outer * 1.25 - 0.25) * habit.bushiness)
    length = radius * (1 - habit.bushiness) * mix(outer, 1, max(habit.bushiness, 0.15))
      * (0.85 + luck * 0.25)
    sway = sin(seconds * 1.7 - shrub.at.x * 0.03 + luck * 2) * min(0.04 / habit.width, 1)
    leaves.push(Leaf {
      root,
      tip: root + outward * length + vec2(sway, sway * 0.4),
      width: radius * habit.width * (0.6 + outer * 0.4),
      height: radius * (0.75 - outer * 0.5),
      color: habit.dark.mix(habit.bright, saturate(1.15 - outer * 0.85 + luck * 0.25 - 0.12)),
      head: ripeness * smoothstep(0.3, 0.8, luck),
    })
  }
}

// The same leaf, as the light casts it on the sand.
pub fn Leaf.shadow(self, stage: Stage) -> Leaf {
  Leaf {
    ..self,
    root: @root + stage.light.shadow * (@height * 0.25),
    tip: @tip + stage.light.shadow * @height,
  }
}

pub fn Leaf.quad(self, stage: Stage) -> Quad { Quad.stroke(@root, @tip, @width + 2 + stage.pixel) }

// A place as the leaf sees it, with x running from its root to its tip.
fn Leaf.own(self, at: Vec2) -> Vec2 { facing(at - @root, (@tip - @root).normalize_or_zero()) }

fn Leaf.outline(self, own: Vec2) -> F32 {
  length = max((@tip - @root).length(), 0.1)
  along = saturate(own.x / length)
  max(own.y.abs() - @width * sqrt(along) * (1 - along * along) * 1.6, max(-own.x, own.x - length))
}

pub fn Leaf.shadow_at(self, at: Vec2, stage: Stage) -> Rgba {
  stage.shadow(smoothstep(1, -1, @outline(@own(at))) * 0.5)
}

// A leaf is folded along its middle, so one half catches more of the sun.
pub fn Leaf.color_at(self, at: Vec2, stage: Stage) -> Rgba {
  own = @own(at)
  heading = (@tip - @root).normalize_or_zero()
  fold = heading.perpendicular() * (smoothstep(0.3, -0.3, own.y) * 0.5 - 0.25)
  along = saturate(own.x / max((@tip - @root).length(), 0.1))
  green = stage.light.on(@color * (0.45 + along * 0.85), fold + heading * 0.15)
  leaf = green.opaque() * stage.cover(@outline(own))

  head = ellipse(facing(at - @tip, heading) + vec2(1, 0), vec2(2.3, 1.2) * (@head + 0.01))
  paint(leaf, stage.light.on(rgb(1, 0.85, 0.4)), stage.cover(head) * saturate(@head * 4))
}
