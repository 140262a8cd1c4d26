// The desert's shrubs. Each ripens in its own time, and then sheds a heap of seeds beside itself.
import shading { Vec2, direction, smoothstep }
import ./clock { Tick }
import ./dice { Dice }
import ./ground { Seed }

const season_length = 110 * clock.ticks_per_second
const shedding_length = 6 * clock.ticks_per_second

// `head_start` is how far through its season it was at the first dawn.
pub data Shrub { at: Vec2, radius: F32, head_start: Size }

pub fn Shrub.new(at: Vec2, edit dice: Dice) -> Shrub {
  Shrub { at, radius: dice.between(15, 24), head_start: dice.below(season_length) }
}

// A season ends with the shedding, so this many ticks are left until the next is over.
fn Shrub.ticks_left(self, now: Tick) -> Int { season_length - (now + @head_start) % season_length }

// From 0 to 1, as it comes into bloom, and back to 0 as it sheds.
pub fn Shrub.ripeness(self, now: Tick) -> F32 {
  left = F32(@ticks_left(now))
  smoothstep(season_length * 0.4, season_length * 0.15, left) * smoothstep(0, shedding_length, left)
}

// Each season's seeds drift to a different side.
pub fn Shrub.seed(self, now: Tick, edit dice: Dice) -> Seed {
  heap =
    @at + direction(F32(@head_start + (now + @head_start) / season_length * 2)) * (@radius + 28)
  Seed { ..Seed.thrown(heap, 22, now, edit dice), from: dice.near(@at, @radius) }
}

pub fn Shrub.is_shedding(self, now: Tick) -> Bool { @ticks_left(now) <= shedding_length }

test "a shrub blooms before it sheds, and sheds for six seconds in a season" {
  shrub = Shrub { at: Vec2.zero(), radius: 20, head_start: 300 }
  expect List.filled_by(season_length, now => now).count(now => shrub.is_shedding(now)) == 180
  expect shrub.ripeness(0) == 0 and shrub.ripeness(2819) == 1 and not shrub.is_shedding(2819)
  expect shrub.is_shedding(2820) and shrub.ripeness(2999) < 0.01
}
