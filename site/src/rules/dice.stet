// Random numbers in the forms that the desert wants. The same seed always gives the same desert.
import math { tau }
import random
import shading { Vec2, direction }

pub type Dice { generator: random.Rng }

pub fn Dice.new(seed: Int) -> Dice { Dice { generator: random.new(seed) } }

pub fn Dice.below(edit self, limit: Int) -> Int { @generator.below(limit) }

pub fn Dice.between(edit self, low: F32, high: F32) -> F32 {
  low + (high - low) * F32(@generator.float())
}

pub fn Dice.chance(edit self, probability: F32) -> Bool { @between(0, 1) < probability }

pub fn Dice.direction(edit self) -> Vec2 { direction(@between(0, tau)) }

// A place within `radius` of `center`, and more likely near the middle.
pub fn Dice.near(edit self, center: Vec2, radius: F32) -> Vec2 {
  center + @direction() * (radius * @between(0, 1).pow(0.7))
}
