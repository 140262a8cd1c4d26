// What becomes of dropped seeds. Each lies in the sand for a while, sprouts, flowers and withers.
import shading { Vec2 }
import ./clock { Tick }

pub const sprouting_time = 8 * clock.ticks_per_second
pub const flower_lifetime = 3 * clock.day_length

// Each colony gathers its own favorite, so each ring has its own color.
pub table Species | label: Str {
  poppy           | "Poppy"
  lupine          | "Lupine"
  verbena         | "Verbena"
  marigold        | "Marigold"
  primrose        | "Primrose"
  mallow          | "Mallow"
}

// A dropped seed, or the flower that it becomes. `dropped` is negative for those that were here
// before the first dawn.
pub data Plant { at: Vec2, species: Species, dropped: Int }

// How many ticks ago it sprouted, which is negative until it has.
pub fn Plant.age(self, now: Tick) -> Int { now - @dropped - sprouting_time }

pub type Meadow {
  pub readonly seeds: List<Plant> = [],
  pub readonly flowers: List<Plant> = [],
  pub readonly withered: Size = 0,
}

pub fn Meadow.new() -> Meadow { Meadow {} }

// A seed that has sprouted still counts after its flower is gone.
pub fn Meadow.sprouted(self) -> Int { @flowers.size + @withered }

pub fn Meadow.total(self) -> Int { @seeds.size + @sprouted() }

pub fn Meadow.sow(edit self, seed: Plant) {
  claim identical(@seeds, old @seeds + [seed]) and @sprouted() == old @sprouted()

  @seeds.push(seed)
}

// Sprouts the seeds that are due, and returns the flowers that have just withered.
pub fn Meadow.grow(edit self, now: Tick) -> List<Plant> {
  claim @total() == old @total()
  claim identical(@seeds, old @seeds.filter(seed => now < seed.dropped + sprouting_time))

  @flowers.append(@seeds.filter(seed => seed.age(now) >= 0))
  @seeds.retain(seed => seed.age(now) < 0)
  spent = @flowers.filter(flower => flower.age(now) >= flower_lifetime)
  @flowers.retain(flower => flower.age(now) < flower_lifetime)
  @withered += spent.size
  spent
}

test "a dropped seed sprouts where it lies after eight seconds, and withers three days later" {
  var meadow = Meadow()
  seed = Plant { at: Vec2 { x: 30, y: 40 }, species: :lupine, dropped: 100 }
  meadow.sow(seed)
  expect meadow.grow(339).is_empty() and meadow.flowers.is_empty()
  expect meadow.grow(340).is_empty() and meadow.flowers == [seed] and meadow.seeds.is_empty()
  expect meadow.grow(7539).is_empty()
  expect meadow.grow(7540) == [seed] and meadow.flowers.is_empty() and meadow.sprouted() == 1
}
