// The seeds that lie on the ground. Loose ones are there for the taking, and are kept in a grid of
// squares, so that an ant only has to look through the few that are near her.
import shading { Vec2, vec2 }
import ./dice { Dice }
import ./land

// The ticks that a seed spends in the air.
pub const flight_time = 16

const square_side = 20
const columns = land.width / square_side
const rows = land.height / square_side

const smallest_heap = 6

type SquareId = Int where 0 <= it < columns * rows

// `landed` is the tick at which it reaches the ground, and `from` is where it took off.
// `handful_number` says which of the viewer's handfuls it came in, counting from 1, and is 0 for a
// wild seed.
pub data Seed { at: Vec2, from: Vec2, landed: Int, handful_number: Size = 0 }

pub fn Seed.is_wild(self) -> Bool { @handful_number == 0 }

// Some start partway through their flight, so that a handful fans out at once.
pub fn Seed.thrown(from: Vec2, reach: F32, now: Int, edit dice: Dice) -> Seed {
  Seed {
    at: land.keep_inside(dice.near(from, reach)),
    from,
    landed: now + flight_time / 2 + dice.below(flight_time),
  }
}

// `handfuls` is how many have ever been thrown, and so is the latest one's number.
pub type Ground {
  pub readonly squares: List<List<Seed>>,
  pub readonly size: Int = 0,
  pub readonly wild_seeds: Int = 0,
  pub readonly handfuls: Size = 0,
} where squares.size == columns * rows
  claim @size == @squares.sum(square => square.size)
  claim @wild_seeds == @squares.sum(square => square.count(seed => seed.is_wild()))
  claim every square in @squares {
    every seed in square { seed.handful_number <= @handfuls }
  }
  // No seed joins a handful once it's thrown.
  claim every method except [put_handful] {
    @handfuls == old @handfuls and @left_of_latest() <= old @left_of_latest()
  }

// How many of the latest handful's seeds are still loose.
pub spec fn Ground.left_of_latest(self) -> Int {
  @squares.sum(
    square => square.count(seed => not seed.is_wild() and seed.handful_number == @handfuls)
  )
}

pub fn Ground.new() -> Ground {
  claim result.size == 0

  Ground { squares: List.filled(columns * rows, List<Seed>()) }
}

fn square_at(at: Vec2) -> SquareId {
  column = (at.x / square_side).to_int_clamped(0, columns - 1)
  row = (at.y / square_side).to_int_clamped(0, rows - 1)
  row * columns + column
}

pub fn Ground.put(edit self, seed: Seed) {
  proved require seed.is_wild()
  claim @size == old @size + 1

  @squares[square_at(seed.at)].push(seed)
  @size += 1
  @wild_seeds += 1
}

// Marks the seeds with a new number, since where they lie doesn't tell them from others.
pub fn Ground.put_handful(edit self, seeds: [Seed]) {
  claim @size == old @size + seeds.size and @wild_seeds == old @wild_seeds
  claim @left_of_latest() == seeds.size

  // Every seed that was there already is as it was, and isn't in this handful.
  claim every k, square in @squares {
    identical(square.filter(seed => seed.handful_number != @handfuls), (old @squares)[k])
  }

  @handfuls += 1
  for seed in seeds {
    @squares[square_at(seed.at)].push(Seed { ..seed, handful_number: @handfuls })
  }

  @size += seeds.size
}

// Whether each square has just the seeds that it had, in order, less those of the latest handful.
pub spec fn keeps_all_but_latest(before: Ground, after: Ground) -> Bool {
  every k, square in before.squares {
    identical(
      after.squares[k],
      square.filter(seed => seed.is_wild() or seed.handful_number != before.handfuls),
    )
  }
}

// Removes what's left of the latest handful, and returns how many seeds that was.
pub fn Ground.take_back(edit self) -> Int {
  claim @size == old @size - result and @wild_seeds == old @wild_seeds
  claim result == old @left_of_latest() and @left_of_latest() == 0
  claim keeps_all_but_latest(old self, self)

  latest = @handfuls
  if latest == 0 { return 0 }
  var taken = 0
  for edit square in @squares {
    taken += square.count(seed => seed.handful_number == latest)
    square.retain(seed => seed.handful_number != latest)
  }

  @size -= taken
  taken
}

// Where the nearest seed is in the square around `at`, if one has landed there.
pub fn Ground.nearest(self, at: Vec2, now: Int) -> Vec2? {
  var best: Vec2? = none, least = F32(2 * square_side).powi(2)
  for seed in @squares[square_at(at)] {
    distance = (seed.at - at).length_squared()
    if seed.landed <= now and distance < least { (best, least) = (seed.at, distance) }
  }

  best
}

// A seed of the largest heap within two squares of `at`. A heap can be smelled from much farther
// than one seed can be seen.
pub fn Ground.heap_near(self, at: Vec2) -> Vec2? {
  var best: Vec2? = none, largest = smallest_heap - 1
  for down in -2..=2 {
    for across in -2..=2 {
      square = @squares[square_at(at + vec2(F32(across), F32(down)) * square_side)]
      if square.size > largest { (best, largest) = (square[0].at, square.size) }
    }
  }

  best
}

// Takes the seed that lies just there. Returns false if another ant has got to it first.
pub fn Ground.pick_up(edit self, at: Vec2) -> Bool {
  claim @size == old @size - (if result { 1 } else { 0 })
  claim result == old @squares[square_at(at)].any(seed => seed.at == at)

  // No seed goes from anywhere else.
  claim every k, square in @squares {
    square.count(seed => seed.at != at) == (old @squares)[k].count(seed => seed.at != at)
  }

  square = square_at(at)
  position = @squares[square].find_where(seed => seed.at == at) else return false
  taken = @squares[square].swap_remove(position)
  @size -= 1
  if taken.is_wild() { @wild_seeds -= 1 }
  true
}
