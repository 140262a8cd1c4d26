// The seeds that lie on the ground. Loose ones are there for the taking, and are kept in a grid of
// squares, so that an ant only has to look through the few that are near her.
import shading { Vec2 }
import ./land

const square_side = 20
const columns = land.width / square_side
const rows = land.height / square_side

type SquareId = Int where 0 <= it < columns * rows

// `landed` is the tick at which it fell, and `from` is where it fell from.
pub data Seed { at: Vec2, from: Vec2, landed: Int }

pub type Ground { pub readonly squares: List<List<Seed>>, pub readonly size: Int = 0 }
  where squares.size == columns * rows
  claim @size == @squares.sum(square => square.size)

pub fn Ground.new() -> Ground {
  claim result.size == 0

  Ground { squares: List.filled(columns * rows, List<Seed>()) }
}

fn square_at(at: Vec2) -> SquareId {
  column = (at.x / square_side).to_int_clamped(0, columns - 1)
  row = (at.y / square_side).to_int_clamped(0, rows - 1)
  row * columns + column
}

pub fn Ground.put(edit self, seed: Seed) {
  claim @size == old @size + 1

  @squares[square_at(seed.at)].push(seed)
  @size += 1
}

// Where the nearest seed is in the square around `at`, if one has landed there.
pub fn Ground.nearest(self, at: Vec2, now: Int) -> Vec2? {
  var best: Vec2? = none, least = F32(2 * square_side).powi(2)
  for seed in @squares[square_at(at)] {
    distance = (seed.at - at).length_squared()
    if seed.landed <= now and distance < least { (best, least) = (seed.at, distance) }
  }

  best
}

// Takes the seed that lies just there. Returns false if another ant has got to it first.
pub fn Ground.pick_up(edit self, at: Vec2) -> Bool {
  claim @size == old @size - (if result { 1 } else { 0 })

  square = square_at(at)
  position = @squares[square].find_where(seed => seed.at == at) else return false
  _ = @squares[square].swap_remove(position)
  @size -= 1
  true
}
