// The paths that ants wear in the sand. They're only for the viewer: no ant follows them.
import shading { Vec2 }
import ./rules/desert { Desert }
import ./rules/land

const cell_side = 4
pub const columns = land.width / cell_side
pub const rows = land.height / cell_side

// The wind smooths one band of the desert on each tick, which spreads the work over a second.
const bands = 25
const left_by_wind: F32 = 0.9

// `wear` has a number for each cell, in rows from the top, which loaded ants add to.
pub type Trails { pub readonly wear: List<F32> } where wear.size == columns * rows

pub fn Trails.new() -> Trails { Trails { wear: List.filled(columns * rows, F32(0)) } }

fn cell_at(at: Vec2) -> Size {
  column = (at.x / cell_side).to_int_clamped(0, columns - 1)
  row = (at.y / cell_side).to_int_clamped(0, rows - 1)
  row * columns + column
}

pub fn Trails.note_tick(edit self, desert: Desert) {
  for nest in desert.colonies {
    for ant in nest.outside {
      if ant.has_seed { @wear[cell_at(ant.walk.at)] += 1 }
    }
  }

  @fade(desert.now % bands)
}

fn Trails.fade(edit self, band: Size) {
  band_size = columns * rows / bands
  for k in band * band_size..(band + 1) * band_size { @wear[k] *= left_by_wind }
}

test "loaded ants wear the sand under them, and the wind fades all of it" {
  var desert = Desert(1), trails = Trails()
  for _ in 0..300 { desert.step() }
  trails.note_tick(desert)
  ants = desert.colonies.flat_map(nest => nest.outside).filter(ant => ant.has_seed)
  expect not ants.is_empty() and ants.all(ant => trails.wear[cell_at(ant.walk.at)] >= 0.9)

  before = trails.wear
  for band in 0..bands { trails.fade(band) }
  expect trails.wear == before.map(wear => wear * left_by_wind)
}
