// How many ants each nest has had outside lately, for its chart.
import ./rules/clock
import ./rules/desert { Desert }

pub const seconds_kept = 80

// There's a sample for each second, oldest first, and each has a count for every nest.
pub type Traffic { samples: List<List<Int>> = [] }

pub fn Traffic.new() -> Traffic { Traffic {} }

pub fn Traffic.follow(edit self, desert: Desert) {
  if desert.now % clock.ticks_per_second != 0 { return }
  @samples.push(desert.colonies.map(nest => nest.outside.size))
  if @samples.size > seconds_kept { _ = @samples.remove(0) }
}

pub fn Traffic.at_nest(self, nest: Size) -> List<Int> { @samples.map(sample => sample[nest]) }

test "it keeps the latest eighty seconds, oldest first" {
  var desert = Desert(1), traffic = Traffic(), seen = List<Int>()
  for _ in 0..85 {
    for _ in 0..30 {
      desert.step()
      traffic.follow(desert)
    }

    seen.push(desert.colonies[4].outside.size)
  }

  expect traffic.at_nest(4) == seen[5..]
}
