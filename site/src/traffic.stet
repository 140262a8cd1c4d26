// What each nest's traffic has been lately, for its chart.
import ./rules/clock
import ./rules/desert { Desert }
import ./rules/hand { Hand }

pub const seconds_kept = 80

// One second at one nest. `outside` is how many ants were out at its end.
pub data Sample {
  outside: Int = 0,
  loaded_returns: Int = 0,
  departures: Int = 0,
  was_held: Bool = false,
}

// There's a row for each second, oldest first, and each has a sample for every nest. `current` is
// the row for the second that's under way.
pub type Traffic { rows: List<List<Sample>> = [], current: List<Sample> = [] }

pub fn Traffic.new() -> Traffic { Traffic {} }

// Notes the tick that the desert has just had, under `hand`.
pub fn Traffic.note_tick(edit self, desert: Desert, hand: Hand?) {
  if @current.is_empty() { @current = List.filled(desert.colonies.size, Sample {}) }
  for k, nest in desert.colonies {
    edit sample = @current[k]
    sample.outside = nest.outside.size
    sample.loaded_returns += nest.passage.arrivals.count(ant => ant.has_seed)
    sample.departures += nest.passage.leaver_count()
    if hand is not none and nest.outside.any(ant => ant.is_held(nest.home)) {
      sample.was_held = true
    }
  }

  if desert.now % clock.ticks_per_second != 0 { return }
  @rows.push(replace(edit @current, []))
  if @rows.size > seconds_kept { _ = @rows.remove(0) }
}

pub fn Traffic.at_nest(self, nest: Size) -> List<Sample> { @rows.map(row => row[nest]) }
