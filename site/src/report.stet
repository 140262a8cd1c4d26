// The figures that the panels show. They're small, so they can be kept in a var.
import ./rules/clock { Period }
import ./rules/desert { Desert, Tally }

// `day` counts from 1, and a nest is busy while any of its ants is outside.
pub data Report {
  day: Int,
  period: Period,
  ants_outside: Int,
  busy_nests: Int,
  nests: Int,
  tally: Tally,
}

pub fn Report.of(desert: Desert) -> Report {
  Report {
    day: clock.day(desert.now) + 1,
    period: clock.period(desert.now),
    ants_outside: desert.colonies.sum(nest => nest.outside.size),
    busy_nests: desert.colonies.count(nest => not nest.outside.is_empty()),
    nests: desert.colonies.size,
    tally: desert.tally(),
  }
}
