// What one tick may do to a nest. Each law compares the nest before and after, and `Colony.step` is
// proved to keep them all. None of this runs. Keep it apart from the code that it judges, or one
// slip would change both.
import ./clock { Tick }
import ./colony { Colony, water_capacity, water_in_a_seed }
import ./forager { ration }

// How many of the ants outside came out of the door in the latest tick.
pub spec fn departures(nest: Colony) -> Int { nest.outside.count(ant => ant.has_just_left()) }

// ## Water

// All that the nest has ever had, less what's still in it or with its ants.
pub spec fn water_spent(nest: Colony) -> Int {
  water_capacity
    + nest.eaten * water_in_a_seed
    + nest.dew
    - (nest.water + nest.outside.sum(ant => ant.water))
}

// Each ant that goes out costs water, and only an eaten seed or the dew brings any back.
pub spec fn trips_cost_water(before: Colony, after: Colony) -> Bool {
  water_spent(after) >= water_spent(before) + departures(after)
}

// Dew falls only on a day's first tick, and fills a nest to twelve rations and no further.
pub spec fn dew_is_scarce(before: Colony, after: Colony, now: Tick) -> Bool {
  dew = after.dew - before.dew
  if now % clock.day_length != 0 { return dew == 0 }

  from_seeds = (after.eaten - before.eaten) * water_in_a_seed
  0 <= dew <= 12 * ration
    and after.water >= 12 * ration
    and (dew == 0 or after.water - from_seeds == 12 * ration)
}
