// What time may do to a nest. Most of these laws compare it before and after a tick, and
// `Desert.step` is proved to keep them at every nest. None of this runs. Keep it apart from the
// code that it judges, or one slip would change both.
import shading { Vec2 }
import ./clock { Tick }
import ./colony { Colony, water_capacity, water_in_a_seed }
import ./door { Ant, Number, Threshold, meeting, passes }
import ./forager { doorway_radius, ration }
import ./hand { Hand }
import ./passage { Arrival }

pub spec fn are_kept(before: Colony, after: Colony, now: Tick) -> Bool {
  counts_fade_and_gain(before, after)
    and only_the_ready_leave(before, after)
    and the_passage_names_them(before, after)
    and sisters_are_passed(before.door.waiting.size, after.passage.arrivals, after.line)
    and scouts_are_few(before, after, now)
    and the_ready_do_leave(before, after)
    and thresholds_are_kept(before, after)
    and trips_cost_water(before, after)
    and dew_is_scarce(before, after, now)
}

// How many of the ants outside came out of the door in the latest tick.
pub spec fn departures(nest: Colony) -> Int { nest.outside.count(ant => ant.has_just_left()) }

// ## The door

// These laws tie each part of a nest's passage to the real nest, so a false account can't satisfy
// them.

// Whether `line` is what `arrivals` make of `waiting`. Each joins the back with no count, and each
// that has a seed adds one meeting for the ants ahead of her that she passes.
pub spec fn has_met(waiting: [Ant], arrivals: [Arrival], line: [Ant]) -> Bool {
  line.size == waiting.size + arrivals.size and every k, ant in line {
    if k < waiting.size {
      ant.number == waiting[k].number
        and ant.threshold == waiting[k].threshold
        and ant.count == waiting[k].count + meeting * meetings(arrivals, k)
    } else {
      ant.number == arrivals[k - waiting.size].number
        and ant.threshold == arrivals[k - waiting.size].threshold
        and ant.count == meeting * meetings(arrivals[k - waiting.size + 1..], k)
    }
  }
}

spec fn meetings(arrivals: [Arrival], position: Size) -> Int {
  arrivals.count(ant => ant.has_seed and passes(ant.entrance, position))
}

pub spec fn faded(waiting: [Ant]) -> [Ant] {
  waiting.map(ant => Ant { ..ant, count: ant.count * 993 / 1000 })
}

// On every tick, each count fades once, and then gains only what loaded sisters add to it. The
// loaded ones are just those whose seeds the nest took in.
pub spec fn counts_fade_and_gain(before: Colony, after: Colony) -> Bool {
  has_met(faded(before.door.waiting), after.passage.arrivals, after.line)
    and after.passage.arrivals.count(ant => ant.has_seed) == seeds_taken_in(before, after)
}

spec fn seeds_taken_in(before: Colony, after: Colony) -> Int {
  after.stored + after.eaten - (before.stored + before.eaten)
}

// Everyone in the line is still there with the same count, or has left as a recruit or a scout.
// Each recruit had reached her own threshold.
pub spec fn only_the_ready_leave(before: Colony, after: Colony) -> Bool {
  (recruits, scouts) = (after.passage.recruits, after.passage.scouts)
  is_permutation(after.door.waiting + scouts + recruits, after.line)
    and (every ant in recruits { ant.count >= ant.threshold })
    and recruits.size + scouts.size == departures(after)
    and recruits.size == after.door.recruits - before.door.recruits
    and scouts.size == after.door.scouts - before.door.scouts
}

// The passage names just the ants who went out, and just those who came in, once each.
pub spec fn the_passage_names_them(before: Colony, after: Colony) -> Bool {
  (recruits, scouts) = (after.passage.recruits, after.passage.scouts)
  every number: Number {
    times_named(number, recruits) + times_named(number, scouts) == departures_of(number, after)
      and after.passage.arrivals.count(ant => ant.number == number) + times_outside(number, after)
        == times_outside(number, before) + departures_of(number, after)
  }
}

pub spec fn times_named(number: Number, ants: [Ant]) -> Int {
  ants.count(ant => ant.number == number)
}

pub spec fn times_outside(number: Number, nest: Colony) -> Int {
  nest.outside.count(ant => ant.number == number)
}

pub spec fn departures_of(number: Number, nest: Colony) -> Int {
  nest.outside.count(ant => ant.number == number and ant.has_just_left())
}

// Each arrival names just the sisters that she passed, of those who were ahead of her in the line.
pub spec fn sisters_are_passed(waited: Int, arrivals: [Arrival], line: [Ant]) -> Bool {
  every j, arrival in arrivals {
    every number: Number {
      arrival.passed.has(number) == any k, ant in line {
        ant.number == number and k < waited + j and passes(arrival.entrance, k)
      }
    }
  }
}

// Scouts leave only at dawn, and each counts against a limit of six for the rest of that day.
pub spec fn scouts_are_few(before: Colony, after: Colony, now: Tick) -> Bool {
  scouts = after.passage.scouts.size
  (scouts == 0 or now % clock.day_length < clock.dawn_length) and every time: Tick {
    if time / clock.day_length == now / clock.day_length {
      after.door.scouts_today(time) == before.door.scouts_today(now) + scouts <= 6
    }
  }
}

// Whether every waiting ant is short of her threshold.
pub spec fn is_calm(waiting: [Ant]) -> Bool {
  every ant in waiting { ant.count < ant.threshold }
}

// A ready ant goes out at once, unless the nest had no ration left for her.
pub spec fn the_ready_do_leave(before: Colony, after: Colony) -> Bool {
  is_calm(after.door.waiting)
    or after.water - water_from_seeds(before, after) - (after.dew - before.dew) < ration
}

// Each number has the threshold that it had, whether she's inside or out.
pub spec fn thresholds_are_kept(before: Colony, after: Colony) -> Bool {
  every number: Number {
    every threshold: Threshold {
      ants_with(number, threshold, after) == ants_with(number, threshold, before)
    }
  }
}

spec fn ants_with(number: Number, threshold: Threshold, nest: Colony) -> Int {
  nest.door.waiting.count(ant => ant.number == number and ant.threshold == threshold)
    + nest.outside.count(ant => ant.number == number and ant.threshold == threshold)
}

// A nest whose whole doorway is under the viewer's hand takes in no seed.
pub spec fn a_hand_stops_seeds(before: Colony, after: Colony, hand: Hand?, now: Tick) -> Bool {
  over = hand else return true
  is_covered = every place: Vec2 {
    if (before.home.at - place).length() < doorway_radius { over.holds(place, now) }
  }

  not is_covered or seeds_taken_in(before, after) == 0
}

// A check on the laws themselves, which mentions neither the passage nor the rate of fading. Apart
// from a meeting for each seed that came in, a tick leaves every ant with nothing, or less than she
// had.
pub proof fn no_count_lingers(before: Colony, after: Colony, ant: Ant) {
  require counts_fade_and_gain(before, after), only_the_ready_leave(before, after)
  require after.door.waiting.has(ant)

  spec gain = meeting * seeds_taken_in(before, after)
  claim ant.count <= gain or any earlier in before.door.waiting {
    earlier.number == ant.number
      and earlier.threshold == ant.threshold
      and ant.count - gain < earlier.count
  }

  (arrivals, line, waited) = (after.passage.arrivals, after.line, before.door.waiting.size)

  // Wherever she stood in the line, she met no more loaded ants than there were seeds.
  if line.find(ant) is some(k) {
    if k < waited {
      prove meetings(arrivals, k) <= seeds_taken_in(before, after)
    } else {
      later = arrivals[k - waited + 1..]
      prove meetings(later, k) <= later.count(other => other.has_seed)
    }
  }
}

// ## Water

spec fn water_from_seeds(before: Colony, after: Colony) -> Int {
  (after.eaten - before.eaten) * water_in_a_seed
}

// All that the nest has ever had, less what's still in it or with its ants.
pub spec fn water_spent(nest: Colony) -> Int {
  water_capacity
    + nest.eaten * water_in_a_seed
    + nest.dew
    - (nest.water + nest.outside.sum(ant => ant.water))
}

// Each ant that goes out costs water, and only an eaten seed or the dew brings any back.
pub spec fn trips_cost_water(before: Colony, after: Colony) -> Bool {
  water_spent(after) >= water_spent(before) + departures(after)
}

// Dew falls only on a day's first tick, and fills a nest to twelve rations and no further.
pub spec fn dew_is_scarce(before: Colony, after: Colony, now: Tick) -> Bool {
  dew = after.dew - before.dew
  if now % clock.day_length != 0 { return dew == 0 }

  0 <= dew <= 12 * ration
    and after.water >= 12 * ration
    and (dew == 0 or after.water - water_from_seeds(before, after) == 12 * ration)
}

// ## Over the days

// Whether a nest has had no more scouts or dew than the days before `now` allow.
pub spec fn is_within_allowance(nest: Colony, now: Tick) -> Bool {
  nest.door.scouts <= 6 * (now / clock.day_length) + nest.door.scouts_today(now)
    and nest.door.scouts_today(now) <= 6
    and nest.dew <= 12 * ration * now.ceil_div(clock.day_length)
}
