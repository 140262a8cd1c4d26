// One nest: the ants behind its door, those outside, and its seeds and water.
import math { tau }
import shading { Vec2, direction }
import ./clock { Tick }
import ./dice { Dice }
import ./door { Ant, Door, Number, Place, Threshold }
import ./forager { Forager, Home, ration }
import ./ground { Ground }
import ./hand { Hand }
import ./land
import ./laws {
  departures, departures_of, times_named, times_outside, has_met, is_calm, thresholds_are_kept,
  water_spent,
}
import ./meadow { Meadow }
import ./passage { Arrival, Passage }
import ./walk { Walk }

pub const population = 128

pub const water_capacity = 180 * ration
pub const water_in_a_seed = 1300

// Dew fills a dry nest this far each dawn, or one bad day would be its last.
pub const dew_level = 12 * ration

// `lead` is where the latest seed came from, and `dew` is all that it has ever collected.
// `passage` is the latest tick's. `line` is who was waiting in that tick, once all the arrivals
// were in and before anyone left, and is only there for the laws to read.
pub type Colony {
  pub readonly home: Home,
  pub readonly door: Door,
  pub readonly outside: List<Forager> = [],
  pub readonly stored: Size = 0,
  pub readonly eaten: Size = 0,
  pub readonly water: Size = water_capacity,
  pub readonly dew: Size = 0,
  pub readonly passage: Passage = Passage {},
  pub readonly line: ProofOnly<List<Ant>> = proof_only([]),
  lead: Vec2,
}
  // No ant is ever lost or made, so the only way to be outside is to have been let out of the door.
  claim @door.waiting.size + @outside.size == population
  // An ant is always herself: each number is in exactly one place, inside or outside.
  claim every number: Number {
    @door.waiting.count(ant => ant.number == number) + @outside.count(ant => ant.number == number)
      == 1
  }
  // The door has counted just those ants that really brought a seed in.
  claim @door.deliveries == @stored + @eaten
  // Every trip costs water, and only eaten seeds and dew bring any back.
  claim @water + @outside.sum(ant => ant.water) + @door.recruits + @door.scouts
    <= water_capacity + @eaten * water_in_a_seed + @dew

pub fn Colony.new(home: Home, edit dice: Dice) -> Colony {
  claim result.seeds() == 0 and result.trips() == 0 and result.dew == 0

  var thresholds = List<Threshold>()
  for _ in 0..population { thresholds.push(1100 + dice.below(1000)) }

  Colony { home, door: Door(thresholds), lead: home.at + dice.direction() * 100 }
}

// How many times an ant has left.
pub fn Colony.trips(self) -> Int { @door.recruits + @door.scouts }

pub fn Colony.forager(self, number: Number) -> read Forager? {
  @outside.first_where(ant => ant.number == number)
}

pub fn Colony.carried(self) -> Int { @outside.count(ant => ant.has_seed) }

// All the seeds that it has ever taken from the ground and not dropped.
pub fn Colony.seeds(self) -> Int { @carried() + @stored + @eaten }

pub fn Colony.step(
  edit self,
  edit ground: Ground,
  edit meadow: Meadow,
  edit dice: Dice,
  hand: Hand?,
  now: Tick,
) {
  spec is_settled = clock.period(now) != :dawn and is_calm(old @door.waiting)

  claim @seeds() + ground.size + meadow.total() == old (@seeds() + ground.size + meadow.total())
  claim ground.left_of_latest() <= old ground.left_of_latest()

  // The trips that the door counts are the ants that really went out.
  claim @trips() == old @trips() + departures(self)

  // An eaten seed stays eaten, so it gives its water just once.
  claim @eaten >= old @eaten

  claim laws.are_kept(old self, self, now)
  claim laws.a_hand_stops_seeds(old self, self, hand, now)

  // Once dawn is over, only a seed at the door can stir a nest in which no ant was ready to leave.
  // Without one, nobody leaves and every count fades, however many come home empty-handed.
  claim if is_settled and @door.deliveries == old @door.deliveries {
    departures(self) == 0 and @trips() == old @trips() and every k, before in old @door.waiting {
      @door.waiting[k].count < before.count or @door.waiting[k].count == 0
    }
  }

  @door.fade()
  @forage(edit ground, edit meadow, edit dice, hand, now)
  arrivals = @take_in_arrivals(hand, now)
  @line = proof_only(@door.waiting)
  prove every number: Number { departures_of(number, self) == 0 }
  recruits = @send_recruits(edit dice)
  scouts = @send_scout(ground, now, edit dice)
  @passage = Passage { arrivals, recruits, scouts }
  @replenish(now, edit dice)
}

fn Colony.forage(
  edit self,
  edit ground: Ground,
  edit meadow: Meadow,
  edit dice: Dice,
  hand: Hand?,
  now: Tick,
) {
  claim @seeds() + ground.size + meadow.total() == old (@seeds() + ground.size + meadow.total())
  claim ground.left_of_latest() <= old ground.left_of_latest()
  claim thresholds_are_kept(old self, self)
  claim every number: Number {
    times_outside(number, self) == times_outside(number, old self)
  }

  claim departures(self) == 0 and water_spent(self) >= water_spent(old self)

  for edit ant in @outside {
    ant.step(edit ground, edit meadow, edit dice, @home, hand, now)
  }
}

// ## The door

// These return who came in or went out, for the passage.

// Whether the same ants are waiting with the same counts, and any newcomers have counted nothing.
spec fn has_same_counts(before: Door, after: Door) -> Bool {
  before.waiting.size <= after.waiting.size and every k, ant in after.waiting {
    if k < before.waiting.size { ant == before.waiting[k] } else { ant.count == 0 }
  }
}

spec fn is_among(number: Number, has_seed: Bool, water: Int, ants: [Forager]) -> Bool {
  any ant in ants {
    ant.number == number and ant.has_seed == has_seed and ant.water == water
  }
}

fn Colony.take_in_arrivals(edit self, hand: Hand?, now: Tick) -> List<Arrival> {
  claim has_met(old @door.waiting, result, @door.waiting)
  claim laws.sisters_are_passed(old @door.waiting.size, result, @door.waiting)
  claim every number: Number {
    result.count(ant => ant.number == number) + times_outside(number, self)
      == times_outside(number, old self)
  }

  // Each is reported with the seed and the water that she really had.
  claim every ant in result { is_among(ant.number, ant.has_seed, ant.water, old @outside) }

  claim result.count(ant => ant.has_seed) == @door.deliveries - old @door.deliveries
  claim @seeds() == old @seeds() and @trips() == old @trips()
  claim if @door.deliveries == old @door.deliveries { has_same_counts(old @door, @door) }
  claim thresholds_are_kept(old self, self)
  claim laws.a_hand_stops_seeds(old self, self, hand, now)
  claim every ant in @outside { not ant.can_come_in(@home, hand, now) }
  claim departures(self) <= departures(old self) and water_spent(self) >= water_spent(old self)

  var arrivals = List<Arrival>()
  while @outside.find_where(ant => ant.can_come_in(@home, hand, now)) is some(position) {
    invariant has_met(old @door.waiting, arrivals, @door.waiting)
    invariant laws.sisters_are_passed(old @door.waiting.size, arrivals, @door.waiting)
    invariant every number: Number {
      arrivals.count(ant => ant.number == number) + times_outside(number, self)
        == times_outside(number, old self)
    }

    invariant every ant in @outside { is_among(ant.number, ant.has_seed, ant.water, old @outside) }

    arrivals.push(@take_in(position, hand, now))
  }

  arrivals
}

fn Colony.take_in(edit self, position: Size, hand: Hand?, now: Tick) -> Arrival {
  require position < @outside.size

  // Nobody comes in from afar, or from under the viewer's hand.
  proved require @outside[position].is_at_door(@home)
  proved require if hand is some(over) { not over.holds(@outside[position].walk.at, now) }
  claim thresholds_are_kept(old self, self)
  claim @seeds() == old @seeds()

  // Her trip costs only the water that she lost on it, unless the nest is too full for the rest.
  claim @water == min(old (@water + @outside[position].water), water_capacity)

  // An empty-handed ant leaves every count as it was.
  claim if not old @outside[position].has_seed {
    @door.waiting[..old @door.waiting.size] == old @door.waiting
  }

  ant = @outside.swap_remove(position)
  entrance = place_facing(ant.walk.at - @home.at)
  passed = @door.passed_from(entrance)
  @door.admit(ant.number, ant.threshold, entrance, ant.has_seed)
  @water = min(@water + ant.water, water_capacity)
  if ant.has_seed { (@stored, @lead) = (@stored + 1, ant.site) }
  Arrival {
    number: ant.number,
    threshold: ant.threshold,
    entrance,
    has_seed: ant.has_seed,
    water: ant.water,
    passed,
  }
}

// Which way a place in the doorway faces.
pub fn facing(place: Int) -> Vec2 { direction(F32(place) * tau / door.doorway_size) }

fn place_facing(way: Vec2) -> Place {
  turns = way.y.atan2(way.x) / tau + 1
  (turns * door.doorway_size + 0.5).to_int_clamped(0, 2 * door.doorway_size) % door.doorway_size
}

fn Colony.send_recruits(edit self, edit dice: Dice) -> List<Ant> {
  claim is_permutation(@door.waiting + result, old @door.waiting)
  claim every ant in result { ant.count >= ant.threshold }
  claim thresholds_are_kept(old self, self)
  claim is_calm(@door.waiting) or @water < ration
  claim @door.recruits == old @door.recruits + result.size and @door.scouts == old @door.scouts
  claim @seeds() == old @seeds() and @door.deliveries == old @door.deliveries
  claim @trips() - old @trips() == departures(self) - departures(old self)
  claim water_spent(self) - water_spent(old self) == @trips() - old @trips()
  claim if is_calm(old @door.waiting) { identical(self, old self) }
  claim every number: Number {
    departures_of(number, self) == departures_of(number, old self) + times_named(number, result)
      and times_outside(number, self)
        == times_outside(number, old self) + times_named(number, result)
  }

  var recruits = List<Ant>()

  // The last in line fills each gap, so going backward means that she has had her turn already.
  for place in reverse 0..door.doorway_size {
    invariant is_permutation(@door.waiting + recruits, old @door.waiting)
    invariant @water < ration
      or every k, ant in @door.waiting { k < place or ant.count < ant.threshold }

    recruits.append(@send_recruit(place, edit dice))
  }

  recruits
}

// Most recruits go where the latest seed came from, which is how trails form.
fn Colony.send_recruit(edit self, place: Place, edit dice: Dice) -> List<Ant> {
  spec is_ready = old @door.waiting.get(place) is some(waiter) and waiter.count >= waiter.threshold

  claim @seeds() == old @seeds()
  claim thresholds_are_kept(old self, self)
  claim @outside.size == old @outside.size + (if is_ready and old @water >= ration { 1 } else { 0 })

  if @water < ration { return [] }
  ant = @door.release(place) else return []
  site = if dice.chance(0.8) { dice.near(@lead, 22) } else { somewhere_near(@home.at, edit dice) }
  @outside.push(set_out(ant, @home.at + facing(place) * 8, site, edit dice))
  @water -= ration
  [ant]
}

// The sun reaches the eastern nests first. Scouts leave close together, since they'll have to come
// back close together to be noticed.
fn Colony.is_scouting_time(self, now: Tick) -> Bool {
  sunrise = ((1 - @home.at.x / land.width) * 150).to_int_clamped(0, 150)
  clock.time_of_day(now) > sunrise and now % 4 == 0
}

fn Colony.send_scout(edit self, ground: Ground, now: Tick, edit dice: Dice) -> List<Ant> {
  claim is_permutation(@door.waiting + result, old @door.waiting)
  claim @door.scouts == old @door.scouts + result.size and @door.recruits == old @door.recruits
  claim @seeds() == old @seeds()
  claim @trips() - old @trips() == departures(self) - departures(old self)
  claim water_spent(self) - water_spent(old self) == @trips() - old @trips()
  claim thresholds_are_kept(old self, self)
  claim clock.period(now) == :dawn or @outside.size == old @outside.size
  claim every number: Number {
    departures_of(number, self) == departures_of(number, old self) + times_named(number, result)
      and times_outside(number, self)
        == times_outside(number, old self) + times_named(number, result)
  }

  if not @is_scouting_time(now) or @water < ration { return [] }
  ant = @door.send_scout(now) else return []
  site = scent_near(@home.at, ground, edit dice)
  @outside.push(set_out(ant, @home.at + (site - @home.at).normalize_or_zero() * 8, site, edit dice))
  @water -= ration
  [ant]
}

// The still air of dawn carries the smell of a heap, so a scout often knows where to try.
fn scent_near(nest: Vec2, ground: Ground, edit dice: Dice) -> Vec2 {
  for _ in 0..5 {
    if ground.heap_near(somewhere_near(nest, edit dice)) is some(heap) { return heap }
  }

  somewhere_near(nest, edit dice)
}

fn somewhere_near(nest: Vec2, edit dice: Dice) -> Vec2 {
  nest + dice.direction() * dice.between(75, 140)
}

fn set_out(ant: Ant, from: Vec2, site: Vec2, edit dice: Dice) -> Forager {
  walk = Walk(from, (site - from).normalize_or_zero(), edit dice)
  Forager(ant.number, ant.threshold, walk, land.keep_inside(site, margin: 15))
}

// ## Seeds and water

fn Colony.replenish(edit self, now: Tick, edit dice: Dice) {
  claim identical(self, Colony {
    ..old self,
    stored: @stored,
    eaten: @eaten,
    water: @water,
    dew: @dew,
  })

  claim @stored + @eaten == old (@stored + @eaten) and @eaten >= old @eaten
  claim water_spent(self) >= water_spent(old self)
  claim laws.dew_is_scarce(old self, self, now)

  if clock.time_of_day(now) == 0 { @collect_dew() }
  if @is_hungry(edit dice) { @eat() }
}

// It eats for the water when it's running low, and for the food when its store is large.
fn Colony.is_hungry(self, edit dice: Dice) -> Bool {
  is_thirsty = @water < water_capacity / 2
  dice.chance(F32(@stored) / 6000 + (if is_thirsty { 0.1 } else { 0 }))
}

fn Colony.eat(edit self) {
  claim @seeds() == old @seeds()
  claim if old @stored > 0 { @water == min(old @water + water_in_a_seed, water_capacity) }

  if @stored == 0 { return }
  (@stored, @eaten) = (@stored - 1, @eaten + 1)
  @water = min(@water + water_in_a_seed, water_capacity)
}

fn Colony.collect_dew(edit self) {
  claim @seeds() == old @seeds()
  claim @water == max(old @water, dew_level)

  gained = max(dew_level - @water, 0)
  (@water, @dew) = (@water + gained, @dew + gained)
}
