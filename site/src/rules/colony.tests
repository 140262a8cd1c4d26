import shading { vec2 }
import ./ground { Seed }

const nest = vec2(1400, 500)

// A colony that has the desert to itself.
pub data Plot { colony: Colony, ground: Ground, meadow: Meadow, dice: Dice, now: Tick = 0 }

pub fn Plot.new(seeds: Size) -> Plot {
  var dice = Dice(5), ground = Ground()
  for _ in 0..seeds {
    at = nest + dice.direction() * dice.between(60, 150)
    ground.put(Seed { at, from: at, landed: 0 })
  }

  Plot {
    colony: Colony(Home { at: nest, species: :poppy }, edit dice),
    ground,
    meadow: Meadow(),
    dice,
  }
}

pub fn Plot.heap(edit self, at: Vec2, seeds: Size) {
  for _ in 0..seeds { @ground.put(Seed { at, from: at, landed: 0 }) }
}

pub fn Plot.tick(edit self, hand: Hand? = none) {
  @colony.step(edit @ground, edit @meadow, edit @dice, hand, @now)
  @now += 1
}

fn Plot.run(edit self, seconds: Int, hand: Hand? = none) {
  for _ in 0..seconds * clock.ticks_per_second { @tick(hand: hand) }
}

// Replaces the nest's ants, for a test that needs certain ones in certain places.
pub fn Plot.set_ants(edit self, waiting: List<Ant>, outside: List<Forager> = []) {
  @colony = Colony { ..@colony, door: door.door_with(waiting), outside }
}

// Puts a sister where she'll come in on the next tick, and pass the first three in the doorway.
pub fn Plot.send_home(edit self, number: Number, has_seed: Bool) {
  @colony.outside.push(forager.returner(number, nest, has_seed))
}

test place_facing {
  vec2(1, 0)    => 0
  vec2(1, -0.1) => 0
  vec2(0, 1)    => 2
  vec2(-1, 0)   => 4
  vec2(1, -1)   => 7
}

test "on barren ground, only the scouts ever leave, and their water is gone for good" {
  var plot = Plot(0)
  plot.run(5)
  expect plot.colony.outside.size == 6

  plot.run(150)
  expect plot.colony.trips() == 12 and plot.colony.outside.is_empty()
  expect plot.colony.water < water_capacity - 12 * 700
}

test "on rich ground, the scouts bring most of the colony out" {
  var plot = Plot(2000)
  plot.run(40)
  expect plot.colony.outside.size > population / 2
  expect plot.colony.stored > 0 and plot.colony.eaten > 0
}

test "holding up the returners stops anyone from leaving, and letting them go starts a rush" {
  var plot = Plot(2000)
  plot.run(30)
  over_door = Hand { at: nest, since: plot.now }
  plot.run(1, hand: over_door)
  before = plot.colony.trips()
  plot.run(8, hand: over_door)
  expect plot.colony.trips() == before

  plot.run(3)
  expect plot.colony.trips() > before + 20
}

test "a hand over the nest also stops the ants who find their seeds on the doorstep" {
  var plot = Plot(2000)
  plot.run(30)
  for _ in 0..300 {
    at = plot.dice.near(nest, forager.doorway_radius)
    plot.ground.put(Seed { at, from: at, landed: 0 })
  }

  (over_door, before) = (Hand { at: nest + vec2(20, 0), since: plot.now }, copy plot.colony.door)
  plot.run(9, hand: over_door)
  expect plot.colony.door.deliveries == before.deliveries
  expect plot.colony.door.recruits == before.recruits
  expect plot.colony.outside.any(
    ant => ant.has_seed and ant.walk.distance_to(nest) < forager.doorway_radius
  )
}

test "a ready ant isn't passed over, even when the line is so short that she steps into a gap" {
  var plot = Plot(6000), short_lines = 0
  for _ in 0..40 * clock.ticks_per_second {
    plot.tick()
    line = plot.colony.door.waiting
    if plot.colony.water >= ration + water_in_a_seed {
      expect line.all(ant => ant.count < ant.threshold)
      if line.size < door.doorway_size { short_lines += 1 }
    }
  }

  expect short_lines > 30
}

test "a nest that's dry sends nobody, until the dew lets its scouts out" {
  var plot = Plot(0)
  (plot.colony.water, plot.now) = (ration - 1, 1)
  plot.run(79)
  expect plot.colony.trips() == 0
  plot.run(10)
  expect plot.colony.trips() == 6
}

// Stirs the five ants around place 0 with three seeds, so that each has a count of 3000.
fn Plot.stir(edit self) {
  var gate = Door(List.filled(population - 3, 2000))
  for k in 0..3 { gate.admit(population - k, 2000, 0, true) }
  @colony = Colony { ..@colony, door: gate, eaten: 3 }
}

test "a dry nest keeps its ready ants in, and their counts fade all the same, at dawn or after it" {
  var plot = Plot(0)
  plot.stir()
  (plot.colony.water, plot.now) = (ration - 1, each(1, 900))
  for count in [2979, 2958, 2937] {
    plot.tick()
    expect plot.colony.outside.is_empty() and plot.colony.door.waiting[0].count == count
  }

  plot.colony.water = 3 * ration - 1
  plot.tick()
  expect plot.colony.outside.size == 2 and plot.colony.water == ration - 1
}

test "a stalled nest ignores seeds at its door until dawn" {
  var plot = Plot(0)
  plot.now = clock.dawn_length
  plot.heap(nest + vec2(15, 0), 100)
  plot.run(70)
  expect plot.colony.trips() == 0 and plot.ground.size == 100
  plot.run(5)
  expect plot.colony.door.scouts == 6 and plot.colony.door.recruits > 0
}

test "a loaded ant meets those who wait on the side that she comes home from" {
  (way, met) = each(
    (vec2(30, 5), [0, 1, 2, 6, 7]),
    (vec2(5, 30), [0, 1, 2, 3, 4]),
    (vec2(-25, -25), [3, 4, 5, 6, 7]),
  )
  var plot = Plot(0)
  seed = nest + way
  plot.heap(seed, 1)
  ant = Forager(population, 2000, Walk(seed, -way.normalize_or_zero(), edit plot.dice), seed)
  gate = Door(List.filled(population - 1, 2000))
  plot.colony = Colony { ..plot.colony, door: gate, outside: [ant], water: 100 * ration }
  plot.now = clock.dawn_length
  plot.run(2)
  expect plot.colony.door.deliveries == 1
  expect [0, 1, 2, 3, 4, 5, 6, 7].filter(k => plot.colony.door.waiting[k].count > 0) == met
}

test "most recruits head for where the latest seed was found" {
  var plot = Plot(0)
  heap = nest + vec2(-100, 0)
  plot.heap(heap, 1000)
  plot.run(10)
  var sites = List<Vec2>()
  for _ in 0..20 * clock.ticks_per_second {
    plot.tick()
    sites.append(plot.colony.outside.filter(ant => ant.water == ration - 1).map(ant => ant.site))
  }

  expect sites.size > 100
  expect 70 < sites.count(site => (site - heap).length() <= 22) * 100 / sites.size < 90
}

test "about half of the scouts smell a heap from the nest" {
  var plot = Plot(0)
  heap = nest + vec2(-100, 0)
  plot.heap(heap, 6)
  sites = List.filled_by(200, _ => scent_near(nest, plot.ground, edit plot.dice))
  expect 80 < sites.count(site => site == heap) < 140
}

// Each ant's number and threshold, in order of number.
fn roll_call(colony: Colony) -> List<(Int, Int)> {
  inside = colony.door.waiting.map(ant => (Int(ant.number), Int(ant.threshold)))
  (inside + colony.outside.map(ant => (Int(ant.number), Int(ant.threshold)))).sorted()
}

test "each ant keeps her own number and threshold from trip to trip" {
  var plot = Plot(2000)
  before = roll_call(plot.colony)
  expect before.map(ant => ant.0) == List.filled_by(128, k => k + 1)
  for _ in 0..60 {
    plot.run(1)
    expect roll_call(plot.colony) == before
  }

  expect plot.colony.trips() > 2 * population
}

test "the ants of a nest have thresholds of their own, from 1.1 meetings to 2.1" {
  thresholds = Plot(0).colony.door.waiting.map(ant => ant.threshold)
  expect thresholds.all(threshold => 1100 <= threshold < 2100) and Set.of(thresholds).size > 100
}

test "the passage names who came in and who went out, and whose counts were raised" {
  var plot = Plot(6000), turned_round = 0
  for _ in 0..60 * clock.ticks_per_second {
    before = copy plot.colony
    plot.tick()
    passage = plot.colony.passage
    leavers = passage.recruits + passage.scouts
    (came, went) = (passage.arrivals.map(ant => ant.number), leavers.map(ant => ant.number))
    expect (before.outside.map(ant => ant.number) + went).sorted()
      == (plot.colony.outside.map(ant => ant.number) + came).sorted()

    for ant in plot.colony.door.waiting + leavers {
      earlier = before.door.waiting.first_where(other => other.number == ant.number)?.count else 0
      meetings = passage.arrivals.count(other => other.has_seed and other.passed.has(ant.number))
      expect ant.count == earlier * 993 / 1000 + meetings * 1000
    }

    turned_round += came.count(number => went.has(number))
  }

  expect turned_round > 0
}
