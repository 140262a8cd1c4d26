import shading { vec2 }
import ./ground { Seed }

const home = Home { at: vec2(400, 400), species: :lupine }
const site = vec2(510, 410)
const morning = 300
const noon = 720
const night = 1800

// An ant who's a step from the east side of her door.
pub fn returner(number: Number, door: Vec2, has_seed: Bool) -> Forager {
  at = door + vec2(10, 0)
  walk = Walk { at, before: at, heading: vec2(-1, 0), pace: 1.2 }
  Forager { number, threshold: 3000, walk, site: at, errand: :returning, has_seed, water: 500 }
}

// One ant's trip to `site`, with all that she touches on the way.
data Trip { ant: Forager, ground: Ground, meadow: Meadow, dice: Dice, now: Tick }

fn Trip.new(luck: Int, seeds: [Vec2], now: Tick = morning) -> Trip {
  var dice = Dice(luck), ground = Ground()
  for at in seeds { ground.put(Seed { at, from: at, landed: 0 }) }
  ant = Forager(1, 2000, Walk(home.at, vec2(0, 1), edit dice), site)
  Trip { ant, ground, meadow: Meadow(), dice, now }
}

// Goes on until she's home, or for `ticks`.
fn Trip.run(edit self, ticks: Int, hand: Hand? = none) {
  for _ in 0..ticks {
    if @ant.is_at_door(home) { return }
    @ant.step(edit @ground, edit @meadow, edit @dice, home, hand, @now)
    @now += 1
  }
}

test "she fetches a seed, and either brings it home or drops it on the rim" {
  var dropped = 0
  for luck in 0..200 {
    var trip = Trip(luck, [site])
    trip.run(300)
    expect trip.ant.is_at_door(home) and trip.ground.size == 0
    expect trip.ant.load() + trip.meadow.seeds.size == 1
    expect trip.meadow.seeds.all(seed => 33 < (seed.at - home.at).length() < 46)
    expect trip.meadow.seeds.all(seed => seed.species == home.species)
    dropped += trip.meadow.seeds.size
  }

  expect 15 < dropped < 50
}

test "with nothing to find, she comes home empty-handed and thirsty" (luck: Int) {
  var trip = Trip(luck, [])
  trip.run(600)
  expect trip.ant.is_at_door(home) and not trip.ant.has_seed and trip.ant.water < 300
}

test "noon costs more water than the morning does" {
  var cool = Trip(1, [], now: morning), hot = Trip(1, [], now: noon)
  cool.run(100)
  hot.run(100)
  expect (cool.ant.water, hot.ant.water) == (799, 699)
}

test "the night costs less water than the morning does" {
  var trip = Trip(1, [], now: night)
  trip.run(100)
  expect trip.ant.water == 899
}

test "a seed that she'd see by day is too far off at night" {
  seed = site + vec2(8, 0)
  var trip = Trip(1, [seed])
  ant = Forager(1, 2000, Walk(site, vec2(0, 1), edit trip.dice), site)
  expect ant.seed_in_sight(trip.ground, morning) == seed
  expect ant.seed_in_sight(trip.ground, night) is none
}

test "she turns aside for a heap that she smells on her way" {
  heap = vec2(450, 445)
  var trip = Trip(each(1..=5), List.filled(6, heap))
  trip.run(200)
  expect trip.ground.size == 5 and trip.ant.site == heap
}

test "a hand lets her out, stops her on the way back, and gives way after ten seconds" {
  var trip = Trip(1, [site])
  over_door = Hand { at: home.at, since: morning }
  trip.run(299, hand: over_door)
  expect trip.ground.size == 0 and trip.ant.errand is :held(_)
  expect 56 < trip.ant.walk.distance_to(home.at) < 58

  trip.run(60, hand: over_door)
  expect trip.ant.is_at_door(home)
}

test "a brief hold costs no seeds, and a long one plants some around the hand" {
  var dropped = 0
  for luck in 0..50 {
    var trip = Trip(luck, [site])
    while not trip.ant.has_seed { trip.run(1) }
    over_door = Hand { at: home.at, since: trip.now }
    trip.run(120, hand: over_door)
    expect trip.ant.has_seed
    trip.run(179, hand: over_door)
    expect trip.meadow.seeds.all(seed => 51 < (seed.at - home.at).length() < 63)
    dropped += trip.meadow.seeds.size
  }

  expect 10 < dropped < 30
}
