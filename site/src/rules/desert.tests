import shading { vec2 }

fn run(edit desert: Desert, seconds: Int) {
  for _ in 0..seconds * clock.ticks_per_second { desert.step() }
}

test "there are dozens of nests, and no two rings of flowers touch" (luck: Int) {
  nests = Desert(luck).colonies.map(nest => nest.home)
  expect nests.size == 30
  expect nests.all(a => nests.count(b => (a.at - b.at).length() < 2 * forager.rim_radius + 20) == 1)
}

test "day after day, traffic swells at each dawn and stalls at some nests, and flowers keep coming" {
  set_time_limit(120s)
  var desert = Desert(each(1, 2))
  run(edit desert, 80)
  for _ in 1..5 {
    stalled = desert.colonies.count(nest => nest.outside.is_empty())
    expect 2 <= stalled <= 25

    run(edit desert, 8)
    expect desert.colonies.all(nest => not nest.outside.is_empty())
    run(edit desert, 72)
    expect desert.colonies.count(nest => nest.outside.size > 32) >= 4
  }

  // All of the first flowers have withered by now, so these grew from seeds that ants dropped.
  on_rims = desert.meadow.flowers.count(
    flower => desert.colonies.any(nest => 33 < (flower.at - nest.home.at).length() < 46)
  )
  expect on_rims == desert.meadow.flowers.size > 1000
}

fn seeds_thrown_from(at: Vec2, desert: Desert) -> List<Seed> {
  desert.ground.squares.flat_map(square => square.filter(seed => seed.from == at))
}

test "a handful lands where it's thrown, and the nest beside it carries most of it in" {
  luck = each(1..=4)
  var fed = Desert(luck), unfed = Desert(luck)
  at = fed.colonies[16].home.at + vec2(70, 0)
  for _ in 0..4 { expect fed.scatter(at) }
  expect fed.tally().supplied == unfed.tally().supplied + 240
  expect seeds_thrown_from(at, fed).count(seed => (seed.at - at).length() <= 24) == 240

  run(edit fed, 40)
  run(edit unfed, 40)
  expect seeds_thrown_from(at, fed).size < 120
  expect fed.colonies[16].door.deliveries > unfed.colonies[16].door.deliveries
}

test "seeds thrown past the edge stay in the desert, until the ground is full" {
  var desert = Desert(1)
  while desert.scatter(vec2(-500, 5000)) {}
  expect most_seeds - seeds_per_handful < desert.ground.size <= most_seeds
  expect desert.ground.squares.all(
    square => square.all(seed => seed.at == land.keep_inside(seed.at))
  )
}

test "nature stops adding seeds once six thousand of its own lie on the ground" {
  var desert = Desert(1)
  while desert.ground.size < 5940 {
    desert.supply(Seed.thrown(vec2(4, 4), 24, 0, edit desert.dice))
  }

  for _ in 0..3 * clock.ticks_per_second {
    desert.step()
    expect desert.ground.size <= 6000
  }

  expect desert.ground.size == 6000
}

test "a great heap in one corner doesn't starve the other nests" {
  set_time_limit(120s)
  var desert = Desert(7)
  for _ in 0..120 { expect desert.scatter(vec2(4, 4)) }
  run(edit desert, 200)
  expect desert.colonies.count(nest => nest.outside.size > 6) >= 15
}

type Handfuls = Int where 0 <= it <= 340

test "nature brings the same seeds, whatever the viewer has scattered" (
  x: i16,
  y: i16,
  handfuls: Handfuls,
) {
  // With no ants to roll the dice, the two deserts get the same weather.
  var unfed = Desert { ..Desert(1), colonies: [] }
  var fed = copy unfed
  for _ in 0..handfuls { _ = fed.scatter(vec2(F32(x), F32(y))) }
  fed.dice = unfed.dice
  scattered = fed.supplied - unfed.supplied

  run(edit fed, 5)
  run(edit unfed, 5)
  expect fed.supplied == unfed.supplied + scattered
}

test "the breeze and the dust devils bring seeds, with no shrub or flower to help" {
  var desert = Desert { ground: Ground(), meadow: Meadow(), dice: Dice(1) }
  run(edit desert, 20)
  seeds = desert.ground.squares.flat_map(square => square)
  on_breeze = seeds.count(seed => (seed.at - seed.from - vec2(40, 12)).length() < 0.01)
  expect 140 < on_breeze < 220 and seeds.size - on_breeze > 400
}

test "a withered flower leaves one seed, and still counts as sprouted" {
  var meadow = Meadow()
  at = vec2(100, 100)
  meadow.sow(Plant { at, species: :poppy, dropped: -4 * clock.day_length })
  var desert = Desert { ground: Ground(), meadow, supplied: 1, dice: Dice(1) }
  run(edit desert, 1)
  expect desert.meadow.flowers.is_empty() and desert.tally().sprouted == 1
  expect seeds_thrown_from(at, desert).size == 1
}

test "a hand stops every seed at one nest, and none at the others" {
  var desert = Desert(1)
  run(edit desert, 27)
  before = copy desert.colonies
  held = before.max_by(nest => nest.carried()) else panic("no nests")
  desert.hold(held.home.at)
  run(edit desert, 9)
  for k, nest in desert.colonies {
    has_delivered = nest.door.deliveries > before[k].door.deliveries
    if before[k].carried() >= 5 { expect has_delivered == (nest.home.at != held.home.at) }
  }
}

test "moving the hand doesn't make it last longer, and lifting it does" {
  var desert = Desert(1)
  desert.hold(vec2(100, 100))
  run(edit desert, 1)
  desert.move_hand(vec2(200, 100))
  expect desert.hand == Hand { at: vec2(200, 100), since: 0 }
  desert.let_go()
  desert.move_hand(vec2(200, 100))
  expect desert.hand is none
  desert.hold(vec2(200, 100))
  expect desert.hand == Hand { at: vec2(200, 100), since: 30 }
}

test "every nest sends all six of its scouts at each dawn" {
  var desert = Desert(7)
  for day in 1..=3 {
    run(edit desert, 10)
    expect desert.colonies.all(nest => nest.door.scouts == 6 * day)
    run(edit desert, 70)
  }
}

// A number that changes if any ant's place, water or count does.
pub fn fingerprint(desert: Desert) -> Int {
  var figures = List<Int>()
  for nest in desert.colonies {
    figures.extend([nest.water, nest.stored, nest.eaten])
    for ant in nest.door.waiting { figures.extend([ant.threshold, ant.count]) }
    for ant in nest.outside {
      at = ant.walk.at * 100
      figures.extend([ant.threshold, ant.water, at.x.to_int_clamped(), at.y.to_int_clamped()])
    }
  }

  var mixed = 0
  for figure in figures { mixed = (mixed * 31 + figure) % 1_000_000_007 }
  mixed
}

// The answer was recorded before ants had numbers or paint.
test "the same seeds and holds give the same desert as they always have" {
  var desert = Desert(7)
  for k in 0..10 {
    door = desert.colonies[k * 3].home.at
    expect desert.scatter(door + vec2(60, 20))
    run(edit desert, 4)
    desert.hold(door)
    run(edit desert, 3)
    desert.move_hand(door + vec2(30, 0))
    run(edit desert, 3)
    desert.let_go()
  }

  expect fingerprint(desert) == 40_413_989
}

// ## Taking back

test "taking back leaves every other seed just as it lay, even on the same spot" {
  var desert = Desert(1)
  heap = desert.ground.squares.max_by(square => square.size) else panic("no squares")
  at = each(vec2(0, 0), land.size, heap[0].at)
  expect desert.scatter(at)
  before = copy desert
  expect desert.scatter(at) and desert.take_back() == 60
  expect desert.ground.squares == before.ground.squares and desert.tally() == before.tally()
}

test "two handfuls in the corner share a spot, and an ant's pick counts against just one of them" {
  var desert = Desert(1)
  (corner, spot) = (vec2(0, 0), vec2(4, 4))
  expect desert.scatter(corner)
  first = seeds_thrown_from(corner, desert).count(seed => seed.at == spot)
  expect desert.scatter(corner)
  expect seeds_thrown_from(corner, desert).count(seed => seed.at == spot) > first > 0

  expect desert.ground.pick_up(spot) and desert.take_back() == 60
  expect seeds_thrown_from(corner, desert).size == 59
}

test "only the latest handful can be taken back, and only once" {
  var desert = Desert(1)
  expect desert.take_back() is none
  (first, second) = (vec2(300, 300), vec2(900, 600))
  expect desert.scatter(first) and desert.scatter(second)
  expect desert.take_back() == 60 and desert.take_back() is none
  expect seeds_thrown_from(first, desert).size == 60
    and seeds_thrown_from(second, desert).is_empty()
}

test "a scatter that's refused isn't a handful" {
  var desert = Desert(1)
  while desert.scatter(vec2(800, 500)) {}
  expect desert.take_back() == 60

  while desert.ground.size < most_seeds {
    desert.supply(Seed.thrown(vec2(4, 4), 24, 0, edit desert.dice))
  }

  expect not desert.scatter(vec2(800, 500)) and desert.take_back() is none
}

test "seeds that ants have picked up stay, whether they're carried, stored or dropped" {
  (seconds, left) = each((0, 60), (6, 29), (60, 0))
  var desert = Desert(7)
  run(edit desert, 27)
  at = desert.colonies[0].home.at + vec2(70, 0)
  expect desert.scatter(at)
  run(edit desert, seconds)
  before = copy desert
  expect seeds_thrown_from(at, desert).size == left
  expect desert.take_back() == left

  books = before.tally()
  expect desert.tally()
    == Tally { ..books, on_ground: books.on_ground - left, supplied: books.supplied - left }
  expect fingerprint(desert) == fingerprint(before)
}

test "ants who were going for a seed that's taken back find nothing there, and come home" {
  var desert = Desert(7)
  run(edit desert, 27)
  at = desert.colonies[0].home.at + vec2(70, 0)
  expect desert.scatter(at)
  run(edit desert, 4)
  places = seeds_thrown_from(at, desert).map(seed => seed.at)
  expect ants_going_for(places, desert) > 0

  expect desert.take_back() == places.size
  run(edit desert, 2)
  books = desert.tally()
  expect ants_going_for(places, desert) == 0
  expect books.on_ground + books.carried + books.stored + books.eaten + books.sprouted
    == books.supplied
}

fn ants_going_for(places: [Vec2], desert: Desert) -> Int {
  desert.colonies.sum(
    nest => nest.outside.count(ant => ant.errand is :fetching(seed) and places.has(seed))
  )
}

type Move = throw_by_nest | throw_in_corner | take_back | wait

test "any run of throws, waits and takings back matches a plain model" (moves: List<Move>) {
  set_time_limit(120s)
  var desert = Desert(7)
  desert = Desert { ..desert, colonies: desert.colonies[..1] }
  run(edit desert, 10)

  // No two throws start from quite the same place, which is how the model knows their seeds.
  var latest: Vec2? = none
  for k, move in moves {
    match move {
      :throw_by_nest | :throw_in_corner => {
        near = if move == :throw_by_nest { desert.colonies[0].home.at + 30 } else { vec2(0, 0) }
        at = near + F32(k) / 64
        if desert.scatter(at) { latest = at }
      }
      :wait => run(edit desert, 2)
      :take_back => {
        (from, before) = (latest.take(), copy desert)
        kept = before.ground.squares.map(square => square.filter(seed => seed.from != from))
        gone = before.ground.size - kept.sum(square => square.size)
        expect desert.take_back() == from.map(_ => gone)
        expect desert.ground.squares == kept and desert.supplied == before.supplied - gone
      }
    }

    expect desert.can_take_back == (latest is not none)
  }
}
