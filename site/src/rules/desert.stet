// The whole desert. This is where every seed comes from, and where they're all accounted for.
import shading { Vec2 }
import ./clock { Tick }
import ./colony { Colony }
import ./dice { Dice }
import ./forager { Home }
import ./ground { Ground, Seed }
import ./hand { Hand }
import ./land
import ./laws
import ./meadow { Meadow, Plant, Species }
import ./shrub { Shrub }
import ./wind

pub const seeds_per_handful = 60
const handful_radius: F32 = 24

// Nature counts only its own seeds, or one great heap of the viewer's would starve every other
// nest.
const most_wild_seeds = 6000

// The viewer can fill the ground this far, with seeds of either kind.
pub const most_seeds = 20_000

const nest_count = 30
const shrub_count = 30

const first_strays = 700
const first_seeds_per_shrub = 90
const first_flowers_per_nest = 50

pub type Desert {
  pub readonly colonies: List<Colony> = [],
  pub readonly shrubs: List<Shrub> = [],
  pub readonly ground: Ground,
  pub readonly meadow: Meadow,
  pub readonly hand: Hand? = none,
  pub readonly now: Tick = 0,
  pub readonly can_take_back: Bool = false,
  supplied: Size = 0,
  dice: Dice,
}
  // No seed is ever made or lost, once it has been supplied.
  claim @ground.size + @meadow.total() + @colonies.sum(nest => nest.seeds()) == @supplied
  // The books can't be balanced by forgetting a seed that was supplied.
  claim every method except [take_back] { @supplied >= old @supplied }
  // There's never more than a handful to take back, and only a new one can be.
  claim @ground.left_of_latest() <= 60
  claim every method except [scatter, take_back] { @can_take_back == old @can_take_back }
  // Only time changes a nest, so nothing that the viewer does can get around the laws.
  claim every pub method except [step] { identical(@colonies, old @colonies) and @now == old @now }
  // However long it runs, a nest gets at most six scouts and twelve rations of dew for each day.
  claim every nest in @colonies { laws.is_within_allowance(nest, @now) }
  // A hand is gone within ten seconds of being put down.
  claim if @hand is some(held) { 0 <= @now - held.since < 10 * clock.ticks_per_second }

pub fn Desert.new(luck: Int) -> Desert {
  var desert = Desert { ground: Ground(), meadow: Meadow(), dice: Dice(luck) }
  var taken = List<Vec2>()
  for k in 0..nest_count {
    at = land.take_a_gap(edit taken, 95, edit desert.dice)
    desert.settle(Home { at, species: Species.all[k % Species.all.size] })
  }

  for _ in 0..shrub_count {
    desert.plant_shrub(land.take_a_gap(edit taken, 60, edit desert.dice))
  }

  for _ in 0..first_strays {
    at = land.anywhere(edit desert.dice)
    desert.supply(Seed { at, from: at, landed: 0 })
  }

  desert
}

fn Desert.plant_shrub(edit self, at: Vec2) {
  shrub = Shrub(at, edit @dice)
  @shrubs.push(shrub)
  for _ in 0..first_seeds_per_shrub { @supply(shrub.seed(0, edit @dice)) }
}

// Adds a colony, with the ring of flowers that its earlier days have left.
fn Desert.settle(edit self, home: Home) {
  @colonies.push(Colony(home, edit @dice))
  for _ in 0..first_flowers_per_nest {
    at = @dice.near(home.at + @dice.direction() * forager.rim_radius, 5)
    @meadow.sow(Plant { at, species: home.species, dropped: -@dice.below(meadow.flower_lifetime) })
    @supplied += 1
  }
}

fn Desert.supply(edit self, seed: Seed) {
  proved require seed.is_wild()

  @ground.put(seed)
  @supplied += 1
}

// ## The viewer

// Throws a handful of seeds. Returns false if the ground is too full to take them.
pub fn Desert.scatter(edit self, at: Vec2) -> Bool {
  claim result == (old @ground.size + seeds_per_handful <= most_seeds)
  claim @ground.size == old @ground.size + (if result { seeds_per_handful } else { 0 })
  claim @supplied == old @supplied + (if result { seeds_per_handful } else { 0 })

  // A scatter that's refused isn't a handful.
  claim if result {
    @can_take_back and @ground.left_of_latest() == 60
  } else {
    identical(self, old self)
  }

  // It uses up none of nature's room.
  claim @ground.wild_seeds == old @ground.wild_seeds

  if @ground.size + seeds_per_handful > most_seeds { return false }
  var seeds = List<Seed>()
  for _ in 0..seeds_per_handful {
    seeds.push(Seed.thrown(at, handful_radius, @now, edit @dice))
  }

  @ground.put_handful(seeds)
  @supplied += seeds_per_handful
  @can_take_back = true
  true
}

// Takes back the latest handful, but for any seeds that ants have picked up. Returns how many it
// took, or none if there's no handful to take back.
pub fn Desert.take_back(edit self) -> Int? {
  claim not @can_take_back and (result is none) == not old @can_take_back
  claim if result is some(seeds) {
    seeds == old @ground.left_of_latest()
      and seeds <= 60
      and ground.keeps_all_but_latest(old @ground, @ground)
      and @ground.size == old @ground.size - seeds
      and @supplied == old @supplied - seeds
  } else {
    identical(self, old self)
  }

  // Nothing else in the desert changes.
  claim identical(self, Desert {
    ..old self,
    ground: @ground,
    supplied: @supplied,
    can_take_back: false,
  })

  if not @can_take_back { return none }
  taken = @ground.take_back()
  @supplied -= taken
  @can_take_back = false
  taken
}

pub fn Desert.hold(edit self, at: Vec2) { @hand = Hand { at, since: @now } }

pub fn Desert.move_hand(edit self, at: Vec2) {
  // Moving it doesn't make it last any longer.
  claim @hand?.since == (old @hand)?.since

  @hand = @hand.map(held => Hand { ..held, at })
}

pub fn Desert.let_go(edit self) { @hand = none }

// ## Time

pub fn Desert.step(edit self) {
  claim terminates
  claim @now == old @now + 1 and @colonies.size == old @colonies.size
  claim every k, before in old @colonies { laws.are_kept(before, @colonies[k], old @now) }
  claim every k, before in old @colonies {
    laws.a_hand_stops_seeds(before, @colonies[k], old @hand, old @now)
  }

  // The hand stays down until its time is up, and time never puts one down.
  claim if old @hand is some(held) and @now - held.since < 10 * clock.ticks_per_second {
    identical(@hand, old @hand)
  } else {
    @hand is none
  }

  now = @now
  for edit nest in @colonies {
    nest.step(edit @ground, edit @meadow, edit @dice, @hand, now)
  }

  @now += 1
  if @hand is some(held) and held.is_tired(@now) { @hand = none }
  @grow_and_shed(now)
}

fn Desert.grow_and_shed(edit self, now: Tick) {
  claim identical(@colonies, old @colonies) and @now == old @now

  var wild = wind.seeds(now, edit @dice)
  for shrub in @shrubs {
    if shrub.is_shedding(now) { wild.push(shrub.seed(now, edit @dice)) }
  }

  if now % 10 == 0 {
    // A flower leaves a seed behind when it withers.
    for flower in @meadow.grow(now) { wild.push(Seed.thrown(flower.at, 45, now, edit @dice)) }
  }

  for seed in wild {
    if @ground.wild_seeds < most_wild_seeds { @supply(seed) }
  }
}

// ## The books

pub data Tally {
  on_ground: Int,
  carried: Int,
  stored: Int,
  eaten: Int,
  sprouted: Int,
  supplied: Int,
}

// Counts the seeds where they really are. A dropped seed is on the ground until it sprouts.
pub fn Desert.tally(self) -> Tally {
  claim result.on_ground + result.carried + result.stored + result.eaten + result.sprouted
    == result.supplied
  claim result.on_ground == @ground.squares.sum(square => square.size) + @meadow.seeds.size
  claim result.carried == @colonies.sum(nest => nest.outside.count(ant => ant.has_seed))
  claim result.stored == @colonies.sum(nest => nest.stored)
  claim result.eaten == @colonies.sum(nest => nest.eaten)
  claim result.sprouted == @meadow.flowers.size + @meadow.withered

  Tally {
    on_ground: @ground.size + @meadow.seeds.size,
    carried: @colonies.sum(nest => nest.carried()),
    stored: @colonies.sum(nest => nest.stored),
    eaten: @colonies.sum(nest => nest.eaten),
    sprouted: @meadow.sprouted(),
    supplied: @supplied,
  }
}
