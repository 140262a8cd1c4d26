// An ant that's outside. She walks to a site, searches until she finds a seed or runs short of
// water, and comes home.
import shading { Vec2 }
import ./clock { Period, Tick }
import ./dice { Dice }
import ./door { Number, Threshold }
import ./ground { Ground }
import ./hand { Hand }
import ./meadow { Meadow, Plant, Species }
import ./walk { Walk }

// The water that she takes from the nest, in drops.
pub const ration = 1000
const turning_back_level = 300

const chance_of_sniffing: F32 = 0.1

pub const doorway_radius: F32 = 13

// Ants keep a disk around the door clear. Seeds snag on its rim, and that's where the rings grow.
pub const rim_radius: F32 = 40
const chance_of_snagging: F32 = 0.14

// An ant that's held for longer than this may let go of her seed.
const patience = 3 * clock.ticks_per_second
const chance_of_letting_go: F32 = 0.003

// She loses a drop just by stepping outside, so she never brings a whole ration back.
pub type Water = Int where 0 <= it < ration

pub type Errand = setting_out | searching | fetching(Vec2) | returning | held(since: Tick)

pub data Home { at: Vec2, species: Species }

// `site` is where she means to search, and then where she found her seed.
pub type Forager {
  pub readonly number: Number,
  pub readonly threshold: Threshold,
  pub readonly walk: Walk,
  pub readonly site: Vec2,
  pub readonly errand: Errand = :setting_out,
  pub readonly has_seed: Bool = false,
  pub readonly water: Water = ration - 1,
}

pub fn Forager.new(number: Number, threshold: Threshold, walk: Walk, site: Vec2) -> Forager {
  claim result.number == number and result.threshold == threshold
  claim result.has_just_left() and not result.has_seed

  Forager { number, threshold, walk, site }
}

// The drops that she loses in a tick.
table thirst(period: Period) -> Size {
  :noon  => 3
  :night => 1
  else   => 2
}

// How near a seed has to be for her to notice it.
table sight(period: Period) -> F32 {
  :night => 3.5
  else   => 12
}

pub fn Forager.load(self) -> Int {
  if @has_seed { 1 } else { 0 }
}

// She loses water on every tick outside, so only on her first does she have all that she took.
pub spec fn Forager.has_just_left(self) -> Bool { @water == ration - 1 }

pub fn Forager.is_at_door(self, home: Home) -> Bool {
  @errand == :returning and @walk.distance_to(home.at) < doorway_radius
}

// One who turns for home on the doorstep is at the door before the hand has had a chance to stop
// her.
pub fn Forager.can_come_in(self, home: Home, hand: Hand?, now: Tick) -> Bool {
  @is_at_door(home) and not (hand is some(over) and over.holds(@walk.at, now))
}

// Whether the hand has her walking in circles under it.
pub fn Forager.is_circling(self) -> Bool { @errand is :held(_) }

// Whether the hand stopped her in the latest tick. One who turns for home on the doorstep is
// stopped there a tick before she starts to circle, and nothing else leaves an ant standing at the
// door.
pub fn Forager.is_held(self, home: Home) -> Bool { @is_circling() or @is_at_door(home) }

pub fn Forager.step(
  edit self,
  edit ground: Ground,
  edit meadow: Meadow,
  edit dice: Dice,
  home: Home,
  hand: Hand?,
  now: Tick,
) {
  claim @load() + ground.size + meadow.total() == old (@load() + ground.size + meadow.total())
  claim ground.left_of_latest() <= old ground.left_of_latest()
  claim @water < old @water or @water == 0
  claim @number == old @number and @threshold == old @threshold

  @water = max(@water - thirst(clock.period(now)), 0)
  match @errand {
    :setting_out | :searching => @search(ground, edit dice, now)
    :fetching(seed) => @fetch(seed, edit ground, edit dice)
    :returning | :held(_) => {
      is_clumsy = @head_home(home.at, hand, edit dice, now)
      if is_clumsy and @has_seed {
        @has_seed = false
        meadow.sow(Plant { at: dice.near(@walk.at, 5), species: home.species, dropped: now })
      }
    }
  }
}

fn Forager.search(edit self, ground: Ground, edit dice: Dice, now: Tick) {
  if dice.chance(chance_of_sniffing) and ground.heap_near(@walk.at) is some(heap) {
    (@site, @errand) = (heap, :setting_out)
  }

  if @errand == :searching {
    @walk.wander(@site, edit dice)
  } else {
    @walk.approach(@site, edit dice)
  }

  if @water < turning_back_level {
    @errand = :returning
  } else if @seed_in_sight(ground, now) is some(seed) {
    @errand = :fetching(seed)
  } else if @walk.distance_to(@site) < 12 {
    @errand = :searching
  }
}

// She hurries past stray seeds until she's near her site.
fn Forager.seed_in_sight(self, ground: Ground, now: Tick) -> Vec2? {
  if @errand == :setting_out and @walk.distance_to(@site) > 35 { return none }
  seed = try ground.nearest(@walk.at, now)
  if @walk.distance_to(seed) < sight(clock.period(now)) { seed } else { none }
}

fn Forager.fetch(edit self, seed: Vec2, edit ground: Ground, edit dice: Dice) {
  @walk.approach(seed, edit dice)
  if @walk.distance_to(seed) > 4 { return }

  @site = seed
  if not @has_seed and ground.pick_up(seed) { @has_seed = true }
  @errand = if @has_seed { :returning } else { :searching }
}

// Returns true if she'd drop a seed here.
fn Forager.head_home(edit self, door: Vec2, hand: Hand?, edit dice: Dice, now: Tick) -> Bool {
  if hand is some(over) and over.holds(@walk.at, now) {
    since = if @errand is :held(start) { start } else { now }
    @errand = :held(since)
    @walk.circle(over.at)
    return now - since > patience and dice.chance(chance_of_letting_go)
  }

  was_outside_rim = @walk.distance_to(door) >= rim_radius
  @errand = :returning
  @walk.approach(door, edit dice)
  was_outside_rim and @walk.distance_to(door) < rim_radius and dice.chance(chance_of_snagging)
}
