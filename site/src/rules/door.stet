// The rule of the door: who may leave a nest, and when. Other modules can only change a Door
// through these methods, so the rule holds whatever they do.
import ./clock { Tick }
import ./colony { population }
import ./laws

// What one meeting adds to a count. Counts are in thousandths, so that they can fade smoothly.
pub const meeting = 1000

pub const doorway_size = 8
pub const scouts_per_dawn = 6

// A returning ant brushes past this many places in the doorway.
pub const reach = 5

// One meeting is never enough, so a second has to come before the first has faded.
pub type Threshold = Int where meeting < it <= 3 * meeting

// The places form a circle, so the last is next to the first.
pub type Place = Int where 0 <= it < doorway_size

// Each of a nest's ants has one of these, for good.
pub type Number = Int where 1 <= it <= population

pub data Ant { number: Number, threshold: Threshold, count: Size = 0 }

// The first ants in `waiting` stand in the doorway, and the rest are below ground. `deliveries`
// counts the ants that have ever come in with a seed, `recruits` those that meetings sent out,
// and `scouts` those that left unasked.
pub type Door {
  pub readonly waiting: List<Ant>,
  pub readonly deliveries: Size = 0,
  pub readonly recruits: Size = 0,
  pub readonly scouts: Size = 0,
  scouting_day: Size = 0,
  scouts_that_day: Size = 0,
}
  claim @scouts_that_day <= scouts_per_dawn
  // Nothing but seeds can stir a nest: before the first one comes, no ant has counted anything, and
  // only scouts have left.
  claim if @deliveries == 0 {
    @recruits == 0 and every ant in @waiting { ant.count == 0 }
  }
  // Nobody meets anyone below ground.
  claim every k, ant in @waiting { k < doorway_size or ant.count == 0 }
  // Each ant that leaves the line is counted, as a recruit or as a scout.
  claim every method except [admit] {
    @waiting.size + @recruits + @scouts == old (@waiting.size + @recruits + @scouts)
  }

pub fn Door.new(thresholds: [Threshold]) -> Door {
  require thresholds.size <= population
  claim result.waiting.size == thresholds.size and result.deliveries == 0
  claim every k, ant in result.waiting { ant.number == k + 1 }

  Door {
    waiting: List.filled_by(thresholds.size, k => Ant { number: k + 1, threshold: thresholds[k] }),
  }
}

pub fn Door.doorway(self) -> [Ant] { @waiting[..min(@waiting.size, doorway_size)] }

// A tick passes, and every count fades. It takes about three seconds to halve.
pub fn Door.fade(edit self) {
  claim identical(self, Door { ..old self, waiting: @waiting })
  claim @waiting.size == old @waiting.size
  claim every k, before in old @waiting {
    @waiting[k].number == before.number
      and @waiting[k].threshold == before.threshold
      and (@waiting[k].count < before.count or @waiting[k].count == 0)
  }

  claim @waiting == laws.faded(old @waiting)

  for edit ant in @waiting { ant.count = ant.count * 993 / 1000 }
}

// Whether an ant that comes in at `entrance` passes the one that's waiting at `position`.
pub fn passes(entrance: Place, position: Size) -> Bool {
  // She passes the place at the entrance, and two on each side of it.
  spec apart = (position - entrance).abs()
  claim result == (position < doorway_size and min(apart, doorway_size - apart) <= 2)

  position < doorway_size
    and (position + doorway_size + reach / 2 - entrance) % doorway_size < reach
}

// The waiting ants that a sister would pass if she came in at `entrance`.
pub fn Door.passed_from(self, entrance: Place) -> List<Number> {
  claim every number: Number {
    result.has(number) == any k, ant in @waiting { ant.number == number and passes(entrance, k) }
  }

  var passed = List<Number>()
  for k, ant in @doorway() {
    if passes(entrance, k) { passed.push(ant.number) }
  }

  passed
}

// A returning ant comes in, and joins the back of the line with no count of her own.
pub fn Door.admit(
  edit self,
  number: Number,
  threshold: Threshold,
  entrance: Place,
  has_seed: Bool,
) {
  claim @waiting.size == old @waiting.size + 1 and @waiting.last() == Ant { number, threshold }
  claim @deliveries == old @deliveries + (if has_seed { 1 } else { 0 })
  claim identical(self, Door { ..old self, waiting: @waiting, deliveries: @deliveries })

  // An empty-handed ant adds to nobody's count.
  claim if not has_seed { @waiting == old @waiting + [Ant { number, threshold }] }

  // A loaded one adds one meeting for each ant that she passes, and nothing for the others.
  claim every k, before in old @waiting {
    @waiting[k].number == before.number
      and @waiting[k].threshold == before.threshold
      and @waiting[k].count
        == before.count + (if has_seed and passes(entrance, k) { meeting } else { 0 })
  }

  if has_seed {
    @deliveries += 1
    for k, edit ant in @waiting {
      if passes(entrance, k) { ant.count += meeting }
    }
  }

  @waiting.push(Ant { number, threshold })
}

// The ant at this place leaves if her count has reached her threshold, and the last in line takes
// her place. Returns the ant that left.
pub fn Door.release(edit self, place: Place) -> Ant? {
  claim (result is not none)
    == (old @waiting.get(place) is some(ant) and ant.count >= ant.threshold)
  claim if result is some(ant) { ant == (old @waiting)[place] and ant.count > meeting }
  claim if result is some(ant) { is_permutation(@waiting + [ant], old @waiting) }
  claim if result is none { identical(self, old self) }
  claim identical(self, Door { ..old self, waiting: @waiting, recruits: @recruits })

  ant = try @waiting.get(place)
  if ant.count < ant.threshold { return none }
  @recruits += 1
  @waiting.swap_remove(place)
}

// How many scouts have left on the day of `now`.
pub fn Door.scouts_today(self, now: Tick) -> Size {
  if clock.day(now) > @scouting_day { 0 } else { @scouts_that_day }
}

// The one exception to the rule: at dawn, a few ants leave whatever their counts are. Returns the
// ant that left.
pub fn Door.send_scout(edit self, now: Tick) -> Ant? {
  spec is_allowed = clock.period(now) == :dawn and old @scouts_today(now) < scouts_per_dawn

  claim (result is not none) == (is_allowed and old @waiting.size > 0)
  claim if result is some(ant) { is_permutation(@waiting + [ant], old @waiting) }

  // She counts against the limit for the rest of that day.
  claim every time: Tick {
    if result is not none and time / clock.day_length == now / clock.day_length {
      @scouts_today(time) == old @scouts_today(now) + 1
    }
  }

  claim if result is none { identical(self, old self) }
  claim @deliveries == old @deliveries and @recruits == old @recruits

  sent = @scouts_today(now)
  if clock.period(now) != :dawn or sent == scouts_per_dawn or @waiting.is_empty() { return none }
  (@scouting_day, @scouts_that_day) = (max(@scouting_day, clock.day(now)), sent + 1)
  @scouts += 1
  @waiting.swap_remove(sent % @waiting.size)
}
