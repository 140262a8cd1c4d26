// Watches one ant from tick to tick, and keeps her diary and her chart. It only reads her nest.
import ../rules/clock { Tick }
import ../rules/colony { Colony }
import ../rules/door { Number }
import ../rules/forager { ration }
import ../rules/hand { Hand }
import ./diary { Diary }

pub const readings_kept = 20 * clock.ticks_per_second

// An ant at the rim of a trembling hand slips out and is caught again. That's all one hold, unless
// she's free for longer than this.
const longest_slip = clock.ticks_per_second

// Her count in one tick, which is 0 while she's out, and the sisters who passed her in it.
pub data Reading { count: Size, loaded: Size = 0, empty_handed: Size = 0 }

// `readings` has one for each tick, oldest first. `had_seed` and `last_held` are about the trip
// that she's on.
pub type Watch {
  pub readonly number: Number,
  pub readonly diary: Diary,
  pub readonly readings: List<Reading>,
  had_seed: Bool,
  last_held: Tick?,
}

// Starts to watch an ant, in a nest whose next tick is `now`.
pub fn Watch.new(nest: Colony, number: Number, now: Tick) -> Watch {
  claim result.number == number and result.diary.history.is_empty()

  is_held = nest.outside.any(ant => ant.number == number and ant.is_held(nest.home))
  Watch {
    number,
    diary: Diary(),
    readings: [
      Reading { count: nest.door.waiting.first_where(ant => ant.number == number)?.count else 0 },
    ],
    had_seed: nest.outside.any(ant => ant.number == number and ant.has_seed),
    last_held: if is_held { now - 1 } else { none },
  }
}

// Notes what happened to her in the tick `now`, which her nest has just had under `hand`.
pub fn Watch.follow(edit self, nest: Colony, hand: Hand?, now: Tick) {
  claim @number == old @number

  @note_trip(nest, hand, now)
  @note_door(nest, now)
  @readings.push(reading_of(nest, @number))
  if @readings.size > readings_kept { _ = @readings.remove(0) }
}

fn Watch.note_trip(edit self, nest: Colony, hand: Hand?, now: Tick) {
  number = @number
  is_outside_with_seed = nest.outside.any(ant => ant.number == number and ant.has_seed)

  // She can find a seed on the doorstep, and bring it in on the same tick.
  has_seed =
    is_outside_with_seed or nest.passage.arrivals.any(ant => ant.number == number and ant.has_seed)
  if has_seed and not @had_seed { @diary.write(now, :found_seed) }
  if nest.outside.any(ant => ant.number == number and ant.is_held(nest.home)) {
    if @is_new_hold(hand, now) { @diary.write(now, :was_held) }
    @last_held = now
  }

  if @had_seed and not has_seed { @diary.write(now, :dropped_seed) }
  @had_seed = is_outside_with_seed
}

fn Watch.is_new_hold(self, hand: Hand?, now: Tick) -> Bool {
  last = @last_held else return true
  ticks_free = now - last - 1
  is_new_press = hand is some(over) and over.since > last
  ticks_free > longest_slip or (ticks_free > 0 and is_new_press)
}

// She can come home and leave again on the same tick.
fn Watch.note_door(edit self, nest: Colony, now: Tick) {
  (number, passage) = (@number, nest.passage)
  if passage.arrivals.first_where(ant => ant.number == number) is some(her) {
    @diary.write(now, :came_home(her.has_seed, ration - her.water))
    @last_held = none
  }

  if passage.recruits.first_where(ant => ant.number == number) is some(her) {
    @diary.write(now, :left(her.count, her.threshold))
  }

  if passage.scouts.any(ant => ant.number == number) { @diary.write(now, :left_as_scout) }
}

fn reading_of(nest: Colony, number: Number) -> Reading {
  passage = nest.passage
  line = nest.door.doorway() + passage.recruits + passage.scouts
  Reading {
    count: line.first_where(ant => ant.number == number)?.count else 0,
    loaded: passage.arrivals.count(ant => ant.has_seed and ant.passed.has(number)),
    empty_handed: passage.arrivals.count(ant => not ant.has_seed and ant.passed.has(number)),
  }
}
