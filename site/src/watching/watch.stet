// Watches one ant from tick to tick, and keeps her diary and her chart. It only reads her nest.
import ../rules/clock { Tick }
import ../rules/colony { Colony }
import ../rules/door { Number }
import ../rules/forager { ration }
import ../rules/hand { Hand }
import ../rules/passage { Passage }
import ./diary { Diary, Event }

pub const readings_kept = 20 * clock.ticks_per_second

// An ant at the rim of a trembling hand slips out and is caught again. That's all one hold, unless
// she's free for longer than this.
const longest_slip = clock.ticks_per_second

// Her count in one tick, which is 0 while she's out, and the sisters who passed her in it.
pub data Reading { count: Size, loaded: Size = 0, empty_handed: Size = 0 }

// Her chart as it stood on a tick in which she left.
pub data Departure { readings: List<Reading>, threshold: Size }

// `readings` has one for each tick, oldest first. `departure` is her latest since she was painted.
// `had_seed` and `last_held` are about the trip that she's on.
pub type Watch {
  pub readonly number: Number,
  pub readonly diary: Diary,
  pub readonly readings: List<Reading>,
  pub readonly departure: Departure? = none,
  had_seed: Bool,
  last_held: Tick?,
}

// Starts to watch an ant, in a nest whose next tick is `now`.
pub fn Watch.new(nest: Colony, number: Number, now: Tick) -> Watch {
  claim result.number == number and result.diary.history.is_empty()
  claim result.departure is none

  her = nest.forager(number)
  Watch {
    number,
    diary: Diary(),
    readings: [
      Reading { count: nest.door.waiting.first_where(ant => ant.number == number)?.count else 0 },
    ],
    had_seed: her?.has_seed == true,
    last_held: if her?.is_held(nest.home) == true { now - 1 } else { none },
  }
}

// Whether a diary has gained the coming and going that a passage has for her, and no others. It
// searches the passage itself, so that a slip in Passage's methods can't change it too.
pub spec fn is_told(number: Number, passage: Passage, before: Diary, after: Diary) -> Bool {
  arrival = passage.arrivals.first_where(ant => ant.number == number)
  recruit = passage.recruits.first_where(ant => ant.number == number)
  is_scout = passage.scouts.any(ant => ant.number == number)
  after.trips == before.trips + (if arrival is none { 0 } else { 1 })
    and after.seeds == before.seeds + (if arrival is some(her) and her.has_seed { 1 } else { 0 })
    and after.spent == before.spent + (if arrival is some(her) { ration - her.water } else { 0 })
    and lines(after, :left_as_scout)
      == lines(before, :left_as_scout) + (if is_scout { 1 } else { 0 })
    and every count: Size {
      every threshold: Size {
        lines(after, :left(count, threshold))
          == lines(before, :left(count, threshold))
            + (if recruit is some(her) and her.count == count and her.threshold == threshold {
              1
            } else {
              0
            })
      }
    }
}

spec fn lines(diary: Diary, event: Event) -> Int {
  diary.history.count(entry => entry.event == event)
}

// Whether every old line is unchanged, and each new one has the tick `now`.
spec fn is_continued(before: Diary, after: Diary, now: Tick) -> Bool {
  before.history.size <= after.history.size and every k, entry in after.history {
    if k < before.history.size { entry == before.history[k] } else { entry.tick == now }
  }
}

// Notes what happened to her in the tick `now`, which her nest has just had under `hand`.
pub fn Watch.note_tick(edit self, nest: Colony, hand: Hand?, now: Tick) {
  claim @number == old @number
  claim is_told(@number, nest.passage, old @diary, @diary)
  claim is_continued(old @diary, @diary, now)

  // Her chart is kept on the tick that she leaves, and doesn't change until she leaves again. Like
  // is_told, this doesn't rely on Passage's methods.
  spec leaves = nest.passage.recruits.any(ant => ant.number == old @number)
    or nest.passage.scouts.any(ant => ant.number == old @number)
  claim if leaves { @departure?.readings == @readings } else { @departure == old @departure }

  // She can come home and leave again on the same tick.
  @note_trip(nest, hand, now)
  @note_arrival(nest.passage, now)
  @note_leaving(nest.passage, now)
  @readings.push(reading_of(nest, @number))
  if @readings.size > readings_kept { _ = @readings.remove(0) }

  if nest.passage.leaver(@number) is some(her) {
    @departure = Departure { readings: @readings, threshold: her.threshold }
  }
}

// ## The diary's lines

// The next three are shaped for the prover. Each claims its own share of is_told, by a passage that
// has only that share, which for a trip is nothing. With her arrival and her leaving in one
// function, the proof takes most of a minute, and apart they take a second.

fn Watch.note_trip(edit self, nest: Colony, hand: Hand?, now: Tick) {
  claim is_told(@number, Passage {}, old @diary, @diary)
  claim @number == old @number and is_continued(old @diary, @diary, now)

  her = nest.forager(@number)
  is_outside_with_seed = her?.has_seed == true

  // She can find a seed on the doorstep, and bring it in on the same tick.
  has_seed = is_outside_with_seed or nest.passage.arrival(@number)?.has_seed == true
  if has_seed and not @had_seed { @diary.write(now, :found_seed) }
  if her?.is_held(nest.home) == true {
    if @is_new_hold(hand, now) { @diary.write(now, :was_held) }
    @last_held = now
  }

  if @had_seed and not has_seed { @diary.write(now, :dropped_seed) }
  @had_seed = is_outside_with_seed
}

fn Watch.note_arrival(edit self, passage: Passage, now: Tick) {
  claim is_told(@number, Passage { arrivals: passage.arrivals }, old @diary, @diary)
  claim @number == old @number and is_continued(old @diary, @diary, now)

  her = passage.arrival(@number) else return
  @diary.write(now, :came_home(her.has_seed, ration - her.water))
  @last_held = none
}

fn Watch.note_leaving(edit self, passage: Passage, now: Tick) {
  claim is_told(@number, Passage { ..passage, arrivals: [] }, old @diary, @diary)
  claim @number == old @number and is_continued(old @diary, @diary, now)

  if passage.recruit(@number) is some(her) { @diary.write(now, :left(her.count, her.threshold)) }
  if passage.scout(@number) is not none { @diary.write(now, :left_as_scout) }
}

fn Watch.is_new_hold(self, hand: Hand?, now: Tick) -> Bool {
  last = @last_held else return true
  ticks_free = now - last - 1
  is_new_press = hand is some(over) and over.since > last
  ticks_free > longest_slip or (ticks_free > 0 and is_new_press)
}

// ## Her chart

fn reading_of(nest: Colony, number: Number) -> Reading {
  passage = nest.passage
  her = nest.door.doorway().first_where(ant => ant.number == number) else passage.leaver(number)
  Reading {
    count: her?.count else 0,
    loaded: passage.arrivals.count(ant => ant.has_seed and ant.passed.has(number)),
    empty_handed: passage.arrivals.count(ant => not ant.has_seed and ant.passed.has(number)),
  }
}
