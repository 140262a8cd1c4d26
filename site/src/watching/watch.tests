import shading { Vec2, vec2 }
import ../rules/colony { Plot }
import ../rules/desert { Desert }
import ../rules/dice { Dice }
import ../rules/door { Ant }
import ../rules/forager { Forager }
import ../rules/walk { Walk }
import ./diary { Entry, Event }

const morning = 300
const noon = 900

// A nest on bare ground, and a watch on its ant number 1.
data Study { plot: Plot, watch: Watch }

fn Study.of(plot: Plot) -> Study { Study { plot, watch: Watch(plot.colony, 1, plot.now) } }

fn Study.run(edit self, ticks: Int, hand: Hand? = none) {
  for _ in 0..ticks {
    @plot.tick(hand: hand)
    @watch.note_tick(@plot.colony, hand, @plot.now - 1)
  }
}

fn Study.events(self) -> List<Event> { @watch.diary.entries.map(entry => entry.event) }

fn Study.totals(self) -> (Int, Int, Int, Int) {
  diary = @watch.diary
  (diary.trips, diary.seeds, diary.spent, diary.earned())
}

fn Study.is_out(self) -> Bool { not @plot.colony.outside.is_empty() }

fn waiting_at(now: Tick) -> Study {
  var plot = Plot(0)
  plot.set_ants([Ant { number: 1, threshold: 1500 }])
  plot.now = now
  Study.of(plot)
}

// She has just left, for a seed that lies `way` from the door.
fn setting_out(way: Vec2, luck: Int = 1) -> Study {
  var plot = Plot(0)
  (plot.now, plot.dice) = (morning, Dice(luck))
  door = plot.colony.home.at
  plot.heap(door + way, 1)
  walk = Walk(door, way.normalize_or_zero(), edit plot.dice)
  plot.set_ants([], outside: [Forager(1, 1500, walk, door + way)])
  Study.of(plot)
}

test "two loaded sisters 30 ticks apart send her out, at 1.799 of 1.5" {
  var study = waiting_at(noon)
  study.plot.send_home(2, true)
  study.run(30)
  study.plot.send_home(3, true)
  study.run(1)
  expect study.watch.diary.entries == [Entry { tick: noon + 30, event: :left(1799, 1500) }]
  expect study.watch.readings.last() == Reading { count: 1799, loaded: 1 }
}

test "150 ticks apart they leave her at 1.302, and an empty-handed one between them adds nothing" {
  var study = waiting_at(noon)
  for k, has_seed in [true, false, true] {
    study.plot.send_home(2 + k, has_seed)
    study.run(75)
  }

  readings = study.watch.readings
  expect readings.map(reading => reading.count).max() == 1302 and study.events().is_empty()
  expect readings[76] == Reading { count: readings[75].count * 993 / 1000, empty_handed: 1 }
  expect (readings.sum(reading => reading.loaded), readings.sum(reading => reading.empty_handed))
    == (2, 1)

  study.run(526)
  expect study.watch.readings.size == 600
  expect study.watch.readings.all(reading => reading.loaded == 0)
}

// The first trip of just 300 ticks that ends with a seed, or without one, as it is at its start.
fn trip_of_300_ticks(keeps_seed: Bool) -> Study {
  for luck in 0..5000 {
    start = setting_out(vec2(-210, 10), luck: luck)
    var study = copy start
    study.run(300)
    arrivals = study.plot.colony.passage.arrivals
    if arrivals.any(ant => ant.has_seed == keeps_seed) and study.plot.ground.size == 0 {
      return start
    }
  }

  panic("no trip takes 300 ticks")
}

test "a trip counts whole, even if she was painted halfway through it" {
  var study = trip_of_300_ticks(true)
  unseen = each(0, 100, 150, 200)
  study.run(unseen)
  is_still_to_find = study.plot.ground.size == 1
  study = Study.of(study.plot)
  study.run(299 - unseen)
  expect study.totals() == (0, 0, 0, 0)
  study.run(1)
  expect study.totals() == (1, 1, 601, 1300)
  expect study.events().has(:found_seed) == is_still_to_find
}

test "a seed that's dropped on the rim earns nothing" {
  var study = trip_of_300_ticks(false)
  study.run(300)
  expect study.events() == [:found_seed, :dropped_seed, :came_home(false, 601)]
  expect study.totals() == (1, 0, 601, 0)
}

test "a scout is said to have left as a scout, whatever her count" {
  var study = waiting_at(0)
  study.run(30)
  expect study.is_out() and study.events() == [:left_as_scout]
}

test "a seed that's found on the doorstep is found, and then brought home, on one tick" {
  var study = setting_out(vec2(5, 3))
  study.run(10)
  entries = study.watch.diary.entries
  expect study.events() == [:found_seed, :came_home(true, 5)] and entries[0].tick == entries[1].tick
}

test "an ant who's stopped on the doorstep for a single tick was held" {
  var study = setting_out(vec2(5, 3))
  study.run(2, hand: Hand { at: study.plot.colony.home.at, since: morning })
  study.run(1)
  expect study.events() == [:found_seed, :was_held, :came_home(true, 7)]
}

test "an ant who comes home and is sent straight out again has both in her diary" {
  var plot = Plot(0)
  plot.set_ants([])
  plot.now = noon
  for number in [1, 5, 4, 3] { plot.send_home(number, number != 1) }
  var study = Study.of(plot)
  study.run(1)
  expect study.events() == [:came_home(false, 503), :left(3000, 3000)]
  expect study.watch.departure?.readings.last() == Reading { count: 3000, loaded: 3 }
}

fn carrying() -> Study {
  var study = setting_out(vec2(-210, 10))
  while study.events().is_empty() { study.run(1) }
  study
}

fn Study.hand_on_her(self) -> Hand {
  Hand { at: @plot.colony.outside[0].walk.at, since: @plot.now }
}

test "a hold is one line, however the hand trembles, and another hold is another" {
  var study = carrying()
  hand = study.hand_on_her()
  for _ in 0..10 {
    study.run(3, hand: hand)
    study.run(1, hand: Hand { ..hand, at: hand.at + 100 })
  }

  expect study.events() == [:found_seed, :was_held]

  // A fresh press catches her, is dragged away for a while, and catches her again.
  again = study.hand_on_her()
  study.run(3, hand: again)
  study.run(31, hand: Hand { ..again, at: again.at + 100 })
  study.run(3, hand: Hand { ..again, at: study.hand_on_her().at })
  expect study.events() == [:found_seed, :was_held, :was_held, :was_held]
}

test "an ant who's painted with a seed, under the hand, isn't said to find it or be caught again" {
  var study = carrying()
  hand = study.hand_on_her()
  study.run(5, hand: hand)
  study = Study.of(study.plot)
  study.run(30, hand: hand)
  expect study.events().is_empty()
}

// ## The chart that's kept

test "five seconds after two sisters sent her out, her chart still stands as it did then" {
  var study = waiting_at(noon)
  study.plot.send_home(2, true)
  study.run(30)
  expect study.watch.departure is none
  study.plot.send_home(3, true)
  study.run(1)
  chart = copy study.watch.readings

  study.run(150)
  expect study.is_out() and study.watch.departure == Departure { readings: chart, threshold: 1500 }
  expect chart.size == 32 and chart.sum(reading => reading.loaded) == 2
  expect chart[1] == Reading { count: 1000, loaded: 1 }
  expect chart[31] == Reading { count: 1799, loaded: 1 }

  // Her last 20 seconds have gone on meanwhile, for when she's next in the doorway.
  while study.is_out() { study.run(1) }
  expect study.watch.readings.size == min(study.plot.now - noon + 1, 600)
  expect study.watch.readings.last()?.count == 0
}

test "an ant who was painted outside has no chart to keep until she's been home and left again" {
  var study = setting_out(vec2(-210, 10))
  while study.is_out() {
    expect study.watch.departure is none
    study.run(1)
  }

  for number in [2, 3] { study.plot.send_home(number, true) }
  study.run(1)
  expect study.watch.departure?.readings.last() == Reading { count: 2000, loaded: 2 }
}

test "a scout's chart is kept too" {
  var study = waiting_at(0)
  while not study.is_out() { study.run(1) }
  chart = copy study.watch.readings
  study.run(30)
  expect study.watch.departure == Departure { readings: chart, threshold: 1500 }
}

// ## A plain model

fn outside(nest: Colony, number: Number) -> Forager? {
  nest.outside.first_where(ant => ant.number == number)
}

// What a tick did to an ant's trip, worked out from her nest before and after it, with no passage.
fn trip_events(
  before: Colony,
  after: Colony,
  number: Number,
  hand: Hand?,
  now: Tick,
) -> List<Event> {
  was = outside(before, number) else return []
  if outside(after, number) is some(ant) and ant.water != 999 {
    var events = List<Event>()
    if ant.has_seed and not was.has_seed { events.push(:found_seed) }
    if hand is some(over) and over.holds(ant.walk.at, now) and ant.is_held(after.home) {
      events.push(:was_held)
    }

    if was.has_seed and not ant.has_seed { events.push(:dropped_seed) }
    return events
  }

  thirst = match clock.period(now) {
    :noon => 3
    :night => 1
    else => 2
  }

  spent = min(1000 - was.water + thirst, 1000)
  if was.errand is :fetching(_) {
    [:found_seed, :came_home(true, spent)]
  } else {
    [:came_home(was.has_seed, spent)]
  }
}

test "every diary and kept chart in a nest matches a plain model, through days of seeds and holds" {
  set_time_limit(300s)
  (position, aim) = each((0, vec2(0, 0)), (12, vec2(50, 0)))
  var desert = Desert(7)
  var watches = List.filled_by(128, k => Watch(desert.colonies[position], k + 1, 0))
  var models = List.filled(128, List<Entry>()), scouts = 0
  var charts = List<Departure?>.filled(128, none)
  door = desert.colonies[position].home.at
  for now in 0..3 * clock.day_length {
    if now % 400 == 0 { _ = desert.scatter(door + aim) }
    if now % 700 == 500 { desert.hold(door + aim) }
    (before, hand) = (copy desert.colonies[position], desert.hand)
    desert.step()
    after = desert.colonies[position]
    for k, edit watch in watches {
      watch.note_tick(after, hand, now)
      for event in trip_events(before, after, k + 1, hand, now) {
        // The hand is still, so each press holds her once.
        is_told = event == :was_held
          and models[k].any(
            old_entry => old_entry.event == event and old_entry.tick >= (hand?.since else 0)
          )
        if not is_told { models[k].push(Entry { tick: now, event }) }
      }

      if outside(after, k + 1) is some(ant) and ant.water == 999 {
        entry = watch.diary.entries.last() else panic("her leaving was missed")
        expect entry.tick == now
        if entry.event == :left_as_scout {
          scouts += 1
        } else {
          expect entry.event is :left(count, threshold) and count >= threshold == ant.threshold
        }

        models[k].push(entry)
        charts[k] = Departure { readings: watch.readings, threshold: ant.threshold }
      }

      if now % 30 == 0 { expect watch.departure == charts[k] }
    }
  }

  expect scouts == 18 and models.any(model => model.size > 50)
  for k, model in models {
    diary = watches[k].diary
    expect diary.entries == model[max(model.size - 50, 0)..]
    expect diary.trips == model.count(entry => entry.event is :came_home(_, _))
    expect diary.spent
      == model.sum(entry => if entry.event is :came_home(_, spent) { spent } else { 0 })
  }

  expect watches.sum(watch => watch.diary.seeds) == desert.colonies[position].door.deliveries
  expect models.any(model => model.any(entry => entry.event == :was_held))
}
