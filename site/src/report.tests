import shading { vec2 }
import ./rules/colony { Plot }
import ./rules/desert { Desert }
import ./rules/forager { Forager }
import ./rules/hand { Hand }
import ./rules/walk { Walk }

test "a nest's mood follows it from stalled, through scouting and feeding, to being held up" {
  var desert = Desert(1), moods = List<Mood>()
  for _ in 0..4 { _ = desert.scatter(desert.colonies[0].home.at + 50) }
  for tick in 0..900 {
    if tick == 750 { desert.hold(desert.colonies[0].home.at) }
    mood = mood_of(desert.colonies[0])
    if not moods.has(mood) { moods.push(mood) }
    desert.step()
  }

  expect moods == [:stalled, :waiting, :fed, :held]
}

test "a nest is called dry just when it can't pay for a trip" {
  var desert = Desert(1), dry_ticks = 0
  for _ in 0..clock.day_length {
    desert.step()
    for nest in desert.colonies {
      expect (mood_of(nest) == :dry) == (nest.water < 1000)
      if nest.water < 1000 { dry_ticks += 1 }
    }
  }

  expect dry_ticks > 0
}

test "an ant who's stopped on the doorstep is held on her card a tick before her nest says so" {
  var plot = Plot(0)
  (door, way) = (plot.colony.home.at, vec2(5, 3))
  plot.heap(door + way, 1)
  walk = Walk(door, way.normalize_or_zero(), edit plot.dice)
  plot.set_ants([], outside: [Forager(1, 1500, walk, door + way)])

  hand = Hand { at: door, since: plot.now }
  while plot.colony.carried() == 0 { plot.tick(hand: hand) }
  for mood in [Mood.fed, :held] {
    expect Doing.of(plot.colony, 1) is :outside(:held_loaded, _) and mood_of(plot.colony) == mood
    plot.tick(hand: hand)
  }
}
