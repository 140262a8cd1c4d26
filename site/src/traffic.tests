fn run(edit desert: Desert, edit traffic: Traffic, ticks: Int) {
  for _ in 0..ticks {
    hand = desert.hand
    desert.step()
    traffic.note_tick(desert, hand)
  }
}

test "it keeps the latest eighty seconds, oldest first" {
  var desert = Desert(1), traffic = Traffic(), seen = List<Sample>()
  for _ in 0..85 {
    before = copy desert.colonies[4]
    run(edit desert, edit traffic, 30)
    nest = desert.colonies[4]
    seen.push(Sample {
      outside: nest.outside.size,
      loaded_returns: nest.door.deliveries - before.door.deliveries,
      departures: nest.trips() - before.trips(),
    })
  }

  expect traffic.at_nest(4) == seen[5..] and seen.any(sample => sample.loaded_returns > 0)
}

test "a hold over a doorway shades each second that it touches, and stops that nest's returns" {
  var desert = Desert(7), traffic = Traffic()
  run(edit desert, edit traffic, 27 * 30 + 29)
  desert.hold(desert.colonies[0].home.at)
  run(edit desert, edit traffic, 4 * 30 + 2)
  desert.let_go()
  run(edit desert, edit traffic, 59)

  samples = traffic.at_nest(0)[26..]
  expect samples.map(sample => sample.was_held)
    == [false, true, true, true, true, true, true, false]
  expect samples.map(sample => sample.loaded_returns == 0)
    == [false, false, true, true, true, true, false, false]
  expect traffic.at_nest(1).all(sample => not sample.was_held)
}
