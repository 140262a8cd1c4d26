import ../rules/colony { Plot }
import ../rules/hand { Hand }

test "just as many sisters step up before her as she's told" {
  var plot = Plot(0)
  expect Doing.of(plot.colony, 124) == :below_ground(4)
  expect Doing.of(plot.colony, 8) is :in_doorway(_)
    and Doing.of(plot.colony, 9) == :below_ground(119)

  while Doing.of(plot.colony, 124) is :below_ground(ahead) {
    expect ahead == 4 - plot.colony.trips()
    plot.tick()
  }

  expect plot.colony.trips() == 5 and Doing.of(plot.colony, 124) is :in_doorway(_)
}

test "a scout's chores follow her trip, with a seed or without" {
  (seeds, expected) = each(
    (2000, [Chore.setting_out, :fetching, :carrying, :held_loaded]),
    (0, [Chore.setting_out, :searching, :returning, :held_empty]),
  )
  var plot = Plot(seeds), chores = List<Chore>()
  while chores.size < 4 {
    plot.tick(hand: Hand { at: plot.colony.home.at, since: plot.now })
    if Doing.of(plot.colony, 1) is :outside(chore, water) {
      expect water == plot.colony.forager(1)?.water
      if not chores.has(chore) { chores.push(chore) }
    }
  }

  expect chores == expected
}
