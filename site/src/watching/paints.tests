fn numbers(paints: Paints) -> List<Int> { paints.ants.map(ant => ant.watch.number) }

test "the ant who lacks least is painted first, a fourth is refused, and washing frees a color" {
  doorway = [
    Ant { number: 77, threshold: 2000, count: 1000 },
    Ant { number: 40, threshold: 1300, count: 500 },
    Ant { number: 9, threshold: 1700, count: 900 },
  ]
  var paints = Paints(), desert = Desert(1)
  for _ in 0..3 {
    expect paints.paint(paints.next_to_paint(4, doorway), desert)
  }

  expect numbers(paints) == [9, 40, 77]
    and paints.ants.map(ant => ant.color) == [:pink, :green, :blue]
  expect not paints.paint(paints.next_to_paint(4, doorway), desert)
  expect paints.paint(Name { nest: 4, number: 9 }, desert) and numbers(paints) == [9, 40, 77]

  paints.wash_off(Name { nest: 4, number: 40 })
  expect paints.paint(paints.next_to_paint(4, doorway), desert)
  expect numbers(paints) == [9, 77, 40] and paints.ants[2].color == :green
}

test "with nobody unpainted in the doorway, it takes the nest's lowest unpainted number" {
  var paints = Paints(), desert = Desert(1)
  expect paints.paint(Name { nest: 4, number: 1 }, desert)
  expect paints.paint(Name { nest: 5, number: 2 }, desert)
  expect paints.next_to_paint(4, []) == Name { nest: 4, number: 2 }
  expect paints.next_to_paint(5, [Ant { number: 2, threshold: 2000 }])
    == Name { nest: 5, number: 1 }
}

test "ready ants in a dry nest lack nothing, so the lowest number goes first" {
  doorway = [
    Ant { number: 8, threshold: 1200, count: 3000 },
    Ant { number: 5, threshold: 1200, count: 1200 },
  ]
  expect Paints().next_to_paint(0, doorway).number == 5
}
