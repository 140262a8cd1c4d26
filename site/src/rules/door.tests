fn door_of(threshold: Threshold, ants: Size = 12) -> Door { Door(List.filled(ants, threshold)) }

pub fn door_with(waiting: List<Ant>) -> Door { Door { waiting } }

fn counts(door: Door) -> List<Size> { door.waiting.map(ant => ant.count) }

// How many ants leave when twenty come home, with `gap` ticks between each and the next.
fn departures(gap: Size, has_seed: Bool) -> Size {
  var door = door_of(1800, ants: 60)
  for k in 0..20 {
    door.admit(61 + k, 1800, 0, has_seed)
    for place in 0..doorway_size { _ = door.release(place) }
    for _ in 0..gap { door.fade() }
  }

  door.recruits
}

test "a loaded ant meets the five nearest in the doorway, and nobody below ground" {
  var door = door_of(2000, ants: 9)
  door.admit(10, 2000, 7, true)
  expect counts(door) == [1000, 1000, 0, 0, 0, 1000, 1000, 1000, 0, 0]
}

test "a count halves in about three seconds, and is gone in twenty" {
  var door = door_of(2000)
  door.admit(13, 2000, 0, true)
  for _ in 0..90 { door.fade() }
  expect 450 < door.waiting[0].count < 550
  for _ in 90..600 { door.fade() }
  expect door.waiting[0].count == 0
}

test "the same meetings send ants out if they come quickly, and nobody if they come slowly" {
  expect departures(10, true) == 50
  expect departures(150, true) == 0
}

test "a rush of empty-handed ants sends nobody out" { expect departures(0, false) == 0 }

test "a count that's exactly the threshold is enough, and one just short isn't" {
  var door = Door([2000, 2001])
  for k in 0..2 { door.admit(3 + k, 3000, 0, true) }
  expect door.release(1) is none
  expect door.release(0) == Ant { number: 1, threshold: 2000, count: 2000 }
}

test "six scouts leave each dawn, and none later in the day" {
  var door = door_of(2000, ants: 40), left_at = List<Int>()
  for now in 297..2 * clock.day_length {
    if door.send_scout(now) is not none { left_at.push(now) }
  }

  expect left_at == [297, 298, 299, 2400, 2401, 2402, 2403, 2404, 2405]
}

test "an empty nest sends nobody" {
  var door = door_of(2000, ants: 0)
  expect door.send_scout(0) is none and door.release(0) is none
}
