fn ground_with(places: [Vec2], landed: Int = 0) -> Ground {
  var ground = Ground()
  for at in places { ground.put(Seed { at, from: at, landed }) }
  ground
}

test "the nearest seed is found, and one across the desert isn't" {
  ground = ground_with([vec2(101, 101), vec2(112, 110), vec2(118, 118), vec2(900, 500)])
  expect ground.nearest(vec2(110, 110), 0) == vec2(112, 110)
  expect ground.nearest(vec2(500, 900), 0) is none
}

test "a seed can't be found while it's still in the air" {
  ground = ground_with([vec2(50, 50)], landed: 10)
  expect ground.nearest(vec2(50, 50), 9) is none
  expect ground.nearest(vec2(50, 50), 10) == vec2(50, 50)
}

test "a seed can be picked up just once, even in the desert's corners" {
  at = each(vec2(0, 0), vec2(800, 500), land.size)
  var ground = ground_with([at, vec2(801, 501)])
  expect ground.pick_up(at) and not ground.pick_up(at)
  expect ground.size == 1 and ground.nearest(vec2(800, 500), 0) == vec2(801, 501)
}

test "a heap of six is smelled from two squares away, but not from three, and five isn't a heap" {
  heap = ground_with(List.filled(6, vec2(110, 110)))
  expect heap.heap_near(vec2(155, 65)) == vec2(110, 110)
  expect heap.heap_near(vec2(165, 110)) is none
  expect ground_with(List.filled(5, vec2(110, 110))).heap_near(vec2(110, 110)) is none
}
