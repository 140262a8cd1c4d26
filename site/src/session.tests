fn new_session() -> Session { Session(1, Camera(800, 500)) }

fn play(edit session: Session, seconds: Int, pace: Pace = :normal) {
  for _ in 0..seconds * 16 { session.advance(1.0 / 16, pace) }
}

test "the pace sets how many ticks two seconds have" {
  (pace, ticks) = each((Pace.paused, 0), (Pace.slow, 15), (Pace.normal, 60), (Pace.fast, 240))
  var session = new_session()
  play(edit session, 2, pace: pace)
  expect session.desert.now == head_start + ticks
}

test "an hour in a hidden tab isn't made up for" {
  var session = new_session()
  session.advance(3600, :normal)
  expect session.desert.now == head_start + 3
}

test "a skip stops just at the next dawn, even while paused" {
  var session = new_session()
  session.obey(:skip_to_dawn)
  play(edit session, 6, pace: :paused)
  expect session.desert.now == clock.day_length
}

fn tap(edit session: Session, at: Vec2) {
  session.obey(:tap(Spot { x: F64(at.x) / 2, y: F64(at.y) / 2 }))
}

test "a tap on a mound flies there, and one beside it scatters seeds" {
  var session = new_session()
  (nest, supplied) = (session.desert.colonies[5].home.at, session.desert.tally().supplied)
  tap(edit session, nest + Vec2 { x: 35, y: 0 })
  expect session.visited is none and session.desert.tally().supplied == supplied + 60

  tap(edit session, nest + Vec2 { x: 25, y: 0 })
  play(edit session, 3, pace: :paused)
  expect session.visited == 5 and session.desert.tally().supplied == supplied + 60
  expect (session.camera.view().size.y - 230).abs() < 1

  session.obey(:leave_nest)
  play(edit session, 3, pace: :paused)
  expect session.visited is none and session.camera.view().size.y > 999
}

test "a visit reaches its nest even if the window changes size on the way" {
  var session = new_session()
  session.obey(:visit_next(1))
  session.advance(0.05, :paused)
  session.camera.resize(800, 520)
  play(edit session, 3, pace: :paused)
  expect (session.camera.middle() - session.desert.colonies[0].home.at).length() < 1
}

test "visits go round all the nests, either way" {
  var session = new_session(), seen = List<Size?>()
  for step in [1, -1, -1, 1, 1] {
    session.obey(:visit_next(step))
    seen.push(session.visited)
  }

  expect seen == [0, 29, 28, 29, 0]
}

test "the hold key takes hold, lets go, and takes hold afresh once the ants have pushed past" {
  var session = new_session()
  session.obey(:toggle_hold_in_middle)
  expect session.desert.hand?.at == land.size / 2
  session.obey(:toggle_hold_in_middle)
  expect session.desert.hand is none

  session.obey(:toggle_hold_in_middle)
  play(edit session, 11)
  session.obey(:toggle_hold_in_middle)
  expect session.desert.hand?.since == session.desert.now
}

test "the viewer is told when no ant is out to find their seeds, and only then" {
  var session = new_session()
  play(edit session, 30)
  ants = session.desert.colonies.flat_map(nest => nest.outside)
  var told = 0
  for k in 0..17 * 11 {
    at = Vec2 { x: F32(k % 17), y: F32(k / 17) } * 100
    nearby = session.desert.colonies.filter(nest => (nest.home.at - at).length() <= 170)
    is_lonely = nearby.all(nest => nest.outside.is_empty())
      and ants.all(ant => ant.walk.distance_to(at) > 120)
    session.scatter(at)
    expect (session.take_notice() == :nobody_is_out) == is_lonely
    if is_lonely { told += 1 }
  }

  expect told > 0
}

test "seeds that land on an ant who's far from any nest aren't said to be waiting for scouts" {
  var session = new_session()
  play(edit session, 30)
  nests = copy session.desert.colonies
  rover = nests
      .flat_map(nest => nest.outside)
      .first_where(ant => nests.all(nest => ant.walk.distance_to(nest.home.at) > 170))
    else panic("no ant is far from home")
  session.scatter(rover.walk.at)
  expect session.take_notice() is none
}

test "all day long, no place is called deserted while an ant is within a few seconds' walk" {
  var session = new_session(), deserted = 0
  places = List.filled_by(17 * 11, k => Vec2 { x: F32(k % 17), y: F32(k / 17) } * 100)
  for _ in 0..16 {
    play(edit session, 5)
    ants = session.desert.colonies.flat_map(nest => nest.outside)
    for at in places.filter(place => session.is_deserted(place)) {
      expect ants.count(ant => ant.walk.distance_to(at) <= 120) == 0
      deserted += 1
    }
  }

  expect deserted > 50
}

test "at dawn the scouts are on their way, so the viewer isn't offered a skip" {
  var session = new_session()
  session.obey(:skip_to_dawn)
  play(edit session, 6, pace: :paused)
  stalled = session.desert.colonies.filter(nest => nest.outside.is_empty())
  expect stalled.size > 1
  for nest in stalled {
    session.scatter(nest.home.at)
    expect session.take_notice() is none
  }
}
