import ./art/doorway { gauge_end }
import ./watching/diary { Entry }

fn new_session() -> Session { Session(1, 800, 500) }

fn play(edit session: Session, seconds: Int, pace: Pace = :normal) {
  for _ in 0..seconds * 16 { session.advance(1.0 / 16, pace) }
}

test "the pace sets how many ticks two seconds have" {
  (pace, ticks) = each((Pace.paused, 0), (Pace.slow, 15), (Pace.normal, 60), (Pace.fast, 240))
  var session = new_session()
  play(edit session, 2, pace: pace)
  expect session.desert.now == head_start + ticks
}

test "an hour in a hidden tab isn't made up for" {
  var session = new_session()
  session.advance(3600, :normal)
  expect session.desert.now == head_start + 3
}

test "a skip stops just at the next dawn, even while paused" {
  var session = new_session()
  session.obey(:skip_to_dawn)
  play(edit session, 6, pace: :paused)
  expect session.desert.now == clock.day_length
}

fn tap(edit session: Session, at: Vec2) { session.obey(:tap(Spot(F64(at.x), F64(at.y)) / 2)) }

test "a tap on a mound flies there, and one beside it scatters seeds" {
  var session = new_session()
  (nest, supplied) = (session.desert.colonies[5].home.at, session.desert.tally().supplied)
  tap(edit session, nest + Vec2 { x: 35, y: 0 })
  expect session.visited is none and session.desert.tally().supplied == supplied + 60

  tap(edit session, nest + Vec2 { x: 25, y: 0 })
  play(edit session, 3, pace: :paused)
  expect session.visited == 5 and session.desert.tally().supplied == supplied + 60
  expect (session.camera.view().size.y - 230).abs() < 1

  session.obey(:leave_nest)
  play(edit session, 3, pace: :paused)
  expect session.visited is none and session.camera.view().size.y > 999
}

test "Escape zooms out until the desert fills the window, which may not show every door" {
  (width, height, doors) = each((390.0, 800.0, 7), (1280.0, 800.0, 30))
  var session = Session(7, width, height)
  session.obey(:leave_nest)
  play(edit session, 3, pace: :paused)
  spots = session.desert.colonies.map(nest => session.camera.spot_of(nest.home.at))
  expect spots.count(spot => 0 <= spot.x <= width and 0 <= spot.y <= height) == doors
}

test "a visit reaches its nest even if the window changes size on the way" {
  var session = new_session()
  session.obey(:visit_next(1))
  session.advance(0.05, :paused)
  session.resize(800, 520)
  play(edit session, 3, pace: :paused)
  expect (session.camera.middle() - session.desert.colonies[0].home.at).length() < 1
}

test "visits go round all the nests, either way" {
  var session = new_session(), seen = List<Size?>()
  for step in [1, -1, -1, 1, 1] {
    session.obey(:visit_next(step))
    seen.push(session.visited)
  }

  expect seen == [0, 29, 28, 29, 0]
}

test "the hold key takes hold, lets go, and takes hold afresh once the ants have pushed past" {
  var session = new_session()
  session.obey(:toggle_hold_in_middle)
  expect session.desert.hand?.at == land.size / 2
  session.obey(:toggle_hold_in_middle)
  expect session.desert.hand is none

  session.obey(:toggle_hold_in_middle)
  play(edit session, 11)
  session.obey(:toggle_hold_in_middle)
  expect session.desert.hand?.since == session.desert.now
}

test "the viewer is told when no ant is out to find their seeds, and only then" {
  var session = new_session()
  play(edit session, 30)
  ants = session.desert.colonies.flat_map(nest => nest.outside)
  var told = 0
  for k in 0..17 * 11 {
    at = Vec2 { x: F32(k % 17), y: F32(k / 17) } * 100
    nearby = session.desert.colonies.filter(nest => (nest.home.at - at).length() <= 170)
    is_lonely = nearby.all(nest => nest.outside.is_empty())
      and ants.all(ant => ant.walk.distance_to(at) > 120)
    session.scatter(at)
    expect (session.take_notice() == :nobody_is_out) == is_lonely
    if is_lonely { told += 1 }
  }

  expect told > 0
}

test "wherever seeds are thrown, the offer goes by where they really land" {
  set_time_limit(120s)
  var session = new_session(), told = 0, untold = 0
  play(edit session, 30)
  nests = session.desert.colonies.filter(nest => not nest.outside.is_empty())
  ants = nests.flat_map(nest => nest.outside)
  for k in 0..25 * 19 {
    session.scatter(Vec2 { x: F32(k % 25 - 4), y: F32(k / 25 - 4) } * 100)
    seeds = session.desert.ground.squares.flat_map(
      square => square.filter(seed => seed.handful_number == k + 1).map(seed => seed.at)
    )
    in_reach = seeds.count(
      at => nests.any(nest => (nest.home.at - at).length() <= 170)
        or ants.any(ant => ant.walk.distance_to(at) <= 120)
    )

    // A handful that's partly within reach may go either way.
    if session.take_notice() == :nobody_is_out {
      expect in_reach < 60
      told += 1
    } else {
      expect in_reach > 0
      untold += 1
    }

    session.obey(:take_back)
    expect session.take_notice() == :took_back(60)
  }

  expect told > 10 and untold > 10
}

test "seeds that land on an ant who's far from any nest aren't said to be waiting for scouts" {
  var session = new_session()
  play(edit session, 30)
  nests = copy session.desert.colonies
  rover = nests
      .flat_map(nest => nest.outside)
      .first_where(ant => nests.all(nest => ant.walk.distance_to(nest.home.at) > 170))
    else panic("no ant is far from home")
  session.scatter(rover.walk.at)
  expect session.take_notice() is none
}

test "all day long, no place is called deserted while an ant is within a few seconds' walk" {
  var session = new_session(), deserted = 0
  places = List.filled_by(17 * 11, k => Vec2 { x: F32(k % 17), y: F32(k / 17) } * 100)
  for _ in 0..16 {
    play(edit session, 5)
    ants = session.desert.colonies.flat_map(nest => nest.outside)
    for at in places.filter(place => session.is_deserted(place)) {
      expect ants.count(ant => ant.walk.distance_to(at) <= 120) == 0
      deserted += 1
    }
  }

  expect deserted > 50
}

test "at dawn the scouts are on their way, so the viewer isn't offered a skip" {
  var session = new_session()
  session.obey(:skip_to_dawn)
  play(edit session, 6, pace: :paused)
  stalled = session.desert.colonies.filter(nest => nest.outside.is_empty())
  expect stalled.size > 1
  for nest in stalled {
    session.scatter(nest.home.at)
    expect session.take_notice() is none
  }
}

// ## The visited door

// If this changes, so must the least clearing in style.css and in test/support/faults.js.
expect 0.226 < 2 * F64(gauge_end) / visiting_span < 0.227

const upright = Rect { x: 8, y: 296, width: 304, height: 78 }
const sideways = Rect { x: 8, y: 8, width: 256, height: 143 }

// A session on a small phone, whose camera has reached the nest that's nearest to a corner.
fn visiting_in_corner() -> Session {
  var session = Session(7, 320, 568)
  session.set_clearing(upright)
  session.visit(5)
  play(edit session, 3, pace: :paused)
  session
}

fn shows_door(session: Session) -> Bool {
  (door, some(room)) =
    (session.desert.colonies[5].home.at, session.camera.clearing) else return false
  [door - gauge_end, door + gauge_end].all(corner => {
    Spot { x, y } = session.camera.spot_of(corner)
    room.x < x < room.x + room.width and room.y < y < room.y + room.height
  })
}

test "turning the phone keeps a visited door clear, unless the viewer has moved away from it" {
  var session = visiting_in_corner()
  (order, goes_on) = each(
    (Order.zoom_in_middle(1.2), true),
    (Order.move(Motion { x: 150, y: 330, dx: 3, scale: 1.3, pointer_count: 2 }), true),
    (Order.move(Motion { x: 150, y: 330, dx: 3, pointer_count: 1 }), false),
    (Order.move(Motion { x: 9, y: 9, scale: 2 }), false),
  )
  session.obey(order)
  zoomed = session.camera.view()
  play(edit session, 3, pace: :paused)
  if goes_on {
    expect zoomed.size.x < 200 and session.camera.view() == zoomed
  }

  session.resize(568, 320)
  session.set_clearing(sideways)
  play(edit session, 3, pace: :paused)
  expect shows_door(session) == goes_on
}

test "the door stays clear when an ant who's inside is followed and then washed off" {
  var session = visiting_in_corner()
  session.obey(:follow_an_ant)
  play(edit session, 3, pace: :paused)
  session.obey(:wash_off(session.paints.ants[0].name()))
  play(edit session, 3, pace: :paused)
  expect shows_door(session)
}

// ## Painted ants

fn paint_three(edit session: Session) {
  for _ in 0..3 {
    session.obey(:visit_next(7))
    session.obey(:follow_an_ant)
  }
}

test "following an ant with no nest visited goes to the one nearest the middle" {
  var session = new_session()
  session.obey(:move(Motion { x: 0, y: 0, scale: 3 }))
  session.obey(:follow_an_ant)
  distances = session.desert.colonies.map(nest => (nest.home.at - land.size / 6).length())
  expect session.visited == distances.find(distances.min() else 0)
  expect session.followed()?.nest == session.visited
}

test "a fourth ant is refused with a notice, and nothing else changes" {
  var session = new_session()
  paint_three(edit session)
  if each(true, false) { session.obey(:leave_nest) }
  before = copy session
  session.obey(each(Order.follow_an_ant, Order.follow(Name { nest: 1, number: 1 })))
  expect session.take_notice() == :no_paint_left
  expect (session.visited, session.followed(), session.camera)
    == (before.visited, before.followed(), before.camera)
  expect session.paints.ants.map(ant => ant.name()) == before.paints.ants.map(ant => ant.name())
}

test "an ant who's washed off and painted again has an empty diary" {
  var session = new_session()
  session.obey(:follow_an_ant)
  her = session.followed() else panic("nobody is followed")
  play(edit session, 20)
  expect session.paints.ants[0].watch.diary.trips > 0

  session.obey(:wash_off(her))
  expect session.followed() is none and session.paints.ants.is_empty()
  session.obey(:follow(her))
  diary = session.paints.ants[0].watch.diary
  expect diary.entries.is_empty() and (diary.trips, diary.seeds, diary.spent) == (0, 0, 0)
}

fn diaries(session: Session) -> List<(List<Entry>, Int, Int, Int)> {
  session.paints.ants
    .map(ant => ant.watch.diary)
    .map(it => (it.entries, Int(it.trips), Int(it.seeds), Int(it.spent)))
}

test "the diaries at the dawn of day 4 are the same at quarter speed as after skipping" {
  set_time_limit(300s)
  var slow = new_session()
  paint_three(edit slow)
  var skipping = copy slow
  skipping.obey(:leave_nest)
  while slow.desert.now < 3 * clock.day_length { slow.advance(1.0 / 60, :slow) }
  for _ in 0..3 {
    skipping.obey(:skip_to_dawn)
    play(edit skipping, 6, pace: :paused)
  }

  expect slow.desert.now == skipping.desert.now and diaries(slow) == diaries(skipping)
  expect diaries(slow).all(it => it.1 > 0)
}

test "the same seeds and holds give the same desert, whoever is painted or followed" {
  set_time_limit(300s)
  var plain = new_session(), watched = new_session()
  for k in 0..8 {
    watched.obey(:visit_next(3))
    watched.obey(:follow_an_ant)
    if k % 3 == 2 { watched.obey(:wash_off(watched.paints.ants[0].name())) }
    door = watched.desert.colonies[watched.visited else 0].home.at
    plain.scatter(door + 50)
    watched.scatter(door + 50)
    plain.toggle_hold(door)
    watched.toggle_hold(door)
    play(edit plain, 4)
    play(edit watched, 4)
  }

  expect desert.fingerprint(watched.desert) == desert.fingerprint(plain.desert)
}

// ## Following

const clearing = Rect { x: 8, y: 280, width: 374, height: 290 }

// A session on a phone, whose camera has reached an ant of the nest that's nearest to a corner.
fn following_in_corner() -> Session {
  var session = Session(7, 390, 800)
  session.set_clearing(clearing)
  session.visit(5)
  session.obey(:follow_an_ant)
  play(edit session, 2)
  session
}

fn is_clear(session: Session) -> Bool {
  Spot { x, y } = session.camera.spot_of(session.followed_place() else return false)
  clearing.x + 70 < x < clearing.x + clearing.width - 70
    and clearing.y + 70 < y < clearing.y + clearing.height - 70
}

test "she stays in the clearing at any zoom and pace, and through a skip" {
  set_time_limit(120s)
  var session = following_in_corner()
  session.obey(:move(Motion { x: 5, y: 5, scale: each(0.0, 1.0, 100.0) }))
  size = session.camera.view().size
  for frame in 0..300 {
    if frame == 200 { session.obey(:skip_to_dawn) }
    session.advance(0.1, if frame < 100 { :normal } else { :fast })
    expect is_clear(session) and (session.camera.view().size - size).length() < 0.01
  }

  expect session.paints.ants[0].watch.diary.trips > 0
}

test "a pan, Escape or another nest stops following, and a zoom, a pinch or her own nest doesn't" {
  (order, goes_on) = each(
    (Order.move(Motion { x: 9, y: 9, dx: 3, pointer_count: 1 }), false),
    (Order.move(Motion { x: 9, y: 9, dy: 80 }), false),
    (Order.leave_nest, false),
    (Order.visit_next(1), false),
    (Order.move(Motion { x: 9, y: 9, scale: 2 }), true),
    (Order.move(Motion { x: 9, y: 9, dx: 30, scale: 0.9, pointer_count: 2 }), true),
    (Order.visit_next(0), true),
  )
  var session = following_in_corner()
  her = session.paints.ants[0].name()
  session.obey(order)
  play(edit session, 2)
  expect (session.followed() == her) == goes_on and is_clear(session) == goes_on

  session.obey(:follow(her))
  play(edit session, 2)
  expect is_clear(session) and session.visited == 5 and session.paints.ants.size == 1
}

test "a pan from past the desert's edge doesn't jump, and the camera then glides back" {
  var session = following_in_corner()
  session.obey(:move(Motion { x: 5, y: 5, scale: 0 }))
  play(edit session, 2, pace: :paused)
  top = session.camera.view().top_left.y
  session.obey(:move(Motion { x: 9, y: 9, dx: 3, pointer_count: 1 }))
  expect top < -100 and session.camera.view().top_left.y == top
  play(edit session, 3, pace: :paused)
  expect session.camera.view().top_left.y.abs() < 0.01
}

test "the camera and the hand stand still through a hold, which is one line in her diary" {
  var session = following_in_corner()
  her = session.paints.ants[0].name()
  while session.desert.colonies[5].forager(her.number)?.has_seed != true {
    session.advance(0.1, :normal)
  }

  spot = session.camera.spot_of(session.followed_place() else panic("nobody is followed"))
  session.obey(each(Order.hold(spot), Order.toggle_hold_in_middle))
  (view, hand) = (session.camera.view(), session.desert.hand)
  play(edit session, 5)
  expect session.camera.view() == view and session.desert.hand == hand
  expect session.paints.ants[0].watch.diary.entries.count(entry => entry.event == :was_held) == 1

  session.obey(:let_go)
  play(edit session, 2)
  expect session.camera.view() != view and is_clear(session)
}

// ## Taking back

test "taking back works at any pace, and leaves the camera, the hand and the followed ant alone" {
  var session = Session(7, 390, 800)
  for order in [Order.scatter_in_middle, :follow_an_ant, :toggle_hold_in_middle] {
    session.obey(order)
  }

  // Even at the fastest, the seeds are still in the air, where no ant can get one.
  session.advance(0.05, each(Pace.paused, Pace.slow, Pace.normal, Pace.fast))
  before = copy session
  session.obey(:take_back)
  expect session.take_notice() == :took_back(60)
  expect session.desert.tally().supplied == before.desert.tally().supplied - 60
  expect session.camera == before.camera
  expect session.desert.hand is not none and session.desert.hand == before.desert.hand
  expect session.followed() is not none and session.followed() == before.followed()

  session.obey(:take_back)
  expect session.take_notice() is none
}

test "a click on the heap beside a shrub is taken back, and the heap is left as it was" {
  var session = Session(7, 800, 500)
  before = copy session.desert
  heaps = before.shrubs.filter_map(shrub => before.ground.heap_near(shrub.at))
  tap(edit session, heaps[0])
  expect session.desert.ground.size == before.ground.size + 60
  session.obey(:take_back)
  expect session.desert.ground.squares == before.ground.squares
}
