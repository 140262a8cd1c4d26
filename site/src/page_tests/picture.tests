// What the GPU draws, read back a pixel at a time.
import shading { Vec2, direction, vec2 }
import test_tabs { BoundingBox, TestColor, css, wait }
import ../art/doorway
import ../rules/colony { Colony }
import ../rules/desert { Desert }
import ../rules/door { Number }
import ../rules/forager { Forager }
import ../rules/meadow { Species }
import ../rules/wind
import ../session { Session }
import ../spot { Spot }
import ../watching/paints { Color }
import ./viewer { Viewer, canvas, frames_per_second, take_back }

with test_tabs

fn is_dark(color: TestColor) -> Bool { color.r < 145 and color.g < 70 and color.b < 70 }

fn is_sand(color: TestColor) -> Bool { 240 > color.r > 150 and 200 > color.g > color.b > 60 }

fn is_ivory(color: TestColor) -> Bool { color.r > 220 and color.g > 210 and color.b > 160 }

fn is_gold(color: TestColor) -> Bool { color.r > 235 and color.g > 190 and color.b < 190 }

fn is_blue(color: TestColor) -> Bool { color.b > 170 and color.g > 150 and color.r < 130 }

test "each nest has a dark door in the sand, which is still there after the GPU was lost" {
  set_time_limit(300s)
  viewer = Viewer.with_gpu()
  viewer.draw()
  nests = viewer.twin.desert.colonies.map(nest => nest.home.at)
  expect nests.count(nest => is_dark(viewer.color_at(nest))) >= 28
  expect is_sand(viewer.color_at(vec2(800, 6)))

  viewer.tab.lose_gpu(missing_for: 0s)
  wait(3s)
  viewer.draw()
  expect is_dark(viewer.color_at(nests[16])) and is_sand(viewer.color_at(vec2(800, 6)))
}

test "the wheel zooms in, and dragging brings a far nest to the middle" {
  set_time_limit(300s)
  var viewer = Viewer.with_gpu()
  viewer.zoom_in_on(viewer.twin.desert.colonies[8].home.at)
  expect is_dark(viewer.tab.color_at(canvas, 400, 250))
    and is_dark(viewer.tab.color_at(canvas, 370, 250))
}

// Whether a place is near the middle, with no other ant, seed or flower to get in the way.
fn is_in_the_open(at: Vec2, desert: Desert) -> Bool {
  ants = desert.colonies.sum(nest => nest.outside.count(ant => (ant.walk.at - at).length() < 16))
  seeds = desert.ground.squares.sum(square => square.count(seed => (seed.at - at).length() < 12))
  (at - vec2(800, 500)).length() < 300
    and ants + seeds == 1
    and desert.colonies.all(nest => (nest.home.at - at).length() > 60)
    and desert.shrubs.all(shrub => (shrub.at - at).length() > 70)
}

fn lone_ant(desert: Desert, has_seed: Bool) -> Forager {
  ants = desert.colonies.flat_map(nest => nest.outside)
  ants.first_where(
    ant => ant.has_seed == has_seed and ant.water > 600 and is_in_the_open(ant.walk.at, desert)
  ) else panic("no ant is alone")
}

test "an ant is drawn where she is, with her water, and with a seed only if she has one" {
  set_time_limit(300s)
  var viewer = Viewer.with_gpu()
  for has_seed in [true, false] {
    walk = lone_ant(viewer.twin.desert, has_seed).walk
    viewer.zoom_in_on(walk.before)
    expect is_dark(viewer.color_at(walk.before - walk.heading * 4.4))
    expect is_blue(viewer.color_at(walk.before - walk.heading * 3))
    expect is_gold(viewer.color_at(walk.before + walk.heading * 5.2)) == has_seed
    expect is_sand(viewer.color_at(walk.before - walk.heading * 9))
  }
}

test "a loose seed is drawn where it lies" {
  set_time_limit(300s)
  var viewer = Viewer.with_gpu()
  seeds = viewer.twin.desert.ground.squares.flat_map(square => square)
  seed = seeds.first_where(
    seed => seed.landed < viewer.twin.desert.now and is_in_the_open(seed.at, viewer.twin.desert)
  ) else panic("no seed is alone")
  viewer.zoom_in_on(seed.at)
  expect is_ivory(viewer.color_at(seed.at)) and is_sand(viewer.color_at(seed.at + vec2(6, 0)))
}

test "a dropped seed is drawn on the rim while it waits to sprout" {
  set_time_limit(300s)
  var viewer = Viewer.with_gpu()
  desert = viewer.twin.desert
  ants = desert.colonies.flat_map(nest => nest.outside)
  clear = desert.meadow.seeds.filter(
    seed => ants.all(ant => ant.walk.distance_to(seed.at) > 10)
      and desert.meadow.flowers.all(flower => (flower.at - seed.at).length() > 6)
  )
  seed = clear.min_by(other => (other.at - vec2(800, 500)).length()) else panic("no seed is clear")
  viewer.zoom_in_on(seed.at)
  expect is_ivory(viewer.color_at(seed.at))
}

// The places in a doorway whose ants have counted something, and that no forager or spark is in
// front of.
fn clear_places(nest: Colony, session: Session) -> List<Int> {
  var places = List<Int>()
  for place, ant in nest.door.doorway() {
    wedge = nest.home.at + colony.facing(place) * 18
    is_clear = nest.outside.all(other => other.walk.distance_to(wedge) > 13)
    is_sparked =
      session.sparks.lit.any(spark => session.desert.colonies[spark.ant.nest].home == nest.home)
    if place <= 4 and ant.count > 400 and is_clear and not is_sparked { places.push(place) }
  }

  places
}

test "each ant in a doorway is drawn, with a wedge that's as long as her count" {
  set_time_limit(300s)
  var viewer = Viewer.with_gpu()
  nest =
    viewer.twin.desert.colonies.max_by(other => clear_places(other, viewer.twin).size) else return
  viewer.zoom_in_on(nest.home.at + vec2(0, 12))

  expect clear_places(nest, viewer.twin).size >= 3
  for place in clear_places(nest, viewer.twin) {
    (ant, outward) = (nest.door.waiting[place], colony.facing(place))
    fill = min(F32(ant.count) / F32(ant.threshold), 1)
    tip = 16.2 + 9.8 * fill
    expect is_dark(viewer.color_at(nest.home.at + outward * (10.6 + 2 * fill)))
    expect viewer.color_at(nest.home.at + outward * (tip - 0.7)).r > 240
    expect viewer.color_at(nest.home.at + outward * (tip + 0.7)).r < 230
  }
}

// The average color of the ring around a nest.
fn ring_color(viewer: Viewer, species: Species) -> (Int, Int, Int) {
  nest = viewer.twin.desert.colonies.first_where(other => other.home.species == species)
    else panic("no such nest")
  colors = List.filled_by(16, k => viewer.color_at(nest.home.at + direction(F32(k) * 0.39) * 40))
  (colors.sum(c => Int(c.r)) / 16, colors.sum(c => Int(c.g)) / 16, colors.sum(c => Int(c.b)) / 16)
}

test "each nest wears a ring of its own flowers" {
  set_time_limit(300s)
  viewer = Viewer.with_gpu()
  viewer.draw()
  (lupine, poppy) = (ring_color(viewer, :lupine), ring_color(viewer, :poppy))
  expect lupine.2 > poppy.2 + 30 and poppy.0 > lupine.0 + 20
}

test "each shrub is green" {
  set_time_limit(300s)
  viewer = Viewer.with_gpu()
  viewer.draw()
  for shrub in viewer.twin.desert.shrubs[..6] {
    colors = List.filled_by(8, k => viewer.color_at(shrub.at + direction(F32(k)) * 5))
    expect colors.count(color => Int(color.g) > Int(color.r) - 20) >= 4
  }
}

// The place near the middle that's farthest from any nest, shrub or seed.
fn bare_place(desert: Desert) -> Vec2 {
  var taken = desert.ground.squares.flat_map(square => square).map(seed => seed.at)
  for nest in desert.colonies { taken.push(nest.home.at) }
  for shrub in desert.shrubs { taken.push(shrub.at) }
  places = List.filled_by(300, k => vec2(600 + F32(k % 20) * 20, 360 + F32(k / 20) * 20))
  places.max_by(at => taken.map(other => (other - at).length().to_int_clamped()).min() else 0)
    else panic("no places")
}

test "a click scatters seeds there, and none is drawn once they're taken back" {
  set_time_limit(300s)
  var viewer = Viewer.with_gpu()
  at = bare_place(viewer.twin.desert)
  viewer.click_at(viewer.aim_at(at))
  viewer.zoom_in_on(at)

  // The page is paused, so the handful hangs in the air, and is still bunched around the pointer.
  places = List.filled_by(12, k => at + direction(F32(k)) * (F32(k) / 2))
  expect places.count(place => is_ivory(viewer.color_at(place))) >= 3

  viewer.click(take_back)
  viewer.draw()
  after = places.map(place => viewer.color_at(place))
  var untouched = Viewer.with_gpu()
  untouched.zoom_in_on(at)
  expect after == places.map(place => untouched.color_at(place))
}

test "a press shades the ground for as long as it's held, and scatters nothing" {
  set_time_limit(300s)
  viewer = Viewer.with_gpu()
  at = bare_place(viewer.twin.desert)
  viewer.put_down(viewer.aim_at(at))
  wait(300ms)
  viewer.draw()
  expect viewer.color_at(at + vec2(0, 50)).r < 150 and is_sand(viewer.color_at(at + vec2(0, 76)))

  viewer.lift()
  viewer.draw()
  expect is_sand(viewer.color_at(at + vec2(0, 50))) and is_sand(viewer.color_at(at))
}

// How many of twenty places on the rim of a hand in the middle are paler than the sand beside them.
fn pale_places_on_rim(viewer: Viewer) -> Int {
  ways = List.filled_by(20, k => direction(F32(k - 10) * 0.02))
  ways.count(way => {
    (on, beside) = (vec2(800, 500) + way * 65, vec2(800, 500) + way * 66.5)
    viewer.color_at(on).b > viewer.color_at(beside).b + 30
  })
}

test "the hand's ring goes away when its time is up" {
  set_time_limit(300s)
  var viewer = Viewer.with_gpu()
  viewer.press("h")
  viewer.zoom_in_on(vec2(865, 500))
  expect pale_places_on_rim(viewer) > 15

  viewer.play(3s, pace: :fast)
  viewer.draw()
  expect pale_places_on_rim(viewer) < 5
}

test "well-worn trails are pale" {
  set_time_limit(300s)
  viewer = Viewer.with_gpu()
  viewer.draw()
  (wear, desert) = (viewer.twin.trails.wear, viewer.twin.desert)
  cells = List.filled_by(wear.size, k => (vec2(F32(k % 400), F32(k / 400)) * 4 + 2, wear[k]))
  worn = cells.filter(
    ((at, amount)) => amount > 12 and desert.colonies.all(nest => (nest.home.at - at).length() > 55)
  )
  colors = worn[..40].map(((at, _)) => viewer.color_at(at))
  expect colors.count(color => color.g > 170) > 20
}

test "a dust devil whirls where the wind drops its seeds" {
  set_time_limit(300s)
  viewer = Viewer.with_gpu()
  viewer.draw()
  devils = wind.devils(viewer.twin.ticks() / 30)
  devil = devils.max_by(other => (other.strength * 100).to_int_clamped()) else return
  colors = List.filled_by(20, k => viewer.color_at(devil.at + direction(F32(k)) * 13))
  expect colors.count(color => color.b > 140) > 10
}

test "the plus key zooms in" {
  set_time_limit(300s)
  viewer = Viewer.with_gpu()
  viewer.press("+")
  viewer.draw()
  doors = viewer.twin.desert.colonies.map(nest => nest.home.at)
  expect doors.count(door => is_dark(viewer.color_at(door))) < 10
}

test "the plus key still zooms in after a button has been pressed" {
  set_time_limit(300s)
  viewer = Viewer.with_gpu()
  viewer.click("Pause")
  viewer.press("+")
  viewer.draw()
  doors = viewer.twin.desert.colonies.map(nest => nest.home.at)
  expect doors.count(door => is_dark(viewer.color_at(door))) < 10
}

test "a visited nest comes to the middle, in a dashed ring, with beads for its water" {
  set_time_limit(300s)
  var viewer = Viewer.with_gpu()
  viewer.visit(1)
  viewer.rest_and_draw()

  nest = viewer.twin.desert.colonies[0]
  expect is_dark(viewer.tab.color_at(canvas, 400, 250))
  ring = List.filled_by(30, k => viewer.color_at(nest.home.at + direction(F32(k)) * 54))
  expect 6 < ring.count(color => color.b > 150) < 24

  beads =
    List.filled_by(24, k => viewer.color_at(nest.home.at + direction((F32(k) - 5.5) * 0.2618) * 30))
  full = nest.water * 24 / colony.water_capacity
  expect 3 < full < 23
  expect beads[..full].count(color => color.b > 190) > full * 2 / 3
  expect beads[full + 1..].count(is_blue) == 0
}

test "by night the sand is a deep blue, and carried seeds shine on it" {
  set_time_limit(300s)
  var viewer = Viewer.with_gpu()
  viewer.play(11s, pace: :fast)
  viewer.draw()

  sand = viewer.color_at(bare_place(viewer.twin.desert))
  expect sand.r < 80 and 130 > sand.b > 55 and sand.b > sand.r
  carriers = viewer.twin.desert.colonies.flat_map(nest => nest.outside).filter(ant => ant.has_seed)
  jaws = carriers[..40].map(ant => viewer.color_at(ant.walk.before + ant.walk.heading * 4.7))
  expect jaws.count(color => color.r > 150) > 20
}

// ## Painted ants

fn paint_in(seen: TestColor) -> Color? {
  if seen.r > 235 and seen.g < 110 and seen.b > 170 { return :pink }
  if seen.r < 150 and seen.g > 235 and seen.b < 90 { return :green }
  if seen.r < 90 and seen.g > 195 and seen.b > 235 { :blue } else { none }
}

// At how many of sixteen places on her ring the kth painted ant's own color is seen.
fn ring_of(viewer: Viewer, k: Int) -> Int {
  (ant, session) = (viewer.twin.paints.ants[k], viewer.twin)
  nest = session.desert.colonies[ant.nest]
  figure = doorway.figure_of(nest, ant.watch.number, F32(session.unspent), 0)
  point = session.camera.view().size.x / F32(session.camera.width)
  (at, least) = if figure is some(her) {
    (her.at, max(7.5, 10 * point))
  } else {
    (nest.home.at, max(19, 30 * point))
  }

  radius = least + F32(k) * 5 * point
  places = List.filled_by(16, turn => at + direction(F32(turn) * 0.44) * radius)
  places.count(place => paint_in(viewer.color_at(place)) == ant.color)
}

test "three ants of one doorway can be told apart, close up and from afar" {
  set_time_limit(300s)
  var viewer = Viewer.with_gpu()
  for _ in 0..3 { viewer.follow_an_ant() }
  viewer.rest_and_draw()
  for k in 0..3 { expect ring_of(viewer, k) > 8 }

  // From here the rings cross one another, and only the last is whole.
  viewer.press("escape")
  viewer.mirror(:leave_nest)
  viewer.rest_and_draw()
  expect ring_of(viewer, 0) >= 4 and ring_of(viewer, 1) >= 4 and ring_of(viewer, 2) == 16
}

test "while she's below ground, a dashed ring of her color lies round her door" {
  set_time_limit(300s)
  var viewer = Viewer.with_gpu()
  viewer.visit(6)
  viewer.follow_an_ant()
  viewer.play(4s, pace: :fast)
  viewer.rest_and_draw()
  expect viewer.tab.has_text(css(".doing"), "She's below ground") and 6 <= ring_of(viewer, 0) <= 12
}

// Lets the page and its twin run fast, and checks on each frame that nothing covers her.
fn hurry_in_view(edit viewer: Viewer, seconds: Int) {
  var replay = copy viewer
  viewer.play(1s * seconds, pace: :fast)
  (panels, clearing) = (viewer.panels(), viewer.box("#clearing"))
  for _ in 0..seconds * frames_per_second {
    replay.twin.advance(1.0 / frames_per_second, :fast)
    Spot { x, y } = replay.spot_of(replay.twin.followed_place() else panic("nobody is followed"))
    her = BoundingBox { x: x - 40, y: y - 40, width: 80, height: 80 }
    expect clearing.overlaps(BoundingBox { x, y, width: 1, height: 1 })
    expect panels.all(panel => not panel.overlaps(her))
  }
}

test "an ant of the nest nearest a corner stays in view, in her color, through a trip at night" {
  set_time_limit(600s)
  (width, height) = each((390, 800), (1280, 800))
  var viewer = Viewer.with_gpu(width: 1280, height: 800)

  // One slow frame puts both partway through a tick, where rounding can't put them out of step.
  viewer.play(1s / frames_per_second, pace: :slow)

  // Unless it's fed, this nest has stalled by nightfall.
  for _ in 0..12 { viewer.tap(Spot(1240, 80)) }

  viewer.resize(width, height)
  viewer.visit(6)
  viewer.play(9s, pace: :fast)
  for _ in 0..3 { viewer.follow_an_ant() }
  viewer.rest_and_draw()

  for seconds in [1, 2] {
    hurry_in_view(edit viewer, seconds)
    viewer.rest_and_draw()
    expect viewer.tab.is_visible("Day 1, night") and ring_of(viewer, 2) == 16
  }

  watch = viewer.twin.paints.ants[2].watch
  expect watch.diary.trips > 0
  expect viewer.card() == "Ant {watch.number} of Mallow nest 6"
}

// The ants of a nest who have lately met a loaded sister.
fn sparked(session: Session, nest: Size) -> List<Number> {
  session.sparks.lit.filter(spark => spark.ant.nest == nest).map(spark => spark.ant.number)
}

test "close up, the ants that a loaded sister has just passed are sparked, and the others aren't" {
  set_time_limit(300s)
  var viewer = Viewer.with_gpu()
  (nest, lit) = (copy viewer.twin.desert.colonies[1], sparked(viewer.twin, 1))
  viewer.zoom_in_on(nest.home.at + vec2(0, 5))

  // Those who left at the meeting have taken their sparks with them.
  expect lit.size == 5 and nest.outside.count(ant => lit.has(ant.number)) == 2
  for number in lit + nest.door.doorway().map(ant => ant.number) {
    her = doorway.figure_of(nest, number, 0, 0) else panic("she's below ground")
    color = viewer.color_at(her.at)
    expect (color.r > 220 and color.b > 220) == lit.has(number)
  }
}

// ## The visited door

test "on a small phone, a visited door is drawn clear of the panels, upright and sideways" {
  set_time_limit(300s)
  var viewer = Viewer.with_gpu(width: 320, height: 568, is_touch: true)
  viewer.tap(Spot(179, 328))
  expect viewer.visited().ends_with(" nest 14")
  for (width, height) in [(320, 568), (568, 320)] {
    viewer.resize(width, height)
    viewer.rest_and_draw()

    // Ants are crossing the door, and their water is blue.
    hole = List.filled_by(12, k => viewer.color_at(viewer.door() + direction(F32(k)) * 3))
    expect hole.count(is_dark) >= 8
    expect viewer.shows_door()
  }
}

test "in a large window, a visit to a nest at the desert's edge puts its door in the middle" {
  set_time_limit(300s)
  var viewer = Viewer.with_gpu(width: 1280, height: 800)
  viewer.tap(Spot(93, 282))
  viewer.rest_and_draw()
  expect viewer.visited() == "Poppy nest 7"
  expect viewer.aim_at(viewer.door()) == Spot(640, 400)
  expect is_dark(viewer.tab.color_at(canvas, 640, 400))
}
