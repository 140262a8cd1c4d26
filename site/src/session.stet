// One viewer's sitting: the desert, the camera on it, and the passing of time.
import page { Rect }
import shading { Vec2 }
import extra/gestures { Motion }
import ./camera { Camera, Sight }
import ./rules/clock { Tick }
import ./rules/colony { Colony }
import ./rules/desert { Desert }
import ./rules/land
import ./spot { Spot }
import ./traffic { Traffic }
import ./trails { Trails }
import ./watching/paints { Name, Paints }
import ./watching/sparks { Sparks }
import ./watching/watch

// The desert runs for a while before it's shown, so that the first picture has traffic in it.
const head_start = 27 * clock.ticks_per_second

// A hidden tab gets no frames, and shouldn't have to catch up afterward.
const longest_frame = 0.1

const skipping_speed = 16.0

// A tap this near to a door is on its mound.
const tap_reach: F32 = 31

// The camera keeps the panels this far from a visited door or a followed ant, where there's room.
const clear_radius = 31.0

// Seeds are likely to be found if they're this near to a busy nest, or to any ant that's out.
const foraging_range: F32 = 170
const straying_range: F32 = 120

// A visit shows this many units across the window, which has room for the nest's trails. The least
// clearing in style.css and in test/support/faults.js comes from this and doorway.gauge_end.
const visiting_span = 230.0

pub table Pace | speed: F64 {
  paused       | 0
  slow         | 0.25
  normal       | 1
  fast         | 4
}

// What the viewer can ask for.
pub type Order =
  | move(Motion)
  | zoom_in_middle(scale: F64)
  | tap(Spot)
  | hold(Spot)
  | move_hand(Spot)
  | let_go
  | scatter_in_middle
  | take_back
  | toggle_hold_in_middle
  | skip_to_dawn
  | visit_next(step: Int)
  | leave_nest
  | follow(Name)
  | follow_an_ant
  | wash_off(Name)

// What came of an order, or why it won't do what the viewer hoped.
pub type Notice = took_back(seeds: Int) | ground_is_full | nobody_is_out | no_paint_left

// `visited` is the nest whose doorway the viewer is looking into. `unspent` is the part of a tick
// that has passed since the last whole one.
pub type Session {
  pub readonly desert: Desert,
  pub readonly trails: Trails,
  pub readonly traffic: Traffic,
  pub readonly sparks: Sparks,
  pub readonly paints: Paints,
  pub readonly camera: Camera,
  pub readonly visited: Size? = none,
  pub readonly unspent: F64 = 0,
  skipping_to: Tick = 0,
  notice: Notice? = none,
}
  claim if @followed() is some(name) { @paints.has(name) and @visited == name.nest }
  // Only an order or the passing of time changes the desert or the paint.
  claim every pub method except [obey, advance] {
    identical(@desert, old @desert) and identical(@paints, old @paints)
  }

// `width` and `height` are the window's.
pub fn Session.new(luck: Int, width: F64, height: F64) -> Session {
  var session = Session {
    desert: Desert(luck),
    trails: Trails(),
    traffic: Traffic(),
    sparks: Sparks(),
    paints: Paints(),
    camera: Camera(width, height),
  }

  for _ in 0..head_start { session.tick() }
  session
}

// The time that the picture shows.
pub fn Session.ticks(self) -> F64 { F64(@desert.now) + @unspent }

// The ant whose card is open.
pub fn Session.followed(self) -> Name? { @camera.chased() }

pub fn Session.resize(edit self, width: F64, height: F64) { @camera.resize(width, height) }

pub fn Session.set_clearing(edit self, clearing: Rect?) { @camera.clearing = clearing }

pub fn Session.obey(edit self, order: Order) {
  // Whatever came before it, a press gets the whole of its time.
  claim if order is :hold(_) { @desert.hand?.since == @desert.now }

  // Watching changes nothing: only seeds and the hand reach the desert.
  claim identical(@desert, old @desert)
    or order is :tap(_)
      | :scatter_in_middle
      | :take_back
      | :hold(_)
      | :move_hand(_)
      | :let_go
      | :toggle_hold_in_middle

  // Only taking back lowers the number supplied, and it leaves the viewer where they were.
  claim if order is :take_back {
    identical(@camera, old @camera)
      and identical(@desert.hand, old @desert.hand)
      and @followed() == old @followed()
  } else {
    @desert.tally().supplied >= old @desert.tally().supplied
  }

  // Paint and diaries outlast everything but washing.
  claim identical(@paints, old @paints) or order is :follow(_) | :follow_an_ant | :wash_off(_)

  match order {
    :move(motion) => @move(motion)
    :zoom_in_middle(scale) => {
      Spot { x, y } = @camera.middle_spot()
      @move(Motion { x, y, scale })
    }
    :tap(spot) => @tap(@camera.place_under(spot))
    :hold(spot) => @desert.hold(@camera.place_under(spot))
    :move_hand(spot) => @desert.move_hand(@camera.place_under(spot))
    :let_go => @desert.let_go()
    :scatter_in_middle => @scatter(@camera.middle())
    :take_back => if @desert.take_back() is some(seeds) { @notice = :took_back(seeds) }
    :toggle_hold_in_middle => @toggle_hold(@followed_place() else @camera.middle())
    :skip_to_dawn => @skipping_to = (clock.day(@desert.now) + 1) * clock.day_length
    :visit_next(step) => @visit(((@visited else -1) + step).floor_mod(@desert.colonies.size))
    :leave_nest => {
      @visited = none
      @camera.fly_to(@camera.middle(), land.width)
    }
    :follow(name) => @follow(name)
    :follow_an_ant => {
      nest = @visited else @nest_nearest(@camera.middle())
      @follow(@paints.next_to_paint(nest, @desert.colonies[nest].door.doorway()))
    }
    :wash_off(name) => {
      if @followed() == name { @stop_following(name) }
      @paints.wash_off(name)
    }
  }
}

// Panning stops following, and zooming doesn't. A pinch is a zoom, though its middle always drifts.
fn Session.move(edit self, motion: Motion) {
  is_pan = motion.pointer_count < 2 and (motion.dx != 0 or motion.dy != 0)
  if is_pan {
    @camera.pan(motion)
  } else if @followed_place() is some(her) {
    @camera.zoom_on(her, motion.scale)
  } else {
    @camera.zoom(motion)
  }
}

// A tap on a mound looks into its doorway, and one anywhere else scatters seeds.
fn Session.tap(edit self, at: Vec2) {
  if @desert.colonies.find_where(nest => (nest.home.at - at).length() < tap_reach) is some(nest) {
    @visit(nest)
  } else {
    @scatter(at)
  }
}

// Seeds that are thrown past the desert's edge land along it, and that's where ants have to be.
fn Session.scatter(edit self, at: Vec2) {
  if not @desert.scatter(at) {
    @notice = :ground_is_full
  } else if @is_deserted(land.keep_inside(at)) {
    @notice = :nobody_is_out
  }
}

fn Session.is_deserted(self, at: Vec2) -> Bool {
  clock.period(@desert.now) != :dawn and not @desert.colonies.any(nest => may_find(nest, at))
}

fn may_find(nest: Colony, at: Vec2) -> Bool {
  is_near_home = (nest.home.at - at).length() <= foraging_range
  nest.outside.any(ant => is_near_home or ant.walk.distance_to(at) <= straying_range)
}

fn Session.toggle_hold(edit self, at: Vec2) {
  if @desert.hand is none { @desert.hold(at) } else { @desert.let_go() }
}

pub fn Session.take_notice(edit self) -> Notice? { @notice.take() }

fn Session.visit(edit self, nest: Size) {
  if @followed()?.nest == nest { return }
  @visited = nest
  @camera.fly_to_door(sight_of(@desert.colonies[nest].home.at), visiting_span)
}

fn sight_of(center: Vec2) -> Sight { Sight { center, radius: clear_radius } }

fn Session.nest_nearest(self, at: Vec2) -> Size {
  distances = @desert.colonies.map(nest => (nest.home.at - at).length())
  distances.find_where(distance => distances.all(other => distance <= other)) else panic("no nests")
}

fn Session.follow(edit self, name: Name) {
  if @paints.paint(name, @desert) {
    @visited = name.nest
    @camera.start_chase(name, visiting_span)
  } else {
    @notice = :no_paint_left
  }
}

// If she's inside, the viewer was looking at her door, and is still visiting it.
fn Session.stop_following(edit self, her: Name) {
  nest = @desert.colonies[her.nest]
  if nest.forager(her.number) is none {
    @camera.stay_at_door(sight_of(nest.home.at))
  } else {
    @camera.set_free()
  }
}

// Where the followed ant is drawn, or her door while she's inside.
pub fn Session.followed_place(self) -> Vec2? {
  name = try @followed()
  nest = @desert.colonies[name.nest]
  if nest.forager(name.number) is some(ant) {
    ant.walk.part_way(F32(@unspent))
  } else {
    nest.home.at
  }
}

fn Session.is_skipping(self) -> Bool { @desert.now < @skipping_to }

pub fn Session.advance(edit self, frame_seconds: F64, pace: Pace) {
  seconds = frame_seconds.clamp(0, longest_frame)
  if @is_skipping() {
    skipped = seconds * skipping_speed * clock.ticks_per_second
    @unspent = min(@unspent + skipped, F64(@skipping_to - @desert.now))
  } else {
    @unspent += seconds * pace.speed * clock.ticks_per_second
  }

  while @unspent >= 1 {
    @tick()
    @unspent -= 1
  }

  @aim_camera(seconds)
}

// The camera stands still under the hand, or the hand would slide away from her.
fn Session.aim_camera(edit self, seconds: F64) {
  match @followed_place() {
    none => @camera.glide(seconds)
    some(_) if @desert.hand is not none => @camera.stand_still()
    some(her) => @camera.glide_after(sight_of(her), seconds)
  }
}

fn after_a_tick(take desert: Desert) -> Desert {
  desert.step()
  desert
}

fn Session.tick(edit self) {
  // The next desert depends on this one alone, whoever is painted or followed.
  claim identical(@desert, after_a_tick(old @desert))

  // Every painted ant's diary hears of every tick.
  claim @paints.ants.size == old @paints.ants.size and every k, before in old @paints.ants {
    watch.is_told(
      before.watch.number,
      @desert.colonies[before.nest].passage,
      before.watch.diary,
      @paints.ants[k].watch.diary,
    )
  }

  hand = @desert.hand
  @desert.step()
  @paints.note_tick(@desert, hand)
  @sparks.note_tick(@desert)
  @trails.note_tick(@desert)
  @traffic.note_tick(@desert, hand)
}
