// Which part of the desert the window shows. Zoomed out, the desert just fills the window.
import page { Rect }
import shading { Camera2d, Vec2, vec2 }
import extra/gestures { Motion, Placement }
import ./rules/land
import ./spot { Spot }
import ./watching/paints { Name }

// This is in pixels for each of the desert's units, and shows an ant's knees.
const greatest_scale = 14.0

const overhang = 150.0

// Something that the panels mustn't hide. Its radius is in the desert's units.
pub data Sight { center: Vec2, radius: F64 }

// A view of `center` that's `span` units across the window's shorter side, whatever its size.
data Goal { center: Vec2, span: F64 }

// A chase glides to a view of `her` that's `span` units across. `gap` is how many pixels she still
// lay outside the heart of the clearing on the last frame, and is none if it has yet to set off.
data Chase { her: Name, span: F64, gap: F64? = none }

// What the camera is doing.
type Mode =
  // It stays where the viewer put it, unless that's too far past the desert's edge.
  | free
  // It glides to the goal, and stays there.
  | flying(Goal)
  // The same, but slid as far as it takes to bring the door into the clearing.
  | visiting(door: Sight, goal: Goal)
  // The viewer has zoomed on a visit. It stays put, and visits again if the window changes shape.
  | lingering(door: Sight)
  // It keeps the followed ant in the clearing. An ant is followed just while it does this.
  | chasing(Chase)

// `width` and `height` are the window's, in pixels. `clearing` is the part of the window that the
// panels leave free, if they've been measured. `lean` is how far a visit has slid the picture. It
// isn't part of the mode, since it outlasts the visit: it eases away in a flight, and a zoom that
// cuts the flight short leaves the rest of it. In a chase there's none.
pub type Camera {
  placement: Placement,
  mode: Mode = :free,
  lean: Spot = spot.zero,
  pub clearing: Rect? = none,
  pub readonly width: F64,
  pub readonly height: F64,
}

pub fn Camera.new(width: F64, height: F64) -> Camera {
  var camera = Camera { placement: Placement {}, width: max(width, 1), height: max(height, 1) }
  camera.placement = camera.centered_on(land.size / 2, 0)
  camera
}

// ## What it shows

pub fn Camera.chased(self) -> Name? {
  if @mode is :chasing(chase) { chase.her } else { none }
}

pub fn Camera.view(self) -> Camera2d {
  Camera2d {
    top_left: @place_under(spot.zero),
    size: vec2(F32(@width), F32(@height)) / F32(@placement.scale),
  }
}

pub fn Camera.place_under(self, at: Spot) -> Vec2 {
  (x, y) = @placement.point_under(at.x, at.y)
  vec2(F32(x), F32(y))
}

pub fn Camera.spot_of(self, place: Vec2) -> Spot { spot_in(@placement, place) }

// Where the keys act. It slides with the picture, so that they still reach a visited door.
pub fn Camera.middle_spot(self) -> Spot { Spot(@width, @height) / 2 + @lean }

pub fn Camera.middle(self) -> Vec2 { @place_under(@middle_spot()) }

fn Camera.span(self) -> F64 { min(@width, @height) / @placement.scale }

// ## Changing what it's doing

// Each of these is called once, and takes over from whatever it was doing.

pub fn Camera.set_free(edit self) { (@mode, @lean) = (:free, spot.zero) }

pub fn Camera.fly_to(edit self, center: Vec2, span: F64) { @mode = :flying(Goal { center, span }) }

pub fn Camera.fly_to_door(edit self, door: Sight, span: F64) {
  @mode = :visiting(door, Goal { center: door.center, span })
}

// Visits the door from where it is now, and slides no more than it has to.
pub fn Camera.stay_at_door(edit self, door: Sight) {
  @mode = :visiting(door, Goal { center: @middle(), span: @span() })
}

// It will zoom in to `widest_span`, unless it's closer already.
pub fn Camera.start_chase(edit self, her: Name, widest_span: F64) {
  (@mode, @lean) = (:chasing(Chase { her, span: min(@span(), widest_span) }), spot.zero)
}

// ## Pans, zooms and the window

pub fn Camera.pan(edit self, motion: Motion) {
  @set_free()
  @apply_within_desert(motion)
}

// A visit lasts until a zoom carries the door's middle out of the clearing.
pub fn Camera.zoom(edit self, motion: Motion) {
  @apply_within_desert(motion)
  match @mode {
    :visiting(door, _) | :lingering(door) => {
      is_clear = @way_into_clearing(@placement, Sight { ..door, radius: 0 }) == spot.zero
      if is_clear { @mode = :lingering(door) } else { @set_free() }
    }
    :free | :flying(_) | :chasing(_) => @mode = :free
  }
}

// Zooms without ending a chase, and leaves `her` just where she is in the window.
pub fn Camera.zoom_on(edit self, her: Vec2, scale: F64) {
  Spot { x, y } = @spot_of(her)
  @apply(Motion { x, y, scale })
  if @mode is :chasing(chase) { @mode = :chasing(Chase { ..chase, span: @span() }) }
}

// A chase may have left it far past an edge. It glides back from there, and doesn't jump.
fn Camera.apply_within_desert(edit self, motion: Motion) {
  past = corner_of(@placement) - corner_of(@within_desert(@placement))
  @placement = slid(@placement, -past)
  @apply(Motion { ..motion, x: motion.x - past.x, y: motion.y - past.y })
  @placement = slid(@within_desert(@placement), past)
}

fn Camera.apply(edit self, motion: Motion) {
  @placement.follow(
    motion,
    min_scale: @least_scale(),
    max_scale: max(greatest_scale, @least_scale()),
  )
}

// Keeps the same place in the middle, as much enlarged as it was.
pub fn Camera.resize(edit self, width: F64, height: F64) {
  if max(width, 1) == @width and max(height, 1) == @height { return }

  (middle, zoom) = (@middle(), @placement.scale / @least_scale())
  (@width, @height) = (max(width, 1), max(height, 1))
  (@placement, @lean) = (@centered_on(middle, zoom * @least_scale()), spot.zero)
  if @mode is :lingering(door) { @stay_at_door(door) }
}

// ## On every frame

// A chase has frames of its own, below, since the camera has to be told where she has got to.
pub fn Camera.glide(edit self, seconds: F64) {
  match @mode {
    :free => @ease_toward(@within_desert(@placement), seconds)
    :flying(goal) => @lean_toward(@placement_for(goal), spot.zero, seconds)
    :visiting(door, goal) => {
      end = @placement_for(goal)
      @lean_toward(end, @way_into_clearing(end, door), seconds)
    }
    :lingering(_) | :chasing(_) => {}
  }
}

// The gap only ever shrinks, so once she's in the heart of the clearing she stays there, however
// fast she goes and however far past the desert's edge the camera has to look. It comes to rest
// with her whole radius clear, if that fits.
pub fn Camera.glide_after(edit self, her: Sight, seconds: F64) {
  :chasing(chase) = @mode else return
  room = @room()
  heart = Spot(room.x + room.width / 2, room.y + room.height / 2)
  end = @showing(her.center, heart, min(@width, @height) / chase.span)
  @ease_toward(slid(end, @way_into_clearing(end, her)), seconds)

  at = @spot_of(her.center)
  nearest_in_heart = Spot(
    at.x.clamp(heart.x - room.width / 4, heart.x + room.width / 4),
    at.y.clamp(heart.y - room.height / 4, heart.y + room.height / 4),
  )
  way = nearest_in_heart - at
  distance = way.length()
  gap = min(distance, (chase.gap else distance) * left_after(seconds))
  if gap < distance { @placement = slid(@placement, way * (1 - gap / distance)) }
  @mode = :chasing(Chase { ..chase, gap })
}

// A frame in which the chase waits. The next will glide from wherever she has got to.
pub fn Camera.stand_still(edit self) {
  if @mode is :chasing(chase) { @mode = :chasing(Chase { ..chase, gap: none }) }
}

fn Camera.lean_toward(edit self, end: Placement, lean: Spot, seconds: F64) {
  @ease_toward(slid(end, lean), seconds)
  @lean = lean + (@lean - lean) * left_after(seconds)
}

fn Camera.ease_toward(edit self, end: Placement, seconds: F64) {
  share = 1 - left_after(seconds)
  @placement = Placement {
    x: @placement.x + (end.x - @placement.x) * share,
    y: @placement.y + (end.y - @placement.y) * share,
    scale: @placement.scale + (end.scale - @placement.scale) * share,
  }
}

// The share of the way that's still to go after gliding for this long.
fn left_after(seconds: F64) -> F64 { (seconds * -4.5).exp() }

// ## The clearing

fn Camera.room(self) -> Rect {
  @clearing else Rect { x: 0, y: 0, width: @width, height: @height }
}

// The shortest slide that would bring a sight into the clearing.
fn Camera.way_into_clearing(self, from: Placement, sight: Sight) -> Spot {
  (room, at, margin) = (@room(), spot_in(from, sight.center), sight.radius * from.scale)
  Spot(way_into(at.x, room.x, room.width, margin), way_into(at.y, room.y, room.height, margin))
}

// If the margin doesn't fit at both ends, the way is to the middle.
fn way_into(at: F64, start: F64, length: F64, margin: F64) -> F64 {
  (off_middle, play) = (at - start - length / 2, max(length / 2 - margin, 0))
  off_middle.clamp(-play, play) - off_middle
}

// ## Placements

// Where the desert's top left corner is.
fn corner_of(placement: Placement) -> Spot { Spot(placement.x, placement.y) }

fn spot_in(placement: Placement, place: Vec2) -> Spot {
  corner_of(placement) + Spot(F64(place.x), F64(place.y)) * placement.scale
}

fn slid(placement: Placement, way: Spot) -> Placement {
  Placement { ..placement, x: placement.x + way.x, y: placement.y + way.y }
}

// The scale at which the desert just covers the window.
fn Camera.least_scale(self) -> F64 { max(@width / land.width, @height / land.height) }

fn Camera.placement_for(self, goal: Goal) -> Placement {
  @centered_on(goal.center, min(@width, @height) / goal.span)
}

fn Camera.centered_on(self, center: Vec2, wanted_scale: F64) -> Placement {
  @showing(center, Spot(@width, @height) / 2, wanted_scale)
}

// Puts a place as near to a spot as the desert's edges allow.
fn Camera.showing(self, place: Vec2, at: Spot, wanted_scale: F64) -> Placement {
  scale = max(min(wanted_scale, greatest_scale), @least_scale())
  @within_desert(Placement { x: at.x - place.x * scale, y: at.y - place.y * scale, scale })
}

// Zoomed in, it may look a little past the edges, or a nest there could hide under a panel.
fn Camera.within_desert(self, placement: Placement) -> Placement {
  slack = overhang * (placement.scale - @least_scale())
  Placement {
    x: min(max(placement.x, @width - land.width * placement.scale - slack), slack),
    y: min(max(placement.y, @height - land.height * placement.scale - slack), slack),
    scale: placement.scale,
  }
}
