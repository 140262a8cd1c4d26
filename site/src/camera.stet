// Which part of the desert the window shows. Zoomed out, the desert just fills the window.
import page { Rect }
import shading { Camera2d, Vec2, vec2 }
import extra/gestures { Motion, Placement }
import ./rules/land
import ./spot { Spot }

// This is in pixels for each of the desert's units, and shows an ant's knees.
const greatest_scale = 14.0

const overhang = 150.0

// A view of `center` that's `span` units across the window's shorter side, whatever its size.
data Goal { center: Vec2, span: F64 }

// A chase glides to a view that's `span` units across. `gap` is how many pixels she still lay
// outside the heart of the clearing on the last frame, and is none if it has yet to set off.
data Chase { span: F64, gap: F64? = none }

// Something that the panels mustn't hide. Its radius is in the desert's units.
pub data Sight { center: Vec2, radius: F64 }

// `width` and `height` are the window's, in pixels. While there's a `goal`, it glides there.
// `clearing` is the part of the window that the panels leave free, if they've been measured.
// `lean` is how far the picture has been slid to bring `sight` into it.
pub type Camera {
  placement: Placement,
  goal: Goal? = none,
  chase: Chase? = none,
  sight: Sight? = none,
  lean: Spot = spot.zero,
  pub clearing: Rect? = none,
  pub readonly width: F64,
  pub readonly height: F64,
}

pub fn Camera.new(width: F64, height: F64) -> Camera {
  var camera = Camera { placement: Placement {}, width: max(width, 1), height: max(height, 1) }
  camera.placement = camera.centered_on(land.size / 2, 0)
  camera
}

pub fn Camera.view(self) -> Camera2d {
  Camera2d {
    top_left: @place_under(spot.zero),
    size: vec2(F32(@width), F32(@height)) / F32(@placement.scale),
  }
}

pub fn Camera.place_under(self, at: Spot) -> Vec2 {
  (x, y) = @placement.point_under(at.x, at.y)
  vec2(F32(x), F32(y))
}

pub fn Camera.spot_of(self, place: Vec2) -> Spot { spot_in(@placement, place) }

fn spot_in(placement: Placement, place: Vec2) -> Spot {
  corner_of(placement) + Spot(F64(place.x), F64(place.y)) * placement.scale
}

// Where the desert's top left corner is.
fn corner_of(placement: Placement) -> Spot { Spot(placement.x, placement.y) }

fn Camera.window_middle(self) -> Spot { Spot(@width, @height) / 2 }

// Where the keys act. It slides with the picture, so that they still reach a visited door.
pub fn Camera.middle(self) -> Vec2 { @place_under(@window_middle() + @lean) }

// Keeps the same place in the middle, as much enlarged as it was.
pub fn Camera.resize(edit self, width: F64, height: F64) {
  if max(width, 1) == @width and max(height, 1) == @height { return }

  (middle, zoom) = (@middle(), @placement.scale / @least_scale())
  (@width, @height) = (max(width, 1), max(height, 1))
  (@placement, @lean) = (@centered_on(middle, zoom * @least_scale()), spot.zero)
  if @sight is some(sight) { @keep_clear(sight) }
}

pub fn Camera.follow(edit self, motion: Motion) {
  // A chase may have left it far past an edge. It glides back from there, and doesn't jump.
  past = corner_of(@placement) - corner_of(@within_desert(@placement))
  @placement = slid(@placement, -past)
  @move(Motion { ..motion, x: motion.x - past.x, y: motion.y - past.y })
  @placement = slid(@within_desert(@placement), past)
  if @sight is some(sight) and @way_into_clearing(@placement, sight.center, 0) != spot.zero {
    @lose_sight()
  }
}

fn Camera.move(edit self, motion: Motion) {
  @goal = none
  @placement.follow(
    motion,
    min_scale: @least_scale(),
    max_scale: max(greatest_scale, @least_scale()),
  )
}

fn slid(placement: Placement, way: Spot) -> Placement {
  Placement { ..placement, x: placement.x + way.x, y: placement.y + way.y }
}

pub fn Camera.fly_to(edit self, center: Vec2, span: F64) {
  (@goal, @sight) = (Goal { center, span }, none)
}

pub fn Camera.glide(edit self, seconds: F64) {
  goal = @goal else {
    if @sight is none { @ease_toward(@within_desert(@placement), seconds) }
    return
  }

  end = @centered_on(goal.center, min(@width, @height) / goal.span)
  lean = @sight.map(it => @way_into_clearing(end, it.center, it.radius)) else spot.zero
  @ease_toward(slid(end, lean), seconds)
  @lean = lean + (@lean - lean) * left_after(seconds)
}

// The share of the way that's still to go after gliding for this long.
fn left_after(seconds: F64) -> F64 { (seconds * -4.5).exp() }

fn Camera.ease_toward(edit self, end: Placement, seconds: F64) {
  share = 1 - left_after(seconds)
  @placement = Placement {
    x: @placement.x + (end.x - @placement.x) * share,
    y: @placement.y + (end.y - @placement.y) * share,
    scale: @placement.scale + (end.scale - @placement.scale) * share,
  }
}

// ## Keeping a door in sight

// It will come to rest with this in the clearing, however far past the desert's edge it has to
// look. That lasts until the next flight or chase, or until the viewer moves it out of there.
pub fn Camera.keep_clear(edit self, sight: Sight) {
  (@goal, @sight) = (@goal else Goal { center: @middle(), span: @span() }, sight)
}

pub fn Camera.lose_sight(edit self) { (@sight, @lean) = (none, spot.zero) }

pub fn Camera.zoom_in_middle(self, scale: F64) -> Motion {
  Spot { x, y } = @window_middle() + @lean
  Motion { x, y, scale }
}

fn Camera.room(self) -> Rect {
  @clearing else Rect { x: 0, y: 0, width: @width, height: @height }
}

// The fewest pixels across and down that would bring a disk into the clearing.
fn Camera.way_into_clearing(self, from: Placement, center: Vec2, radius: F64) -> Spot {
  (room, at, margin) = (@room(), spot_in(from, center), radius * from.scale)
  Spot(way_into(at.x, room.x, room.width, margin), way_into(at.y, room.y, room.height, margin))
}

// If the margin doesn't fit at both ends, the way is to the middle.
fn way_into(at: F64, start: F64, length: F64, margin: F64) -> F64 {
  (off_middle, play) = (at - start - length / 2, max(length / 2 - margin, 0))
  off_middle.clamp(-play, play) - off_middle
}

// ## Chasing an ant

fn Camera.span(self) -> F64 { min(@width, @height) / @placement.scale }

// It will zoom in to `widest_span`, unless it's closer already.
pub fn Camera.start_chase(edit self, widest_span: F64) {
  (@goal, @chase) = (none, Chase { span: min(@span(), widest_span) })
  @lose_sight()
}

// Zooms, and leaves `her` just where she is in the window.
pub fn Camera.zoom_on(edit self, her: Vec2, scale: F64) {
  Spot { x, y } = @spot_of(her)
  @move(Motion { x, y, scale })
  @chase = @chase.map(chase => Chase { ..chase, span: @span() })
}

// The next frame of the chase will glide from wherever she has got to.
pub fn Camera.stand_still(edit self) { @chase = @chase.map(chase => Chase { ..chase, gap: none }) }

// Glides after her. The gap only ever shrinks, so once she's in the heart of the clearing she stays
// there, however fast she goes and however far past the desert's edge the camera has to look. It
// comes to rest with `radius` units clear round her, if they fit.
pub fn Camera.keep_in_view(edit self, her: Vec2, radius: F64, seconds: F64) {
  chase = @chase else return
  room = @room()
  heart = Spot(room.x + room.width / 2, room.y + room.height / 2)
  end = @showing(her, heart, min(@width, @height) / chase.span)
  @ease_toward(slid(end, @way_into_clearing(end, her, radius)), seconds)

  at = @spot_of(her)
  way = Spot(
    at.x.clamp(heart.x - room.width / 4, heart.x + room.width / 4),
    at.y.clamp(heart.y - room.height / 4, heart.y + room.height / 4),
  ) - at
  distance = way.length()
  gap = min(distance, (chase.gap else distance) * left_after(seconds))
  if gap < distance { @placement = slid(@placement, way * (1 - gap / distance)) }
  @chase = Chase { ..chase, gap }
}

// ## Limits

// The scale at which the desert just covers the window.
fn Camera.least_scale(self) -> F64 { max(@width / land.width, @height / land.height) }

fn Camera.centered_on(self, center: Vec2, wanted_scale: F64) -> Placement {
  @showing(center, @window_middle(), wanted_scale)
}

// Puts a place as near to a spot as the desert's edges allow.
fn Camera.showing(self, place: Vec2, at: Spot, wanted_scale: F64) -> Placement {
  scale = max(min(wanted_scale, greatest_scale), @least_scale())
  @within_desert(Placement { x: at.x - place.x * scale, y: at.y - place.y * scale, scale })
}

// Zoomed in, it may look a little past the edges, or a nest there could hide under a panel.
fn Camera.within_desert(self, placement: Placement) -> Placement {
  slack = overhang * (placement.scale - @least_scale())
  Placement {
    x: min(max(placement.x, @width - land.width * placement.scale - slack), slack),
    y: min(max(placement.y, @height - land.height * placement.scale - slack), slack),
    scale: placement.scale,
  }
}
