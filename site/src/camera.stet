// Which part of the desert the window shows. Zoomed out, the desert just fills the window.
import shading { Camera2d, Vec2, vec2 }
import extra/gestures { Motion, Placement }
import ./rules/land

// This is in pixels for each of the desert's units, and shows an ant's knees.
const greatest_scale = 14.0

const overhang = 150.0

// A view of `center` that's `span` units across the window's shorter side, whatever its size.
data Goal { center: Vec2, span: F64 }

// `width` and `height` are the window's, in pixels. While there's a `goal`, it glides there.
pub type Camera {
  placement: Placement,
  goal: Goal? = none,
  pub readonly width: F64,
  pub readonly height: F64,
}

pub fn Camera.new(width: F64, height: F64) -> Camera {
  var camera = Camera { placement: Placement {}, width: max(width, 1), height: max(height, 1) }
  camera.placement = camera.centered_on(land.size / 2, 0)
  camera
}

pub fn Camera.view(self) -> Camera2d {
  Camera2d {
    top_left: @place_under(0, 0),
    size: vec2(F32(@width), F32(@height)) / F32(@placement.scale),
  }
}

pub fn Camera.place_under(self, x: F64, y: F64) -> Vec2 {
  (across, down) = @placement.point_under(x, y)
  vec2(F32(across), F32(down))
}

pub fn Camera.middle(self) -> Vec2 { @place_under(@width / 2, @height / 2) }

// Keeps the same place in the middle, as much enlarged as it was.
pub fn Camera.resize(edit self, width: F64, height: F64) {
  if max(width, 1) == @width and max(height, 1) == @height { return }

  (middle, zoom) = (@middle(), @placement.scale / @least_scale())
  (@width, @height) = (max(width, 1), max(height, 1))
  @placement = @centered_on(middle, zoom * @least_scale())
}

pub fn Camera.follow(edit self, motion: Motion) {
  @goal = none
  @placement.follow(
    motion,
    min_scale: @least_scale(),
    max_scale: max(greatest_scale, @least_scale()),
  )
  @placement = @within_desert(@placement)
}

pub fn Camera.fly_to(edit self, center: Vec2, span: F64) { @goal = Goal { center, span } }

pub fn Camera.glide(edit self, seconds: F64) {
  goal = @goal else return
  end = @centered_on(goal.center, min(@width, @height) / goal.span)
  share = 1 - (seconds * -4.5).exp()
  @placement = Placement {
    x: @placement.x + (end.x - @placement.x) * share,
    y: @placement.y + (end.y - @placement.y) * share,
    scale: @placement.scale + (end.scale - @placement.scale) * share,
  }
}

// The scale at which the desert just covers the window.
fn Camera.least_scale(self) -> F64 { max(@width / land.width, @height / land.height) }

fn Camera.centered_on(self, center: Vec2, wanted_scale: F64) -> Placement {
  scale = max(min(wanted_scale, greatest_scale), @least_scale())
  @within_desert(Placement {
    x: @width / 2 - center.x * scale,
    y: @height / 2 - center.y * scale,
    scale,
  })
}

// Zoomed in, it may look a little past the edges, or a nest there could hide under a panel.
fn Camera.within_desert(self, placement: Placement) -> Placement {
  slack = overhang * (placement.scale - @least_scale())
  Placement {
    x: min(max(placement.x, @width - land.width * placement.scale - slack), slack),
    y: min(max(placement.y, @height - land.height * placement.scale - slack), slack),
    scale: placement.scale,
  }
}
