// Which part of the desert the window shows. The desert always fills the window.
import shading { Camera2d, Vec2, vec2 }
import extra/gestures { Motion, Placement }
import ./rules/land

// `width` and `height` are the window's, in pixels.
pub type Camera {
  placement: Placement = Placement { scale: 0.01 },
  width: F64 = 1,
  height: F64 = 1,
}

pub fn Camera.new() -> Camera { Camera {} }

pub fn Camera.view(self) -> Camera2d {
  Camera2d {
    top_left: @place_under(0, 0),
    size: vec2(F32(@width), F32(@height)) / F32(@placement.scale),
  }
}

pub fn Camera.place_under(self, x: F64, y: F64) -> Vec2 {
  (across, down) = @placement.point_under(x, y)
  vec2(F32(across), F32(down))
}

// The scale at which the desert just covers the window.
fn Camera.least_scale(self) -> F64 { max(@width / land.width, @height / land.height) }

pub fn Camera.resize(edit self, width: F64, height: F64) {
  (@width, @height) = (max(width, 1), max(height, 1))
  scale = @least_scale()
  @placement = Placement {
    x: (@width - land.width * scale) / 2,
    y: (@height - land.height * scale) / 2,
    scale,
  }
}
