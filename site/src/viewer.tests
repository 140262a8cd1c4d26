// Helpers for the tests that look at the page.
import page { Rect }
import shading { Vec2, vec2 }
import test_tabs { BoundingBox, BrowserTab, TestColor, css, open_blank_tab, wait }
import extra/gestures { Motion }
import ./art/doorway
import ./camera { Camera }
import ./play
import ./session { Order, Session, Spot }

pub const canvas = css("canvas")

// A page with a GPU, and a session of the test's own that says where things should be drawn. With
// reduced motion the page starts paused, so the two stay in step.
pub data Viewer { tab: BrowserTab, twin: Session }

// A GPU in software is slow, so the tab only draws when a test asks it to.
pub fn Viewer.new(width: Int = 800, height: Int = 500, is_touch: Bool = false) -> Viewer {
  tab = open_blank_tab()
  tab.add_gpu()
  if is_touch { tab.add_touch_screen() }
  tab.resize(width, height)
  tab.set_frame_rate(16)
  tab.set_reduced_motion(true)
  tab.visit("/")
  tab.set_gpu_drawing(false)
  wait(130ms)
  Viewer { tab, twin: Session(play.luck, Camera(F64(width), F64(height))) }
}

pub fn Viewer.draw(self) {
  @tab.set_gpu_drawing(true)
  wait(130ms)
  @tab.set_gpu_drawing(false)
}

pub fn Viewer.pixel_of(self, at: Vec2) -> (F64, F64) {
  view = @twin.camera.view()
  pixel = (at - view.top_left) / view.size * vec2(F32(@twin.camera.width), F32(@twin.camera.height))
  (F64(pixel.x), F64(pixel.y))
}

pub fn Viewer.color_at(self, at: Vec2) -> TestColor {
  (x, y) = @pixel_of(at)
  @tab.color_at(canvas, x, y)
}

pub fn Viewer.point_at(self, at: Vec2) {
  (x, y) = @pixel_of(at)
  @tab.point_at(canvas, x.round(), y.round())
}

// Turns the wheel all the way in, and then drags a place to the middle of the window.
pub fn Viewer.zoom_in_on(edit self, at: Vec2) {
  for _ in 0..12 { @tab.scroll_by(canvas, 0, -1000) }
  @twin.camera.follow(Motion { x: 400, y: 250, scale: 1000 })

  for _ in 0..40 {
    (x, y) = @pixel_of(at)
    (dx, dy) = ((400 - x.round()).clamp(-390, 390), (250 - y.round()).clamp(-240, 240))
    if dx.abs() + dy.abs() < 20 { break }
    @drag(dx, dy)
  }

  @draw()
}

fn Viewer.drag(edit self, dx: F64, dy: F64) {
  @tab.point_at(canvas, 400, 250)
  @tab.pointer_down()
  @tab.point_at(canvas, 400 + dx, 250 + dy)
  @tab.pointer_up()
  @twin.camera.follow(Motion { x: 400 + dx, y: 250 + dy, dx, dy })
}

// Presses a key, and gives the twin the order that it stands for.
pub fn Viewer.press(edit self, key: Str, order: Order) {
  @tab.press(key)
  @mirror(order)
}

// Gives the twin an order that the page has just had.
pub fn Viewer.mirror(edit self, order: Order) {
  wait(250ms)
  @twin.obey(order)
  @measure_clearing()
}

pub fn Viewer.tap(edit self, x: F64, y: F64) {
  @tab.finger_down(canvas, x, y)
  @tab.finger_up()
  @mirror(:tap(Spot { x, y }))
}

pub fn Viewer.resize(edit self, width: Int, height: Int) {
  @tab.resize(width, height)
  wait(130ms)
  @twin.camera.resize(F64(width), F64(height))
  @measure_clearing()
}

fn Viewer.measure_clearing(edit self) {
  box = @tab.bounding_box(css("#clearing"))
  @twin.camera.clearing = Rect { x: box.x, y: box.y, width: box.width, height: box.height }
}

// Waits, paused, until both cameras have come to rest.
pub fn Viewer.rest(edit self) {
  wait(2s)
  for _ in 0..20 { @twin.advance(0.1, :paused) }
}

pub fn Viewer.settle(edit self) {
  @rest()
  @draw()
}

pub fn Viewer.door(self) -> Vec2 {
  @twin.desert.colonies[@twin.visited else panic("no nest is visited")].home.at
}

// Whether the visited door and its wedges are in the window, with no panel or message over them.
pub fn Viewer.shows_door(self) -> Bool {
  (left, top) = @pixel_of(@door() - doorway.gauge_end)
  (right, bottom) = @pixel_of(@door() + doorway.gauge_end)
  wedges = BoundingBox { x: left, y: top, width: right - left, height: bottom - top }
  is_within(wedges, @tab.bounding_box(canvas))
    and @tab.bounding_boxes(css(".panel, .toasts")).all(box => not box.overlaps(wedges))
}

pub fn is_within(inner: BoundingBox, outer: BoundingBox) -> Bool {
  outer.x <= inner.x
    and inner.x + inner.width <= outer.x + outer.width
    and outer.y <= inner.y
    and inner.y + inner.height <= outer.y + outer.height
}

pub fn is_dark(color: TestColor) -> Bool { color.r < 145 and color.g < 70 and color.b < 70 }

pub fn is_sand(color: TestColor) -> Bool { 240 > color.r > 150 and 200 > color.g > color.b > 60 }

pub fn is_ivory(color: TestColor) -> Bool { color.r > 220 and color.g > 210 and color.b > 160 }

pub fn is_gold(color: TestColor) -> Bool { color.r > 235 and color.g > 190 and color.b < 190 }

pub fn is_blue(color: TestColor) -> Bool { color.b > 170 and color.g > 150 and color.r < 130 }
