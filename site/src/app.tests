import shading { Vec2, vec2 }
import test_tabs { BrowserTab, TestColor, css, open_blank_tab, role, wait }
import ./camera { Camera }
import ./session { Session }

with test_tabs

const canvas = css("canvas")

// A page with a GPU, and a session of the test's own that says where things should be drawn. With
// reduced motion the page starts paused, so the two stay in step.
data Viewer { tab: BrowserTab, twin: Session }

fn Viewer.new() -> Viewer {
  tab = open_blank_tab()
  tab.add_gpu()
  tab.resize(800, 500)
  tab.set_reduced_motion(true)
  tab.visit("/")
  wait(50ms)
  Viewer { tab, twin: Session(play.luck, Camera(800, 500)) }
}

fn Viewer.pixel_of(self, at: Vec2) -> (F64, F64) {
  view = @twin.camera.view()
  pixel = (at - view.top_left) / view.size * vec2(800, 500)
  (F64(pixel.x), F64(pixel.y))
}

fn Viewer.color_at(self, at: Vec2) -> TestColor {
  (x, y) = @pixel_of(at)
  @tab.color_at(canvas, x, y)
}

fn is_dark(color: TestColor) -> Bool { color.r < 110 and color.g < 70 and color.b < 70 }

fn is_sand(color: TestColor) -> Bool { color.r > 150 and color.r > color.g > color.b > 60 }

test "each nest has a dark door in the sand, which is still there after the GPU was lost" {
  set_time_limit(120s)
  viewer = Viewer()
  nests = viewer.twin.desert.colonies.map(nest => nest.home.at)
  expect [0, 16, 32].all(k => is_dark(viewer.color_at(nests[k])))
  expect is_sand(viewer.color_at(vec2(800, 6)))

  viewer.tab.set_gpu_drawing(false)
  viewer.tab.lose_gpu(missing_for: 0s)
  wait(3s)
  viewer.tab.set_gpu_drawing(true)
  wait(50ms)
  expect is_dark(viewer.color_at(nests[16])) and is_sand(viewer.color_at(vec2(800, 6)))
}

test "dragging moves the desert, once the wheel has zoomed in on it" {
  set_time_limit(120s)
  viewer = Viewer()
  (x, y) = viewer.pixel_of(viewer.twin.desert.colonies[16].home.at)
  viewer.tab.point_at(canvas, x, y)
  viewer.tab.scroll_by(canvas, 0, -600)
  viewer.tab.point_at(canvas, 100, 100)
  viewer.tab.pointer_down()
  viewer.tab.point_at(canvas, 160, 130)
  viewer.tab.pointer_up()
  wait(50ms)
  expect is_dark(viewer.tab.color_at(canvas, x + 60, y + 30))
  expect not is_dark(viewer.tab.color_at(canvas, x, y))
}

test "a browser without WebGPU is told so" {
  tab = open_blank_tab()
  tab.visit("/")
  wait(50ms)
  expect tab.texts(role(:alert)) == ["This page needs WebGPU."]
}
