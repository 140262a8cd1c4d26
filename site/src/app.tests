import shading { Vec2, vec2 }
import test_tabs { BrowserTab, TestColor, css, open_blank_tab, role, wait }
import ./session { Session }

with test_tabs

const canvas = css("canvas")

// A page with a GPU, and a session of the test's own that says where things should be drawn.
data Viewer { tab: BrowserTab, twin: Session }

fn Viewer.new() -> Viewer {
  tab = open_blank_tab()
  tab.add_gpu()
  tab.resize(800, 500)
  tab.visit("/")
  wait(50ms)
  var twin = Session(play.luck)
  twin.camera.resize(800, 500)
  Viewer { tab, twin }
}

fn Viewer.pixel_of(self, at: Vec2) -> (F64, F64) {
  view = @twin.camera.view()
  pixel = (at - view.top_left) / view.size * vec2(800, 500)
  (F64(pixel.x), F64(pixel.y))
}

fn Viewer.color_at(self, at: Vec2) -> TestColor {
  (x, y) = @pixel_of(at)
  @tab.color_at(canvas, x, y)
}

fn is_dark(color: TestColor) -> Bool { color.r < 110 and color.g < 70 and color.b < 70 }

fn is_sand(color: TestColor) -> Bool { color.r > 150 and color.r > color.g > color.b > 60 }

test "each nest has a dark door in the sand, which is still there after the GPU was lost" {
  set_time_limit(120s)
  viewer = Viewer()
  nests = viewer.twin.desert.colonies.map(nest => nest.home.at)
  expect [0, 16, 32].all(k => is_dark(viewer.color_at(nests[k])))
  expect is_sand(viewer.color_at(vec2(800, 6)))

  viewer.tab.set_gpu_drawing(false)
  viewer.tab.lose_gpu(missing_for: 0s)
  wait(3s)
  viewer.tab.set_gpu_drawing(true)
  wait(50ms)
  expect is_dark(viewer.color_at(nests[16])) and is_sand(viewer.color_at(vec2(800, 6)))
}

test "a browser without WebGPU is told so" {
  tab = open_blank_tab()
  tab.visit("/")
  wait(50ms)
  expect tab.texts(role(:alert)) == ["This page needs WebGPU."]
}
