// Runs the session, and draws it on each frame.
import browser
import gpu
import graphics
import page
import ./art/scene
import ./panels/messages
import ./report { Report }
import ./rules/clock
import ./session { Order, Pace, Session }

// Every visit starts from the same desert.
pub const luck = 7

// Figures that changed on every frame would be a blur.
const milliseconds_between_reports = 100.0

var screen: HTMLCanvasElement? = none
pub var has_gpu: Bool? = none
pub var report: Report? = none

// Someone who has asked for less motion gets a still picture, until they press Play.
pub var pace: Pace = if Window.matches_media("(prefers-reduced-motion: reduce)") {
  :paused
} else {
  :normal
}

// The session is large and changes on every frame, so it isn't a var. Orders wait here for it.
var orders: List<Order> = []

pub fn ask(order: Order) { @orders.push(order) }

pub fn set_pace(chosen: Pace) { @pace = chosen }

pub fn window_size() -> (F64, F64) {
  (width, height) = Window.size()
  (F64(width), F64(height))
}

pub view Screen(...canvas) {<canvas on.mount={@screen = element} ...></canvas>}

// A browser may take its GPU away, as after a long sleep, and then have none for a while.
task find_gpu {
  loop {
    @has_gpu = await gpu.start()
    if @has_gpu == true {
      await gpu.lost()
      @has_gpu = none
    }

    await sleep(2s)
  }
}

// The session keeps nothing on the GPU, so it outlives one that's lost.
task play {
  run while @screen is some(canvas)

  var size = window_size()
  var session = Session(luck, size.0, size.1)
  var last_frame = await Window.next_frame(), next_report = 0.0
  loop {
    now = await Window.next_frame()
    size = window_size()
    session.resize(size.0, size.1)
    for order in replace(edit @orders, []) {
      session.obey(order)
      if session.take_notice() is some(notice) {
        messages.explain(notice, session.desert.ground.handfuls)
      }
    }

    if session.visited is not none { session.set_clearing(page.rect("#clearing")) }
    session.advance((now - last_frame) / 1000, @pace)
    last_frame = now

    // The scouts are awake, and taking the offer now would skip their whole day.
    if clock.period(session.desert.now) == :dawn { messages.withdraw_offer() }

    if now >= next_report {
      @report = Report.of(session)
      next_report = now + milliseconds_between_reports
    }

    if @has_gpu == true {
      graphics.resize_to_display(canvas, most_pixels: 3_000_000)
      scene.draw(session, canvas)
    }
  }
}
