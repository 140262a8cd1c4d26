// Runs the session, and draws it on each frame.
import browser
import gpu
import graphics
import page
import widgets/toasts
import ./art/scene
import ./report { Report }
import ./rules/clock
import ./rules/desert
import ./session { Notice, Order, Pace, Session }

// Every visit starts from the same desert.
pub const luck = 7

// Figures that changed on every frame would be a blur.
const milliseconds_between_reports = 100.0

var screen: HTMLCanvasElement? = none
pub var has_gpu: Bool? = none
pub var report: Report? = none

// Someone who has asked for less motion gets a still picture, until they press Play.
pub var pace: Pace = if Window.matches_media("(prefers-reduced-motion: reduce)") {
  :paused
} else {
  :normal
}

// The session is large and changes on every frame, so it isn't a var. Orders wait here for it.
var orders: List<Order> = []

pub fn ask(order: Order) { @orders.push(order) }

pub fn set_pace(chosen: Pace) { @pace = chosen }

pub fn window_size() -> (F64, F64) {
  (width, height) = Window.size()
  (F64(width), F64(height))
}

pub view Screen(...canvas) {<canvas on.mount={@screen = element} ...></canvas>}

// The number of the handful that the offer to wake the scouts was last made for.
var offered_for = 0

// `handful_number` is that of the viewer's latest.
fn explain(notice: Notice, handful_number: Int) {
  match notice {
    :took_back(seeds) => {
      if handful_number == @offered_for { offer_scouts.stop() }
      toasts.show(took_back(seeds))
    }
    :ground_is_full => say_ground_is_full()
    :nobody_is_out => offer_scouts(handful_number)
    :no_paint_left => say_no_paint_is_left()
  }
}

table took_back(seeds: Int) -> Text {
  0                        => "Ants have picked up all of those seeds already."
  desert.seeds_per_handful => "Took back {seeds} seeds."
  else                     => "Took back {seeds.with_noun("seed", "seeds")}. Ants had picked up the rest."
}

// However fast the viewer clicks, each of these shows one toast at a time.
action say_ground_is_full() {
  skip if running

  toasts.show("The ground is covered in seeds. Let the ants catch up.")
  await sleep(5s)
}

action say_no_paint_is_left() {
  skip if running

  toasts.show("Three ants are painted already. Wash one off to paint another.")
  await sleep(5s)
}

action offer_scouts(handful_number: Int) {
  skip if running

  @offered_for = handful_number
  text = "No ants are out near here, so these seeds may have to wait for the scouts."
  if await toasts.show_with_button(text, "Wake the scouts") { ask(:skip_to_dawn) }
}

// A browser may take its GPU away, as after a long sleep, and then have none for a while.
task find_gpu {
  loop {
    @has_gpu = await gpu.start()
    if @has_gpu == true {
      await gpu.lost()
      @has_gpu = none
    }

    await sleep(2s)
  }
}

// The session keeps nothing on the GPU, so it outlives one that's lost.
task play {
  run while @screen is some(canvas)

  var size = window_size()
  var session = Session(luck, size.0, size.1)
  var last_frame = await Window.next_frame(), next_report = 0.0
  loop {
    now = await Window.next_frame()
    size = window_size()
    session.resize(size.0, size.1)
    for order in replace(edit @orders, []) {
      session.obey(order)
      if session.take_notice() is some(notice) { explain(notice, session.desert.ground.handfuls) }
    }

    if session.visited is not none { session.set_clearing(page.rect("#clearing")) }
    session.advance((now - last_frame) / 1000, @pace)
    last_frame = now

    // The scouts are awake, and taking the offer now would skip their whole day.
    if clock.period(session.desert.now) == :dawn { offer_scouts.stop() }

    if now >= next_report {
      @report = Report.of(session)
      next_report = now + milliseconds_between_reports
    }

    if @has_gpu == true {
      graphics.resize_to_display(canvas, most_pixels: 3_000_000)
      scene.draw(session, canvas)
    }
  }
}
