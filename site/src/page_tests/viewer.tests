// The one set of helpers for the tests that open the page. A test belongs in the file for what it
// reads back:
//
//     panels.tests        what the ledger, the toolbar, a nest's panel and the guide say
//     controls.tests      what the keys, the pointer and the pace buttons do
//     following.tests     painted ants, and the followed ant's card
//     bars.tests          which ant a press on a bar chooses
//     taking_back.tests   the ledger, as a handful is taken back
//     messages.tests      when a message comes and goes
//     layout.tests        where the panels and the messages lie
//     picture.tests       what the GPU draws
//     ../app.tests        what the page says if there's no GPU
//
// A test that needs no page goes beside the code that it checks.
import page { Rect }
import shading { Vec2, vec2 }
import test_tabs { BoundingBox, BrowserTab, TestColor, css, open_blank_tab, wait }
import extra/gestures { Motion }
import ../art/doorway
import ../play
import ../session { Order, Pace, Session }
import ../spot { Spot }

pub const canvas = css("canvas")
pub const take_back = "Take back seeds"
pub const wake_the_scouts = "Wake the scouts"

// The bars count from 1, at the left.
pub fn bar(place: Int) -> Text { css(".doorway li:nth-child({place}) button") }

pub const first_ledger = [4339, 502, 1493, 195, 1601, 8130]
pub const ground_is_full = "The ground is covered in seeds. Let the ants catch up."
pub const no_paint_left = "Three ants are painted already. Wash one off to paint another."

// Every frame has to be run, so the tests have few.
pub const frames_per_second = 16

// The page hears of a change on one frame, and has drawn it by the next.
const time_to_draw = 130ms

// An order waits for the next frame, and its outcome for the next report, which comes on every
// other frame. This is four whole frames, so a test can count the ticks that pass in it.
const time_to_report = 250ms

const time_to_rest = 2s

// Someone at a fresh page, which reduced motion has paused. `twin` is a session of the test's own
// that starts out the same, and says what the page should show. The methods that take `edit self`
// keep it in step, and the others act on the page alone.
pub data Viewer { tab: BrowserTab, twin: Session }

// It has no GPU, which the panels don't need.
pub fn Viewer.new(width: Int = 1280, height: Int = 800, is_touch: Bool = true) -> Viewer {
  open(open_blank_tab(), width, height, is_touch)
}

// A GPU in software is slow, so this has a small window, and only draws when a test asks it to.
pub fn Viewer.with_gpu(width: Int = 800, height: Int = 500, is_touch: Bool = false) -> Viewer {
  tab = open_blank_tab()
  tab.add_gpu()
  tab.set_gpu_drawing(false)
  open(tab, width, height, is_touch)
}

fn open(tab: BrowserTab, width: Int, height: Int, is_touch: Bool) -> Viewer {
  if is_touch { tab.add_touch_screen() }
  tab.resize(width, height)
  tab.set_frame_rate(frames_per_second)
  tab.set_reduced_motion(true)
  tab.visit("/")
  wait_for_panels()
  Viewer { tab, twin: Session(play.luck, F64(width), F64(height)) }
}

// ## Keys, buttons and the pointer

// Each step here ends with this. A step that's taken on `tab` itself takes no time.
pub fn wait_for_panels() { wait(time_to_report) }

// Presses keys such as "n n escape" in turn, all within one frame.
pub fn Viewer.press(self, keys: Str, times: Int = 1) {
  for _ in 0..times {
    for key in keys.words() { @tab.press(key) }
  }

  wait_for_panels()
}

pub type Pointer = mouse | finger

pub fn Viewer.click(self, button: Str, by: Pointer = :mouse) {
  if by == :finger { @tab.tap(button) } else { @tab.click(button) }
  wait_for_panels()
}

// A spot is measured from the top left corner of the element that it's `on`.
pub fn Viewer.click_at(self, spot: Spot, on: Str = canvas, by: Pointer = :mouse) {
  @put_down(spot, on: on, by: by)
  @lift(by: by)
}

// A press takes no time until it's lifted, since one that lasted would turn into a hold.
pub fn Viewer.put_down(self, spot: Spot, on: Str = canvas, by: Pointer = :mouse) {
  if by == :finger { return @tab.finger_down(on, spot.x, spot.y) }
  @tab.point_at(on, spot.x, spot.y)
  @tab.pointer_down()
}

pub fn Viewer.move_to(self, spot: Spot, on: Str = canvas, by: Pointer = :mouse) {
  if by == :finger {
    @tab.finger_move(on, spot.x, spot.y)
  } else {
    @tab.point_at(on, spot.x, spot.y)
  }
}

pub fn Viewer.lift(self, by: Pointer = :mouse) {
  if by == :finger { @tab.finger_up() } else { @tab.pointer_up() }
  wait_for_panels()
}

// While one finger is down, a second comes down, slides and lifts.
pub fn Viewer.pinch(self, from: Spot, to: Spot) {
  @tab.finger_down(canvas, from.x, from.y, finger: 2)
  @tab.finger_move(canvas, to.x, to.y, finger: 2)
  @tab.finger_up(finger: 2)
}

// ## Steps that the twin takes too

// Gives the twin an order that the page has just had.
pub fn Viewer.mirror(edit self, order: Order) { @twin.obey(order) }

// Presses N this many times, which on a fresh page visits the nest with that number.
pub fn Viewer.visit(edit self, presses: Int) {
  @press("n", times: presses)
  for _ in 0..presses { @mirror(:visit_next(1)) }
}

pub fn Viewer.follow_an_ant(edit self) {
  @press("a")
  @mirror(:follow_an_ant)
}

pub fn Viewer.tap(edit self, spot: Spot) {
  @click_at(spot, by: :finger)
  @mirror(:tap(spot))
}

table key_for(pace: Pace) -> Str {
  :slow => "l"
  :fast => "f"
  else  => "p"
}

// Lets the paused desert run for a whole number of frames, and pauses it again.
pub fn Viewer.play(edit self, time: Duration, pace: Pace = :normal) {
  @tab.press(key_for(pace))
  wait(time)
  @press("p")
  for _ in 0..frames_in(time) { @twin.advance(1.0 / frames_per_second, pace) }
}

fn frames_in(time: Duration) -> Int { (time * frames_per_second).ms() / 1000 }

pub fn Viewer.resize(edit self, width: Int, height: Int) {
  @tab.resize(width, height)
  wait(time_to_draw)
  @twin.resize(F64(width), F64(height))
}

// Waits, paused, until both cameras have come to rest.
pub fn Viewer.rest(edit self) {
  wait(time_to_rest)
  box = @box("#clearing")
  @twin.set_clearing(Rect { x: box.x, y: box.y, width: box.width, height: box.height })
  for _ in 0..frames_in(time_to_rest) { @twin.advance(1.0 / frames_per_second, :paused) }
}

// Turns the wheel all the way in, drags a place to the middle of the window, and draws it.
pub fn Viewer.zoom_in_on(edit self, at: Vec2) {
  middle = @middle()
  for _ in 0..12 { @tab.scroll_by(canvas, 0, -1000) }
  @mirror(:move(Motion { x: middle.x, y: middle.y, scale: 1000 }))

  // A drag has to end inside the window.
  (most_across, most_down) = (middle.x - 10, middle.y - 10)
  for _ in 0..40 {
    spot = @spot_of(at)
    dx = (middle.x - spot.x.round()).clamp(-most_across, most_across)
    dy = (middle.y - spot.y.round()).clamp(-most_down, most_down)
    if dx.abs() + dy.abs() < 20 { break }
    end = Spot(middle.x + dx, middle.y + dy)
    @put_down(middle)
    @move_to(end)
    @tab.pointer_up()
    @mirror(:move(Motion { x: end.x, y: end.y, dx, dy }))
  }

  @draw()
}

// ## Reading the panels

pub fn Viewer.texts(self, selector: Str) -> List<Text> { @tab.texts(css(selector)) }

fn Viewer.only_text(self, selector: Str) -> Text {
  [text] = @texts(selector) else panic("there should be just one {selector}")
  text
}

pub fn Viewer.ledger(self) -> List<Int> {
  @texts(".ledger dd").map(text => text.replace(",", "").to_int() else panic("not a number"))
}

pub fn Viewer.supplied(self) -> Int { @ledger()[5] }

pub fn Viewer.ground_of_supplied(self) -> (Int, Int) { (@ledger()[0], @supplied()) }

// The heading of the nest's panel, and what it says of the nest.
pub fn Viewer.visited(self) -> Text { @only_text(".inspector h2") }

pub fn Viewer.mood(self) -> Text { @only_text(".mood") }

// The heading of the followed ant's card, and what it says of her.
pub fn Viewer.card(self) -> Text { @only_text(".ant h2") }

pub fn Viewer.doing(self) -> Text { @only_text(".doing") }

// The numbers on the painted ants' buttons, and on any of those that's pressed.
pub fn Viewer.painted(self) -> List<Text> { @texts(".paintbox [aria-pressed]") }

pub fn Viewer.followed(self) -> List<Text> { @texts(".paintbox [aria-pressed=true]") }

// The newest is first.
pub fn Viewer.messages(self) -> List<Text> { @texts(".toast > span") }

// ## Where things are

pub fn Viewer.box(self, selector: Str) -> BoundingBox { @tab.bounding_box(css(selector)) }

pub fn Viewer.boxes(self, selector: Str) -> List<BoundingBox> { @tab.bounding_boxes(css(selector)) }

// The notice that there's no GPU is left out, since it lies over the rest on purpose.
pub fn Viewer.panels(self) -> List<BoundingBox> { @boxes(".panel:not(.no-gpu)") }

pub fn Viewer.window(self) -> BoundingBox {
  BoundingBox { x: 0, y: 0, width: @twin.camera.width, height: @twin.camera.height }
}

pub fn Viewer.middle(self) -> Spot { Spot(@twin.camera.width / 2, @twin.camera.height / 2) }

pub fn is_within(inner: BoundingBox, outer: BoundingBox) -> Bool {
  outer.x <= inner.x
    and inner.x + inner.width <= outer.x + outer.width
    and outer.y <= inner.y
    and inner.y + inner.height <= outer.y + outer.height
}

// Where a place in the desert should be drawn.
pub fn Viewer.spot_of(self, at: Vec2) -> Spot {
  view = @twin.camera.view()
  pixel = (at - view.top_left) / view.size * vec2(F32(@twin.camera.width), F32(@twin.camera.height))
  Spot(F64(pixel.x), F64(pixel.y))
}

// The same, to the whole pixel that a pointer can be on.
pub fn Viewer.aim_at(self, at: Vec2) -> Spot {
  spot = @spot_of(at)
  Spot(spot.x.round(), spot.y.round())
}

pub fn Viewer.door(self) -> Vec2 {
  @twin.desert.colonies[@twin.visited else panic("no nest is visited")].home.at
}

// Whether the visited door and its wedges are in the window, with no panel or message over them.
pub fn Viewer.shows_door(self) -> Bool {
  (near, far) = (@spot_of(@door() - doorway.gauge_end), @spot_of(@door() + doorway.gauge_end))
  wedges = BoundingBox { x: near.x, y: near.y, width: far.x - near.x, height: far.y - near.y }
  is_within(wedges, @window())
    and (@panels() + @boxes(".toasts")).all(box => not box.overlaps(wedges))
}

// ## Reading the picture

pub fn Viewer.draw(self) {
  @tab.set_gpu_drawing(true)
  wait(time_to_draw)
  @tab.set_gpu_drawing(false)
}

pub fn Viewer.rest_and_draw(edit self) {
  @rest()
  @draw()
}

pub fn Viewer.color_at(self, at: Vec2) -> TestColor {
  spot = @spot_of(at)
  @tab.color_at(canvas, spot.x, spot.y)
}
