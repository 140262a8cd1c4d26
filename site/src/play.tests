// What the panels say. None of these needs a GPU.
import shading { Vec2 }
import test_tabs { BoundingBox, BrowserTab, css, open_blank_tab, wait }
import ./rules/desert { Desert }

with test_tabs

const take_back = "Take back seeds"

// The page starts paused, so it shows the same desert as `twin` does.
fn open_paused() -> BrowserTab {
  tab = open_blank_tab()
  tab.set_reduced_motion(true)
  tab.add_touch_screen()
  tab.set_frame_rate(16)
  tab.visit("/")
  wait(250ms)
  tab
}

fn twin() -> Desert { Session(luck, Camera(800, 500)).desert }

fn ledger(tab: BrowserTab) -> List<Int> {
  tab.texts(css(".ledger dd")).map(text => text.replace(",", "").to_int() else -1)
}

test "a viewer who covers the ground in seeds is told why no more will land" {
  set_time_limit(300s)
  tab = open_paused()
  for _ in 0..300 { tab.press("s") }
  wait(250ms)
  expect tab.is_visible("The ground is covered in seeds. Let the ants catch up.")
  expect ledger(tab)[0] < 20_500
}

test "every panel fits on a phone" {
  tab = open_paused()
  tab.resize(360, 740)
  tab.press("n")
  wait(250ms)
  for panel in [".toolbar", ".ledger", ".inspector"] {
    box = tab.bounding_box(css(panel))
    expect box.x >= 0 and box.x + box.width <= 360 and not tab.overflows_horizontally(css(panel))
  }
}

test "the title folds away from the nest that it hides, and comes back" {
  (tab, nest) = (open_paused(), twin().colonies[15].home.at * 0.8)
  tab.resize(1280, 800)
  mound = BoundingBox { x: F64(nest.x) - 35, y: F64(nest.y) - 35, width: 70, height: 70 }
  expect tab.bounding_box(css(".title")).overlaps(mound)
  tab.click("Fold the title away")
  expect not tab.bounding_box(css(".title")).overlaps(mound) and tab.count(css(".title li")) == 0
  tab.press("enter")
  expect tab.count(css(".title li")) == 3
}

test "at 320 pixels, the ledger's figures leave room for their signs" {
  tab = open_paused()
  tab.resize(320, 568)
  (entries, figures) =
    (tab.bounding_boxes(css(".ledger div")), tab.bounding_boxes(css(".ledger dd")))
  expect entries.size == 6 and entries.all(entry => entry.y == entries[0].y)

  // A sign is about 7 pixels wide, and stands at the start of its entry.
  for k in 1..6 {
    expect figures[k - 1].x + figures[k - 1].width + 3 <= entries[k].x <= figures[k].x - 9
  }
}

test "a nest's figures can be read on a phone that's held sideways" {
  tab = open_paused()
  tab.resize(844, 390)
  tab.press("n")
  wait(250ms)
  expect not tab.bounding_box(css(".inspector dl")).overlaps(tab.bounding_box(css(".ledger")))
}

test "in a window of any shape, each panel is inside it and clear of the others" {
  set_time_limit(300s)
  tab = open_paused()
  for key in ["n", "escape"] {
    tab.press(key)
    wait(250ms)
    for width in [320, 380, 381, 440, 441, 568, 760, 761, 844, 1280] {
      for height in [320, 390, 481, 499, 500, 740] {
        tab.resize(width, height)
        panels = [".title", ".toolbar", ".ledger", ".inspector", ".paintbox"].map(name => css(name))
        boxes = panels.filter(panel => tab.is_visible(panel)).map(panel => tab.bounding_box(panel))
        expect boxes.size >= 4
        for box in boxes {
          expect box.x >= 0 and box.x + box.width <= F64(width)
          expect box.y >= 0 and box.y + box.height <= F64(height)
          expect boxes.count(other => other.overlaps(box)) == 1
        }
      }
    }
  }
}

// Opens the page, hurries on for a while, and scatters seeds far from any busy nest or ant.
fn open_with_lonely_seeds(fast_seconds: Int = 0) -> BrowserTab {
  tab = open_paused()
  tab.resize(800, 500)
  tab.press("f")
  wait(1s * fast_seconds)
  tab.press("p")
  wait(250ms)
  var desert = twin()
  for _ in 0..fast_seconds * 120 { desert.step() }

  nests = desert.colonies.filter(nest => not nest.outside.is_empty())
  ants = nests.flat_map(nest => nest.outside)
  edge = List.filled_by(200, k => Vec2 { x: if k < 100 { 4 } else { 1596 }, y: F32(k % 100) * 10 })
  lonely = edge.last_where(
    at => nests.all(nest => (nest.home.at - at).length() > 175)
      and ants.all(ant => ant.walk.distance_to(at) > 125)
  ) else panic("no place is lonely")
  tab.point_at(css("canvas"), F64(lonely.x) / 2, F64(lonely.y) / 2)
  tab.pointer_down()
  tab.pointer_up()
  wait(250ms)
  tab
}

test "seeds that no ant is out to find come with an offer to wake the scouts" {
  set_time_limit(300s)
  tab = open_with_lonely_seeds()
  tab.click("Wake the scouts")
  wait(5s)
  expect tab.is_visible("Day 2, dawn")
}

test "seeds thrown past the desert's edge, which land beside a busy nest, come with no offer" {
  set_time_limit(300s)
  tab = open_paused()
  tab.resize(1280, 800)
  wait(250ms)
  for (x, y) in [(93.0, 282.0), (each(30.0, 251.0), 400.0)] {
    Pointer.mouse.press(tab, css("canvas"), x, y)
    Pointer.mouse.release(tab)
    wait(3s)
  }

  expect tab.texts(css(".inspector h2")) == ["Poppy nest 7"]
  expect ground_of_supplied(tab) == (4399, 8190) and tab.count(css(".toast")) == 0
}

test "waking the scouts after they've woken doesn't cost a day" {
  set_time_limit(300s)
  tab = open_with_lonely_seeds()
  tab.click("Skip to dawn")
  wait(4s)
  if tab.is_visible("Wake the scouts") { tab.click("Wake the scouts") }
  wait(6s)
  expect tab.texts(css(".toolbar strong")) == ["Day 2, dawn"]
}

test "however dawn comes, the offer to wake the scouts stands until then and no longer" {
  set_time_limit(300s)
  key = each("p", "f", "d")
  tab = open_with_lonely_seeds(fast_seconds: 12)
  expect tab.is_visible("Wake the scouts")
  tab.press(key)
  for _ in 0..8 {
    wait(750ms)
    expect tab.is_visible("Wake the scouts") == tab.is_visible("Day 1, night")
  }

  expect not tab.is_visible("Day 1, night")
}

// ## Painted ants

fn followed(tab: BrowserTab) -> List<Text> { tab.texts(css(".paintbox [aria-pressed=true]")) }

fn press_and_wait(tab: BrowserTab, key: Str) {
  tab.press(key)
  wait(250ms)
}

// ## Pressing a bar

type Pointer = mouse | finger

// These take a place in the target's own pixels.
fn Pointer.press(self, tab: BrowserTab, target: Str, x: F64, y: F64) {
  if self == :finger { return tab.finger_down(target, x, y) }
  tab.point_at(target, x, y)
  tab.pointer_down()
}

fn Pointer.release(self, tab: BrowserTab) {
  if self == :finger { tab.finger_up() } else { tab.pointer_up() }
  wait(250ms)
}

// ## Her card

// A page that's following the ant that A picks in the first nest, and a session that's doing so
// too.
fn open_following(width: Int, height: Int) -> (BrowserTab, Session) {
  tab = open_paused()
  tab.resize(width, height)
  for key in ["n", "a"] { press_and_wait(tab, key) }
  var session = Session(luck, Camera(800, 500))
  session.obey(:visit_next(1))
  session.obey(:follow_an_ant)
  (tab, session)
}

test "while she's followed, the panels keep apart and leave a clearing, in a window of any shape" {
  set_time_limit(300s)
  (tab, _) = open_following(1280, 800)
  for _ in 0..2 { press_and_wait(tab, "a") }
  upright = [(320, 568), (390, 800), (519, 500), (760, 500), (761, 1024)]
  sideways = [(568, 320), (761, 320), (844, 390), (999, 680), (1000, 680), (1260, 499), (1260, 680)]
  for (width, height) in upright[..] + sideways {
    tab.resize(width, height)
    wait(130ms)
    boxes = tab.bounding_boxes(css(".panel:not(.no-gpu), #clearing"))
    for box in boxes {
      expect box.x >= 0 and box.x + box.width <= F64(width)
      expect box.y >= 0 and box.y + box.height <= F64(height)
      expect boxes.count(other => other.overlaps(box)) == 1
    }

    clearing = tab.bounding_box(css("#clearing"))
    expect min(clearing.width, clearing.height) >= 105
      and tab.bounding_box(css(".leaf")).height >= 75
  }
}

// ## Taking back

const first_ledger = [4339, 502, 1493, 195, 1601, 8130]

fn ground_of_supplied(tab: BrowserTab) -> (Int, Int) { (ledger(tab)[0], ledger(tab)[5]) }

test took_back {
  60 => "Took back 60 seeds."
  59 => "Took back 59 seeds. Ants had picked up the rest."
  1  => "Took back 1 seed. Ants had picked up the rest."
  0  => "Ants have picked up all of those seeds already."
}

test "U does nothing until there's a handful, and then takes it back and says so" {
  tab = open_paused()
  before = tab.screen()
  expect ledger(tab) == first_ledger and tab.is_disabled(take_back)
  press_and_wait(tab, "u")
  expect tab.screen() == before

  press_and_wait(tab, "s")
  expect ground_of_supplied(tab) == (4399, 8190) and tab.is_enabled(take_back)
  press_and_wait(tab, "u")
  expect tab.is_visible("Took back 60 seeds.")
  expect ledger(tab) == first_ledger and tab.is_disabled(take_back)
}

test "of two handfuls, just the latest is taken back" {
  tab = open_paused()
  for key in ["s", "s"] { press_and_wait(tab, key) }
  expect ground_of_supplied(tab) == (4459, 8250)
  press_and_wait(tab, "u")
  expect ground_of_supplied(tab) == (4399, 8190) and tab.is_disabled(take_back)

  before = tab.screen()
  press_and_wait(tab, "u")
  expect tab.screen() == before
  for key in ["s", "u"] { press_and_wait(tab, key) }
  expect ground_of_supplied(tab) == (4399, 8190)
}

test "the button takes back a click's seeds, and the keys still work once it's disabled" {
  tab = open_paused()
  tab.point_at(css("canvas"), 20, 300)
  tab.pointer_down()
  tab.pointer_up()
  wait(250ms)
  tab.click(take_back)
  wait(250ms)
  expect ledger(tab) == first_ledger and tab.is_disabled(take_back)
  press_and_wait(tab, "s")
  expect ground_of_supplied(tab) == (4399, 8190)
}

test "on full ground, the last handful that landed is taken back, and makes room for another" {
  set_time_limit(300s)
  tab = open_paused()
  refusal = "The ground is covered in seeds. Let the ants catch up."
  for _ in 0..263 { tab.press("s") }
  wait(250ms)
  expect ground_of_supplied(tab) == (20_119, 23_910) and not tab.is_visible(refusal)
  press_and_wait(tab, "s")
  expect ground_of_supplied(tab) == (20_119, 23_910) and tab.is_visible(refusal)
  press_and_wait(tab, "u")
  expect ground_of_supplied(tab) == (20_059, 23_850)
  press_and_wait(tab, "s")
  expect ground_of_supplied(tab) == (20_119, 23_910)
}

test "the message and the ledger give the seeds that were left, once ants have had some" {
  set_time_limit(300s)
  var desert = twin()
  tab = open_paused()
  press_and_wait(tab, "s")
  tab.press("f")
  wait(2s)
  press_and_wait(tab, "p")
  middle = Vec2 { x: 800, y: 500 }
  expect desert.scatter(middle)
  for _ in 0..240 { desert.step() }
  left = desert.ground.squares.sum(square => square.count(seed => seed.from == middle))
  expect 1 < left < 60

  (on_ground, supplied) = ground_of_supplied(tab)
  press_and_wait(tab, "u")
  expect tab.is_visible("Took back {left} seeds. Ants had picked up the rest.")
  expect ground_of_supplied(tab) == (on_ground - left, supplied - left)
}

test "the offer to wake the scouts goes with the handful that it was made for, and with no other" {
  set_time_limit(300s)
  (tab, throws_another) = (open_with_lonely_seeds(), each(false, true))
  expect tab.is_visible("Wake the scouts")
  if throws_another { press_and_wait(tab, "s") }
  press_and_wait(tab, "u")
  expect tab.is_visible("Took back 60 seeds.")
  expect tab.is_visible("Wake the scouts") == throws_another
}

test "on a phone, the button is clear of everything with her card open, and takes none of her room" {
  set_time_limit(300s)

  // The heights of the clearing and the card were measured before there was a button.
  (width, height, clearing, card) = each(
    (320, 568, 124, 241),
    (360, 740, 258, 280),
    (390, 800, 321, 280),
    (441, 800, 336, 280),
    (568, 320, 143, 191),
  )
  tab = open_paused()
  tab.resize(width, height)
  for key in ["s", "u", "s", "u", "s", "a", "h"] { press_and_wait(tab, key) }
  her = followed(tab)
  expect tab.bounding_box(css("#clearing")).height >= F64(clearing)
  expect tab.bounding_box(css(".ant")).height >= F64(card)

  button = tab.bounding_box(take_back)
  expect button.x >= 0 and button.width >= 37 and button.height >= 44
  others = css("button, .toolbar p, .panel:not(.toolbar), #clearing, .toasts")
  expect tab.bounding_boxes(others).count(box => box.overlaps(button)) == 1
  expect not tab.overflows_horizontally(css(".toolbar"))

  tab.tap(take_back)
  wait(250ms)
  expect ledger(tab) == first_ledger and her.size == 1 and followed(tab) == her
}
