// What the panels say. None of these needs a GPU.
import shading { Vec2 }
import test_tabs { BoundingBox, BrowserTab, css, open_blank_tab, role, wait }
import ./rules/desert { Desert }

with test_tabs

const take_back = "Take back seeds"

// The page starts paused, so it shows the same desert as `twin` does.
fn open_paused() -> BrowserTab {
  tab = open_blank_tab()
  tab.set_reduced_motion(true)
  tab.add_touch_screen()
  tab.set_frame_rate(16)
  tab.visit("/")
  wait(250ms)
  tab
}

fn twin() -> Desert { Session(luck, Camera(800, 500)).desert }

fn ledger(tab: BrowserTab) -> List<Int> {
  tab.texts(css(".ledger dd")).map(text => text.replace(",", "").to_int() else -1)
}

test "a viewer who covers the ground in seeds is told why no more will land" {
  set_time_limit(300s)
  tab = open_paused()
  for _ in 0..300 { tab.press("s") }
  wait(250ms)
  expect tab.is_visible("The ground is covered in seeds. Let the ants catch up.")
  expect ledger(tab)[0] < 20_500
}

test "every panel fits on a phone" {
  tab = open_paused()
  tab.resize(360, 740)
  tab.press("n")
  wait(250ms)
  for panel in [".toolbar", ".ledger", ".inspector"] {
    box = tab.bounding_box(css(panel))
    expect box.x >= 0 and box.x + box.width <= 360 and not tab.overflows_horizontally(css(panel))
  }
}

test "the title folds away from the nest that it hides, and comes back" {
  (tab, nest) = (open_paused(), twin().colonies[15].home.at * 0.8)
  tab.resize(1280, 800)
  mound = BoundingBox { x: F64(nest.x) - 35, y: F64(nest.y) - 35, width: 70, height: 70 }
  expect tab.bounding_box(css(".title")).overlaps(mound)
  tab.click("Fold the title away")
  expect not tab.bounding_box(css(".title")).overlaps(mound) and tab.count(css(".title li")) == 0
  tab.press("enter")
  expect tab.count(css(".title li")) == 3
}

test "at 320 pixels, the ledger's figures leave room for their signs" {
  tab = open_paused()
  tab.resize(320, 568)
  (entries, figures) =
    (tab.bounding_boxes(css(".ledger div")), tab.bounding_boxes(css(".ledger dd")))
  expect entries.size == 6 and entries.all(entry => entry.y == entries[0].y)

  // A sign is about 7 pixels wide, and stands at the start of its entry.
  for k in 1..6 {
    expect figures[k - 1].x + figures[k - 1].width + 3 <= entries[k].x <= figures[k].x - 9
  }
}

test "a nest's figures can be read on a phone that's held sideways" {
  tab = open_paused()
  tab.resize(844, 390)
  tab.press("n")
  wait(250ms)
  expect not tab.bounding_box(css(".inspector dl")).overlaps(tab.bounding_box(css(".ledger")))
}

test "in a window of any shape, each panel is inside it and clear of the others" {
  set_time_limit(300s)
  tab = open_paused()
  for key in ["n", "escape"] {
    tab.press(key)
    wait(250ms)
    for width in [320, 380, 381, 440, 441, 568, 760, 761, 844, 1280] {
      for height in [320, 390, 481, 499, 500, 740] {
        tab.resize(width, height)
        panels = [".title", ".toolbar", ".ledger", ".inspector", ".paintbox"].map(name => css(name))
        boxes = panels.filter(panel => tab.is_visible(panel)).map(panel => tab.bounding_box(panel))
        expect boxes.size >= 4
        for box in boxes {
          expect box.x >= 0 and box.x + box.width <= F64(width)
          expect box.y >= 0 and box.y + box.height <= F64(height)
          expect boxes.count(other => other.overlaps(box)) == 1
        }
      }
    }
  }
}

// Opens the page, hurries on for a while, and scatters seeds far from any busy nest or ant.
fn open_with_lonely_seeds(fast_seconds: Int = 0) -> BrowserTab {
  tab = open_paused()
  tab.resize(800, 500)
  tab.press("f")
  wait(1s * fast_seconds)
  tab.press("p")
  wait(250ms)
  var desert = twin()
  for _ in 0..fast_seconds * 120 { desert.step() }

  nests = desert.colonies.filter(nest => not nest.outside.is_empty())
  ants = nests.flat_map(nest => nest.outside)
  edge = List.filled_by(200, k => Vec2 { x: if k < 100 { 4 } else { 1596 }, y: F32(k % 100) * 10 })
  lonely = edge.last_where(
    at => nests.all(nest => (nest.home.at - at).length() > 175)
      and ants.all(ant => ant.walk.distance_to(at) > 125)
  ) else panic("no place is lonely")
  tab.point_at(css("canvas"), F64(lonely.x) / 2, F64(lonely.y) / 2)
  tab.pointer_down()
  tab.pointer_up()
  wait(250ms)
  tab
}

test "seeds that no ant is out to find come with an offer to wake the scouts" {
  set_time_limit(300s)
  tab = open_with_lonely_seeds()
  tab.click("Wake the scouts")
  wait(5s)
  expect tab.is_visible("Day 2, dawn")
}

test "seeds thrown past the desert's edge, which land beside a busy nest, come with no offer" {
  set_time_limit(300s)
  tab = open_paused()
  tab.resize(1280, 800)
  wait(250ms)
  for (x, y) in [(93.0, 282.0), (each(30.0, 251.0), 400.0)] {
    Pointer.mouse.press(tab, css("canvas"), x, y)
    Pointer.mouse.release(tab)
    wait(3s)
  }

  expect tab.texts(css(".inspector h2")) == ["Poppy nest 7"]
  expect ground_of_supplied(tab) == (4399, 8190) and tab.count(css(".toast")) == 0
}

test "waking the scouts after they've woken doesn't cost a day" {
  set_time_limit(300s)
  tab = open_with_lonely_seeds()
  tab.click("Skip to dawn")
  wait(4s)
  if tab.is_visible("Wake the scouts") { tab.click("Wake the scouts") }
  wait(6s)
  expect tab.texts(css(".toolbar strong")) == ["Day 2, dawn"]
}

test "however dawn comes, the offer to wake the scouts stands until then and no longer" {
  set_time_limit(300s)
  key = each("p", "f", "d")
  tab = open_with_lonely_seeds(fast_seconds: 12)
  expect tab.is_visible("Wake the scouts")
  tab.press(key)
  for _ in 0..8 {
    wait(750ms)
    expect tab.is_visible("Wake the scouts") == tab.is_visible("Day 1, night")
  }

  expect not tab.is_visible("Day 1, night")
}

// ## Painted ants

fn paint_buttons(tab: BrowserTab) -> List<Text> { tab.texts(css(".paintbox [aria-pressed]")) }

fn followed(tab: BrowserTab) -> List<Text> { tab.texts(css(".paintbox [aria-pressed=true]")) }

fn press_and_wait(tab: BrowserTab, key: Str) {
  tab.press(key)
  wait(250ms)
}

test "A paints the three readiest ants, a fourth is refused, and a bar follows one again" {
  set_time_limit(300s)
  (tab, doorway) = (open_paused(), twin().colonies[0].door.waiting[..8])
  ranked =
    doorway.sorted_by(ant => (ant.threshold - ant.count, ant.number)).map(ant => "{ant.number}")
  for key in ["n", "a", "a", "a"] { press_and_wait(tab, key) }
  expect paint_buttons(tab) == ranked[..3] and followed(tab) == [ranked[2]]
  for k, color in ["pink", "green", "blue"] {
    expect tab.texts(css(".doorway .paint-{color} .tag")) == [ranked[k]]
  }

  message = "Three ants are painted already. Wash one off to paint another."
  expect not tab.is_visible(message)
  press_and_wait(tab, "a")
  expect tab.is_visible(message)
    and paint_buttons(tab) == ranked[..3]
    and followed(tab) == [ranked[2]]

  tab.click(css(".doorway .paint-pink button"))
  wait(250ms)
  expect followed(tab) == [ranked[0]]
}

test "a bar paints its ant by the keyboard, and her button resumes following after a pan or Escape" {
  set_time_limit(300s)
  (tab, her) = (open_paused(), twin().colonies[0].door.waiting[2].number)
  press_and_wait(tab, "n")
  tab.focus(css(".doorway li:nth-child(3) button"))
  for key in ["enter", "+", "-"] { press_and_wait(tab, key) }
  expect followed(tab) == ["{her}"]

  for key in ["left", "escape", "n"] {
    press_and_wait(tab, key)
    expect followed(tab).is_empty()
    tab.focus("Follow pink ant {her} of nest 1")
    press_and_wait(tab, "enter")
    expect followed(tab) == ["{her}"]
  }
}

test "a pinch keeps following, even if the last finger slips, and a drag stops it" {
  tab = open_paused()
  tab.resize(390, 800)
  press_and_wait(tab, "a")
  tab.finger_down(css("canvas"), 100, 420)
  tab.finger_down(css("canvas"), 200, 420, finger: 2)
  tab.finger_move(css("canvas"), 300, 420, finger: 2)
  tab.finger_up(finger: 2)
  tab.finger_move(css("canvas"), 80, 430)
  tab.finger_up()
  wait(250ms)
  expect followed(tab).size == 1

  tab.finger_down(css("canvas"), 100, 420)
  tab.finger_move(css("canvas"), 160, 420)
  tab.finger_up()
  wait(250ms)
  expect followed(tab).is_empty() and paint_buttons(tab).size == 1
}

test "skipping to dawn gives the same figures, with three ants painted or with none" {
  set_time_limit(300s)
  (tab, ants) = (open_paused(), each(0, 3))
  for _ in 0..ants { press_and_wait(tab, "a") }
  tab.press("d")
  wait(4s)
  expect paint_buttons(tab).size == ants and tab.has_text(css(".toolbar small"), "2,052 ants out")
  expect ledger(tab) == [1752, 282, 3945, 4328, 2662, 12_969]
}

// ## Pressing a bar

type Pointer = mouse | finger

// These take a place in the target's own pixels.
fn Pointer.press(self, tab: BrowserTab, target: Str, x: F64, y: F64) {
  if self == :finger { return tab.finger_down(target, x, y) }
  tab.point_at(target, x, y)
  tab.pointer_down()
}

fn Pointer.move(self, tab: BrowserTab, target: Str, x: F64, y: F64) {
  if self == :finger { tab.finger_move(target, x, y) } else { tab.point_at(target, x, y) }
}

fn Pointer.release(self, tab: BrowserTab) {
  if self == :finger { tab.finger_up() } else { tab.pointer_up() }
  wait(250ms)
}

fn bar(place: Int) -> Text { css(".doorway li:nth-child({place}) button") }

fn bar_numbers(tab: BrowserTab) -> List<Text> { tab.texts(css(".doorway .tag")) }

fn play_for(tab: BrowserTab, time: Duration) {
  tab.press("p")
  wait(time)
  press_and_wait(tab, "p")
}

fn open_at_nest(number: Int) -> BrowserTab {
  tab = open_paused()
  tab.resize(1280, 800)
  for _ in 0..number { tab.press("n") }
  wait(250ms)
  tab
}

test "a press on ant 4's bar paints her, though it's her sister's by the release" {
  set_time_limit(300s)
  (tab, pointer) = (open_at_nest(7), each(Pointer.all))
  expect bar_numbers(tab) == ["106", "107", "4", "124", "112", "1", "8", "126"]
  pointer.press(tab, bar(3), 15, 40)
  play_for(tab, 500ms)
  expect bar_numbers(tab)[2] == "102"
  pointer.release(tab)
  expect tab.texts(css(".ant h2")) == ["Ant 4 of Poppy nest 7"] and paint_buttons(tab) == ["4"]
}

type Meanwhile = nothing | time_passes | key(Text)

test "whatever happens during a press, it chooses the ant whose number the bar showed" {
  set_time_limit(300s)

  // Nest 9's fifth bar goes as its doorway empties. At a `y` of 98, the press is on the number.
  (nest, place, y, meanwhile) = each(
    (9, 5, 40.0, Meanwhile.time_passes),
    (1, 4, 98.0, Meanwhile.time_passes),
    (1, 8, 2.0, Meanwhile.nothing),
    (1, 1, 40.0, Meanwhile.key("n")),
    (1, 1, 40.0, Meanwhile.key("escape")),
    (1, 1, 40.0, Meanwhile.key("a")),
  )
  (tab, pointer) = (open_at_nest(nest), each(Pointer.all))
  (her, home) = (bar_numbers(tab)[place - 1], tab.texts(css(".inspector h2"))[0])
  pointer.press(tab, bar(place), 15, y)
  match meanwhile {
    :nothing => {}
    :time_passes => {
      play_for(tab, 500ms)
      expect bar_numbers(tab).get(place - 1) != her
      expect tab.is_visible(bar(place)) == (nest == 1)
    }
    :key(key) => press_and_wait(tab, key)
  }

  (painted, supplied) = (paint_buttons(tab), ledger(tab)[5])
  pointer.release(tab)
  expect tab.texts(css(".ant h2")) == ["Ant {her} of {home}"]
  expect paint_buttons(tab) == painted + [her] and ledger(tab)[5] == supplied
}

test "a press that's cancelled, or released somewhere else, chooses nobody and scatters nothing" {
  set_time_limit(300s)
  tab = open_at_nest(7)
  for pointer in Pointer.all {
    for (target, x, y) in [
      (css("canvas"), 700.0, 300.0), (bar(4), 15.0, 40.0), (bar(3), 15.0, 130.0),
    ] {
      pointer.press(tab, bar(3), 15, 40)
      pointer.move(tab, target, x, y)
      pointer.release(tab)
    }
  }

  tab.finger_down(bar(3), 15, 40)
  tab.cancel_touch()

  // Nor does one that only ends on a bar.
  for pointer in Pointer.all {
    pointer.press(tab, css(".mood"), 15, 5)
    pointer.move(tab, bar(3), 15, 40)
    pointer.release(tab)
  }

  expect paint_buttons(tab).is_empty() and ledger(tab) == first_ledger

  // A press may wander within its bar.
  Pointer.mouse.press(tab, bar(3), 15, 40)
  Pointer.mouse.move(tab, bar(3), 20, 98)
  Pointer.mouse.release(tab)
  expect paint_buttons(tab) == ["4"]
}

// ## Her card

// A page that's following the ant that A picks in the first nest, and a session that's doing so
// too.
fn open_following(width: Int, height: Int) -> (BrowserTab, Session) {
  tab = open_paused()
  tab.resize(width, height)
  for key in ["n", "a"] { press_and_wait(tab, key) }
  var session = Session(luck, Camera(800, 500))
  session.obey(:visit_next(1))
  session.obey(:follow_an_ant)
  (tab, session)
}

const kept_caption = "Her chart as it stood when she left. Sisters who passed: loaded empty-handed"

test "her card shows her count, then her water, and then her diary and totals" {
  set_time_limit(300s)
  (tab, session) = open_following(1280, 800)
  expect tab.texts(css(".ant h2")) == ["Ant {session.paints.ants[0].watch.number} of Poppy nest 1"]
  expect tab.texts(css(".doing")) == ["She's waiting in the doorway, at 1.0 of 1.1."]
  expect tab.is_visible(css(".counts")) and tab.is_visible("Her diary is empty so far.")

  tab.press("p")
  wait(1s)
  press_and_wait(tab, "p")
  expect tab.texts(css(".doing")) == ["She's walking out to look for a seed."]
  expect tab.texts(css(".now figcaption")) == ["Her water: 0.95 of a ration.", kept_caption]

  tab.press("d")
  wait(4s)
  expect tab.texts(css(".diary li")) == [
    "Day 1, 64 s Left at 2.0 of 1.1.",
    "Day 1, 64 s Came home empty-handed, and spent 0.36 rations.",
    "Day 1, 63 s Dropped her seed.",
    "Day 1, 60 s Found a seed.",
    "Day 1, 56 s Left at 2.0 of 1.1.",
    "Day 1, 55 s Came home loaded, and spent 0.57 rations.",
    "Day 1, 50 s Found a seed.",
    "Day 1, 45 s Left at 1.9 of 1.1.",
    "Day 1, 38 s Came home empty-handed, and spent 0.95 rations.",
    "Day 1, 27 s Left at 1.9 of 1.1.",
  ]
  expect tab.texts(css(".totals dd")) == ["3", "1", "1.89", "1.30"]

  tab.click("Wash off")
  wait(250ms)
  expect not tab.is_visible(css(".ant")) and paint_buttons(tab).is_empty()
}

test "her chart stays under her water while she's out, and moves again once she's in the doorway" {
  set_time_limit(300s)
  (width, height) = each((1280, 800), (320, 568))
  (tab, _) = open_following(width, height)
  tab.press("p")
  wait(1s)
  points = tab.attribute(css(".counts polyline"), "points")
  wait(5s)
  expect tab.attribute(css(".counts polyline"), "points") == points
  expect tab.attribute(css(".counts"), "aria-label")
    == "Her count peaked at 1.9 of 1.1. Sisters who passed her: 1 loaded, 0 empty-handed."
  expect tab.count(css(".counts .loaded")) == 1

  (water, chart) = (tab.bounding_box(css(".water")), tab.bounding_box(css(".counts")))
  card = tab.bounding_box(css(".ant"))
  expect water.y + water.height < chart.y and chart.y + chart.height + 16 < card.y + card.height

  expect test_tabs.becomes_true(25s, () => tab.has_text(css(".doing"), "waiting in the doorway"))
  expect tab.texts(css(".now figcaption"))
    == ["Her last 20 seconds. She leaves at the line. Sisters who passed: loaded empty-handed"]
  expect tab.attribute(css(".counts polyline"), "points") != points
}

test "on a phone her card shows a part at a time, and the arrows choose one without panning" {
  (tab, _) = open_following(390, 800)
  parts = [".counts", ".totals", ".doorway"]
  tab.focus(role(:tab, "Now"))
  for part in parts {
    expect parts.filter(other => tab.is_visible(css(other))) == [part]
    press_and_wait(tab, "right")
  }

  expect followed(tab).size == 1
}

test "while she's followed, the panels keep apart and leave a clearing, in a window of any shape" {
  set_time_limit(300s)
  (tab, _) = open_following(1280, 800)
  for _ in 0..2 { press_and_wait(tab, "a") }
  upright = [(320, 568), (390, 800), (519, 500), (760, 500), (761, 1024)]
  sideways = [(568, 320), (761, 320), (844, 390), (999, 680), (1000, 680), (1260, 499), (1260, 680)]
  for (width, height) in upright[..] + sideways {
    tab.resize(width, height)
    wait(130ms)
    boxes = tab.bounding_boxes(css(".panel:not(.no-gpu), #clearing"))
    for box in boxes {
      expect box.x >= 0 and box.x + box.width <= F64(width)
      expect box.y >= 0 and box.y + box.height <= F64(height)
      expect boxes.count(other => other.overlaps(box)) == 1
    }

    clearing = tab.bounding_box(css("#clearing"))
    expect min(clearing.width, clearing.height) >= 105
      and tab.bounding_box(css(".leaf")).height >= 75
  }
}

// ## Taking back

const first_ledger = [4339, 502, 1493, 195, 1601, 8130]

fn ground_of_supplied(tab: BrowserTab) -> (Int, Int) { (ledger(tab)[0], ledger(tab)[5]) }

test took_back {
  60 => "Took back 60 seeds."
  59 => "Took back 59 seeds. Ants had picked up the rest."
  1  => "Took back 1 seed. Ants had picked up the rest."
  0  => "Ants have picked up all of those seeds already."
}

test "U does nothing until there's a handful, and then takes it back and says so" {
  tab = open_paused()
  before = tab.screen()
  expect ledger(tab) == first_ledger and tab.is_disabled(take_back)
  press_and_wait(tab, "u")
  expect tab.screen() == before

  press_and_wait(tab, "s")
  expect ground_of_supplied(tab) == (4399, 8190) and tab.is_enabled(take_back)
  press_and_wait(tab, "u")
  expect tab.is_visible("Took back 60 seeds.")
  expect ledger(tab) == first_ledger and tab.is_disabled(take_back)
}

test "of two handfuls, just the latest is taken back" {
  tab = open_paused()
  for key in ["s", "s"] { press_and_wait(tab, key) }
  expect ground_of_supplied(tab) == (4459, 8250)
  press_and_wait(tab, "u")
  expect ground_of_supplied(tab) == (4399, 8190) and tab.is_disabled(take_back)

  before = tab.screen()
  press_and_wait(tab, "u")
  expect tab.screen() == before
  for key in ["s", "u"] { press_and_wait(tab, key) }
  expect ground_of_supplied(tab) == (4399, 8190)
}

test "the button takes back a click's seeds, and the keys still work once it's disabled" {
  tab = open_paused()
  tab.point_at(css("canvas"), 20, 300)
  tab.pointer_down()
  tab.pointer_up()
  wait(250ms)
  tab.click(take_back)
  wait(250ms)
  expect ledger(tab) == first_ledger and tab.is_disabled(take_back)
  press_and_wait(tab, "s")
  expect ground_of_supplied(tab) == (4399, 8190)
}

test "on full ground, the last handful that landed is taken back, and makes room for another" {
  set_time_limit(300s)
  tab = open_paused()
  refusal = "The ground is covered in seeds. Let the ants catch up."
  for _ in 0..263 { tab.press("s") }
  wait(250ms)
  expect ground_of_supplied(tab) == (20_119, 23_910) and not tab.is_visible(refusal)
  press_and_wait(tab, "s")
  expect ground_of_supplied(tab) == (20_119, 23_910) and tab.is_visible(refusal)
  press_and_wait(tab, "u")
  expect ground_of_supplied(tab) == (20_059, 23_850)
  press_and_wait(tab, "s")
  expect ground_of_supplied(tab) == (20_119, 23_910)
}

test "the message and the ledger give the seeds that were left, once ants have had some" {
  set_time_limit(300s)
  var desert = twin()
  tab = open_paused()
  press_and_wait(tab, "s")
  tab.press("f")
  wait(2s)
  press_and_wait(tab, "p")
  middle = Vec2 { x: 800, y: 500 }
  expect desert.scatter(middle)
  for _ in 0..240 { desert.step() }
  left = desert.ground.squares.sum(square => square.count(seed => seed.from == middle))
  expect 1 < left < 60

  (on_ground, supplied) = ground_of_supplied(tab)
  press_and_wait(tab, "u")
  expect tab.is_visible("Took back {left} seeds. Ants had picked up the rest.")
  expect ground_of_supplied(tab) == (on_ground - left, supplied - left)
}

test "the offer to wake the scouts goes with the handful that it was made for, and with no other" {
  set_time_limit(300s)
  (tab, throws_another) = (open_with_lonely_seeds(), each(false, true))
  expect tab.is_visible("Wake the scouts")
  if throws_another { press_and_wait(tab, "s") }
  press_and_wait(tab, "u")
  expect tab.is_visible("Took back 60 seeds.")
  expect tab.is_visible("Wake the scouts") == throws_another
}

test "on a phone, the button is clear of everything with her card open, and takes none of her room" {
  set_time_limit(300s)

  // The heights of the clearing and the card were measured before there was a button.
  (width, height, clearing, card) = each(
    (320, 568, 124, 241),
    (360, 740, 258, 280),
    (390, 800, 321, 280),
    (441, 800, 336, 280),
    (568, 320, 143, 191),
  )
  tab = open_paused()
  tab.resize(width, height)
  for key in ["s", "u", "s", "u", "s", "a", "h"] { press_and_wait(tab, key) }
  her = followed(tab)
  expect tab.bounding_box(css("#clearing")).height >= F64(clearing)
  expect tab.bounding_box(css(".ant")).height >= F64(card)

  button = tab.bounding_box(take_back)
  expect button.x >= 0 and button.width >= 37 and button.height >= 44
  others = css("button, .toolbar p, .panel:not(.toolbar), #clearing, .toasts")
  expect tab.bounding_boxes(others).count(box => box.overlaps(button)) == 1
  expect not tab.overflows_horizontally(css(".toolbar"))

  tab.tap(take_back)
  wait(250ms)
  expect ledger(tab) == first_ledger and her.size == 1 and followed(tab) == her
}
