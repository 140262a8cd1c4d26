// Painting and following an ant, and what her card says.
import test_tabs { becomes_true, css, role, wait }
import ../spot { Spot }
import ./viewer { Viewer, bar, no_paint_left }

with test_tabs

test "A paints the three readiest ants, a fourth is refused, and a bar follows one again" {
  set_time_limit(300s)
  viewer = Viewer()
  doorway = viewer.twin.desert.colonies[0].door.waiting[..8]
  ranked =
    doorway.sorted_by(ant => (ant.threshold - ant.count, ant.number)).map(ant => "{ant.number}")
  for key in ["n", "a", "a", "a"] { viewer.press(key) }
  expect viewer.painted() == ranked[..3] and viewer.followed() == [ranked[2]]
  for k, color in ["pink", "green", "blue"] {
    expect viewer.texts(".doorway .paint-{color} .tag") == [ranked[k]]
  }

  expect not viewer.tab.is_visible(no_paint_left)
  viewer.press("a")
  expect viewer.tab.is_visible(no_paint_left)
  expect viewer.painted() == ranked[..3] and viewer.followed() == [ranked[2]]

  viewer.click(css(".doorway .paint-pink button"))
  expect viewer.followed() == [ranked[0]]
}

test "a bar paints its ant by the keyboard, and her button resumes following after a pan or Escape" {
  set_time_limit(300s)
  viewer = Viewer()
  her = viewer.twin.desert.colonies[0].door.waiting[2].number
  viewer.press("n")
  viewer.tab.focus(bar(3))
  for key in ["enter", "+", "-"] { viewer.press(key) }
  expect viewer.followed() == ["{her}"]

  for key in ["left", "escape", "n"] {
    viewer.press(key)
    expect viewer.followed().is_empty()
    viewer.tab.focus("Follow pink ant {her} of nest 1")
    viewer.press("enter")
    expect viewer.followed() == ["{her}"]
  }
}

test "a pinch keeps following, even if the last finger slips, and a drag stops it" {
  viewer = Viewer(width: 390, height: 800)
  viewer.press("a")
  viewer.put_down(Spot(100, 420), by: :finger)
  viewer.pinch(Spot(200, 420), Spot(300, 420))
  viewer.move_to(Spot(80, 430), by: :finger)
  viewer.lift(by: :finger)
  expect viewer.followed().size == 1

  viewer.put_down(Spot(100, 420), by: :finger)
  viewer.move_to(Spot(160, 420), by: :finger)
  viewer.lift(by: :finger)
  expect viewer.followed().is_empty() and viewer.painted().size == 1
}

test "skipping to dawn gives the same figures, with three ants painted or with none" {
  set_time_limit(300s)
  (viewer, ants) = (Viewer(), each(0, 3))
  viewer.press("a", times: ants)
  viewer.press("d")
  wait(4s)
  expect viewer.painted().size == ants
  expect viewer.tab.has_text(css(".toolbar small"), "2,052 ants out")
  expect viewer.ledger() == [1752, 282, 3945, 4328, 2662, 12_969]
}

// ## Her card

// A page that's following the ant that A picks in the first nest.
fn following(width: Int = 1280, height: Int = 800) -> Viewer {
  var viewer = Viewer(width: width, height: height)
  viewer.visit(1)
  viewer.follow_an_ant()
  viewer
}

const kept_caption = "Her chart as it stood when she left. Sisters who passed: loaded empty-handed"

test "her card shows her count, then her water, and then her diary and totals" {
  set_time_limit(300s)
  var viewer = following()
  expect viewer.card() == "Ant {viewer.twin.paints.ants[0].watch.number} of Poppy nest 1"
  expect viewer.doing() == "She's waiting in the doorway, at 1.0 of 1.1."
  expect viewer.tab.is_visible(css(".counts"))
    and viewer.tab.is_visible("Her diary is empty so far.")

  viewer.play(1s)
  expect viewer.doing() == "She's walking out to look for a seed."
  expect viewer.texts(".now figcaption") == ["Her water: 0.95 of a ration.", kept_caption]

  viewer.press("d")
  wait(4s)
  expect viewer.texts(".diary li") == [
    "Day 1, 64 s Left at 2.0 of 1.1.",
    "Day 1, 64 s Came home empty-handed, and spent 0.36 rations.",
    "Day 1, 63 s Dropped her seed.",
    "Day 1, 60 s Found a seed.",
    "Day 1, 56 s Left at 2.0 of 1.1.",
    "Day 1, 55 s Came home loaded, and spent 0.57 rations.",
    "Day 1, 50 s Found a seed.",
    "Day 1, 45 s Left at 1.9 of 1.1.",
    "Day 1, 38 s Came home empty-handed, and spent 0.95 rations.",
    "Day 1, 27 s Left at 1.9 of 1.1.",
  ]
  expect viewer.texts(".totals dd") == ["3", "1", "1.89", "1.30"]

  viewer.click("Wash off")
  expect not viewer.tab.is_visible(css(".ant")) and viewer.painted().is_empty()
}

test "H holds the followed ant on her way home, and her card and her diary say so" {
  set_time_limit(300s)
  var viewer = following()
  viewer.play(6s, pace: :fast)
  expect viewer.card() == "Ant 32 of Poppy nest 1"
  expect viewer.doing() == "She's carrying a seed home."

  viewer.press("h")
  viewer.play(2s)
  expect viewer.doing() == "She's held up, with a seed in her jaws."
  expect viewer.texts(".diary li")[0] == "Day 1, 50 s Was held."
}

test "her chart stays under her water while she's out, and moves again once she's in the doorway" {
  set_time_limit(300s)
  (width, height) = each((1280, 800), (320, 568))
  viewer = following(width: width, height: height)
  tab = viewer.tab
  viewer.press("p")
  wait(750ms)
  points = tab.attribute(css(".counts polyline"), "points")
  wait(5s)
  expect tab.attribute(css(".counts polyline"), "points") == points
  expect tab.attribute(css(".counts"), "aria-label")
    == "Her count peaked at 1.9 of 1.1. Sisters who passed her: 1 loaded, 0 empty-handed."
  expect tab.count(css(".counts .loaded")) == 1

  (water, chart, card) = (viewer.box(".water"), viewer.box(".counts"), viewer.box(".ant"))
  expect water.y + water.height < chart.y and chart.y + chart.height + 16 < card.y + card.height

  expect becomes_true(25s, () => viewer.doing().contains("waiting in the doorway"))
  expect viewer.texts(".now figcaption")
    == ["Her last 20 seconds. She leaves at the line. Sisters who passed: loaded empty-handed"]
  expect tab.attribute(css(".counts polyline"), "points") != points
}

test "on a phone her card shows a part at a time, and the arrows choose one without panning" {
  viewer = following(width: 390, height: 800)
  parts = [".counts", ".totals", ".doorway"]
  viewer.tab.focus(role(:tab, "Now"))
  for part in parts {
    expect parts.filter(other => viewer.tab.is_visible(css(other))) == [part]
    viewer.press("right")
  }

  expect viewer.followed().size == 1
}
