// That the keys, the pointer and the pace buttons ask for the right things.
import shading { Vec2 }
import test_tabs { becomes_true, css, wait }
import ../keys
import ../spot { Spot }
import ./viewer { Viewer, canvas, take_back, wait_for_panels }

with test_tabs

fn is_pressed(viewer: Viewer, button: Str) -> Bool {
  viewer.tab.attribute(button, "aria-pressed") == "true"
}

test "time stands still, passes, hurries, and skips to dawn" {
  set_time_limit(300s)
  viewer = Viewer()
  before = viewer.ledger()
  wait(2s)
  expect viewer.ledger() == before and is_pressed(viewer, "Pause")

  viewer.click("Play")
  wait(12s)
  expect viewer.tab.is_visible("Day 1, noon")
  viewer.click("Fast")
  wait(6s)
  expect viewer.tab.is_visible("Day 1, night")
  viewer.click("Pause")
  viewer.click("Skip to dawn")
  wait(2s)
  expect viewer.tab.is_visible("Day 2, dawn")
}

// ## The keys

test "the keys scatter seeds, visit a nest and change the pace" {
  viewer = Viewer()
  (on_ground, supplied) = viewer.ground_of_supplied()
  viewer.press("s n n")
  expect viewer.ground_of_supplied() == (on_ground + 60, supplied + 60)
  expect viewer.visited() == "Lupine nest 2"

  viewer.press("escape f")
  expect not viewer.tab.is_visible(css(".inspector")) and is_pressed(viewer, "Fast")
  for (key, button) in [("p", "Pause"), ("l", "Quarter speed"), ("l", "Play")] {
    viewer.press(key)
    expect is_pressed(viewer, button)
  }
}

test "the keys work whichever button has the focus" {
  set_time_limit(300s)
  viewer = Viewer(width: 800, height: 500)
  viewer.press("n")
  toolbar = ["Pause", "Quarter speed", "Play", "Fast", "Skip to dawn", "How it works", take_back]
  inspector = ["Previous nest", "Next nest", "Close"]
  others = ["Fold the title away", "Follow an ant", css(".doorway li:first-child button")]

  // The first of the doorway's eight bars stands for them all.
  expect viewer.tab.count(css("button")) == toolbar.size + inspector.size + others.size + 7

  // These end at a pixel for each unit, with `corner` at the top left. A click shows that they did.
  moves = "0 + + - right right left down down up"
  corner = Vec2 { x: 480, y: 300 }
  pixels = viewer.twin.desert.colonies.map(nest => nest.home.at - corner)
  nest = pixels.find_where(at => 0 < at.x < 300 and 0 < at.y < 500) else panic("no nest shows")

  for button in toolbar[..] + inspector + others {
    supplied = viewer.supplied()
    viewer.tab.focus(button)
    viewer.press("s n {moves}")
    viewer.click_at(Spot(F64(pixels[nest].x), F64(pixels[nest].y)))
    expect viewer.supplied() == supplied + 60
    expect viewer.visited().ends_with(" nest {nest + 1}")
  }
}

test "keeping any shortcut's key down does just what tapping it does" {
  set_time_limit(300s)
  (tapped, kept_down) = (Viewer().tab, Viewer().tab)
  for command in keys.commands {
    tapped.press(command.keys)
    kept_down.key_down(command.keys)
    for _ in 0..3 { kept_down.key_repeat(command.keys) }
    kept_down.key_up(command.keys)
    wait(1s)
    expect kept_down.screen() == tapped.screen()
  }
}

// ## The pointer

test "one finger's tap scatters seeds, and a pinch doesn't" {
  viewer = Viewer()
  supplied = viewer.supplied()
  viewer.click_at(Spot(20, 300), by: :finger)
  expect viewer.supplied() == supplied + 60

  viewer.put_down(Spot(20, 300), by: :finger)
  viewer.pinch(Spot(20, 400), Spot(20, 500))
  viewer.lift(by: :finger)
  expect viewer.supplied() == supplied + 60
}

// A test can only right-click the middle of something. The left click shows that it's sand.
test "a right click on the sand scatters nothing" {
  viewer = Viewer()
  viewer.tab.right_click(canvas)
  wait_for_panels()
  expect viewer.ground_of_supplied() == (4339, 8130) and viewer.tab.is_disabled(take_back)

  viewer.click_at(viewer.middle())
  expect viewer.ground_of_supplied() == (4399, 8190)
}

// ## The hand

const held_up = "Returning ants are held up, so the counts are fading."
const let_in = "Seeds are on their way home."

// The first nest's door is in the middle of the window.
fn at_first_nest() -> Viewer {
  var viewer = Viewer()
  viewer.visit(1)
  viewer.rest()
  viewer
}

test "the first visit in README.md runs as it says" {
  set_time_limit(300s)
  viewer = Viewer()
  viewer.press("p")
  wait(each(0s, 10s, 30s))
  viewer.press("n")
  wait(2s)
  expect viewer.visited() == "Poppy nest 1"

  viewer.press("h")
  expect becomes_true(8s, () => viewer.mood() == held_up)
  viewer.press("h")
  expect viewer.mood() == let_in

  viewer.press("a")
  expect viewer.card().ends_with(" of Poppy nest 1")
}

test "a press on a nest holds up its ants and scatters nothing, and lifting it lets them in" {
  set_time_limit(300s)
  viewer = at_first_nest()
  (door, supplied) = (viewer.middle(), viewer.supplied())
  viewer.put_down(Spot(door.x, door.y + 130))
  wait(500ms)
  viewer.lift()
  expect viewer.supplied() == supplied

  viewer.click("Play")
  viewer.put_down(door)
  wait(7s)
  expect viewer.mood() == held_up
  viewer.lift()
  expect viewer.mood() == let_in
}

test "a press still holds up the ants after a hold by the keyboard has run out" {
  set_time_limit(300s)
  viewer = Viewer()
  viewer.press("h n p")
  wait(11s)
  viewer.put_down(viewer.middle())
  wait(7s)
  expect viewer.mood() == held_up
}

test "keeping H down keeps the hand down" {
  set_time_limit(300s)
  viewer = at_first_nest()
  viewer.press("p")
  viewer.tab.key_down("h")
  for _ in 0..15 {
    wait(450ms)
    viewer.tab.key_repeat("h")
  }

  wait_for_panels()
  expect viewer.mood() == held_up
}

test "a hand that's dragged onto a nest holds it for the rest of its ten seconds" {
  set_time_limit(300s)
  viewer = Viewer()
  viewer.press("n p")
  wait(3s)
  viewer.put_down(Spot(20, viewer.middle().y))
  wait(3s)
  viewer.move_to(viewer.middle())
  wait(7s)
  expect viewer.mood() == held_up
  wait(1s)
  expect viewer.mood() == let_in
}
