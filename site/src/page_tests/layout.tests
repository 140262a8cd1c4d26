// That nothing on the page hides what the viewer asked to see. The twin says where the door is, and
// picture.tests checks that it's drawn there.
import test_tabs { css, wait }
import ../session { Spot }
import ./viewer { Viewer, is_within, take_back, wake_the_scouts }

with test_tabs

// These lie on both sides of the sizes at which the panels are rearranged.
const windows: List<(Int, Int)> = [
  (320, 568), (568, 320), (390, 800), (800, 390), (440, 568), (441, 568), (519, 500), (568, 499),
  (568, 500), (760, 320), (760, 500), (760, 760), (761, 320), (761, 499), (761, 500), (761, 1024),
  (860, 860), (999, 680), (1000, 680), (1000, 1400), (1260, 499), (1280, 800), (1920, 950),
]

// ## The visited door

test "on a phone, every nest's door comes to rest clear of the panels" {
  set_time_limit(300s)
  (width, height) = each((320, 568), (568, 320), (390, 800))
  var viewer = Viewer(width: width, height: height), hidden = List<Int>()
  viewer.visit(1)
  for nest in 1..=30 {
    viewer.rest()
    expect viewer.visited().ends_with(" nest {nest}")
    if not viewer.shows_door() { hidden.push(nest) }
    viewer.click("Next nest", by: :finger)
    viewer.mirror(:visit_next(1))
  }

  expect hidden == []
}

test "a visited door stays clear of the panels, whatever shape the window takes" {
  set_time_limit(300s)

  // Nests 4 and 6 are the nearest to the desert's corners.
  (nest, is_touch, is_following) =
    each((1, false, false), (4, true, false), (6, true, false), (4, true, true), (6, true, true))
  var viewer = Viewer(width: 800, height: 500, is_touch: is_touch), hidden = List<(Int, Int)>()
  viewer.visit(nest)
  if is_following { viewer.follow_an_ant() }
  for (width, height) in windows {
    viewer.resize(width, height)
    viewer.rest()
    if not viewer.shows_door() { hidden.push((width, height)) }
  }

  expect hidden == []
}

test "on a small phone, N and then H holds the nest's ants, even after a zoom by the keys" {
  set_time_limit(300s)
  (width, height, keys) = each((320, 568, "h p"), (568, 320, "h p"), (568, 320, "+ + h p"))
  var viewer = Viewer(width: width, height: height)
  viewer.visit(14)
  viewer.rest()
  viewer.press(keys)
  wait(3s)
  expect viewer.tab.attribute(css(".chart"), "aria-label")
      ?.contains("Seconds with ants held: 3. In the latest second, loaded returns: 0,")
    == true
}

// ## Messages

// Whether the one message is all in the window, in ordinary lines, with its buttons inside it, and
// clear of "Take back seeds".
fn message_fits(viewer: Viewer) -> Bool {
  message = viewer.box(".toast")
  is_within(message, viewer.box(".toasts"))
    and is_within(message, viewer.window())
    and viewer.boxes(".toast > *").all(part => is_within(part, message))
    and viewer.box(".toast > span").width >= 200
    and not message.overlaps(viewer.tab.bounding_box(take_back))
}

// A phone on the second night, visiting the first nest, which has stalled.
fn visiting_stalled_nest(width: Int, height: Int) -> Viewer {
  var viewer = Viewer(width: width, height: height)
  viewer.play(30s, pace: :fast)
  viewer.visit(1)
  expect viewer.tab.is_visible("Day 2, night") and viewer.tab.has_text(css(".mood"), "Stalled.")
  viewer
}

test "on a small phone, the offer to wake the scouts fits, and leaves the followed ant's door clear" {
  set_time_limit(300s)
  var viewer = visiting_stalled_nest(320, 568)
  viewer.click("Follow an ant", by: :finger)
  viewer.mirror(:follow_an_ant)
  viewer.rest()
  viewer.tap(Spot(230, 312))
  expect message_fits(viewer) and viewer.shows_door()

  viewer.click(wake_the_scouts, by: :finger)
  wait(2s)
  expect viewer.tab.is_visible("Day 3, dawn")
}

test "on a small phone, the offer and then the taking back leave the visited door clear" {
  set_time_limit(300s)
  (width, height) = each((568, 320), (320, 568))
  var viewer = visiting_stalled_nest(width, height)
  viewer.rest()
  door = viewer.aim_at(viewer.door())
  viewer.tap(Spot(door.x - 70, door.y))
  expect viewer.tab.is_visible(wake_the_scouts)
  expect message_fits(viewer) and viewer.shows_door()

  viewer.press("u")
  expect viewer.messages() == ["Took back 60 seeds."]
  expect message_fits(viewer) and viewer.shows_door()
}

// A page that shows the offer, which is the longest message.
fn offering() -> Viewer {
  var viewer = Viewer(width: 800, height: 500)
  viewer.tap(Spot(2, 480))
  expect viewer.tab.is_visible(wake_the_scouts)
  viewer
}

// The camera keeps a door or an ant in the clearing, so a message that's outside it hides neither.
fn messages_leave_clearing(viewer: Viewer) -> Bool {
  not viewer.box(".toasts").overlaps(viewer.box("#clearing"))
}

test "in any window, a message fits, and keeps away from a visited door or a followed ant" {
  set_time_limit(300s)
  var viewer = offering(), misfits = List<(Int, Int)>()
  keys = each("", "n", "a")
  viewer.press(keys)
  for (width, height) in windows {
    viewer.resize(width, height)
    if not (message_fits(viewer) and (keys == "" or messages_leave_clearing(viewer))) {
      misfits.push((width, height))
    }
  }

  expect misfits == []
}

test "in any window, the newest of four messages can be read, and none hides a door or an ant" {
  set_time_limit(300s)
  var viewer = offering(), misfits = List<(Int, Int)>()
  viewer.press(each("s u s u s u n", "s u s u a a a a"))
  for (width, height) in windows {
    viewer.resize(width, height)
    (list, messages) = (viewer.box(".toasts"), viewer.boxes(".toast"))
    expect messages.size == 4
    is_fine = is_within(messages[0], list)
      and is_within(list, viewer.window())
      and not list.overlaps(viewer.tab.bounding_box(take_back))
      and messages_leave_clearing(viewer)
    if not is_fine { misfits.push((width, height)) }
  }

  expect misfits == []
}
