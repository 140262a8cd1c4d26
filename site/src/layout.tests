// That nothing on the page hides what the viewer asked to see. The twin says where the door is, and
// app.tests checks that it's drawn there.
import test_tabs { BrowserTab, css, wait }
import ./viewer { Viewer, canvas, is_within }

with test_tabs

// These lie on both sides of the sizes at which the panels are rearranged.
const windows: List<(Int, Int)> = [
  (320, 568), (568, 320), (390, 800), (800, 390), (440, 568), (441, 568), (519, 500), (568, 499),
  (568, 500), (760, 320), (760, 500), (760, 760), (761, 320), (761, 499), (761, 500), (761, 1024),
  (860, 860), (999, 680), (1000, 680), (1000, 1400), (1260, 499), (1280, 800), (1920, 950),
]

fn rest_twin(edit viewer: Viewer) {
  for _ in 0..20 { viewer.twin.advance(0.1, :paused) }
}

// ## The visited door

test "on a phone, every nest's door comes to rest clear of the panels" {
  set_time_limit(300s)
  (width, height) = each((320, 568), (568, 320), (390, 800))
  var viewer = Viewer(width: width, height: height, is_touch: true), hidden = List<Int>()
  viewer.press("n", :visit_next(1))
  for nest in 1..=30 {
    rest_twin(edit viewer)
    expect viewer.tab.texts(css(".inspector h2"))[0].ends_with(" nest {nest}")
    if not viewer.shows_door() { hidden.push(nest) }
    viewer.tab.tap("Next nest")
    viewer.mirror(:visit_next(1))
  }

  expect hidden == []
}

test "a visited door stays clear of the panels, whatever shape the window takes" {
  set_time_limit(300s)

  // Nests 4 and 6 are the nearest to the desert's corners.
  (nest, is_touch, is_following) =
    each((1, false, false), (4, true, false), (6, true, false), (4, true, true), (6, true, true))
  var viewer = Viewer(is_touch: is_touch), hidden = List<(Int, Int)>()
  for _ in 0..nest { viewer.press("n", :visit_next(1)) }
  if is_following { viewer.press("a", :follow_an_ant) }
  for (width, height) in windows {
    viewer.resize(width, height)
    rest_twin(edit viewer)
    if not viewer.shows_door() { hidden.push((width, height)) }
  }

  expect hidden == []
}

test "on a small phone, N and then H holds the nest's ants, even after a zoom by the keys" {
  set_time_limit(300s)
  (width, height, keys) = each((320, 568, "hp"), (568, 320, "hp"), (568, 320, "++hp"))
  tab = Viewer(width: width, height: height, is_touch: true).tab
  for _ in 0..14 { tab.press("n") }
  wait(2s)
  for key in keys.chars { tab.press("{key}") }
  wait(3250ms)
  expect tab.attribute(css(".chart"), "aria-label")
      ?.contains("Seconds with ants held: 3. In the latest second, loaded returns: 0,")
    == true
}

// ## Messages

// Whether the one message is all in the window, in ordinary lines, with its buttons inside it, and
// clear of "Take back seeds".
fn message_fits(tab: BrowserTab) -> Bool {
  message = tab.bounding_box(css(".toast"))
  is_within(message, tab.bounding_box(css(".toasts")))
    and is_within(message, tab.bounding_box(canvas))
    and tab.bounding_boxes(css(".toast > *")).all(part => is_within(part, message))
    and tab.bounding_box(css(".toast > span")).width >= 200
    and not message.overlaps(tab.bounding_box("Take back seeds"))
}

// A phone on the second night, visiting the first nest, which has stalled.
fn visiting_stalled_nest(width: Int, height: Int) -> Viewer {
  var viewer = Viewer(width: width, height: height, is_touch: true)
  viewer.tab.tap("Fast")
  wait(30s)
  viewer.tab.tap("Pause")
  viewer.press("n", :visit_next(1))
  expect viewer.tab.is_visible("Day 2, night") and viewer.tab.has_text(css(".mood"), "Stalled.")
  viewer
}

test "on a small phone, the offer to wake the scouts fits, and leaves the followed ant's door clear" {
  set_time_limit(300s)
  var viewer = visiting_stalled_nest(320, 568)
  viewer.tab.tap("Follow an ant")
  viewer.mirror(:follow_an_ant)
  viewer.rest()
  viewer.tap(230, 312)
  expect message_fits(viewer.tab) and viewer.shows_door()

  viewer.tab.tap("Wake the scouts")
  wait(2s)
  expect viewer.tab.is_visible("Day 3, dawn")
}

test "on a small phone, the offer and then the taking back leave the visited door clear" {
  set_time_limit(300s)
  (width, height) = each((568, 320), (320, 568))
  var viewer = visiting_stalled_nest(width, height)
  viewer.rest()
  (x, y) = viewer.pixel_of(viewer.door())
  viewer.tap(x.round() - 70, y.round())
  expect viewer.tab.is_visible("Wake the scouts")
  expect message_fits(viewer.tab) and viewer.shows_door()

  viewer.press("u", :take_back)
  expect viewer.tab.texts(css(".toast > span")) == ["Took back 60 seeds."]
  expect message_fits(viewer.tab) and viewer.shows_door()
}

// A page that shows the offer, which is the longest message.
fn offering() -> Viewer {
  var viewer = Viewer(is_touch: true)
  viewer.tap(2, 480)
  expect viewer.tab.is_visible("Wake the scouts")
  viewer
}

// The camera keeps a door or an ant in the clearing, so a message that's outside it hides neither.
fn messages_leave_clearing(tab: BrowserTab) -> Bool {
  not tab.bounding_box(css(".toasts")).overlaps(tab.bounding_box(css("#clearing")))
}

test "in any window, a message fits, and keeps away from a visited door or a followed ant" {
  set_time_limit(300s)
  var viewer = offering(), misfits = List<(Int, Int)>()
  keys = each("", "n", "a")
  for key in keys.chars { viewer.tab.press("{key}") }
  for (width, height) in windows {
    viewer.resize(width, height)
    if not (message_fits(viewer.tab) and (keys == "" or messages_leave_clearing(viewer.tab))) {
      misfits.push((width, height))
    }
  }

  expect misfits == []
}

test "in any window, the newest of four messages can be read, and none hides a door or an ant" {
  set_time_limit(300s)
  var viewer = offering(), misfits = List<(Int, Int)>()
  tab = copy viewer.tab
  for key in each("sususun", "susuaaaa").chars { tab.press("{key}") }
  for (width, height) in windows {
    viewer.resize(width, height)
    (list, messages) = (tab.bounding_box(css(".toasts")), tab.bounding_boxes(css(".toast")))
    expect messages.size == 4
    is_fine = is_within(messages[0], list)
      and is_within(list, tab.bounding_box(canvas))
      and not list.overlaps(tab.bounding_box("Take back seeds"))
      and messages_leave_clearing(tab)
    if not is_fine { misfits.push((width, height)) }
  }

  expect misfits == []
}
