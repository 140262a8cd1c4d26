// Where the panels and the messages lie, and that they don't hide what the viewer asked to see. The
// twin says where the door is, and picture.tests checks that it's drawn there.
import test_tabs { BoundingBox, css, wait }
import ../spot { Spot }
import ./viewer { Viewer, first_ledger, is_within, take_back, wake_the_scouts }

with test_tabs

// These lie on both sides of the sizes at which the panels are rearranged.
const windows: List<(Int, Int)> = [
  (320, 568), (568, 320), (390, 800), (800, 390), (440, 568), (441, 568), (519, 500), (568, 499),
  (568, 500), (760, 320), (760, 500), (760, 760), (761, 320), (761, 499), (761, 500), (761, 1024),
  (860, 860), (999, 680), (1000, 680), (1000, 1400), (1260, 499), (1280, 800), (1920, 950),
]

// ## The panels

// Whether each box is in the window, and overlaps only itself.
fn are_apart_in_window(viewer: Viewer, boxes: [BoundingBox]) -> Bool {
  boxes.all(
    box => is_within(box, viewer.window()) and boxes.count(other => other.overlaps(box)) == 1
  )
}

test "in a window of any shape, each panel is inside it and clear of the others" {
  set_time_limit(300s)
  var viewer = Viewer(), misfits = List<(Int, Int)>()
  viewer.press("n")
  if each(false, true) { viewer.press("escape") }
  for width in [320, 380, 381, 440, 441, 568, 760, 761, 844, 1280] {
    for height in [320, 390, 481, 499, 500, 740] {
      viewer.resize(width, height)
      panels = viewer.panels()
      if panels.size < 4 or not are_apart_in_window(viewer, panels) {
        misfits.push((width, height))
      }
    }
  }

  expect misfits == []
}

test "while she's followed, the panels keep apart and leave a clearing, in a window of any shape" {
  set_time_limit(300s)
  var viewer = Viewer()
  viewer.press("n a a a")
  upright = [(320, 568), (390, 800), (519, 500), (760, 500), (761, 1024)]
  sideways = [(568, 320), (761, 320), (844, 390), (999, 680), (1000, 680), (1260, 499), (1260, 680)]
  for (width, height) in upright[..] + sideways {
    viewer.resize(width, height)
    clearing = viewer.box("#clearing")
    expect are_apart_in_window(viewer, viewer.panels() + [clearing])
    expect min(clearing.width, clearing.height) >= 105 and viewer.box(".leaf").height >= 75
  }
}

test "every panel fits on a phone" {
  viewer = Viewer(width: 360, height: 740)
  viewer.press("n")
  for panel in [".toolbar", ".ledger", ".inspector"] {
    expect is_within(viewer.box(panel), viewer.window())
    expect not viewer.tab.overflows_horizontally(css(panel))
  }
}

test "a nest's figures can be read on a phone that's held sideways" {
  viewer = Viewer(width: 844, height: 390)
  viewer.press("n")
  expect not viewer.box(".inspector dl").overlaps(viewer.box(".ledger"))
}

test "at 320 pixels, the ledger's figures leave room for their signs" {
  viewer = Viewer(width: 320, height: 568)
  (entries, figures) = (viewer.boxes(".ledger div"), viewer.boxes(".ledger dd"))
  expect entries.size == 6 and entries.all(entry => entry.y == entries[0].y)

  // A sign is about 7 pixels wide, and stands at the start of its entry.
  for k in 1..6 {
    expect figures[k - 1].x + figures[k - 1].width + 3 <= entries[k].x <= figures[k].x - 9
  }
}

test "the title folds away from the nest that it hides, and comes back" {
  viewer = Viewer()
  nest = viewer.spot_of(viewer.twin.desert.colonies[15].home.at)
  mound = BoundingBox { x: nest.x - 35, y: nest.y - 35, width: 70, height: 70 }
  expect viewer.box(".title").overlaps(mound)
  viewer.click("Fold the title away")
  expect not viewer.box(".title").overlaps(mound) and viewer.tab.count(css(".title li")) == 0
  viewer.press("enter")
  expect viewer.tab.count(css(".title li")) == 3
}

test "on a phone, the button is clear of everything with her card open, and takes none of her room" {
  set_time_limit(300s)

  // The button is "Take back seeds", and these are the heights of the clearing and the card beside
  // a toolbar that doesn't have it.
  (width, height, clearing, card) = each(
    (320, 568, 124, 241),
    (360, 740, 258, 280),
    (390, 800, 321, 280),
    (441, 800, 336, 280),
    (568, 320, 143, 191),
  )
  viewer = Viewer(width: width, height: height)
  for key in ["s", "u", "s", "u", "s", "a", "h"] { viewer.press(key) }
  her = viewer.followed()
  expect viewer.box("#clearing").height >= F64(clearing) and viewer.box(".ant").height >= F64(card)

  button = viewer.tab.bounding_box(take_back)
  expect is_within(button, viewer.window()) and button.width >= 37 and button.height >= 44
  others = viewer.boxes("button, .toolbar p, .panel:not(.toolbar), #clearing, .toasts")
  expect others.count(box => box.overlaps(button)) == 1
  expect not viewer.tab.overflows_horizontally(css(".toolbar"))

  viewer.click(take_back, by: :finger)
  expect viewer.ledger() == first_ledger and her.size == 1 and viewer.followed() == her
}

// ## The visited door

test "on a phone, every nest's door comes to rest clear of the panels" {
  set_time_limit(300s)
  (width, height) = each((320, 568), (568, 320), (390, 800))
  var viewer = Viewer(width: width, height: height), hidden = List<Int>()
  viewer.visit(1)
  for nest in 1..=30 {
    viewer.rest()
    expect viewer.visited().ends_with(" nest {nest}")
    if not viewer.shows_door() { hidden.push(nest) }
    viewer.click("Next nest", by: :finger)
    viewer.mirror(:visit_next(1))
  }

  expect hidden == []
}

test "a visited door stays clear of the panels, whatever shape the window takes" {
  set_time_limit(300s)

  // Nests 4 and 6 are the nearest to the desert's corners.
  (nest, is_touch, is_following) =
    each((1, false, false), (4, true, false), (6, true, false), (4, true, true), (6, true, true))
  var viewer = Viewer(width: 800, height: 500, is_touch: is_touch), hidden = List<(Int, Int)>()
  viewer.visit(nest)
  if is_following { viewer.follow_an_ant() }
  for (width, height) in windows {
    viewer.resize(width, height)
    viewer.rest()
    if not viewer.shows_door() { hidden.push((width, height)) }
  }

  expect hidden == []
}

test "on a small phone, N and then H holds the nest's ants, even after a zoom by the keys" {
  set_time_limit(300s)
  (width, height, keys) = each((320, 568, "h p"), (568, 320, "h p"), (568, 320, "+ + h p"))
  var viewer = Viewer(width: width, height: height)
  viewer.visit(14)
  viewer.rest()
  viewer.press(keys)
  wait(3s)
  expect viewer.tab.attribute(css(".chart"), "aria-label")
      ?.contains("Seconds with ants held: 3. In the latest second, loaded returns: 0,")
    == true
}

// ## Messages

// Whether the one message is all in the window, in ordinary lines, with its buttons inside it, and
// clear of "Take back seeds".
fn message_fits(viewer: Viewer) -> Bool {
  message = viewer.box(".toast")
  is_within(message, viewer.box(".toasts"))
    and is_within(message, viewer.window())
    and viewer.boxes(".toast > *").all(part => is_within(part, message))
    and viewer.box(".toast > span").width >= 200
    and not message.overlaps(viewer.tab.bounding_box(take_back))
}

// A phone on the second night, visiting the first nest, which has stalled.
fn visiting_stalled_nest(width: Int, height: Int) -> Viewer {
  var viewer = Viewer(width: width, height: height)
  viewer.play(30s, pace: :fast)
  viewer.visit(1)
  expect viewer.tab.is_visible("Day 2, night") and viewer.tab.has_text(css(".mood"), "Stalled.")
  viewer
}

test "on a small phone, the offer to wake the scouts fits, and leaves the followed ant's door clear" {
  set_time_limit(300s)
  var viewer = visiting_stalled_nest(320, 568)
  viewer.click("Follow an ant", by: :finger)
  viewer.mirror(:follow_an_ant)
  viewer.rest()
  viewer.tap(Spot(230, 312))
  expect message_fits(viewer) and viewer.shows_door()

  viewer.click(wake_the_scouts, by: :finger)
  wait(2s)
  expect viewer.tab.is_visible("Day 3, dawn")
}

test "on a small phone, the offer and then the taking back leave the visited door clear" {
  set_time_limit(300s)
  (width, height) = each((568, 320), (320, 568))
  var viewer = visiting_stalled_nest(width, height)
  viewer.rest()
  door = viewer.aim_at(viewer.door())
  viewer.tap(Spot(door.x - 70, door.y))
  expect viewer.tab.is_visible(wake_the_scouts)
  expect message_fits(viewer) and viewer.shows_door()

  viewer.press("u")
  expect viewer.messages() == ["Took back 60 seeds."]
  expect message_fits(viewer) and viewer.shows_door()
}

// A page that shows the offer, which is the longest message.
fn offering() -> Viewer {
  var viewer = Viewer(width: 800, height: 500)
  viewer.tap(Spot(2, 480))
  expect viewer.tab.is_visible(wake_the_scouts)
  viewer
}

// The camera keeps a door or an ant in the clearing, so a message that's outside it hides neither.
fn messages_leave_clearing(viewer: Viewer) -> Bool {
  not viewer.box(".toasts").overlaps(viewer.box("#clearing"))
}

test "in any window, a message fits, and keeps away from a visited door or a followed ant" {
  set_time_limit(300s)
  var viewer = offering(), misfits = List<(Int, Int)>()
  keys = each("", "n", "a")
  viewer.press(keys)
  for (width, height) in windows {
    viewer.resize(width, height)
    if not (message_fits(viewer) and (keys == "" or messages_leave_clearing(viewer))) {
      misfits.push((width, height))
    }
  }

  expect misfits == []
}

test "in any window, the newest of four messages can be read, and none hides a door or an ant" {
  set_time_limit(300s)
  var viewer = offering(), misfits = List<(Int, Int)>()
  viewer.press(each("s u s u s u n", "s u s u a a a a"))
  for (width, height) in windows {
    viewer.resize(width, height)
    (list, messages) = (viewer.box(".toasts"), viewer.boxes(".toast"))
    expect messages.size == 4
    is_fine = is_within(messages[0], list)
      and is_within(list, viewer.window())
      and not list.overlaps(viewer.tab.bounding_box(take_back))
      and messages_leave_clearing(viewer)
    if not is_fine { misfits.push((width, height)) }
  }

  expect misfits == []
}
