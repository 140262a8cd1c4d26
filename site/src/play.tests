// What the panels say. None of these needs a GPU.
import test_tabs { BoundingBox, BrowserTab, css, open_blank_tab, wait }
import ./rules/desert { Desert }

with test_tabs

const take_back = "Take back seeds"

// The page starts paused, so it shows the same desert as `twin` does.
fn open_paused() -> BrowserTab {
  tab = open_blank_tab()
  tab.set_reduced_motion(true)
  tab.add_touch_screen()
  tab.set_frame_rate(16)
  tab.visit("/")
  wait(250ms)
  tab
}

fn twin() -> Desert { Session(luck, Camera(800, 500)).desert }

fn ledger(tab: BrowserTab) -> List<Int> {
  tab.texts(css(".ledger dd")).map(text => text.replace(",", "").to_int() else -1)
}

test "every panel fits on a phone" {
  tab = open_paused()
  tab.resize(360, 740)
  tab.press("n")
  wait(250ms)
  for panel in [".toolbar", ".ledger", ".inspector"] {
    box = tab.bounding_box(css(panel))
    expect box.x >= 0 and box.x + box.width <= 360 and not tab.overflows_horizontally(css(panel))
  }
}

test "the title folds away from the nest that it hides, and comes back" {
  (tab, nest) = (open_paused(), twin().colonies[15].home.at * 0.8)
  tab.resize(1280, 800)
  mound = BoundingBox { x: F64(nest.x) - 35, y: F64(nest.y) - 35, width: 70, height: 70 }
  expect tab.bounding_box(css(".title")).overlaps(mound)
  tab.click("Fold the title away")
  expect not tab.bounding_box(css(".title")).overlaps(mound) and tab.count(css(".title li")) == 0
  tab.press("enter")
  expect tab.count(css(".title li")) == 3
}

test "at 320 pixels, the ledger's figures leave room for their signs" {
  tab = open_paused()
  tab.resize(320, 568)
  (entries, figures) =
    (tab.bounding_boxes(css(".ledger div")), tab.bounding_boxes(css(".ledger dd")))
  expect entries.size == 6 and entries.all(entry => entry.y == entries[0].y)

  // A sign is about 7 pixels wide, and stands at the start of its entry.
  for k in 1..6 {
    expect figures[k - 1].x + figures[k - 1].width + 3 <= entries[k].x <= figures[k].x - 9
  }
}

test "a nest's figures can be read on a phone that's held sideways" {
  tab = open_paused()
  tab.resize(844, 390)
  tab.press("n")
  wait(250ms)
  expect not tab.bounding_box(css(".inspector dl")).overlaps(tab.bounding_box(css(".ledger")))
}

test "in a window of any shape, each panel is inside it and clear of the others" {
  set_time_limit(300s)
  tab = open_paused()
  for key in ["n", "escape"] {
    tab.press(key)
    wait(250ms)
    for width in [320, 380, 381, 440, 441, 568, 760, 761, 844, 1280] {
      for height in [320, 390, 481, 499, 500, 740] {
        tab.resize(width, height)
        panels = [".title", ".toolbar", ".ledger", ".inspector", ".paintbox"].map(name => css(name))
        boxes = panels.filter(panel => tab.is_visible(panel)).map(panel => tab.bounding_box(panel))
        expect boxes.size >= 4
        for box in boxes {
          expect box.x >= 0 and box.x + box.width <= F64(width)
          expect box.y >= 0 and box.y + box.height <= F64(height)
          expect boxes.count(other => other.overlaps(box)) == 1
        }
      }
    }
  }
}

// ## Painted ants

fn followed(tab: BrowserTab) -> List<Text> { tab.texts(css(".paintbox [aria-pressed=true]")) }

fn press_and_wait(tab: BrowserTab, key: Str) {
  tab.press(key)
  wait(250ms)
}

// ## Her card

// A page that's following the ant that A picks in the first nest, and a session that's doing so
// too.
fn open_following(width: Int, height: Int) -> (BrowserTab, Session) {
  tab = open_paused()
  tab.resize(width, height)
  for key in ["n", "a"] { press_and_wait(tab, key) }
  var session = Session(luck, Camera(800, 500))
  session.obey(:visit_next(1))
  session.obey(:follow_an_ant)
  (tab, session)
}

test "while she's followed, the panels keep apart and leave a clearing, in a window of any shape" {
  set_time_limit(300s)
  (tab, _) = open_following(1280, 800)
  for _ in 0..2 { press_and_wait(tab, "a") }
  upright = [(320, 568), (390, 800), (519, 500), (760, 500), (761, 1024)]
  sideways = [(568, 320), (761, 320), (844, 390), (999, 680), (1000, 680), (1260, 499), (1260, 680)]
  for (width, height) in upright[..] + sideways {
    tab.resize(width, height)
    wait(130ms)
    boxes = tab.bounding_boxes(css(".panel:not(.no-gpu), #clearing"))
    for box in boxes {
      expect box.x >= 0 and box.x + box.width <= F64(width)
      expect box.y >= 0 and box.y + box.height <= F64(height)
      expect boxes.count(other => other.overlaps(box)) == 1
    }

    clearing = tab.bounding_box(css("#clearing"))
    expect min(clearing.width, clearing.height) >= 105
      and tab.bounding_box(css(".leaf")).height >= 75
  }
}

// ## Taking back

const first_ledger = [4339, 502, 1493, 195, 1601, 8130]

test took_back {
  60 => "Took back 60 seeds."
  59 => "Took back 59 seeds. Ants had picked up the rest."
  1  => "Took back 1 seed. Ants had picked up the rest."
  0  => "Ants have picked up all of those seeds already."
}

test "on a phone, the button is clear of everything with her card open, and takes none of her room" {
  set_time_limit(300s)

  // The heights of the clearing and the card were measured before there was a button.
  (width, height, clearing, card) = each(
    (320, 568, 124, 241),
    (360, 740, 258, 280),
    (390, 800, 321, 280),
    (441, 800, 336, 280),
    (568, 320, 143, 191),
  )
  tab = open_paused()
  tab.resize(width, height)
  for key in ["s", "u", "s", "u", "s", "a", "h"] { press_and_wait(tab, key) }
  her = followed(tab)
  expect tab.bounding_box(css("#clearing")).height >= F64(clearing)
  expect tab.bounding_box(css(".ant")).height >= F64(card)

  button = tab.bounding_box(take_back)
  expect button.x >= 0 and button.width >= 37 and button.height >= 44
  others = css("button, .toolbar p, .panel:not(.toolbar), #clearing, .toasts")
  expect tab.bounding_boxes(others).count(box => box.overlaps(button)) == 1
  expect not tab.overflows_horizontally(css(".toolbar"))

  tab.tap(take_back)
  wait(250ms)
  expect ledger(tab) == first_ledger and her.size == 1 and followed(tab) == her
}
