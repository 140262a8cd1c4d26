// What U and "Take back seeds" do to the ledger, and what the page says of it.
import shading { Vec2 }
import test_tabs
import ../spot { Spot }
import ./viewer { Viewer, first_ledger, ground_is_full, take_back }

with test_tabs

test "U does nothing until there's a handful, and then takes it back and says so" {
  viewer = Viewer()
  before = viewer.tab.screen()
  expect viewer.ledger() == first_ledger and viewer.tab.is_disabled(take_back)
  viewer.press("u")
  expect viewer.tab.screen() == before

  viewer.press("s")
  expect viewer.ground_of_supplied() == (4399, 8190) and viewer.tab.is_enabled(take_back)
  viewer.press("u")
  expect viewer.tab.is_visible("Took back 60 seeds.")
  expect viewer.ledger() == first_ledger and viewer.tab.is_disabled(take_back)
}

test "of two handfuls, just the latest is taken back" {
  viewer = Viewer()
  for _ in 0..2 { viewer.press("s") }
  expect viewer.ground_of_supplied() == (4459, 8250)
  viewer.press("u")
  expect viewer.ground_of_supplied() == (4399, 8190) and viewer.tab.is_disabled(take_back)

  before = viewer.tab.screen()
  viewer.press("u")
  expect viewer.tab.screen() == before
  for key in ["s", "u"] { viewer.press(key) }
  expect viewer.ground_of_supplied() == (4399, 8190)
}

test "the button takes back a click's seeds, and the keys still work once it's disabled" {
  viewer = Viewer()
  viewer.click_at(Spot(20, 300))
  viewer.click(take_back)
  expect viewer.ledger() == first_ledger and viewer.tab.is_disabled(take_back)
  viewer.press("s")
  expect viewer.ground_of_supplied() == (4399, 8190)
}

test "on full ground, the last handful that landed is taken back, and makes room for another" {
  set_time_limit(300s)
  viewer = Viewer()
  viewer.press("s", times: 263)
  expect viewer.ground_of_supplied() == (20_119, 23_910)
  expect not viewer.tab.is_visible(ground_is_full)
  viewer.press("s")
  expect viewer.ground_of_supplied() == (20_119, 23_910) and viewer.tab.is_visible(ground_is_full)
  viewer.press("u")
  expect viewer.ground_of_supplied() == (20_059, 23_850)
  viewer.press("s")
  expect viewer.ground_of_supplied() == (20_119, 23_910)
}

test "the message and the ledger give the seeds that were left, once ants have had some" {
  set_time_limit(300s)
  var viewer = Viewer()
  viewer.press("s")
  viewer.mirror(:scatter_in_middle)
  viewer.play(2s, pace: :fast)
  left = viewer.twin.desert.ground.squares.sum(
    square => square.count(seed => seed.from == Vec2 { x: 800, y: 500 })
  )
  expect 1 < left < 60

  (on_ground, supplied) = viewer.ground_of_supplied()
  viewer.press("u")
  expect viewer.tab.is_visible("Took back {left} seeds. Ants had picked up the rest.")
  expect viewer.ground_of_supplied() == (on_ground - left, supplied - left)
}
