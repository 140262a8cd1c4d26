// When each message comes and goes. layout.tests has where they lie.
import shading { Vec2 }
import test_tabs { css, wait }
import ../spot { Spot }
import ./viewer { Viewer, ground_is_full, no_paint_left, wake_the_scouts }

with test_tabs

// ## Refusals

test "a viewer who covers the ground in seeds is told why no more will land" {
  set_time_limit(300s)
  viewer = Viewer()
  viewer.press("s", times: 300)
  expect viewer.tab.is_visible(ground_is_full)
  expect viewer.ledger()[0] < 20_500
}

test "asking again and again for a fourth ant brings just one refusal" {
  viewer = Viewer()
  viewer.press("n")
  for _ in 0..6 { viewer.press("a") }
  expect viewer.painted() == ["32", "33", "84"] and viewer.messages() == [no_paint_left]
}

test "one refusal doesn't silence the other, and each can come again once it has gone" {
  set_time_limit(300s)
  viewer = Viewer()
  viewer.press("a", times: 4)
  viewer.press("s", times: 264)
  expect viewer.messages() == [ground_is_full, no_paint_left]
  wait(4s)
  viewer.press("a s")
  expect viewer.messages() == [ground_is_full, no_paint_left]
  wait(1s)
  expect viewer.messages().is_empty()
  viewer.press("s a")
  expect viewer.messages() == [no_paint_left, ground_is_full]
}

// ## The offer to wake the scouts

// Opens the page, hurries on for a while, and scatters seeds far from any busy nest or ant.
fn with_lonely_seeds(after: Duration = 0s) -> Viewer {
  var viewer = Viewer(width: 800, height: 500)
  viewer.play(after, pace: :fast)
  nests = viewer.twin.desert.colonies.filter(nest => not nest.outside.is_empty())
  ants = nests.flat_map(nest => nest.outside)
  edge = List.filled_by(200, k => Vec2 { x: if k < 100 { 4 } else { 1596 }, y: F32(k % 100) * 10 })
  lonely = edge.last_where(
    at => nests.all(nest => (nest.home.at - at).length() > 175)
      and ants.all(ant => ant.walk.distance_to(at) > 125)
  ) else panic("no place is lonely")
  viewer.click_at(viewer.aim_at(lonely))
  viewer
}

test "seeds that no ant is out to find come with an offer to wake the scouts" {
  set_time_limit(300s)
  viewer = with_lonely_seeds()
  viewer.click(wake_the_scouts)
  wait(5s)
  expect viewer.tab.is_visible("Day 2, dawn")
}

test "seeds thrown past the desert's edge, which land beside a busy nest, come with no offer" {
  set_time_limit(300s)
  viewer = Viewer()
  for spot in [Spot(93, 282), Spot(each(30.0, 251.0), 400)] {
    viewer.click_at(spot)
    wait(3s)
  }

  expect viewer.visited() == "Poppy nest 7"
  expect viewer.ground_of_supplied() == (4399, 8190) and viewer.tab.count(css(".toast")) == 0
}

test "waking the scouts after they've woken doesn't cost a day" {
  set_time_limit(300s)
  viewer = with_lonely_seeds()
  viewer.click("Skip to dawn")
  wait(4s)
  if viewer.tab.is_visible(wake_the_scouts) { viewer.click(wake_the_scouts) }
  wait(6s)
  expect viewer.texts(".toolbar strong") == ["Day 2, dawn"]
}

test "however dawn comes, the offer to wake the scouts stands until then and no longer" {
  set_time_limit(300s)
  key = each("p", "f", "d")
  tab = with_lonely_seeds(after: 12s).tab
  expect tab.is_visible(wake_the_scouts)
  tab.press(key)
  for _ in 0..8 {
    wait(750ms)
    expect tab.is_visible(wake_the_scouts) == tab.is_visible("Day 1, night")
  }

  expect not tab.is_visible("Day 1, night")
}

test "the offer to wake the scouts goes with the handful that it was made for, and with no other" {
  set_time_limit(300s)
  (viewer, throws_another) = (with_lonely_seeds(), each(false, true))
  expect viewer.tab.is_visible(wake_the_scouts)
  if throws_another { viewer.press("s") }
  viewer.press("u")
  expect viewer.tab.is_visible("Took back 60 seeds.")
  expect viewer.tab.is_visible(wake_the_scouts) == throws_another
}
