// What the ledger, the toolbar, a nest's panel and the guide say.
import test_tabs { css, wait }
import ./viewer { Viewer }

with test_tabs

test "the ledger shows where the seeds are, and goes on adding up" {
  viewer = Viewer()
  (desert, first) = (viewer.twin.desert, viewer.ledger())
  expect viewer.texts(".ledger dt")
    == ["on the ground", "carried", "stored", "eaten", "sprouted", "seeds supplied"]
  expect first[..5] == [
    desert.ground.squares.sum(square => square.size) + desert.meadow.seeds.size,
    desert.colonies.sum(nest => nest.outside.count(ant => ant.has_seed)),
    desert.colonies.sum(nest => nest.stored),
    desert.colonies.sum(nest => nest.eaten),
    desert.meadow.flowers.size + desert.meadow.withered,
  ]

  viewer.click("Fast")
  for _ in 0..5 {
    wait(1s)
    expect viewer.ledger()[..5].sum() == viewer.supplied() > first[5]
  }
}

test "the toolbar counts the ants that are out" {
  viewer = Viewer()
  colonies = viewer.twin.desert.colonies
  ants = colonies.sum(nest => 128 - nest.door.waiting.size).with_commas()
  nests = colonies.count(nest => nest.door.waiting.size < 128)
  expect viewer.texts(".toolbar small") == ["{ants} ants out from {nests} of 30 nests"]
}

test "the guide opens and closes" {
  viewer = Viewer()
  tab = viewer.tab
  viewer.click("How it works")
  expect tab.is_visible("Things to try") and tab.is_visible("Scatter seeds in the middle")
  expect tab.is_visible("Take back the latest handful of seeds")
  viewer.click("Back to the desert")
  expect not tab.is_visible("Things to try")
}

// ## A nest's panel

test "a click on a nest shows its doorway, and its seeds and water" {
  viewer = Viewer(width: 800, height: 500)
  nest = viewer.twin.desert.colonies[4]
  expect not viewer.tab.is_visible(css(".inspector"))
  viewer.click_at(viewer.spot_of(nest.home.at))

  expect viewer.visited() == "Primrose nest 5"
  expect viewer.texts(".doorway li") == nest.door.waiting[..min(nest.door.waiting.size, 8)].map(
    ant => "Follow ant {ant.number} at {(F64(ant.count) / 1000).to_fixed(1)} of {(F64(ant.threshold) / 1000).to_fixed(1)}"
  )
  expect viewer.texts(".inspector dd")
    == ["{nest.outside.size} of 128", "{nest.stored}", "{nest.water / 1000} trips"]

  viewer.click("Next nest")
  expect viewer.visited() == "Mallow nest 6"
  viewer.click("Close")
  expect not viewer.tab.is_visible(css(".inspector"))
}

test "going back from the first nest reaches the last, a stalled one and one with no seeds coming" {
  viewer = Viewer()
  viewer.press("n")
  viewer.click("Previous nest")
  expect viewer.visited() == "Mallow nest 30"

  for _ in 0..4 { viewer.click("Previous nest") }
  expect viewer.visited() == "Lupine nest 26"
  expect viewer.mood() == "Stalled. Nobody is out, so nobody will leave until dawn."

  for _ in 0..4 { viewer.click("Previous nest") }
  expect viewer.visited() == "Marigold nest 22" and viewer.texts(".inspector dd")[0] == "16 of 128"
  expect viewer.mood() == "No seeds are on their way, so the counts are fading."
}

test "a dry nest says so, and so does the ready ant that it keeps in" {
  set_time_limit(300s)
  var viewer = Viewer()
  viewer.play(5s, pace: :fast)
  viewer.visit(12)
  expect viewer.mood() == "There's no water left for another trip."
  expect viewer.texts(".inspector dd")[2] == "0 trips"

  viewer.follow_an_ant()
  expect viewer.card() == "Ant 13 of Mallow nest 12"
  expect viewer.doing() == "She's ready to leave, and is waiting for a ration of water."
}

test "a nest whose ants are all out has no bars, and A takes its first ant, who has no chart" {
  set_time_limit(300s)
  var viewer = Viewer()
  viewer.play(14s, pace: :fast)
  viewer.visit(18)
  expect viewer.texts(".inspector dd")[0] == "128 of 128"
  expect viewer.texts(".doorway") == ["Everyone is outside."]

  viewer.follow_an_ant()
  expect viewer.card() == "Ant 1 of Mallow nest 18"
  expect viewer.doing() == "She's searching for a seed." and viewer.tab.count(css(".counts")) == 0
}

test "a hold is shaded on the nest's chart, where its loaded returns fall to nothing" {
  set_time_limit(300s)
  var viewer = Viewer()
  viewer.visit(1)
  viewer.rest()
  expect viewer.tab.count(css(".chart rect")) == 0
  viewer.press("h")
  viewer.play(5500ms)
  expect viewer.tab.count(css(".chart rect")) == 5
    and viewer.tab.attribute(css(".chart rect:first-of-type"), "x") == "74.5"
  returns = viewer.tab.attribute(css(".chart .returns"), "points") else ""
  expect returns.ends_with(" 75,128 76,128 77,128 78,128 79,128") and not returns.contains("74,128")
}
