// Which ant a press on a waiting ant's bar chooses.
import test_tabs { css }
import ../spot { Spot }
import ./viewer { Pointer, Viewer, bar, canvas, first_ledger, wait_for_panels }

with test_tabs

// Both are measured from a bar's corner.
const on_bar = Spot(15, 40)
const on_number = Spot(15, 98)

fn bar_numbers(viewer: Viewer) -> List<Text> { viewer.texts(".doorway .tag") }

fn at_nest(number: Int) -> Viewer {
  var viewer = Viewer()
  viewer.visit(number)
  viewer
}

test "a press on ant 4's bar paints her, though it's her sister's by the release" {
  set_time_limit(300s)
  var viewer = at_nest(7)
  pointer = each(Pointer.all)
  expect bar_numbers(viewer) == ["106", "107", "4", "124", "112", "1", "8", "126"]
  viewer.put_down(on_bar, on: bar(3), by: pointer)
  viewer.play(500ms)
  expect bar_numbers(viewer)[2] == "102"
  viewer.lift(by: pointer)
  expect viewer.card() == "Ant 4 of Poppy nest 7" and viewer.painted() == ["4"]
}

type Meanwhile = nothing | time_passes | key(Text)

test "whatever happens during a press, it chooses the ant whose number the bar showed" {
  set_time_limit(300s)

  // Nest 9's fifth bar goes as its doorway empties.
  (nest, place, spot, meanwhile) = each(
    (9, 5, on_bar, Meanwhile.time_passes),
    (1, 4, on_number, Meanwhile.time_passes),
    (1, 8, Spot(15, 2), Meanwhile.nothing),
    (1, 1, on_bar, Meanwhile.key("n")),
    (1, 1, on_bar, Meanwhile.key("escape")),
    (1, 1, on_bar, Meanwhile.key("a")),
  )
  var viewer = at_nest(nest)
  (her, home, pointer) = (bar_numbers(viewer)[place - 1], viewer.visited(), each(Pointer.all))
  viewer.put_down(spot, on: bar(place), by: pointer)
  match meanwhile {
    :nothing => {}
    :time_passes => {
      viewer.play(500ms)
      expect bar_numbers(viewer).get(place - 1) != her
      expect viewer.tab.is_visible(bar(place)) == (nest == 1)
    }
    :key(key) => viewer.press(key)
  }

  (painted, supplied) = (viewer.painted(), viewer.supplied())
  viewer.lift(by: pointer)
  expect viewer.card() == "Ant {her} of {home}"
  expect viewer.painted() == painted + [her] and viewer.supplied() == supplied
}

test "a press that's cancelled, or released somewhere else, chooses nobody and scatters nothing" {
  set_time_limit(300s)
  viewer = at_nest(7)
  for pointer in Pointer.all {
    for (target, spot) in [(canvas, Spot(700, 300)), (bar(4), on_bar), (bar(3), Spot(15, 130))] {
      viewer.put_down(on_bar, on: bar(3), by: pointer)
      viewer.move_to(spot, on: target, by: pointer)
      viewer.lift(by: pointer)
    }
  }

  viewer.put_down(on_bar, on: bar(3), by: :finger)
  viewer.tab.cancel_touch()

  // Nor does one that only ends on a bar.
  for pointer in Pointer.all {
    viewer.put_down(Spot(15, 5), on: css(".mood"), by: pointer)
    viewer.move_to(on_bar, on: bar(3), by: pointer)
    viewer.lift(by: pointer)
  }

  expect viewer.painted().is_empty() and viewer.ledger() == first_ledger

  // A press may wander within its bar.
  viewer.put_down(on_bar, on: bar(3))
  viewer.move_to(Spot(20, 98), on: bar(3))
  viewer.lift()
  expect viewer.painted() == ["4"]
}

test "a finger that rolls just off a bar still chooses its ant, and a mouse doesn't" {
  (viewer, pointer) = (at_nest(7), each(Pointer.all))
  viewer.put_down(Spot(2, 40), on: bar(3), by: pointer)
  viewer.move_to(Spot(-8, 40), on: bar(3), by: pointer)
  viewer.lift(by: pointer)
  match pointer {
    :finger => expect viewer.card() == "Ant 4 of Poppy nest 7"
    :mouse => expect viewer.painted().is_empty()
  }
}

test "a right click on a bar chooses nobody" {
  viewer = at_nest(1)
  viewer.tab.right_click(bar(3))
  wait_for_panels()
  expect viewer.painted().is_empty()
}
