type Step = drag(i16, i16) | zoom(u8) | resize(u16, u16) | fly(i16, i16, u8) | glide(u8)

fn apply(edit camera: Camera, step: Step) {
  match step {
    :drag(dx, dy) => camera.pan(Motion { x: 10, y: 10, dx: F64(dx), dy: F64(dy) })
    :zoom(tenths) => camera.zoom(Motion { x: 300, y: 20, scale: F64(tenths) / 10 })
    :resize(width, height) => camera.resize(F64(width), F64(height))
    :fly(x, y, span) => camera.fly_to(vec2(F32(x), F32(y)), F64(span) + 1)
    :glide(hundredths) => camera.glide(F64(hundredths) / 100)
  }
}

test "whatever the viewer does, the window never strays far from the desert" (steps: List<Step>) {
  var camera = Camera(800, 600)
  for step in steps {
    apply(edit camera, step)
    view = camera.view()
    far = view.top_left + view.size
    zoomed_out = max(view.size.x / land.width, view.size.y / land.height)
    slack = 150 * (1 - zoomed_out) + 0.01
    expect zoomed_out < 1.0001 and view.top_left.x >= -slack and view.top_left.y >= -slack
    expect far.x <= land.width + slack and far.y <= land.height + slack
  }
}

test "zooming keeps the same place under the pointer" {
  var camera = Camera(800, 500)
  camera.zoom(Motion { x: 200, y: 100, scale: 4 })
  expect camera.place_under(Spot(200, 100)) == vec2(400, 200)
    and camera.view().size == vec2(400, 250)
}

test "a flight ends with the place in the middle" {
  var camera = Camera(800, 500)
  camera.fly_to(vec2(500, 300), 250)
  camera.glide(5)
  expect (camera.middle() - vec2(500, 300)).length() < 0.01
  expect (camera.view().size.y - 250).abs() < 0.01
}

test "a flight ends as it would have in a window that never changed" (steps: List<Step>) {
  var camera = Camera(800, 600)
  camera.fly_to(vec2(500, 300), 250)
  for step in steps {
    if step is :resize(_, _) | :glide(_) { apply(edit camera, step) }
  }

  var steady = Camera(camera.width, camera.height)
  steady.fly_to(vec2(500, 300), 250)
  camera.glide(10)
  steady.glide(10)
  expect (camera.middle() - steady.middle()).length() < 0.01
  expect (camera.view().size - steady.view().size).length() < 0.01
}

test "the keys act on the same place, however far the panels slide a visited door" (
  steps: List<Step>,
  x: u8,
  y: u8,
) {
  var plain = Camera(800, 600), leaning = Camera(800, 600)
  leaning.clearing = Rect { x: F64(x) * 2, y: F64(y), width: 200, height: 150 }
  for step in steps {
    if step is :drag(_, _) | :zoom(_) { continue }
    apply(edit plain, step)
    apply(edit leaning, step)
    if step is :fly(across, down, span) {
      leaning.fly_to_door(Sight { center: vec2(F32(across), F32(down)), radius: 31 }, F64(span) + 1)
    }

    expect (leaning.middle() - plain.middle()).length() < 0.01
  }
}
