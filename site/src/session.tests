fn new_session() -> Session { Session(1, Camera(800, 500)) }

fn play(edit session: Session, seconds: Int, pace: Pace = :normal) {
  for _ in 0..seconds * 16 { session.advance(1.0 / 16, pace) }
}

test "the pace sets how many ticks a second has" {
  (pace, ticks) = each((Pace.paused, 0), (Pace.normal, 30), (Pace.fast, 120))
  var session = new_session()
  play(edit session, 1, pace: pace)
  expect session.desert.now == head_start + ticks
}

test "an hour in a hidden tab isn't made up for" {
  var session = new_session()
  session.advance(3600, :normal)
  expect session.desert.now == head_start + 3
}

test "a skip stops just at the next dawn, even while paused" {
  var session = new_session()
  session.obey(:skip_to_dawn)
  play(edit session, 6, pace: :paused)
  expect session.desert.now == clock.day_length
}
