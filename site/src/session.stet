// One viewer's sitting: the desert, the camera on it, and the passing of time.
import ./camera { Camera }
import ./rules/clock
import ./rules/desert { Desert }

// The desert runs for a while before it's shown, so that the first picture has traffic in it.
const head_start = 14 * clock.ticks_per_second

// A hidden tab gets no frames, and shouldn't have to catch up afterward.
const longest_frame = 0.1

// `unspent` is the part of a tick that has passed since the last whole one.
pub type Session { pub readonly desert: Desert, pub camera: Camera, pub readonly unspent: F64 = 0 }

pub fn Session.new(luck: Int) -> Session {
  var session = Session { desert: Desert(luck), camera: Camera() }
  for _ in 0..head_start { session.desert.step() }
  session
}

// The time that the picture shows.
pub fn Session.ticks(self) -> F64 { F64(@desert.now) + @unspent }

pub fn Session.advance(edit self, seconds: F64) {
  @unspent += seconds.clamp(0, longest_frame) * clock.ticks_per_second
  while @unspent >= 1 {
    @desert.step()
    @unspent -= 1
  }
}
