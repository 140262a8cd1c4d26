// The viewer's hand, which holds up the ants that are on their way home.
import shading { Vec2 }
import ./clock { Tick }

pub const radius: F32 = 58

// After this long, the ants push past it.
pub const longest_hold = 10 * clock.ticks_per_second

pub data Hand { at: Vec2, since: Tick }

pub fn Hand.is_tired(self, now: Tick) -> Bool { now - @since >= longest_hold }

pub fn Hand.holds(self, place: Vec2, now: Tick) -> Bool {
  not @is_tired(now) and (place - @at).length() < radius
}
