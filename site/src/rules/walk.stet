// How an ant moves. None of this touches a seed or a count.
import shading { Vec2, direction }
import ./dice { Dice }
import ./land

// These are in units a tick.
const slowest: F32 = 1.15
const fastest: F32 = 1.5

// `before` is where she was a tick ago, and `heading` is a unit vector. `distance` is how far she
// has walked, which sets where her legs are.
pub data Walk { at: Vec2, before: Vec2, heading: Vec2, pace: F32, distance: F32 = 0 }

pub fn Walk.new(at: Vec2, heading: Vec2, edit dice: Dice) -> Walk {
  Walk {
    at,
    before: at,
    heading,
    pace: dice.between(slowest, fastest),
    distance: dice.between(0, 100),
  }
}

pub fn Walk.distance_to(self, place: Vec2) -> F32 { (place - @at).length() }

// Where she is when the picture is `progress` of the way through her latest step.
pub fn Walk.part_way(self, progress: F32) -> Vec2 { @before + (@at - @before) * progress }

// Takes a step toward `goal`. She turns harder as she nears it, or she would circle it forever.
pub fn Walk.approach(edit self, goal: Vec2, edit dice: Dice) {
  urgency = min(0.1 + 2.5 / (@distance_to(goal) + 1), 1)
  wanted = (goal - @at).normalize_or_zero()
  side = @heading.cross(wanted)
  error = if @heading.dot(wanted) > 0 { side } else if side < 0 { -1 } else { 1 }
  @advance(error * urgency + dice.between(-0.16, 0.16), @pace)
}

// Takes a step of a slow, winding search that stays near `site`.
pub fn Walk.wander(edit self, site: Vec2, edit dice: Dice) {
  pull = @heading.cross(site - @at) * 0.0016
  @advance(pull + dice.between(-0.4, 0.4), @pace * 0.8)
}

// Edges sideways around `center`, looking for a way past, and gets no nearer to it.
pub fn Walk.circle(edit self, center: Vec2) {
  offset = @at - center
  side: F32 = if offset.cross(@heading) < 0 { -1 } else { 1 }
  length = (@pace - slowest) * 2.2
  @heading =
    @heading.mix(offset.perpendicular().normalize_or_zero() * side, 0.1).normalize_or_zero()
  @before = @at
  @at = land.keep_inside(
    center + offset.rotate(direction(side * length / max(offset.length(), 20)))
  )
  @distance += length
}

fn Walk.advance(edit self, turn: F32, length: F32) {
  @heading = @heading.rotate(direction(turn)).normalize_or_zero()
  @before = @at
  @at = land.keep_inside(@at + @heading * length)
  @distance += length
}
