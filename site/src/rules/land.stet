// The size of the desert. An ant is about seven units long, and y runs down the screen.
import shading { Vec2, vec2 }
import ./dice { Dice }

pub const width = 1600
pub const height = 1000
pub const size: Vec2 = vec2(width, height)

pub fn anywhere(edit dice: Dice, margin: F32 = 4) -> Vec2 {
  vec2(dice.between(margin, width - margin), dice.between(margin, height - margin))
}

// Adds a place to `taken`, and returns it. It's the loneliest of a few random ones, which spaces
// things as rivals for water are spaced: evenly, but not in rows.
pub fn take_a_gap(edit taken: List<Vec2>, margin: F32, edit dice: Dice) -> Vec2 {
  var best = size / 2, most_room: F32 = 0
  for _ in 0..40 {
    place = anywhere(edit dice, margin)
    room = taken.map(other => (other - place).length()).min() else width
    if room > most_room { (best, most_room) = (place, room) }
  }

  taken.push(best)
  best
}

// The nearest place that's at least `margin` from every edge.
pub fn keep_inside(at: Vec2, margin: F32 = 4) -> Vec2 {
  at.max(vec2(margin, margin)).min(size - margin)
}
