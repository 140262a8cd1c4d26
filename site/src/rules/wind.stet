// The wind, which brings new seeds. Dust devils leave rich trails, and the breeze a thin sprinkle.
import shading { Vec2, smoothstep, vec2 }
import ./clock { Tick }
import ./dice { Dice }
import ./ground { Seed }
import ./land

const devil_count = 2

// These are chances for each tick.
const breeze_seeds: F32 = 0.3
const devil_seeds: F32 = 0.95

// `strength` runs from 0 to 1, as it whirls up and dies away.
pub data Devil { at: Vec2, strength: F32 }

// They have no state, since the time alone says where each one is.
pub fn devils(seconds: F64) -> List<Devil> {
  List.filled_by(devil_count, k => {
    time = seconds + F64(k) * 211
    drift = vec2(F32((time * 0.029).sin()), F32((time * 0.041 + F64(k) * 2).sin()))
    wobble = vec2(F32((time * 0.43).sin()), F32((time * 0.31).cos())) * 22
    Devil {
      at: land.size * (drift * 0.45 + 0.5) + wobble,
      strength: smoothstep(-0.5, 0.3, F32((time * 0.17).sin())),
    }
  })
}

// The seeds that blow in during one tick.
pub fn seeds(now: Tick, edit dice: Dice) -> List<Seed> {
  claim every seed in result { seed.is_wild() }

  var blown = List<Seed>()
  if dice.chance(breeze_seeds) {
    at = land.anywhere(edit dice)
    blown.push(Seed { at, from: at - vec2(40, 12), landed: now + ground.flight_time })
  }

  for devil in devils(F64(now) / clock.ticks_per_second) {
    if dice.chance(devil.strength * devil_seeds) {
      blown.push(Seed.thrown(devil.at, 30, now, edit dice))
    }
  }

  blown
}
