// What went on at a door in one tick. An ant can come in and go out again within a tick, so this
// can't be worked out from the nest afterward. It's only an account, and no ant acts on it.
import ./door { Ant, Number, Place, Threshold }
import ./forager { Water }

// `water` is what she brought back, and `passed` has the waiting sisters that she brushed past.
pub data Arrival {
  number: Number,
  threshold: Threshold,
  entrance: Place,
  has_seed: Bool,
  water: Water,
  passed: List<Number>,
}

// All the arrivals were in before anyone left. Those who left have the counts that they left with.
pub data Passage { arrivals: List<Arrival> = [], recruits: List<Ant> = [], scouts: List<Ant> = [] }
