// What went on at a door in one tick. An ant can come in and go out again within a tick, so this
// can't be worked out from the nest afterward. It's only an account, and no ant acts on it.
import ./door { Ant, Number, Place, Threshold }
import ./forager { Water }

// `water` is what she brought back, and `passed` has the waiting sisters that she brushed past.
pub data Arrival {
  number: Number,
  threshold: Threshold,
  entrance: Place,
  has_seed: Bool,
  water: Water,
  passed: List<Number>,
}

// All the arrivals were in before anyone left. Those who left have the counts that they left with.
pub data Passage { arrivals: List<Arrival> = [], recruits: List<Ant> = [], scouts: List<Ant> = [] }

// An ant comes in at most once in a tick, and leaves at most once.
pub fn Passage.arrival(self, number: Number) -> read Arrival? {
  @arrivals.first_where(ant => ant.number == number)
}

// The ant with this number, if she left either as a recruit or as a scout.
pub fn Passage.leaver(self, number: Number) -> Ant? { @recruit(number) else @scout(number) }

pub fn Passage.recruit(self, number: Number) -> Ant? {
  @recruits.first_where(ant => ant.number == number)
}

pub fn Passage.scout(self, number: Number) -> Ant? {
  @scouts.first_where(ant => ant.number == number)
}

pub fn Passage.leaver_count(self) -> Int { @recruits.size + @scouts.size }
