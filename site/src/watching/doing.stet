// What an ant is doing just now.
import ../rules/colony { Colony }
import ../rules/door { Ant, Number, doorway_size }
import ../rules/forager { Forager, Home }

// `ahead` is how many sisters would step up into the doorway before her.
pub type Doing = below_ground(ahead: Size) | in_doorway(Ant) | outside(Chore, water: Size)

pub table Chore | sentence: Str {
  setting_out   | "She's walking out to look for a seed."
  searching     | "She's searching for a seed."
  fetching      | "She has seen a seed, and is going for it."
  carrying      | "She's carrying a seed home."
  returning     | "She's going home empty-handed."
  held_loaded   | "She's held up, with a seed in her jaws."
  held_empty    | "She's held up, empty-handed."
}

pub fn Doing.of(nest: Colony, number: Number) -> Doing {
  if nest.forager(number) is some(ant) { return :outside(chore_of(ant, nest.home), ant.water) }
  line = nest.door.waiting
  position = line.find_where(ant => ant.number == number) else panic("an ant is lost")

  // It's the last in line who fills a gap in the doorway.
  if position < doorway_size {
    :in_doorway(line[position])
  } else {
    :below_ground(line.size - 1 - position)
  }
}

fn chore_of(ant: Forager, home: Home) -> Chore {
  if ant.is_held(home) {
    return if ant.has_seed { :held_loaded } else { :held_empty }
  }

  match ant.errand {
    :setting_out => :setting_out
    :searching => :searching
    :fetching(_) => :fetching
    :returning | :held(_) => if ant.has_seed { :carrying } else { :returning }
  }
}
