// Which ants wear paint. The desert knows nothing of it, so it can't change what they do.
import ../rules/colony { population }
import ../rules/desert { Desert }
import ../rules/door { Ant, Number }
import ../rules/hand { Hand }
import ./watch { Watch }

pub type Color = pink | green | blue

// One ant in all the desert. `nest` is her nest's position in the list.
pub data Name { nest: Size, number: Number }

pub data Painted { color: Color, nest: Size, watch: Watch }

pub fn Painted.name(self) -> Name { Name { nest: @nest, number: @watch.number } }

pub type Paints { pub readonly ants: List<Painted> = [] }
  claim @ants.size <= 3
  // No two ants wear the same color, and no ant wears two.
  claim every i, a in @ants {
    every j, b in @ants { i == j or (a.color != b.color and a.name() != b.name()) }
  }

pub fn Paints.new() -> Paints { Paints {} }

pub fn Paints.find(self, name: Name) -> read Painted? {
  @ants.first_where(ant => ant.name() == name)
}

pub fn Paints.has(self, name: Name) -> Bool { @ants.any(ant => ant.name() == name) }

pub fn Paints.free_color(self) -> Color? {
  claim (result is none) == (@ants.size == 3)

  Color.all.first_where(color => @ants.all(ant => ant.color != color))
}

// Paints her, unless she's painted already. Returns false if there's no color left for her.
pub fn Paints.paint(edit self, name: Name, desert: Desert) -> Bool {
  claim result == @has(name)
  claim result == (old @has(name) or old @ants.size < 3)

  // Nobody else's paint or diary changes, and a newly painted ant's diary is empty.
  claim if old @has(name) or not result {
    identical(self, old self)
  } else {
    @ants.size == old @ants.size + 1
      and identical(@ants[..old @ants.size], old @ants)
      and @ants[old @ants.size].watch.diary.history.is_empty()
  }

  if @has(name) { return true }
  color = @free_color() else return false
  @ants.push(Painted {
    color,
    nest: name.nest,
    watch: Watch(desert.colonies[name.nest], name.number, desert.now),
  })

  true
}

pub fn Paints.wash_off(edit self, name: Name) {
  claim identical(@ants, (old @ants).filter(ant => ant.name() != name))

  @ants.retain(ant => ant.name() != name)
}

// Notes the tick that the desert has just had, under `hand`.
pub fn Paints.note_tick(edit self, desert: Desert, hand: Hand?) {
  // Paint never passes to a sister.
  claim @ants.size == old @ants.size and every k, before in old @ants {
    @ants[k].color == before.color and @ants[k].name() == before.name()
  }

  claim every k, before in old @ants {
    watch.is_told(
      before.watch.number,
      desert.colonies[before.nest].passage,
      before.watch.diary,
      @ants[k].watch.diary,
    )
  }

  for edit ant in @ants {
    ant.watch.note_tick(desert.colonies[ant.nest], hand, desert.now - 1)
  }
}

// The unpainted ant in a nest's doorway who's nearest to leaving, or else its first unpainted one.
pub fn Paints.next_to_paint(self, nest: Size, doorway: [Ant]) -> Name {
  claim result.nest == nest and not @has(result)

  unpainted = doorway.filter(ant => not @has(Name { nest, number: ant.number }))
  if unpainted.min_by(ant => (max(ant.threshold - ant.count, 0), ant.number)) is some(ant) {
    return Name { nest, number: ant.number }
  }

  for number in 1..=population {
    if not @has(Name { nest, number }) { return Name { nest, number } }
  }

  panic("a nest has more ants than there are colors")
}
