// The latest meetings with loaded sisters, which are drawn as sparks.
import ../rules/clock { Tick }
import ../rules/desert { Desert }
import ../rules/door { Place }
import ./paints { Name }

pub const lifetime = 12

// A spark belongs to an ant and not to her place, since a meeting may send her out and let another
// step up. `entrance` is where her sister came in, and `since` is the first tick that shows it.
pub data Spark { ant: Name, entrance: Place, since: Tick }

pub type Sparks { pub readonly lit: List<Spark> = [] }

pub fn Sparks.new() -> Sparks { Sparks {} }

pub fn Sparks.note_tick(edit self, desert: Desert) {
  @lit.retain(spark => desert.now - spark.since < lifetime)
  for position, nest in desert.colonies {
    for sister in nest.passage.arrivals {
      if not sister.has_seed { continue }
      for number in sister.passed {
        @lit.push(Spark {
          ant: Name { nest: position, number },
          entrance: sister.entrance,
          since: desert.now,
        })
      }
    }
  }
}

test "just those ants spark whose counts have risen, even if they leave at once" {
  var desert = Desert(7), sparks = Sparks(), leavers = 0, empty_handed = 0
  for _ in 0..900 {
    before = desert.colonies.map(nest => nest.door.doorway().map(ant => ant))
    desert.step()
    sparks.note_tick(desert)
    expect sparks.lit.all(spark => desert.now - spark.since < 12)
    fresh = sparks.lit.filter(spark => spark.since == desert.now)
    for position, nest in desert.colonies {
      raised = (nest.door.doorway() + nest.passage.recruits + nest.passage.scouts).filter(
        ant => ant.count
          > (before[position].first_where(was => was.number == ant.number)?.count else 0)
      )
      sparked = fresh.filter(spark => spark.ant.nest == position).map(spark => spark.ant.number)
      expect Set.of(sparked) == Set.of(raised.map(ant => ant.number))
      leavers += nest.outside.count(ant => sparked.has(ant.number))
      empty_handed += nest.passage.arrivals.count(ant => not ant.has_seed)
    }
  }

  expect leavers > 100 and empty_handed > 100
}
