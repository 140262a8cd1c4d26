// The figures that the panels show. They're small, so they can be kept in a var.
import ./rules/clock { Period }
import ./rules/colony { Colony }
import ./rules/desert { Tally }
import ./rules/door { Ant }
import ./rules/forager { ration }
import ./rules/meadow { Species }
import ./session { Session }
import ./traffic { Sample }
import ./watching/doing { Doing }
import ./watching/paints { Color, Name, Painted }

// `day` counts from 1, and a nest is busy while any of its ants is outside.
pub data Report {
  day: Int,
  period: Period,
  ants_outside: Int,
  busy_nests: Int,
  nests: Int,
  tally: Tally,
  can_take_back: Bool,
  visit: Visit?,
  painted: List<Dab>,
  followed: Followed?,
}

pub data Dab { name: Name, color: Color }

pub data Followed { ant: Painted, doing: Doing }

// `nest` is its position in the list, as in a Name. `rations` is how many ants the water would send
// out, and `traffic` has a sample for each second.
pub data Visit {
  nest: Size,
  species: Species,
  mood: Mood,
  doorway: List<Ant>,
  outside: Int,
  stored: Int,
  rations: Int,
  traffic: List<Sample>,
}

pub table Mood | sentence: Str {
  held         | "Returning ants are held up, so the counts are fading."
  dry          | "There's no water left for another trip."
  stalled      | "Stalled. Nobody is out, so nobody will leave until dawn."
  waiting      | "No seeds are on their way, so the counts are fading."
  fed          | "Seeds are on their way home."
}

pub fn Report.of(session: Session) -> Report {
  claim result.tally == session.desert.tally()

  desert = session.desert
  Report {
    day: clock.day(desert.now) + 1,
    period: clock.period(desert.now),
    ants_outside: desert.colonies.sum(nest => nest.outside.size),
    busy_nests: desert.colonies.count(nest => not nest.outside.is_empty()),
    nests: desert.colonies.size,
    tally: desert.tally(),
    can_take_back: desert.can_take_back,
    visit: session.visited.map(position => Visit.of(session, position)),
    painted: session.paints.ants.map(ant => Dab { name: ant.name(), color: ant.color }),
    followed: followed_in(session),
  }
}

fn followed_in(session: Session) -> Followed? {
  name = try session.followed()
  Followed {
    ant: try session.paints.find(name),
    doing: Doing.of(session.desert.colonies[name.nest], name.number),
  }
}

fn Visit.of(session: Session, position: Size) -> Visit {
  nest = session.desert.colonies[position]
  Visit {
    nest: position,
    species: nest.home.species,
    mood: mood_of(nest),
    doorway: nest.door.doorway(),
    outside: nest.outside.size,
    stored: nest.stored,
    rations: nest.water / ration,
    traffic: session.traffic.at_nest(position),
  }
}

// An ant who's stopped on the doorstep only counts here once she's circling. Her card, her diary
// and the nest's chart go by Forager.is_held, and call her held a tick sooner.
fn mood_of(nest: Colony) -> Mood {
  circling = nest.outside.count(ant => ant.has_seed and ant.is_circling())
  if circling * 2 > nest.carried() { return :held }
  if nest.water < ration { return :dry }
  if nest.outside.is_empty() { return :stalled }
  if nest.carried() == 0 { :waiting } else { :fed }
}
