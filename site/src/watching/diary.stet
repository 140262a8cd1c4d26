// What has happened to one ant since she was painted.
import ../rules/clock { Tick }
import ../rules/colony { water_in_a_seed }

pub const entries_kept = 50

// Counts are in thousandths of a meeting, and `spent` is in drops.
pub type Event =
  | left_as_scout
  | left(count: Size, threshold: Size)
  | found_seed
  | was_held
  | dropped_seed
  | came_home(has_seed: Bool, spent: Size)

pub data Entry { tick: Tick, event: Event }

// `entries` has the latest events, oldest first. `history` has them all, and is only there for the
// claims to read.
pub type Diary {
  pub readonly entries: List<Entry> = [],
  pub readonly trips: Size = 0,
  pub readonly seeds: Size = 0,
  pub readonly spent: Size = 0,
  pub readonly history: ProofOnly<List<Entry>> = proof_only([]),
}
  claim @entries == @history[max(@history.size - 50, 0)..]
  // The totals lose nothing when an entry is pushed out.
  claim @trips == @history.count(entry => entry.event is :came_home(_, _))
  claim @seeds == @history.count(entry => entry.event is :came_home(true, _))
  claim @spent == @history.sum(entry => if entry.event is :came_home(_, spent) { spent } else { 0 })

pub fn Diary.new() -> Diary {
  claim result.history.is_empty()

  Diary {}
}

pub fn Diary.write(edit self, tick: Tick, event: Event) {
  claim @history == old @history + [Entry { tick, event }]

  @history = proof_only(@history + [Entry { tick, event }])
  @entries.push(Entry { tick, event })
  if @entries.size > entries_kept { _ = @entries.remove(0) }
  if event is :came_home(has_seed, spent) {
    (@trips, @spent) = (@trips + 1, @spent + spent)
    if has_seed { @seeds += 1 }
  }
}

// The drops of water that her seeds are worth.
pub fn Diary.earned(self) -> Int { @seeds * water_in_a_seed }

test "a 51st event pushes out the first, and the totals lose nothing" {
  var diary = Diary()
  diary.write(0, :came_home(true, 601))
  for tick in 1..50 { diary.write(tick, :was_held) }
  expect diary.entries.size == 50 and diary.entries[0].tick == 0

  diary.write(50, :came_home(false, 800))
  expect diary.entries.map(entry => entry.tick) == List.filled_by(50, k => k + 1)
  expect (diary.trips, diary.seeds, diary.spent, diary.earned()) == (2, 1, 1401, 1300)
}
