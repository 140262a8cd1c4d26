// An ant's totals, and her diary with the latest event first.
import ../rules/clock { Tick }
import ../watching/diary { Diary, Entry, Event }
import ./figures { count_of, in_rations }

pub view Journal(diary: Diary) {
  <dl class="totals">
    <div><dt>"Trips"</dt><dd>{diary.trips.with_commas()}</dd></div>
    <div><dt>"Seeds home"</dt><dd>{diary.seeds.with_commas()}</dd></div>
    <div><dt>"Rations spent"</dt><dd>{in_rations(diary.spent)}</dd></div>
    <div><dt>"Earned"</dt><dd>{in_rations(diary.earned())}</dd></div>
  </dl>
  if diary.entries.is_empty() { <p class="blank">"Her diary is empty so far."</p> }
  <Entries entries={diary.entries}/>
}

pub view Entries(entries: [Entry]) {
  <ol class="diary">
    for k, entry in entries.reversed() key k {
      <li><small>{when(entry.tick)}</small>" "<span>{words(entry.event)}</span></li>
    }
  </ol>
}

fn when(tick: Tick) -> Text {
  "Day {clock.day(tick) + 1}, {clock.time_of_day(tick) / clock.ticks_per_second} s"
}

fn words(event: Event) -> Text {
  match event {
    :left_as_scout => "Left as a scout."
    :left(count, threshold) => "Left at {count_of(count, threshold)}."
    :found_seed => "Found a seed."
    :was_held => "Was held."
    :dropped_seed => "Dropped her seed."
    :came_home(true, spent) => "Came home loaded, and spent {in_rations(spent)} rations."
    :came_home(false, spent) => "Came home empty-handed, and spent {in_rations(spent)} rations."
  }
}

test words {
  :left(1799, 1500)       => "Left at 1.8 of 1.5."
  :left_as_scout          => "Left as a scout."
  :came_home(true, 601)   => "Came home loaded, and spent 0.60 rations."
  :came_home(false, 1000) => "Came home empty-handed, and spent 1.00 rations."
}

expect when(2399) == "Day 1, 79 s" and when(2400) == "Day 2, 0 s"
